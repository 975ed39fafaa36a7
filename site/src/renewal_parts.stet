// The ways in which a renewal shows on other screens.
import locale
import ../../src/shown { ShownRenewal, ShownStatement }

// This goes beside a use that's ending soon or has ended.
pub view RenewalLink(statement: ShownStatement, place: Str) {
  if statement.renewal_id is some(id) {
    <a class="renewal" href="/renewals/{id}">"Renewal waiting"</a>
  } else if statement.may_ask_to_renew {
    <a class="renewal" href="/statements/{statement.id}/renew" aria-label="Ask to renew {place}">
      "Ask to renew"
    </a>
  }
}

pub view RenewalRow(renewal: ShownRenewal) {
  <li class="renewal-row">
    <div>
      <p><a href="/renewals/{renewal.id}">"Renewal through {locale.date(renewal.last_day)}"</a></p>
      <p>
        <span class="words" dir="auto">"“{renewal.statement.permission.text()}”"</span>
        if not renewal.statement.is_own {
          <span class="credit">" — {renewal.statement.customer}"</span>
        }
      </p>
      <small>"Asked by {renewal.marketer}, {locale.moment_date(renewal.asked_at)}"</small>
    </div>
    if renewal.may_answer { <a class="button" href="/renewals/{renewal.id}">"Answer"</a> }
  </li>
}
