// A marketer's first screen, which has what needs their attention.
import icons { Icon }
import locale
import time { Date }
import widgets/relative_time { RelativeTime }
import ../../share/renewal { days_between, days_of_warning }
import ../../src/shown { ShownQuotation, ShownRenewal }
import ./renewal_parts { RenewalRow }
import ./use_parts { TakeDownButton, UseRow }

pub view Overview(uses: [ShownQuotation], renewals: [ShownRenewal], today: Date) {
  live due = uses.filter(use => use.standing is :must_come_down(_))
  live waiting = uses.filter(use => use.standing is :waiting).reversed()
  live ending = ending_soon(uses, today)

  <header>
    <hgroup>
      <h1>"Overview"</h1><p>"Where the team's quotations stand on {locale.date(today)}."</p>
    </hgroup>
    <a class="button primary" href="/statements"><Icon name={icons.plus}/>"New quotation"</a>
  </header>
  <dl class="stats">
    <div><dt>"Must come down"</dt><dd class.danger={not @due.is_empty()}>{@due.size}</dd></div>
    <div><dt>"Waiting"</dt><dd>{@waiting.size + renewals.size}</dd></div>
    <div><dt>"Cleared"</dt><dd>{uses.count(use => use.standing is :cleared(_))}</dd></div>
    <div><dt>"Ending soon"</dt><dd>{@ending.size}</dd></div>
  </dl>
  if not @due.is_empty() {
    <section id="due">
      <h2>"Must come down"</h2>
      <ul class="list">
        for use in @due { <UseRow use={use}><TakeDownButton use={use}/></UseRow> }
      </ul>
    </section>
  }
  <div class="columns">
    <section id="waiting">
      <h2>"Waiting for customers"</h2>
      if @waiting.is_empty() and renewals.is_empty() {
        <p class="empty">"No request is waiting for an answer."</p>
      }
      <ul class="list">
        for use in @waiting {
          <UseRow use={use}>
            <span class="badge"><RelativeTime at={use.submitted_at} is_past={true}/></span>
          </UseRow>
        }
        for renewal in renewals { <RenewalRow renewal={renewal}/> }
      </ul>
    </section>
    <section id="ending">
      <h2>"Ending soon"</h2>
      if @ending.is_empty() {
        <p class="empty">"Nothing ends in the next {days_of_warning} days."</p>
      }
      <ul class="list">
        for ending in @ending key ending.use.id {
          <UseRow use={ending.use}>
            <span class="badge warning">
              if ending.days_left == 0 {
                "Last day"
              } else {
                "{ending.days_left.with_noun("day", "days")} left"
              }
            </span>
          </UseRow>
        }
      </ul>
    </section>
  </div>
}

data Ending { use: ShownQuotation, days_left: Int }

// Gives the soonest first.
fn ending_soon(uses: [ShownQuotation], today: Date) -> List<Ending> {
  var found = List<Ending>()
  for use in uses {
    :cleared(last_day) = use.standing else continue
    days_left = days_between(today, last_day)
    if days_left <= days_of_warning { found.push(Ending { use, days_left }) }
  }

  found.sorted_by(ending => ending.days_left)
}
