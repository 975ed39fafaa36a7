// A customer answers a request for a renewal, and sees first how long each use will run.
import calls { Seen }
import locale
import time { Date }
import ../../share/renewal { runs_through }
import ../../src/renewal_answers
import ../../src/renewals
import ../../src/shown { ShownQuotation, ShownRenewal }
import ./use_parts { UseCard }

pub view RenewalForm(renewal: ShownRenewal, uses: [ShownQuotation], today: Date) {
  live permission = renewal.statement.permission

  // These don't follow the queries. If the terms change, or a ticked approval drops off the list,
  // the server is still sent what the customer went by, and refuses it.
  var revision = renewal.statement.permission.revisions.latest
  var last_day: Date? = suggested_day(renewal)
  var ticked = Set<Text>()

  fn accept() {
    day = @last_day else return

    // allow(unchecked-edit): no refresh changes `revision`, which is the one that they first saw.
    await Server.renewal_answers.accept(renewal.id, Seen.of(@revision), day, @ticked) catch error {
      if error.code is some("changed_elsewhere" | "not_offered") {
        fresh = await Server.renewals.one(renewal.id)
        (@revision, @last_day) = (fresh.statement.permission.revisions.latest, suggested_day(fresh))
        @ticked = Set()
      }

      fail error
    }
  }

  // No box may start ticked, so the device isn't to put back what was entered.
  <form class="stack" data-never-store="" on.submit={await accept()}>
    <fieldset class="card">
      <legend class="sr-only">"For how long?"</legend>
      <label>
        "Last day"
        <input name="last_day" type="date" value={edit @last_day} required/>
      </label>
      <p class="muted">
        "Your permission will last until that day ends, at midnight UTC. Your other terms stay as "
        "they are, and you can still withdraw at any time."
      </p>
    </fieldset>
    <h2>"Where you're quoted"</h2>
    if uses.is_empty() {
      <p class="empty">"There's no use that a later day would keep going."</p>
    }
    for use in uses {
      <UseCard use={use}>
        <div class="row">
          if use.consent is :approved(_) {
            <label class="choice">
              <input
                type="checkbox"
                aria-label="Renew {use.place}"
                checked={@ticked.has(use.id)}
                on.change={
                  if checked { @ticked.add(use.id) } else { _ = @ticked.swap_remove(use.id) }
                }
              />
              "Renew my approval"
            </label>
          }
          if @last_day is some(day) and day >= today and day >= @permission.terms.last_day {
            <p class="runs-through">
              {outlook(runs_through(use.consent, @ticked.has(use.id), day), today)}
            </p>
          }
        </div>
      </UseCard>
    }
    <footer>
      <button type="button" on.click={await Server.renewal_answers.decline(renewal.id)}>
        "Decline"
      </button>
      <button class="primary">"Accept"</button>
    </footer>
  </form>
}

fn suggested_day(renewal: ShownRenewal) -> Date {
  present = renewal.statement.permission.terms.last_day
  if present > renewal.last_day { present } else { renewal.last_day }
}

fn outlook(last_day: Date, today: Date) -> Text {
  if last_day < today {
    "This stays ended, since your approval ran through {locale.date(last_day)}."
  } else {
    "If you accept, this runs through {locale.date(last_day)}."
  }
}
