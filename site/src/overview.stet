// A marketer's first screen, which has what needs their attention.
import icons { Icon }
import locale
import time { Date }
import widgets/relative_time { RelativeTime }
import ../../src/shown { ShownQuotation, ShownRenewal }
import ./ending_screen { EndingList, ending_soon }
import ./renewal_parts { RenewalRow }
import ./use_parts { TakeDownButton, UseRow }

pub view Overview(uses: [ShownQuotation], renewals: [ShownRenewal], today: Date) {
  live due = uses.filter(use => use.standing is :must_come_down(_))
  live waiting = uses.filter(use => use.standing is :waiting).reversed()
  live ending = ending_soon(uses, today)

  <header>
    <hgroup>
      <h1>"Overview"</h1><p>"Where the team's quotations stand on {locale.date(today)}."</p>
    </hgroup>
    <a class="button primary" href="/statements"><Icon name={icons.plus}/>"New quotation"</a>
  </header>
  <dl class="stats">
    <div><dt>"Must come down"</dt><dd class.danger={not @due.is_empty()}>{@due.size}</dd></div>
    <div><dt>"Waiting"</dt><dd>{@waiting.size + renewals.size}</dd></div>
    <div><dt>"Cleared"</dt><dd>{uses.count(use => use.standing is :cleared(_))}</dd></div>
    <div><dt>"Ending soon"</dt><dd>{@ending.size}</dd></div>
  </dl>
  if not @due.is_empty() {
    <section id="due">
      <h2>"Must come down"</h2>
      <ul class="list">
        for use in @due { <UseRow use={use}><TakeDownButton use={use}/></UseRow> }
      </ul>
    </section>
  }
  <div class="columns">
    <section id="waiting">
      <h2>"Waiting for customers"</h2>
      if @waiting.is_empty() and renewals.is_empty() {
        <p class="empty">"No request is waiting for an answer."</p>
      }
      <ul class="list">
        for use in @waiting {
          <UseRow use={use}>
            <span class="badge"><RelativeTime at={use.submitted_at} is_past={true}/></span>
          </UseRow>
        }
        for renewal in renewals { <RenewalRow renewal={renewal}/> }
      </ul>
    </section>
    <section id="ending">
      <h2>"Ending soon"</h2>
      <EndingList endings={@ending}/>
    </section>
  </div>
}
