// The ways in which a use is drawn, and the buttons that act on it.
import calls
import icons { Icon }
import locale
import widgets/dialog
import widgets/toasts
import ../../share/standing { Standing }
import ../../src/answers
import ../../src/shown { ShownQuotation }
import ../../src/takedowns
import ./comparison { Comparison, Concerns }
import ./renewal_parts { RenewalLink }
import ./standing_words { explanation, label, tone }
import ./statement_parts { ChannelBadge }

pub view StandingBadge(standing: Standing) {
  <span class="badge standing {tone(standing)}">{label(standing)}</span>
}

pub view UseRow(use: ShownQuotation, children: view()) {
  <li class="use-row">
    <div>
      <p class="row">
        <a href="/uses/{use.id}">{use.place}</a><ChannelBadge channel={use.channel}/>
      </p>
      <p>
        <span class="words" dir="auto">"“{use.wording}”"</span>
        if not use.statement.is_own { <span class="credit">" — {use.statement.customer}"</span> }
      </p>
      <small class="why">{explanation(use)}</small>
      if use.is_running_out {
        <RenewalLink statement={use.statement} place={use.place}/>
      }
    </div>
    children()
  </li>
}

// A quotation beside what it changes, with all that the customer needs in order to answer.
pub view UseCard(use: ShownQuotation, children: view()) {
  live permission = use.statement.permission

  <div class="card stack use">
    <div class="row">
      <h3>{use.place}</h3>
      <ChannelBadge channel={use.channel}/>
      <span class="muted">"From {use.marketer}, {locale.moment_date(use.submitted_at)}"</span>
    </div>
    if not use.note.is_blank() {
      <p class="note"><Icon name={icons.message_square}/>{use.note}</p>
    }
    <div class="sides">
      <div>
        <h4>"The quotation"</h4>
        <blockquote class="words quotation" dir="auto">"“{use.wording}”"</blockquote>
        <p class="credit">"— {use.statement.credit}"</p>
      </div>
      <div>
        <h4>"Against the original"</h4>
        <Comparison permission={@permission} wording={use.wording}/>
      </div>
    </div>
    if use.standing is :waiting {
      <Concerns
        statement={use.statement}
        wording={use.wording}
        channel={use.channel}
        has_said_no={use.has_said_no}
      />
    }
    if use.may_answer { <Answer use={use}/> }
    children()
  </div>
}

view Answer(use: ShownQuotation) {
  live terms = use.statement.permission.terms
  live decision = calls.deciding_on(@terms)

  <footer class="row">
    <p class="muted">
      "A yes covers only these words in this place, through {locale.date(@terms.last_day)}."
    </p>
    <div class="row end">
      <button
        aria-label="Decline {use.place}"
        on.click={
          await Server.answers.decline(use.id)
          toasts.show("Declined. It can't be used.")
        }
      >
        "Decline"
      </button>
      <button
        aria-label="Approve {use.place}"
        class="primary"
        on.click={
          await Server.answers.approve(use.id, @decision.seen)
          toasts.show("Approved. You can take that back at any time.", kind: :success)
        }
      >
        "Approve"
      </button>
    </div>
  </footer>
}

pub view TakeDownButton(use: ShownQuotation) {
  <button
    aria-label="Mark {use.place} as taken down"
    on.click={
      detail: Text = "Check that the quotation is gone from “{use.place}”. This can't be undone."
      if await dialog.confirm("Is it down?", detail, accept: "Yes, it's down", decline: "Not yet") {
        await Server.takedowns.mark_taken_down(use.id)
      }
    }
  >
    <Icon name={icons.check}/>"Mark as taken down"
  </button>
}
