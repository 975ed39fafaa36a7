// One request for a renewal.
import icons { Icon }
import locale
import ../../share/renewal { RenewalStanding }
import ../../src/renewal_answers
import ../../src/renewals
import ../../src/shown { ShownQuotation, ShownRenewal }
import ../../src/statements
import ./layout { Shell }
import ./renewal_form { RenewalForm }
import ./statement_parts { StatementCard }
import ./use_parts { StandingBadge, UseRow }

view RenewalScreen(id: Text) at "/renewals/{id}" in Shell {
  live renewal = await Server.renewals.one(id)
  live uses = await Server.renewal_answers.uses(id)
  live today = await Server.statements.today()
  live title = if @renewal.may_answer {
    Text("May we quote you for longer?")
  } else {
    "A renewal of {@renewal.statement.customer}'s statement"
  }

  <title>{@title}</title>
  <div class="stack long-form">
    <div class="row">
      <hgroup>
        <h1>{@title}</h1>
        <p>
          "On {locale.moment_date(@renewal.asked_at)}, {@renewal.marketer} asked for permission "
          "through {locale.date(@renewal.last_day)}."
        </p>
      </hgroup>
      if @renewal.may_cancel {
        <button class="end" on.click={await Server.renewals.cancel(id)}>"Cancel request"</button>
      }
    </div>
    if not @renewal.may_answer {
      <p class="alert {tone(@renewal.standing)}" role="status">{explanation(@renewal)}</p>
    }
    if @renewal.standing is :accepted(_) { <PresentUses uses={@uses}/> }
    if not @renewal.note.is_blank() {
      <p class="note"><Icon name={icons.message_square}/>{@renewal.note}</p>
    }
    <StatementCard statement={@renewal.statement}>
      if not @renewal.statement.permission.terms.required.is_empty() {
        <span class="muted">"Highlighted sentences must stay in."</span>
      }
      <a class="button small" href="/statements/{@renewal.statement.id}">"All its uses"</a>
    </StatementCard>
    if @renewal.may_answer {
      <RenewalForm key={id} renewal={@renewal} uses={@uses} today={@today}/>
    }
  </div>
}

// An approval that wasn't ticked keeps its own day, so the accepted day alone would mislead.
view PresentUses(uses: [ShownQuotation]) {
  <h2>"How long each use runs now"</h2>
  if uses.is_empty() {
    <p class="empty">"No use is cleared, or would be but for a last day."</p>
  }
  <ul class="list">
    for use in uses {
      <UseRow use={use}><StandingBadge standing={use.standing}/></UseRow>
    }
  </ul>
}

table tone(standing: RenewalStanding) -> Literal {
  :waiting     => "warning"
  :accepted(_) => "success"
  else         => "neutral"
}

fn explanation(renewal: ShownRenewal) -> Text {
  name = renewal.statement.customer
  who: Text = if renewal.statement.is_own { "You" } else { name }
  match renewal.standing {
    :waiting => "This is waiting for {name}'s answer, and changes nothing until then."
    :accepted(last_day) => "{who} accepted, through {locale.date(last_day)}."
    :declined => "{who} declined. That changed no use."
    :canceled => "The request was canceled before there was an answer."
    :lapsed => "The request lapsed before there was an answer."
  }
}
