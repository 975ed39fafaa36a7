// One use of a statement.
import icons { Icon }
import widgets/dialog
import widgets/toasts
import ../../src/answers
import ../../src/history
import ../../src/quotations
import ../../src/shown { ShownQuotation }
import ../../src/takedowns
import ./history_list { HistoryList }
import ./layout { Shell }
import ./move_dialog { MoveDialog }
import ./renewal_parts { RenewalLink }
import ./standing_words { explanation, label, tone }
import ./statement_parts { StatementCard }
import ./use_parts { TakeDownButton, UseCard }

view UseScreen(id: Text) at "/uses/{id}" in Shell {
  live use = await Server.quotations.one(id)
  live entries = Server.history.of_statement(@use.statement.id)
  live steps =
    (@entries else []).filter(entry => entry.happening is :quotation(use_id, _) and use_id == id)

  <title>"A quotation of {@use.statement.customer}"</title>
  <header>
    <h1>"A quotation of {@use.statement.customer}"</h1>
    <Actions use={@use}/>
  </header>
  <p class="alert {tone(@use.standing)}" role="status">
    <span>
      <strong>"{label(@use.standing)}. "</strong>{explanation(@use)}
      if @use.standing is :replaced(later_id) {
        " " <a href="/uses/{later_id}">"See the one that replaced it"</a>
      }
    </span>
  </p>
  <UseCard use={@use}/>
  <div class="columns">
    <section class="wide">
      <h2>"The statement"</h2>
      <StatementCard statement={@use.statement}>
        <a class="button small" href="/statements/{@use.statement.id}">"All its uses"</a>
      </StatementCard>
    </section>
    <section>
      <h2>"History"</h2>
      <HistoryList entries={@steps} uses={[@use]}/>
    </section>
  </div>
}

view Actions(use: ShownQuotation) {
  var is_moving = false

  fn copy_text() {
    is_copied = await Clipboard.write("“{use.wording}” — {use.statement.credit}")
    toasts.show(if is_copied { "Copied." } else { "Your browser wouldn't copy it." })
  }

  fn revoke() {
    detail: Text = "The quotation will have to come down from “{use.place}”."
    if await dialog.confirm(
      "Take back your approval?",
      detail,
      accept: "Take it back",
      is_destructive: true,
    ) {
      await Server.answers.revoke(use.id)
    }
  }

  if use.is_running_out {
    <RenewalLink statement={use.statement} place={use.place}/>
  }
  if use.may_cancel {
    <button on.click={await Server.takedowns.cancel_request(use.id)}>"Cancel request"</button>
  }
  if use.may_revoke {
    <button on.click={await revoke()}>"Take back approval"</button>
  }
  if use.may_move {
    <button on.click={@is_moving = true}>"Move"</button>
  }
  if @is_moving { <MoveDialog use={use} on.close={@is_moving = false}/> }
  if use.may_take_down {
    <TakeDownButton use={use}/>
    if use.standing is :cleared(_) {
      <button class="primary" on.click={await copy_text()}>
        <Icon name={icons.clipboard}/>"Copy with credit"
      </button>
    }
  }
}
