// One statement, with every use of it and its history.
import widgets/dialog
import ../../src/history
import ../../src/quotations
import ../../src/statements
import ./history_list { HistoryList }
import ./layout { Shell }
import ./statement_parts { StatementCard }
import ./use_parts { StandingBadge, UseRow }

view StatementScreen(id: Text) at "/statements/{id}" in Shell {
  live statement = await Server.statements.one(id)
  live uses = await Server.quotations.of_statement(id)
  live entries = await Server.history.of_statement(id)
  live title = if @statement.is_own {
    Text("Your statement")
  } else {
    "{@statement.customer}'s statement"
  }

  fn withdraw() {
    count = @uses.count(use => use.standing is :cleared(_) | :must_come_down(_))
    effect: Text = if count == 0 {
      "It isn't in use anywhere."
    } else {
      "{count.with_noun("use", "uses")} will have to come down."
    }

    detail: Text = "{effect} This can't be undone, though you can give a new statement."
    if await dialog.confirm(
      "Withdraw your permission?",
      detail,
      accept: "Withdraw",
      is_destructive: true,
    ) {
      await Server.statements.withdraw(id)
    }
  }

  <title>{@title}</title>
  <header>
    <hgroup>
      <h1>{@title}</h1><p>"Given by {@statement.email}"</p>
    </hgroup>
    if @statement.may_change {
      <button on.click={await withdraw()}>"Withdraw permission"</button>
      <a class="button primary" href="/statements/{id}/terms">
        if @statement.is_in_force { "Change terms" } else { "Renew" }
      </a>
    }
    if @statement.may_ask_to_renew {
      <a class="button" href="/statements/{id}/renew">"Ask to renew"</a>
    }
    if @statement.may_quote {
      <a class="button primary" href="/statements/{id}/quote">"Quote this"</a>
    }
  </header>
  if @statement.renewal_id is some(renewal_id) {
    <p class="alert warning" role="status">
      <span>
        "A renewal is waiting for an answer. "
        <a href="/renewals/{renewal_id}">"See the request"</a>
      </span>
    </p>
  }
  <StatementCard statement={@statement}>
    if not @statement.permission.terms.required.is_empty() {
      <span class="muted">"Highlighted sentences must stay in."</span>
    }
  </StatementCard>
  <div class="columns">
    <section class="wide">
      <h2>"Uses"</h2>
      if @uses.is_empty() { <p class="empty">"This hasn't been quoted."</p> }
      <ul class="list">
        for use in @uses {
          <UseRow use={use}><StandingBadge standing={use.standing}/></UseRow>
        }
      </ul>
    </section>
    <section>
      <h2>"History"</h2>
      <HistoryList entries={@entries} uses={@uses}/>
    </section>
  </div>
}
