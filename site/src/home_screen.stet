// The first screen.
import icons { Icon }
import ../../src/account
import ../../src/quotations
import ../../src/statements
import ./layout { Shell }
import ./statement_parts { StatementCard }
import ./use_parts { StandingBadge, UseCard, UseRow }

view Home() at "/" in Shell {
  live is_staff = await Server.account.is_staff()
  live mine = await Server.statements.mine()
  live uses = await Server.quotations.list()
  live requests = @uses.filter(use => use.may_answer).reversed()
  live up = @uses.filter(use => use.standing is :cleared(_) | :must_come_down(_))

  <header>
    <hgroup>
      <h1>"Your words"</h1>
      <p>"You decide how they're used, and can change your mind at any time."</p>
    </hgroup>
    if not @is_staff {
      <a class="button primary" href="/give"><Icon name={icons.plus}/>"Give a statement"</a>
    }
  </header>
  if not @requests.is_empty() {
    <section>
      <h2>"Waiting for your answer"</h2>
      for use in @requests { <UseCard use={use}/> }
    </section>
  }
  <section>
    <h2>"Your statements"</h2>
    if @mine.is_empty() {
      <p class="empty">
        "You haven't given a statement yet, so there's nothing that we may quote."
      </p>
    }
    <div class="cards">
      for statement in @mine {
        <StatementCard statement={statement}>
          <a class="button small" href="/statements/{statement.id}">"Manage"</a>
        </StatementCard>
      }
    </div>
  </section>
  if not @up.is_empty() {
    <section>
      <h2>"Where you're quoted"</h2>
      <ul class="list">
        for use in @up {
          <UseRow use={use}><StandingBadge standing={use.standing}/></UseRow>
        }
      </ul>
    </section>
  }
}
