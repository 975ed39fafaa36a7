// The first screen. A marketer who was once a customer gets both of its parts.
import icons { Icon }
import ../../src/account
import ../../src/quotations
import ../../src/renewals
import ../../src/shown { ShownQuotation, ShownRenewal, ShownStatement }
import ../../src/statements
import ./layout { Shell }
import ./overview { Overview }
import ./renewal_parts { RenewalRow }
import ./statement_parts { StatementCard }
import ./use_parts { StandingBadge, UseCard, UseRow }

view Home() at "/" in Shell {
  live is_staff = await Server.account.is_staff()
  live mine = await Server.statements.mine()
  live uses = await Server.quotations.list()
  live waiting = await Server.renewals.waiting()
  live today = await Server.statements.today()

  if @is_staff {
    <Overview uses={@uses} renewals={@waiting} today={@today}/>
  } else {
    <header>
      <hgroup>
        <h1>"Your words"</h1>
        <p>"You decide how they're used, and can change your mind at any time."</p>
      </hgroup>
      <a class="button primary" href="/give"><Icon name={icons.plus}/>"Give a statement"</a>
    </header>
  }
  if not @is_staff or not @mine.is_empty() {
    <OwnWords
      mine={@mine}
      uses={@uses.filter(use => use.statement.is_own)}
      renewals={@waiting.filter(it => it.may_answer)}
    />
  }
}

view OwnWords(mine: [ShownStatement], uses: [ShownQuotation], renewals: [ShownRenewal]) {
  live requests = uses.filter(use => use.may_answer).reversed()
  live in_use = uses.filter(use => use.standing is :cleared(_) | :must_come_down(_))

  if not @requests.is_empty() or not renewals.is_empty() {
    <section>
      <h2>"Waiting for your answer"</h2>
      if not renewals.is_empty() {
        <ul class="list">
          for renewal in renewals { <RenewalRow renewal={renewal}/> }
        </ul>
      }
      for use in @requests { <UseCard use={use}/> }
    </section>
  }
  <div class="columns">
    <section>
      <h2>"Your statements"</h2>
      if mine.is_empty() {
        <p class="empty">
          "You haven't given a statement yet, so there's nothing that we may quote."
        </p>
      }
      for statement in mine {
        <StatementCard statement={statement}>
          <a class="button small" href="/statements/{statement.id}">"Manage"</a>
        </StatementCard>
      }
    </section>
    <section>
      <h2>"Where you're quoted"</h2>
      if @in_use.is_empty() { <p class="empty">"Your words aren't in use anywhere."</p> }
      <ul class="list">
        for use in @in_use {
          <UseRow use={use}><StandingBadge standing={use.standing}/></UseRow>
        }
      </ul>
    </section>
  </div>
}
