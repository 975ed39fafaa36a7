// The first screen.
import ../../src/statements
import ./layout { Layout }

view Home() at "/" in Layout {
  live mine = await Server.statements.mine()

  <header>
    <h1>"Your statements"</h1>
    <button on.click={Server.sign_out("/")}>"Sign out"</button>
  </header>
  if @mine.is_empty() { <p class="empty">"You haven't given a statement yet."</p> }
  for statement in @mine { <blockquote>{statement.permission.text()}</blockquote> }
}
