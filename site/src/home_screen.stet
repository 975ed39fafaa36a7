// The first screen.
import ../../src/statements
import ./layout { Shell }

view Home() at "/" in Shell {
  live mine = await Server.statements.mine()

  <header>
    <h1>"Your statements"</h1>
  </header>
  if @mine.is_empty() { <p class="empty">"You haven't given a statement yet."</p> }
  for statement in @mine { <blockquote>{statement.permission.text()}</blockquote> }
}
