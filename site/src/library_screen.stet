// Every statement, for a marketer to choose from.
import ../../share/permission { Channel }
import ../../src/statements { Filter }
import ./layout { Shell }
import ./statement_parts { StatementCard }

view Library(
  edit search: Text = "",
  edit channel: Channel? = none,
  edit with_ended: Bool = false,
  edit cursor: Text = "",
) at "/statements" in Shell {
  live shelf = await Server.statements.library(
    Filter { search: @search, channel: @channel, with_ended: @with_ended },
    @cursor,
  )

  <title>"Statements"</title>
  <hgroup>
    <h1>"Statements"</h1>
    <p>"What customers are happy to be quoted on. Highlighted sentences must stay in."</p>
  </hgroup>

  // A new search starts from the newest statement.
  <div class="row" on.input={@cursor = ""}>
    <input
      type="search"
      aria-label="Search"
      placeholder="Search words or names"
      value={edit @search}
    />
    <select aria-label="Channel" value={edit @channel}>
      <option value="">"Any channel"</option>
      for option in Channel.all { <option value={option.name}>{option.label}</option> }
    </select>
    <label><input type="checkbox" checked={edit @with_ended}/>"Show ended and withdrawn"</label>
  </div>
  if @shelf.is_book_empty {
    <p class="empty">
      "Nobody has given a statement yet." <a href="/people">"Invite a customer"</a>
    </p>
  } else if @shelf.statements.is_empty() {
    <p class="empty">"No statement matches."</p>
  }
  <div class="cards">
    for statement in @shelf.statements {
      <StatementCard statement={statement}>
        <a class="button ghost small" href="/statements/{statement.id}">"Uses and history"</a>
        if statement.may_quote {
          <a
            class="button small"
            href="/statements/{statement.id}/quote"
            aria-label="Quote {statement.credit}"
          >
            "Quote this"
          </a>
        }
      </StatementCard>
    }
  </div>
  <div class="row">
    if not @cursor.is_empty() { <button on.click={@cursor = ""}>"Newest"</button> }
    if @shelf.next is some(next) {
      <button class="end" on.click={@cursor = next}>"Older"</button>
    }
  </div>
}
