// Every statement, for a marketer to choose from.
import text_search
import ../../share/permission { Channel }
import ../../src/shown { ShownStatement }
import ../../src/statements
import ./layout { Shell }
import ./statement_parts { StatementCard }

view Library(
  edit search: Text = "",
  edit channel: Channel? = none,
  edit with_ended: Bool = false,
) at "/statements" in Shell {
  live all = await Server.statements.library()
  live found = @all.filter(
    statement => (@with_ended or statement.is_in_force) and matches(statement, @search, @channel)
  )

  <title>"Statements"</title>
  <hgroup>
    <h1>"Statements"</h1>
    <p>"What customers are happy to be quoted on. Highlighted sentences must stay in."</p>
  </hgroup>
  <div class="row">
    <input
      type="search"
      aria-label="Search"
      placeholder="Search words or names"
      value={edit @search}
    />
    <select aria-label="Channel" value={edit @channel}>
      <option value="">"Any channel"</option>
      for option in Channel.all { <option value={option.name}>{option.label}</option> }
    </select>
    <label><input type="checkbox" checked={edit @with_ended}/>"Show ended and withdrawn"</label>
  </div>
  if @all.is_empty() {
    <p class="empty">
      "Nobody has given a statement yet." <a href="/people">"Invite a customer"</a>
    </p>
  } else if @found.is_empty() {
    <p class="empty">"No statement matches."</p>
  }
  <div class="cards">
    for statement in @found {
      <StatementCard statement={statement}>
        <a class="button ghost small" href="/statements/{statement.id}">"Uses and history"</a>
        if statement.may_quote {
          <a
            class="button small"
            href="/statements/{statement.id}/quote"
            aria-label="Quote {statement.credit}"
          >
            "Quote this"
          </a>
        }
      </StatementCard>
    }
  </div>
}

fn matches(statement: ShownStatement, search: Str, channel: Channel?) -> Bool {
  if channel is some(wanted) and not statement.permission.terms.channels.has(wanted) {
    return false
  }

  text: Text =
    "{statement.permission.text()} {statement.credit} {statement.customer} {statement.email}"
  search.words().list().all(word => text_search.contains(text, word))
}
