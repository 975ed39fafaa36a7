// These tests break each rule in `State.rules` on purpose. The mutations never do, so nothing else
// would notice if a rule were weakened or removed.
import ../share/permission { march, sample_permission }

fn statement() -> Statement {
  Statement {
    credit: "Ann",
    email: "ann@example.com",
    permission: sample_permission(),
    given_at: Moment.epoch(),
  }
}

// Ann has given two statements, and has withdrawn one.
fn sample_state() -> State {
  var db = State {}
  for id in ["given", "withdrawn"] { db.statements.put(id, Private("ann", statement())) }
  edit_statement(edit db, "withdrawn", it => { it.permission.is_withdrawn = true })
  db
}

fn edited<T: Copy + Owned>(row: Private<T>?, change: fn(edit T)) -> Private<T> {
  stored = row else panic("the sample has no such row")
  var value = copy (stored.read(private_rows.read_as(stored.owner)) else never)
  change(edit value)
  Private(stored.owner, value)
}

fn edit_statement(edit db: State, id: Str, change: fn(edit Statement)) {
  db.statements.put(id, edited(db.statements.get(id), change))
}

table role_of(user_id: Str) -> Role {
  "admin" => :admin
  "mia"   => :marketer
  else    => :customer
}

fn is_allowed(user_id: Str, day: Int = 1, make_edit: fn(edit State)) -> Bool {
  before = sample_state()
  var after = copy before
  var tx = saved_state.fake_tx(user_id, march(day).start_of_day(), role_of(user_id).rank())
  make_edit(edit after)
  saved_state.run_rules(before, after, edit tx)
  tx.broken_rule is none
}

fn may_edit_statement(user_id: Str, id: Str, change: fn(edit Statement)) -> Bool {
  is_allowed(user_id, db => edit_statement(edit db, id, change))
}

test "only staff can set someone else's name" {
  expect is_allowed(each("ann", "mia"), db => db.names.put("ann", "Ann"))
  expect not is_allowed("bo", db => db.names.put("ann", "Ann"))
}

test "nobody can put words in a customer's mouth" {
  expect is_allowed("ann", db => db.statements.put("new", Private("ann", statement())))
  expect not is_allowed(
    each("bo", "admin", ""),
    db => db.statements.put("new", Private("ann", statement())),
  )
}

test "a statement's words and credit never change" {
  expect not may_edit_statement("ann", "given", it => it.permission.sentences.push("Wow."))
  expect not may_edit_statement("ann", "given", it => { it.credit = "The Pope" })
  expect not may_edit_statement("ann", "given", it => { it.email = "pope@example.com" })
  expect not is_allowed("ann", db => db.statements.remove("given"))
  expect not is_allowed("bo", db => db.statements.put("given", Private("bo", statement())))
}

test "only the customer can change their terms" {
  expect may_edit_statement("ann", "given", it => it.permission.terms.channels.push(:ads))
  expect not may_edit_statement(
    each("bo", "admin", ""),
    "given",
    it => it.permission.terms.channels.push(:ads),
  )
  expect not may_edit_statement("bo", "given", it => { it.permission.is_withdrawn = true })
}

test "a withdrawal is final" {
  expect may_edit_statement("ann", "given", it => { it.permission.is_withdrawn = true })
  expect not may_edit_statement("ann", "withdrawn", it => { it.permission.is_withdrawn = false })
}
