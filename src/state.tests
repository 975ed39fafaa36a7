// These tests break each rule in `State.rules` on purpose. The mutations never do, so nothing else
// would notice if a rule were weakened or removed.
import time
import ../share/permission { Permission, Terms }

fn statement() -> Statement {
  terms = Terms { required: [1], channels: [:website], last_day: time.date(Moment.epoch()) }
  permission = Permission { sentences: ["It works.", "It's slow."], terms }
  Statement { credit: "Ann", permission, given_at: Moment.epoch() }
}

fn is_allowed(user_id: Str, role: Int = 0, make_edit: fn(edit State)) -> Bool {
  before = State {}
  var after = copy before, tx = saved_state.fake_tx(user_id, Moment.epoch(), role)
  make_edit(edit after)
  saved_state.run_rules(before, after, edit tx)
  tx.broken_rule is none
}

test "only staff can set someone else's name" {
  expect is_allowed("ann", current => current.names.put("ann", "Ann"))
  expect not is_allowed("bo", current => current.names.put("ann", "Ann"))
  expect is_allowed("bo", Role.marketer.rank(), current => current.names.put("ann", "Ann"))
}

test "nobody can put words in a customer's mouth" {
  expect is_allowed("ann", db => db.statements.put("s", Private("ann", statement())))
  expect not is_allowed(
    "bo",
    Role.admin.rank(),
    db => db.statements.put("s", Private("ann", statement())),
  )
}
