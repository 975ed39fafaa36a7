// Withdrawing one statement, or all of a customer's.
import server/backend { Staff, Tx, User }
import server/private_rows { Private }
import ../share/permission { Permission }
import ./access
import ./history
import ./notices
import ./records { Happening, Statement }
import ./state { State }
import ./statements { save }

// A customer who can't sign in can't withdraw, so disabling their account does that for them.
pub fn withdraw_all(edit db: State, edit tx: Tx, staff: Staff, customer_id: Str) {
  // It withdraws all of that customer's statements, and touches nobody else's.
  claim if succeeds { has_withdrawn_all(db, customer_id) }
  claim every key: Text {
    (old db).statements.row(key)?.owner == customer_id
      or identical(db.statements.row(key), (old db).statements.row(key))
  }

  claim every key: Text {
    is_kept_or_withdrawn((old db).statements.row(key), db.statements.row(key))
  }

  claim every key: Text { is_kept_or_recorded(old db, db, key) }
  claim history.keeps_every_entry(old db, db)
  claim identical(db, State { ..old db, statements: db.statements, history: db.history })

  var is_any_down = false
  ids = db.statements.all_with_key(it => it.customer, customer_id).keys()
  for done, id in ids {
    invariant every i in 0..done { is_withdrawn(db, ids[i]) }
    invariant every key: Text {
      (old db).statements.row(key)?.owner == customer_id
        or identical(db.statements.row(key), (old db).statements.row(key))
    }

    invariant every key: Text {
      is_kept_or_withdrawn((old db).statements.row(key), db.statements.row(key))
    }

    // Each withdrawal so far has its line of history.
    invariant every key: Text { is_kept_or_recorded(old db, db, key) }
    invariant history.keeps_every_entry(old db, db)
    invariant identical(db, State { ..old db, statements: db.statements, history: db.history })

    if withdraw_one(edit db, edit tx, User.of_staff(staff), id, :account_disabled) {
      is_any_down = true
    }
  }

  if is_any_down { notices.tell_staff_to_take_down(edit tx) }
}

// Returns true if that brings any use down.
pub fn withdraw_one(edit db: State, edit tx: Tx, user: User, id: Text, why: Happening) -> Bool {
  claim succeeds == access.may_see_statement(old db, user, id)
  claim if succeeds { is_withdrawn(db, id) }
  claim db.statements.differs_only_at((old db).statements, id)
  claim is_kept_or_withdrawn((old db).statements.row(id), db.statements.row(id))
  claim every key: Text { is_kept_or_recorded(old db, db, key) }
  claim history.keeps_every_entry(old db, db)
  claim identical(db, State { ..old db, statements: db.statements, history: db.history })

  found = access.statement(db, user, id)
  saved = found.row.permission
  if saved.is_withdrawn { return false }
  save(user, edit db, edit tx, found, Permission { ..saved, is_withdrawn: true }, why)
}

// ## What the claims mean by withdrawn

pub spec fn is_withdrawn(db: State, id: Str) -> Bool {
  db.statement(id) is some(statement) and statement.permission.is_withdrawn
}

pub spec fn has_withdrawn_all(db: State, customer_id: Str) -> Bool {
  every id: Text {
    if db.statements.row(id)?.owner == customer_id { is_withdrawn(db, id) }
  }
}

// ## What the proofs of `State.rules` need to know about that loop

spec fn is_kept_or_withdrawn(old_row: Private<Statement>?, new_row: Private<Statement>?) -> Bool {
  before = old_row else return new_row is none
  after = new_row else return false
  was = before.read(private_rows.read_as(before.owner)) else return false
  now = after.read(private_rows.read_as(before.owner)) else return false
  was.credit == now.credit
    and was.email == now.email
    and was.given_at == now.given_at
    and was.permission.sentences == now.permission.sentences
    and was.permission.terms == now.permission.terms
    and was.permission.revisions == now.permission.revisions
    and (now.permission.is_withdrawn or not was.permission.is_withdrawn)
}

spec fn is_kept_or_recorded(before: State, after: State, id: Text) -> Bool {
  new_entries = after.history.count_in(:under(id)) - before.history.count_in(:under(id))
  new_entries > 0
    or (new_entries == 0 and identical(before.statements.row(id), after.statements.row(id)))
}
