// Withdrawing one statement, or all of a customer's.
import server/backend { Staff, Tx, User }
import server/private_rows { Private }
import ../share/permission { Permission }
import ./access
import ./records { Happening, Statement }
import ./state { State }
import ./statements { save }

// A customer who can't sign in can't withdraw, so disabling their account does that for them.
pub fn withdraw_all(edit db: State, edit tx: Tx, staff: Staff, customer_id: Str) {
  claim every key: Text {
    is_kept_or_withdrawn((old db).statements.row(key), db.statements.row(key))
  }

  claim every key: Text { is_kept_or_recorded(old db, db, key) }

  for id in db.statements.all_with_key(it => it.customer, customer_id).keys() {
    invariant every key: Text {
      is_kept_or_withdrawn((old db).statements.row(key), db.statements.row(key))
    }

    // Each withdrawal so far has its line of history.
    invariant every key: Text { is_kept_or_recorded(old db, db, key) }

    withdraw_one(edit db, edit tx, User.of_staff(staff), id, :account_disabled)
  }
}

pub fn withdraw_one(edit db: State, edit tx: Tx, user: User, id: Text, why: Happening) {
  claim db.statements.differs_only_at((old db).statements, id)
  claim is_kept_or_withdrawn((old db).statements.row(id), db.statements.row(id))
  claim every key: Text { is_kept_or_recorded(old db, db, key) }

  found = access.statement(db, user, id)
  saved = found.row.permission
  if saved.is_withdrawn { return }
  save(user, edit db, edit tx, found, Permission { ..saved, is_withdrawn: true }, why)
}

// ## What the proofs of `State.rules` need to know about that loop

spec fn is_kept_or_withdrawn(old_row: Private<Statement>?, new_row: Private<Statement>?) -> Bool {
  before = old_row else return new_row is none
  after = new_row else return false
  was = before.read(private_rows.read_as(before.owner)) else return false
  now = after.read(private_rows.read_as(before.owner)) else return false
  was.credit == now.credit
    and was.email == now.email
    and was.given_at == now.given_at
    and was.permission.sentences == now.permission.sentences
    and was.permission.terms == now.permission.terms
    and (now.permission.is_withdrawn or not was.permission.is_withdrawn)
}

spec fn is_kept_or_recorded(before: State, after: State, id: Text) -> Bool {
  new_entries = after.history.count_in(:under(id)) - before.history.count_in(:under(id))
  new_entries > 0
    or (new_entries == 0 and identical(before.statements.row(id), after.statements.row(id)))
}
