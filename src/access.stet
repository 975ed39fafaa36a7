// Who may see and do what. Queries and mutations get their rows from these functions, and don't
// test the user themselves.
import calls
import server/backend { User }
import server/private_rows { Private }
import server/store
import ./records { Entry, Quotation, Renewal, Statement }
import ./roles { Role }
import ./state { State }

// A row that the user may see, with its id and the id of the customer whose words it's about.
pub data Visible<T> { id: Text, customer_id: Text, row: T }

pub fn Visible.is_about<T>(self, user: User) -> Bool { @customer_id == user.id }

pub fn is_staff(user: User) -> Bool { user.role >= Role.marketer.rank() }

pub fn check_is_staff(user: User) {
  if not is_staff(user) { fail calls.forbidden("That's only for the marketing team.") }
}

pub fn check_is_customer(user: User) {
  if is_staff(user) {
    fail calls.forbidden("Only a customer can give a statement.")
  }
}

// This is the only way that a query or a mutation can look inside a customer's row.
pub fn open<T: Copy + Owned>(user: User, id: Str, stored: Private<T>) -> Visible<T>? {
  claim (result is not none) == (stored.owner == user.id or user.role >= Role.marketer.rank())

  if stored.owner != user.id and not is_staff(user) { return none }
  row = try stored.read(private_rows.read_as(stored.owner))
  Visible { id, customer_id: stored.owner, row: copy row }
}

// ## Statements

pub fn statement(db: State, user: User, id: Str) -> Visible<Statement> {
  claim succeeds == may_see_statement(db, user, id)
  claim if succeeds {
    result.id == id and db.has_statement(id, result.customer_id, result.row)
  }

  if db.statements.get(id) is some(stored) and open(user, id, stored) is some(found) {
    return found
  }

  fail calls.not_found("There's no such statement.")
}

pub fn own_statement(db: State, user: User, id: Str) -> Visible<Statement> {
  found = statement(db, user, id)
  if not found.is_about(user) {
    fail calls.forbidden("Only the customer who gave a statement can change it.")
  }

  found
}

// This and the other lists have the newest first.
pub fn page_of_statements<T: Owned>(
  db: State,
  user: User,
  cursor: Str,
  to_item: fn(Visible<Statement>) -> T?,
) -> store.Page<T> {
  check_is_staff(user)
  db.statements.all()
    .reversed()
    .page(cursor, 50, (id, stored) => to_item(try open(user, id, stored)))
}

pub fn own_statements(db: State, user: User) -> List<Visible<Statement>> {
  ids = db.statements.all_with_key(it => it.customer, user.id).reversed().keys()
  ids.filter_map(id => open(user, id, try db.statements.get(id)))
}

// ## Quotations

pub fn quotation(db: State, user: User, id: Str) -> Visible<Quotation> {
  claim succeeds == may_see_quotation(db, user, id)
  claim if succeeds {
    result.id == id and db.has_quotation(id, result.customer_id, result.row)
  }

  if db.quotations.get(id) is some(stored) and open(user, id, stored) is some(found) {
    return found
  }

  fail calls.not_found("There's no such quotation.")
}

pub fn quotation_to_answer(db: State, user: User, id: Str) -> Visible<Quotation> {
  found = quotation(db, user, id)
  if not found.is_about(user) {
    fail calls.forbidden("Only the customer who is quoted can answer.")
  }

  found
}

pub fn quotation_to_close(db: State, user: User, id: Str) -> Visible<Quotation> {
  check_is_staff(user)
  quotation(db, user, id)
}

// A customer gets the quotations of their own words, and the staff get them all.
pub fn quotations(db: State, user: User) -> List<Visible<Quotation>> {
  claim are_saved(db, result) and are_newest_first(result)
  claim every id: Text { has_id(result, id) == may_see_quotation(db, user, id) }

  ids = if is_staff(user) {
    db.quotations.all().reversed().keys()
  } else {
    db.quotations.all_with_key(it => it.customer, user.id).reversed().keys()
  }

  open_quotations(db, user, ids)
}

pub fn quotations_of(db: State, user: User, statement_id: Str) -> List<Visible<Quotation>> {
  claim succeeds == may_see_statement(db, user, statement_id)
  claim if succeeds { are_saved(db, result) and are_newest_first(result) }
  claim if succeeds {
    every id: Text {
      if db.quotation(id) is some(row) and row.statement_id == statement_id { has_id(result, id) }
    }
  }

  claim if succeeds {
    every found in result { found.row.statement_id == statement_id }
  }

  quoted = statement(db, user, statement_id)
  open_quotations(
    db,
    user,
    db.quotations.all_with_key(it => it.statement, quoted.id).reversed().keys(),
  )
}

// A list that left a row out could hide a replacement or a takedown, so this doesn't skip any.
fn open_quotations(db: State, user: User, ids: [Text]) -> List<Visible<Quotation>> {
  claim result.size == ids.size and are_saved(db, result)
  claim every i in 0..ids.size { result[i].id == ids[i] }

  ids.map(id => {
    stored = db.quotations.get(id) else panic("an index only has saved rows")
    open(user, id, stored) else panic("a quotation belongs to its statement's customer")
  })
}

pub spec fn may_see_statement(db: State, user: User, id: Str) -> Bool {
  db.statements.row(id) is some(stored)
    and (stored.owner == user.id or user.role >= Role.marketer.rank())
}

pub spec fn may_see_quotation(db: State, user: User, id: Str) -> Bool {
  db.quotations.row(id) is some(stored)
    and (stored.owner == user.id or user.role >= Role.marketer.rank())
}

pub spec fn are_saved(db: State, listed: [Visible<Quotation>]) -> Bool {
  opaque
  every found in listed { identical(db.quotation(found.id), some(found.row)) }
}

pub spec fn has_id(listed: [Visible<Quotation>], id: Str) -> Bool {
  any found in listed { found.id == id }
}

pub spec fn are_newest_first(listed: [Visible<Quotation>]) -> Bool {
  opaque
  every i in 0..listed.size {
    every j in 0..i { listed[i].id < listed[j].id }
  }
}

// ## Renewals

pub fn renewal(db: State, user: User, id: Str) -> Visible<Renewal> {
  claim succeeds == may_see_renewal(db, user, id)
  claim if succeeds {
    result.id == id and db.has_renewal(id, result.customer_id, result.row)
  }

  if db.renewals.get(id) is some(stored) and open(user, id, stored) is some(found) { return found }

  fail calls.not_found("There's no such renewal.")
}

pub fn renewal_to_answer(db: State, user: User, id: Str) -> Visible<Renewal> {
  found = renewal(db, user, id)
  if not found.is_about(user) {
    fail calls.forbidden("Only the customer who is quoted can answer.")
  }

  found
}

pub fn renewal_to_cancel(db: State, user: User, id: Str) -> Visible<Renewal> {
  check_is_staff(user)
  renewal(db, user, id)
}

pub fn renewals_of(db: State, user: User, statement_id: Str) -> List<Visible<Renewal>> {
  claim every found in result {
    identical(db.renewal(found.id), some(found.row)) and found.row.statement_id == statement_id
  }

  claim every id: Text {
    if may_see_renewal(db, user, id) and db.renewal(id)?.statement_id == statement_id {
      any found in result { found.id == id }
    }
  }

  open_renewals(db, user, db.renewals.all_with_key(it => it.statement, statement_id).keys())
}

// This leaves out those that are over, since every use that's shown needs it.
pub fn unanswered_renewals_of(db: State, user: User, statement_id: Str) -> List<Visible<Renewal>> {
  open_renewals(db, user, db.renewals.all_with_key(it => it.unanswered, statement_id).keys())
}

// A customer gets those of their own statements, and the staff get them all.
pub fn unanswered_renewals(db: State, user: User) -> List<Visible<Renewal>> {
  claim every found in result { identical(db.renewal(found.id), some(found.row)) }
  claim every id: Text {
    result.any(it => it.id == id)
      == (may_see_renewal(db, user, id) and db.renewal(id)?.outcome is some(:unanswered))
  }

  open_renewals(db, user, db.renewals.all_by(it => it.unanswered).keys())
}

fn open_renewals(db: State, user: User, ids: [Text]) -> List<Visible<Renewal>> {
  claim every found in result { identical(db.renewal(found.id), some(found.row)) }
  claim every id: Text {
    result.any(it => it.id == id) == (ids.has(id) and may_see_renewal(db, user, id))
  }

  var opened = List<Visible<Renewal>>()
  for done, id in ids {
    invariant every found in opened { identical(db.renewal(found.id), some(found.row)) }
    invariant every key: Text {
      opened.any(it => it.id == key) == (ids[..done].has(key) and may_see_renewal(db, user, key))
    }

    stored = db.renewals.get(id) else panic("an index only has saved rows")
    if open(user, id, stored) is some(found) { opened.push(found) }
  }

  opened
}

pub spec fn may_see_renewal(db: State, user: User, id: Str) -> Bool {
  db.renewals.row(id) is some(stored)
    and (stored.owner == user.id or user.role >= Role.marketer.rank())
}

// ## History

pub fn history_of(db: State, user: User, statement_id: Str) -> List<Visible<Entry>> {
  keys = db.history.all().under(statement(db, user, statement_id).id).reversed().keys()
  keys.filter_map(key => open(user, key.1, try db.history.get(key)))
}
