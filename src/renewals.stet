// Asking a customer to renew a statement, and following what becomes of that.
import calls
import time { Date }
import server/backend { Now, Tx, User }
import server/private_rows { Private }
import ../share/permission { Permission }
import ../share/renewal { Outcome, days_between, days_of_quiet, is_renewable }
import ./access { Visible }
import ./book
import ./history
import ./notices
import ./records { Quotation, Renewal, RenewalStep, Statement }
import ./shown { ShownRenewal }
import ./standings
import ./state { State }
import ./statements { day_has_passed }

pub type Note = records.Note

export query one(user: User, now: Now, db: State, id: Text) -> ShownRenewal {
  shown.renewal(db, user, time.date(now), access.renewal(db, user, id))
}

// The one that has waited longest comes first.
export query waiting(user: User, now: Now, db: State) -> List<ShownRenewal> {
  claim if succeeds {
    every id: Text {
      result.any(it => it.id == id)
        == (access.may_see_renewal(db, user, id)
          and book.is_renewal_waiting(db, id, time.date(now)))
    }
  }

  access.unanswered_renewals(db, user)
    .map(found => shown.renewal(db, user, time.date(now), found))
    .filter(it => it.standing is :waiting)
    .sorted_by(it => it.asked_at)
}

export mutation ask(
  user: User,
  edit db: State,
  edit tx: Tx,
  statement_id: Text,
  last_day: Date,
  note: Note,
) -> Text {
  // A marketer is refused for just the reasons in NOTES.md.
  claim if (old db).is_valid() {
    succeeds
      == (access.is_staff(user) and may_ask(old db, statement_id, last_day, time.date(old tx.now)))
  }

  claim changes_no_use(old db, db)

  access.check_is_staff(user)
  statement = access.statement(db, user, statement_id)
  (permission, today) = (statement.row.permission, time.date(tx.now))
  if permission.is_withdrawn {
    fail calls.invalid("The permission to quote this statement has been withdrawn.")
  }

  earlier = access.renewals_of(db, user, statement_id)
  if earlier.any(it => it.row.standing(permission, today) is :waiting) {
    fail calls.invalid("A renewal of this statement is already waiting for an answer.")
  }

  if earlier.any(
    it => it.row.outcome is :declined(day) and days_between(day, today) < days_of_quiet
  ) {
    fail calls.invalid("The customer declined to renew this fewer than {days_of_quiet} days ago.")
  }

  check_day(last_day, permission, today)
  if last_day == permission.terms.last_day
      and not extends_an_approval(db, user, statement, last_day) {
    fail calls.invalid(
      "That day would extend neither the statement nor any approval.",
      field: "last_day",
    )
  }

  id = tx.new_id()
  db.renewals.insert(id, Private(statement.customer_id, Renewal {
    statement_id,
    marketer_id: user.id,
    last_day,
    note,
    asked_at: tx.now,
    outcome: :unanswered,
  }))

  history.record(
    edit db,
    edit tx,
    statement.customer_id,
    statement_id,
    :renewal(id, :asked(last_day)),
  )
  notices.tell(edit tx, statement.customer_id, :renewal_asked(id))
  id
}

fn extends_an_approval(
  db: State,
  user: User,
  statement: Visible<Statement>,
  last_day: Date,
) -> Bool {
  proved require db.has_statement(statement.id, statement.customer_id, statement.row)
  claim succeeds == access.may_see_statement(db, user, statement.id)
  claim if succeeds {
    result == offers_one_that_ends_before(db, statement.id, last_day)
  }

  renewable_uses(db, user, statement)
    .any(it => it.row.use.consent is :approved(own) and own.last_day < last_day)
}

export mutation cancel(user: User, edit db: State, edit tx: Tx, id: Text) {
  claim changes_no_use(old db, db)

  found = access.renewal_to_cancel(db, user, id)
  check_is_waiting(db, user, found.row, time.date(tx.now))
  settle(edit db, edit tx, found, :canceled, :canceled)
}

// Saves what has become of a renewal.
pub fn settle(
  edit db: State,
  edit tx: Tx,
  found: Visible<Renewal>,
  outcome: Outcome,
  step: RenewalStep,
) {
  claim identical(db, State { ..old db, renewals: db.renewals, history: db.history })
  claim db.renewals.differs_only_at((old db).renewals, found.id)
  claim db.has_renewal(found.id, found.customer_id, Renewal { ..found.row, outcome })
  claim history.was_added_to(old db, db, found.row.statement_id)

  Visible { id, customer_id, row } = found
  db.renewals.put(id, Private(customer_id, Renewal { ..row, outcome }))
  history.record(edit db, edit tx, customer_id, row.statement_id, :renewal(id, step))
}

// The statement's uses that are cleared, or would be but for a last day.
pub fn renewable_uses(
  db: State,
  user: User,
  statement: Visible<Statement>,
) -> List<Visible<Quotation>> {
  proved require db.has_statement(statement.id, statement.customer_id, statement.row)
  claim succeeds == access.may_see_statement(db, user, statement.id)
  claim if succeeds { access.are_saved(db, result) }
  claim if succeeds {
    every id: Text {
      access.has_id(result, id)
        == (db.quotation(id)?.statement_id == statement.id and book.is_renewable(db, id))
    }
  }

  uses = access.quotations_of(db, user, statement.id)
  overrides = standings.overrides_among(db, uses)
  permission = statement.row.permission
  var found = List<Visible<Quotation>>()
  for done, it in uses {
    invariant access.are_saved(db, found)
    invariant every id: Text {
      access.has_id(found, id)
        == (book.is_renewable(db, id) and any i in 0..done { uses[i].id == id })
    }

    is_kept = is_renewable(it.row.use, overrides.of(it.id), permission)
    prove identical(db.quotation(it.id), some(it.row))
    prove is_kept == book.is_renewable(db, it.id)
    if is_kept { found.push(it) }
  }

  found
}

pub fn check_day(last_day: Date, permission: Permission, today: Date) {
  if last_day < today { fail day_has_passed() }
  if last_day < permission.terms.last_day {
    fail calls.invalid(
      "That's before the statement's last day. Choose a later one.",
      field: "last_day",
    )
  }
}

pub fn check_is_waiting(db: State, user: User, asked: Renewal, today: Date) {
  match asked.standing(access.statement(db, user, asked.statement_id).row.permission, today) {
    :waiting => {}
    :lapsed => fail calls.invalid("This renewal has lapsed.")
    :canceled => fail calls.invalid("This renewal has been canceled.")
    :accepted(_) | :declined => fail calls.invalid("This renewal has already been answered.")
  }
}

// ## What the claims mean

spec fn may_ask(db: State, statement_id: Str, last_day: Date, today: Date) -> Bool {
  statement = db.statement(statement_id) else return false
  permission = statement.permission
  not permission.is_withdrawn
    and last_day >= today
    and last_day >= permission.terms.last_day
    and (last_day > permission.terms.last_day
      or offers_one_that_ends_before(db, statement_id, last_day))
    and every id: Text {
      if db.renewal(id) is some(earlier) and earlier.statement_id == statement_id {
        not book.is_renewal_waiting(db, id, today)
          and not (earlier.outcome is :declined(day) and today.day_number() < day.day_number() + 30)
      }
    }
}

spec fn offers_one_that_ends_before(db: State, statement_id: Str, last_day: Date) -> Bool {
  any id: Text {
    book.is_offered(db, id, statement_id)
      and db.quotation(id)?.use.consent is some(:approved(own))
      and own.last_day < last_day
  }
}

// A use's standing comes from these three tables alone.
pub spec fn changes_no_use(before: State, after: State) -> Bool {
  identical(after.statements, before.statements)
    and identical(after.quotations, before.quotations)
    and identical(after.answer_numbers, before.answer_numbers)
}
