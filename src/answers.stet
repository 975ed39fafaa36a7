// A customer's answers to the quotations that didn't pass.
import calls { Seen }
import time { Date }
import server/backend { Tx, User }
import ../share/permission { Terms }
import ../share/standing { Use }
import ./access { Visible }
import ./answer_order
import ./book
import ./notices
import ./quotations { advance }
import ./records { Quotation, Statement, Step }
import ./replacements
import ./standings
import ./state { State }

// A quotation never changes, so its id says what the customer saw of it. The terms can, and they
// say how long the approval lasts.
export mutation approve(user: User, edit db: State, edit tx: Tx, id: Text, seen: Seen<Terms>) {
  // A yes to a waiting request is accepted, and is for the terms that the customer saw.
  claim if (old db).is_valid() {
    succeeds
      == ((old db).quotations.row(id)?.owner == user.id
        and (old db).quotation(id) is some(asked)
        and asked.use.consent is :asked
        and not asked.use.is_closed
        and (old db).statement(asked.statement_id) is some(quoted)
        and quoted.permission.is_in_force(time.date(old tx.now))
        and quoted.permission.terms == seen.value)
  }

  claim if succeeds {
    db.quotation(id)?.use.consent is some(:approved(terms)) and terms == seen.value
  }

  // It ends any no to that use.
  claim if succeeds and db.quotation(id) is some(answered) { not book.has_said_no(db, answered) }

  found = access.quotation_to_answer(db, user, id)
  statement = access.statement(db, user, found.row.statement_id).row
  check_is_waiting(found.row, statement, time.date(tx.now))
  seen.check_unchanged(
    statement.permission.terms,
    "Your terms have changed since this was shown. Check them, and try again.",
  )
  approved = Use {
    ..found.row.use,
    consent: :approved(statement.permission.terms),
    approved_in: statement.permission.revisions.latest,
  }

  save_answer(edit db, edit tx, found, approved, :approved)
  notices.tell(edit tx, found.row.marketer_id, :answer(id))
}

export mutation decline(user: User, edit db: State, edit tx: Tx, id: Text) {
  // After a no, there's no earlier yes left that could clear the same use, whatever the terms
  // become.
  claim if succeeds {
    db.quotation(id) is some(declined)
      and declined.use.consent is :declined
      and every other_id: Text { not book.is_approval_of(db, other_id, declined) }
  }

  // The no then stands, whatever was answered before.
  claim if succeeds and db.quotation(id) is some(declined) { book.has_said_no(db, declined) }

  // The team is told just if that brings the use down.
  claim if succeeds and (old db).quotation(id) is some(asked) {
    (notices.tell_staff_to_take_down called)
      == book.is_use_cleared(old db, asked, time.date(old tx.now))
  }

  found = access.quotation_to_answer(db, user, id)
  statement = access.statement(db, user, found.row.statement_id).row
  today = time.date(tx.now)
  spec before = db
  check_is_waiting(found.row, statement, today)
  if standings.of_use(db, user, found.row, statement.permission, today).is_cleared {
    notices.tell_staff_to_take_down(edit tx)
  }

  if approval_of(db, user, found.row) is some(earlier) {
    save_answer(edit db, edit tx, earlier, Use { ..earlier.row.use, consent: :revoked }, :revoked)
  }

  save_answer(edit db, edit tx, found, Use { ..found.row.use, consent: :declined }, :declined)
  notices.tell(edit tx, found.row.marketer_id, :answer(id))
  proof book.replacing_lasts(before, db)
}

// Finds the approval that this quotation's use rests on.
fn approval_of(db: State, user: User, quotation: Quotation) -> Visible<Quotation>? {
  claim if succeeds and result is some(found) {
    db.has_quotation(found.id, found.customer_id, found.row)
      and found.customer_id == user.id
      and book.is_approval_of(db, found.id, quotation)
  }

  claim if succeeds {
    every id: Text {
      if book.is_approval_of(db, id, quotation) { result?.id == id }
    }
  }

  key = quotation.use_key()
  uses = access.quotations_of(db, user, quotation.statement_id)
  replaced_by = replacements.among(db, uses)
  approval = try uses.first_where(it => {
    it.row.use.consent is :approved(_)
      and not it.row.use.is_closed
      and not replaced_by.has(it.id)
      and it.row.use_key() == key
  })

  prove every id: Text {
    if book.is_approval_of(db, id, quotation) { id == approval.id }
  } by {
    if book.is_approval_of(db, id, quotation) {
      book.one_quotation_speaks_for_a_use(db, id, approval.id)
    }
  }

  access.quotation_to_answer(db, user, approval.id)
}

export mutation revoke(user: User, edit db: State, edit tx: Tx, id: Text) {
  // A customer can always take back the approval that a use rests on.
  claim if (old db).is_valid() {
    succeeds
      == ((old db).quotations.row(id)?.owner == user.id
        and (old db).quotation(id)?.use.consent is some(:approved(_))
        and book.speaks_for_its_use(old db, id))
  }

  claim if succeeds { db.quotation(id)?.use.consent is some(:revoked) }

  // That's a no, which then stands against the whole use.
  claim if succeeds and db.quotation(id) is some(revoked) {
    every other: Quotation {
      if revoked.is_same_use(other) { book.has_said_no(db, other) }
    }
  }

  found = access.quotation_to_answer(db, user, id)
  if found.row.use.consent is not :approved(_) {
    fail calls.invalid("There's no approval to take back.")
  }

  if found.row.use.is_closed { fail calls.invalid("This has already been taken down.") }
  replacements.check_not_replaced(db, user, found)
  save_answer(edit db, edit tx, found, Use { ..found.row.use, consent: :revoked }, :revoked)
  notices.tell_staff_to_take_down(edit tx)
}

fn save_answer(edit db: State, edit tx: Tx, found: Visible<Quotation>, use: Use, step: Step) {
  answer_order.put_last(edit db, found.row.statement_id, found.id)
  advance(edit db, edit tx, found, use, step)
}

fn check_is_waiting(quotation: Quotation, statement: Statement, today: Date) {
  match quotation.use.consent {
    :asked => {}
    :passed => fail calls.invalid("This fitted your terms, so it needs no answer.")
    else => fail calls.invalid("You've already answered this request.")
  }

  if quotation.use.is_closed { fail calls.invalid("This request has been canceled.") }
  statement.check_in_force(today)
}
