// Listing the uses that must come down, and closing a use. Any marketer may close any use, so that
// none is stranded when its own marketer is away.
import calls
import time
import server/backend { Now, Tx, User }
import ../share/standing { Use }
import ./access
import ./book
import ./quotations { advance }
import ./replacements
import ./shown { ShownQuotation }
import ./state { State }

export query due(user: User, now: Now, db: State) -> List<ShownQuotation> {
  // The staff always get the list. It has each use that must come down, once, and no other.
  claim if db.is_valid() { succeeds == access.is_staff(user) }
  claim if succeeds and db.is_valid() {
    every id: Text {
      result.any(it => it.id == id) == book.must_come_down(db, id, time.date(now))
    }
  }

  claim if succeeds { result.all_distinct(it => it.id) }
  claim if succeeds and db.is_valid() { result.all(it => it.is_true_to(db, time.date(now))) }

  access.check_is_staff(user)
  all = quotations.list(user, now, db)
  prove if db.is_valid() {
    every it in all {
      (it.standing is :must_come_down(_)) == book.must_come_down(db, it.id, time.date(now))
    }
  }

  all.filter(use => use.standing is :must_come_down(_))
}

export mutation mark_taken_down(user: User, edit db: State, edit tx: Tx, id: Text) {
  // Nothing can get stuck on the takedown list.
  claim if (old db).is_valid() {
    succeeds == (access.is_staff(user) and book.speaks_for_its_use(old db, id))
  }

  claim if succeeds { db.quotation(id)?.use.is_closed == true }

  found = access.quotation_to_close(db, user, id)
  if not found.row.use.consent.was_given() { fail calls.invalid("This was never cleared for use.") }
  if found.row.use.is_closed {
    fail calls.invalid("This has already been marked as taken down.")
  }

  replacements.check_not_replaced(db, user, found)
  advance(edit db, edit tx, found, Use { ..found.row.use, is_closed: true }, :taken_down)
}

export mutation cancel_request(user: User, edit db: State, edit tx: Tx, id: Text) {
  found = access.quotation_to_close(db, user, id)
  if found.row.use.consent is not :asked { fail calls.invalid("This has already been decided.") }
  if found.row.use.is_closed {
    fail calls.invalid("This request has already been canceled.")
  }

  advance(edit db, edit tx, found, Use { ..found.row.use, is_closed: true }, :canceled)
}
