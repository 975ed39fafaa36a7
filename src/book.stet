// What the saved rows mean, in the words of the rules in NOTES.md. Only claims use these, so they
// can look at every row and never run. The code finds the same answers by lists and indexes.
import time { Date }
import ../share/renewal { is_ever_permitted }
import ../share/standing { Consent, Overrides, Standing }
import ./records { Quotation }
import ./state { State }

pub spec fn replaces(later: Quotation, earlier: Quotation) -> Bool {
  later.is_same_use(earlier)
    and later.use.consent is not :asked | :declined
    and earlier.use.consent is not :asked | :declined
    and not earlier.use.is_closed
}

pub spec fn is_replaced(db: State, id: Str) -> Bool {
  opaque
  db.quotation(id) is some(earlier) and any later_id: Text {
    id < later_id and db.quotation(later_id) is some(later) and replaces(later, earlier)
  }
}

// Whether the use may be up, and this is the quotation that says where it stands.
pub spec fn speaks_for_its_use(db: State, id: Str) -> Bool {
  db.quotation(id) is some(quotation)
    and quotation.use.consent is not :asked | :declined
    and not quotation.use.is_closed
    and not is_replaced(db, id)
}

// Whether the customer has declined `quotation`'s use or taken back an approval of it, and hasn't
// approved it since.
pub spec fn has_said_no(db: State, quotation: Quotation) -> Bool {
  opaque
  any id: Text {
    is_no_to(db, id, quotation) and not is_approved_after(db, id, quotation)
  }
}

pub spec fn is_no_to(db: State, id: Str, quotation: Quotation) -> Bool {
  db.quotation(id) is some(answered)
    and answered.is_same_use(quotation)
    and answered.use.consent is :declined | :revoked
}

pub spec fn is_approved_after(db: State, id: Str, quotation: Quotation) -> Bool {
  any later_id: Text {
    db.answer_number(id) < db.answer_number(later_id)
      and db.quotation(later_id) is some(later)
      and later.is_same_use(quotation)
      and later.use.consent is :approved(_)
  }
}

// Whether `overrides` are the true ones for `quotation`, which is saved under `id`.
pub spec fn has_overrides(db: State, id: Str, quotation: Quotation, overrides: Overrides) -> Bool {
  (overrides.replaced_by is not none) == is_replaced(db, id)
    and overrides.has_said_no == has_said_no(db, quotation)
}

pub spec fn has_permission(db: State, id: Str, today: Date) -> Bool {
  opaque
  db.quotation(id) is some(quotation)
    and not has_said_no(db, quotation)
    and db.statement(quotation.statement_id) is some(statement)
    and quotation.use.is_permitted(statement.permission, today)
}

pub spec fn is_cleared(db: State, id: Str, today: Date) -> Bool {
  speaks_for_its_use(db, id) and has_permission(db, id, today)
}

pub spec fn is_use_cleared(db: State, quotation: Quotation, today: Date) -> Bool {
  any id: Text {
    db.quotation(id) is some(other) and other.is_same_use(quotation) and is_cleared(db, id, today)
  }
}

pub spec fn must_come_down(db: State, id: Str, today: Date) -> Bool {
  speaks_for_its_use(db, id) and not has_permission(db, id, today)
}

// The sooner of the statement's last day and the approval's own.
pub spec fn last_day(db: State, id: Str) -> Date? {
  quotation = try db.quotation(id)
  statement_day = (try db.statement(quotation.statement_id)).permission.terms.last_day
  if quotation.use.consent is :approved(own) and own.last_day < statement_day {
    own.last_day
  } else {
    statement_day
  }
}

pub spec fn needs_warning(db: State, id: Str, today: Date) -> Bool {
  is_cleared(db, id, today)
    and last_day(db, id) is some(last)
    and (last.day_number() == today.day_number() + 30
      or last.day_number() == today.day_number() + 7)
}

pub spec fn is_waiting(db: State, id: Str, today: Date) -> Bool {
  db.quotation(id) is some(quotation)
    and quotation.use.consent is :asked
    and not quotation.use.is_closed
    and db.statement(quotation.statement_id) is some(statement)
    and statement.permission.is_in_force(today)
}

pub spec fn is_use_waiting(db: State, quotation: Quotation, today: Date) -> Bool {
  any id: Text {
    db.quotation(id) is some(other) and other.is_same_use(quotation) and is_waiting(db, id, today)
  }
}

// Whether `id` has the same use as `quotation`, and its request hasn't been answered or canceled.
pub spec fn is_open_request_for(db: State, id: Str, quotation: Quotation) -> Bool {
  db.quotation(id) is some(other)
    and other.is_same_use(quotation)
    and other.use.consent is :asked
    and not other.use.is_closed
}

// Whether `quotation`'s use rests on an approval that was given in `id`, even one that has stopped.
pub spec fn is_approval_of(db: State, id: Str, quotation: Quotation) -> Bool {
  db.quotation(id) is some(other)
    and other.is_same_use(quotation)
    and other.use.consent is :approved(_)
    and speaks_for_its_use(db, id)
}

// Whether `id` is a reason to refuse `quotation` as a repeat, while its permission is in force.
pub spec fn is_repeated_by(db: State, id: Str, quotation: Quotation, today: Date) -> Bool {
  is_open_request_for(db, id, quotation)
    or (db.quotation(id) is some(other)
      and other.is_same_use(quotation)
      and is_cleared(db, id, today))
}

pub spec fn agrees_with(db: State, id: Str, today: Date, standing: Standing) -> Bool {
  (standing is :cleared(_)) == is_cleared(db, id, today)
    and (standing is :must_come_down(_)) == must_come_down(db, id, today)
    and (standing is :replaced(_)) == is_replaced(db, id)
}

// Whether the use is cleared, or would be but for a last day.
pub spec fn is_renewable(db: State, id: Str) -> Bool {
  speaks_for_its_use(db, id)
    and db.quotation(id) is some(quotation)
    and not has_said_no(db, quotation)
    and db.statement(quotation.statement_id) is some(statement)
    and is_ever_permitted(quotation.use, statement.permission)
}

// Whether a renewal of the statement would offer this approval.
pub spec fn is_offered(db: State, id: Str, statement_id: Str) -> Bool {
  db.quotation(id) is some(quotation)
    and quotation.statement_id == statement_id
    and quotation.use.consent is :approved(_)
    and is_renewable(db, id)
}

pub spec fn is_renewal_waiting(db: State, id: Str, today: Date) -> Bool {
  db.renewal(id) is some(renewal)
    and renewal.outcome is :unanswered
    and today <= renewal.last_day
    and db.statement(renewal.statement_id) is some(statement)
    and not statement.permission.is_withdrawn
}

// No use is both cleared and listed to come down, or listed twice.
pub proof fn one_quotation_speaks_for_a_use(db: State, id: Text, other_id: Text) {
  require speaks_for_its_use(db, id) and speaks_for_its_use(db, other_id)
  require db.quotation(id) is some(one)
    and db.quotation(other_id) is some(other)
    and one.is_same_use(other)

  claim id == other_id
}

// An answer never brings a replaced quotation back, since consent that was given stays given.
pub proof fn replacing_lasts(before: State, after: State) {
  require every id: Text {
    if before.quotation(id) is some(was) and was.use.consent.was_given() {
      after.quotation(id) is some(now)
        and now.use.consent.was_given()
        and now.use.is_closed == was.use.is_closed
        and now.statement_id == was.statement_id
        and now.use.wording == was.use.wording
        and now.use.channel == was.use.channel
        and now.place == was.place
    }
  }

  claim every id: Text {
    if is_replaced(before, id) { is_replaced(after, id) }
  }
}

// A change that leaves the customer's answers as they were doesn't make a no stand.
pub proof fn only_an_answer_says_no(before: State, after: State, quotation: Quotation) {
  require identical(after.answer_numbers, before.answer_numbers)
  require every id: Text {
    identical(answer_in(after, id, quotation), answer_in(before, id, quotation))
  }

  claim if has_said_no(after, quotation) { has_said_no(before, quotation) }
}

spec fn answer_in(db: State, id: Str, quotation: Quotation) -> Consent? {
  other = try db.quotation(id)
  if other.is_same_use(quotation) and other.use.consent is not :passed | :asked {
    other.use.consent
  } else {
    none
  }
}
