// Which quotations have been replaced by a later one of the same use. Like a standing, this is
// worked out each time and never saved. It lasts because consent that `was_given` always stays so.
import calls
import server/backend { User }
import ./access { Visible }
import ./book { is_replaced, replaces }
import ./records { Quotation, UseKey }
import ./state { State }

// Maps each replaced quotation's id to the id of the one that replaced it. `quotations` has the
// newest first, and all of a use's or none. A use can't be submitted while a request for it
// waits, so that's also the order in which they were allowed.
pub fn among(db: State, quotations: [Visible<Quotation>]) -> Map<Text, Text> {
  proved require access.are_saved(db, quotations) and access.are_newest_first(quotations)
  proved require if db.is_valid() { has_whole_uses(db, quotations) }

  claim if has_whole_uses(db, quotations) {
    every found in quotations { result.has(found.id) == is_replaced(db, found.id) }
  }

  pair_up(quotations)
}

pub fn check_not_replaced(db: State, user: User, found: Visible<Quotation>) {
  proved require identical(db.quotation(found.id), some(found.row))
  claim succeeds
    == (access.may_see_statement(db, user, found.row.statement_id)
      and not is_replaced(db, found.id))

  if among(db, access.quotations_of(db, user, found.row.statement_id)).has(found.id) {
    fail calls.invalid("This has been replaced by a later quotation.")
  }
}

fn pair_up(quotations: [Visible<Quotation>]) -> Map<Text, Text> {
  // No two quotations are left to say where one use stands.
  claim every i, earlier in quotations {
    every j in 0..i {
      if replaces(quotations[j].row, earlier.row) { result.has(earlier.id) }
    }
  }

  // A use is never lost, since a quotation only gives way to a later one that takes it over.
  claim every id, later_id in result { has_pair(quotations, later_id, id) }

  var replaced_by = Map<Text, Text>(), next_allowed = Map<UseKey, Text>()
  for at, found in quotations {
    invariant every j in 0..at {
      if quotations[j].row.use.consent.was_given() { next_allowed.has(quotations[j].row.use_key()) }
    }

    invariant every key, id in next_allowed {
      any j in 0..at {
        quotations[j].id == id
          and quotations[j].row.use.consent.was_given()
          and quotations[j].row.has_key(key)
      }
    }

    invariant every i in 0..at {
      every j in 0..i {
        if replaces(quotations[j].row, quotations[i].row) { replaced_by.has(quotations[i].id) }
      }
    }

    invariant every id, later_id in replaced_by { has_pair(quotations, later_id, id) }

    if not found.row.use.consent.was_given() { continue }
    key = found.row.use_key()
    if not found.row.use.is_closed and next_allowed.get(key) is some(later_id) {
      replaced_by[found.id] = later_id
    }

    next_allowed[key] = found.id
  }

  replaced_by
}

// ## What the claims say of a list

pub spec fn has_whole_uses(db: State, listed: [Visible<Quotation>]) -> Bool {
  opaque
  every found in listed {
    every id: Text {
      if db.quotation(id) is some(other) and other.is_same_use(found.row) {
        access.has_id(listed, id)
      }
    }
  }
}

spec fn has_pair(quotations: [Visible<Quotation>], later_id: Str, earlier_id: Str) -> Bool {
  any i, earlier in quotations {
    earlier.id == earlier_id and any j in 0..i {
      quotations[j].id == later_id and replaces(quotations[j].row, earlier.row)
    }
  }
}
