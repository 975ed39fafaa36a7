// Where the book's quotations stand. share/standing.stet judges one by its permission and its
// overrides, and this finds those among the other quotations of its use.
import time { Date }
import server/backend { User }
import ../share/permission { Permission }
import ../share/standing { Overrides }
import ./access { Visible }
import ./book
import ./records { Quotation }
import ./refusals
import ./replacements { has_whole_uses }
import ./state { State }

// ## One quotation's overrides

pub fn overrides_of(db: State, user: User, found: Visible<Quotation>) -> Overrides {
  proved require identical(db.quotation(found.id), some(found.row))

  claim succeeds == access.may_see_statement(db, user, found.row.statement_id)
  claim if succeeds { book.has_overrides(db, found.id, found.row, result) }

  quotations = access.quotations_of(db, user, found.row.statement_id)
  Overrides {
    replaced_by: replacements.among(db, quotations).get(found.id),
    has_said_no: refusals.stands_against(db, quotations, found.row),
  }
}

// ## A list's overrides

pub type OverridesById { replaced_by: Map<Text, Text>, with_a_no: Set<Text> }

pub fn OverridesById.of(self, id: Str) -> Overrides {
  Overrides { replaced_by: @replaced_by.get(id), has_said_no: @with_a_no.has(id) }
}

// `quotations` has the newest first, and all of a use's or none.
pub fn overrides_among(db: State, quotations: [Visible<Quotation>]) -> OverridesById {
  proved require access.are_saved(db, quotations) and access.are_newest_first(quotations)
  proved require if db.is_valid() { has_whole_uses(db, quotations) }

  claim if has_whole_uses(db, quotations) {
    every it in quotations { book.has_overrides(db, it.id, it.row, result.of(it.id)) }
  }

  OverridesById {
    replaced_by: replacements.among(db, quotations),
    with_a_no: refusals.among(db, quotations),
  }
}

// ## A use, across all of its quotations

// A use can be both waiting and cleared, if its terms came back while a request for it waited.
pub data UseStanding { is_waiting: Bool, is_cleared: Bool, has_said_no: Bool }

// `quotation` only says which use, so it needn't have been saved. `permission` is its statement's.
pub fn of_use(
  db: State,
  user: User,
  quotation: Quotation,
  permission: Permission,
  today: Date,
) -> UseStanding {
  proved require db.statement(quotation.statement_id) is some(quoted)
    and identical(quoted.permission, permission)

  claim succeeds == access.may_see_statement(db, user, quotation.statement_id)
  claim if succeeds {
    result.is_waiting == book.is_use_waiting(db, quotation, today)
  }

  claim if succeeds {
    result.is_cleared == book.is_use_cleared(db, quotation, today)
  }

  claim if succeeds { result.has_said_no == book.has_said_no(db, quotation) }

  same = quotations_of_use(db, user, quotation)
  replaced_by = replacements.among(db, same)
  has_said_no = refusals.stands_against(db, same, quotation)
  var is_waiting = false, is_cleared = false
  for done, it in same {
    invariant is_waiting == any i in 0..done { book.is_waiting(db, same[i].id, today) }
    invariant is_cleared == any i in 0..done { book.is_cleared(db, same[i].id, today) }

    overrides = Overrides { replaced_by: replaced_by.get(it.id), has_said_no }
    standing = it.row.use.standing(overrides, permission, today)
    prove identical(db.quotation(it.id), some(it.row)) and it.row.is_same_use(quotation)
    prove book.has_overrides(db, it.id, it.row, overrides)
    prove book.agrees_with(db, it.id, today, standing)
    if standing is :waiting { is_waiting = true }
    if standing is :cleared(_) { is_cleared = true }
  }

  UseStanding { is_waiting, is_cleared, has_said_no }
}

fn quotations_of_use(db: State, user: User, quotation: Quotation) -> List<Visible<Quotation>> {
  claim succeeds == access.may_see_statement(db, user, quotation.statement_id)
  claim if succeeds {
    access.are_saved(db, result) and access.are_newest_first(result)
  }

  claim if succeeds { result.all(it => it.row.is_same_use(quotation)) }
  claim if succeeds {
    refusals.has_whole_use(db, result, quotation) and has_whole_uses(db, result)
  }

  key = quotation.use_key()
  access.quotations_of(db, user, quotation.statement_id).filter(it => it.row.use_key() == key)
}
