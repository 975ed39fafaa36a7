// Where the book's quotations stand. share/standing.stet judges one by its permission and its
// overrides, and this finds those among the other quotations of its use.
import server/backend { User }
import ../share/standing { Overrides }
import ./access { Visible }
import ./book
import ./records { Quotation }
import ./refusals
import ./replacements { has_whole_uses }
import ./state { State }

pub fn overrides_of(db: State, user: User, found: Visible<Quotation>) -> Overrides {
  proved require identical(db.quotation(found.id), some(found.row))

  claim succeeds == access.may_see_statement(db, user, found.row.statement_id)
  claim if succeeds { book.has_overrides(db, found.id, found.row, result) }

  quotations = access.quotations_of(db, user, found.row.statement_id)
  Overrides {
    replaced_by: replacements.among(db, quotations).get(found.id),
    has_said_no: refusals.stands_against(db, user, found.row),
  }
}

pub type OverridesById { replaced_by: Map<Text, Text>, with_a_no: Set<Text> }

pub fn OverridesById.of(self, id: Str) -> Overrides {
  Overrides { replaced_by: @replaced_by.get(id), has_said_no: @with_a_no.has(id) }
}

// Finds a whole list's at once. `quotations` has the newest first, and all of a use's or none.
pub fn overrides_among(db: State, quotations: [Visible<Quotation>]) -> OverridesById {
  proved require access.are_saved(db, quotations) and access.are_newest_first(quotations)
  proved require if db.is_valid() { has_whole_uses(db, quotations) }

  claim if has_whole_uses(db, quotations) {
    every it in quotations { book.has_overrides(db, it.id, it.row, result.of(it.id)) }
  }

  OverridesById {
    replaced_by: replacements.among(db, quotations),
    with_a_no: refusals.among(db, quotations),
  }
}
