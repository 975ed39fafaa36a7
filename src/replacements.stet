// Which quotations have been replaced by a later one of the same use. Like a standing, this is
// worked out each time and never saved. It lasts because consent that `was_given` always stays so.
import calls
import unicode
import server/backend { User }
import ../share/permission { Channel }
import ../share/sentences { tidy }
import ./access { Visible }
import ./records { Quotation }
import ./state { State }

// Quotations are the same use if these are equal.
data UseKey { statement_id: Text, wording: Text, channel: Channel, place: Text }

fn use_key(quotation: Quotation) -> UseKey {
  UseKey {
    statement_id: quotation.statement_id,
    wording: quotation.use.wording,
    channel: quotation.use.channel,
    place: unicode.fold_simple(tidy(quotation.place)),
  }
}

// Maps each replaced quotation's id to the id of the one that replaced it. `quotations` has the
// newest first, and all of a use's or none. A use can't be submitted while a request for it
// waits, so that's also the order in which they were allowed.
pub fn among(quotations: [Visible<Quotation>]) -> Map<Text, Text> {
  var replaced_by = Map<Text, Text>(), next_allowed = Map<UseKey, Text>()
  for found in quotations {
    if not found.row.use.consent.was_given() { continue }
    key = use_key(found.row)
    if not found.row.use.is_closed and next_allowed.get(key) is some(later_id) {
      replaced_by[found.id] = later_id
    }

    next_allowed[key] = found.id
  }

  replaced_by
}

// Returns the id of the quotation that replaced this one.
pub fn of(db: State, user: User, found: Visible<Quotation>) -> Text? {
  copy try among(access.quotations_of(db, user, found.row.statement_id)).get(found.id)
}

pub fn check_not_replaced(db: State, user: User, found: Visible<Quotation>) {
  if of(db, user, found) is not none {
    fail calls.invalid("This has been replaced by a later quotation.")
  }
}
