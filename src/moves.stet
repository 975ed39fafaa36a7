// Moving a cleared use to another place, in one step.
import calls
import time { Date }
import server/backend { Tx, User }
import ../share/permission { Permission }
import ../share/standing { Use }
import ./access { Visible }
import ./quotations { add, advance, is_repeat }
import ./records { Quotation }
import ./refusals
import ./replacements
import ./state { State }

pub type Place = records.Place

// Returns the new quotation's id.
export mutation move_to(user: User, edit db: State, edit tx: Tx, id: Text, place: Place) -> Text {
  found = access.quotation_to_close(db, user, id)
  statement = access.statement(db, user, found.row.statement_id)
  (given, today) = (statement.row.permission, time.date(tx.now))
  check_is_cleared(db, user, found, given, today)

  moved = Quotation {
    statement_id: statement.id,
    marketer_id: user.id,
    use: Use { wording: found.row.use.wording, channel: found.row.use.channel, consent: :passed },
    place,
    note: "",
    submitted_at: tx.now,
  }

  if moved.use_key() == found.row.use_key() {
    fail calls.invalid("It's already in that place.", field: "place")
  }

  check_passes(db, user, moved, given, today)
  advance(edit db, edit tx, found, Use { ..found.row.use, is_closed: true }, :moved_to(place))
  add(edit db, edit tx, statement.customer_id, moved, :moved_from(found.row.place))
}

fn check_is_cleared(
  db: State,
  user: User,
  found: Visible<Quotation>,
  given: Permission,
  today: Date,
) {
  replaced_by = replacements.of(db, user, found)
  has_said_no = refusals.stands_against(db, user, found.row)
  if found.row.use.standing(replaced_by, has_said_no, given, today) is not :cleared(_) {
    fail calls.invalid("This use isn't cleared now, so it can't be moved.")
  }
}

// An approval covers just the place that the customer saw, so the new quotation has to pass by
// itself, as it would if it were submitted.
fn check_passes(db: State, user: User, moved: Quotation, given: Permission, today: Date) {
  has_said_no = refusals.stands_against(db, user, moved)
  if is_repeat(db, user, moved, has_said_no, given, today) {
    fail calls.invalid(
      "This quotation is already waiting or cleared in that place.",
      field: "place",
    )
  }

  if has_said_no {
    fail calls.invalid(
      "The customer has said no to this quotation in that place. Submit it to ask them again.",
      field: "place",
    )
  }

  if not given.passes(moved.use.wording, moved.use.channel, today) {
    fail calls.invalid(
      "The customer approved this for one place only. Submit it for the new place to ask them."
    )
  }
}
