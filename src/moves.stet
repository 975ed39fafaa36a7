// Moving a cleared use to another place, in one step.
import calls
import time { Date }
import server/backend { Tx, User }
import ../share/permission { Permission }
import ../share/standing { Use }
import ./access { Visible }
import ./book
import ./notices
import ./quotations { add, advance }
import ./records { Quotation }
import ./standings
import ./state { State }

pub type Place = records.Place

// Returns the new quotation's id.
export mutation move_to(user: User, edit db: State, edit tx: Tx, id: Text, place: Place) -> Text {
  // A move is refused for just the reasons in NOTES.md, and then changes nothing.
  claim if (old db).is_valid() {
    succeeds == (access.is_staff(user) and may_move(old db, id, place, time.date(old tx.now)))
  }

  claim if fails { identical(db, old db) }

  // Otherwise the old quotation is down, and the new one has its statement, wording and channel.
  claim if succeeds {
    (old db).quotation(id) is some(was)
      and identical(
        db.quotation(id),
        some(Quotation { ..was, use: Use { ..was.use, is_closed: true } }),
      )
      and (old db).quotation(result) is none
      and db.quotation(result) is some(now)
      and now.is_same_use(Quotation { ..was, place })
      and now.place == place
      and now.marketer_id == user.id
      and not now.use.is_closed
  }

  // No other quotation changes, nor any statement, and nobody is mailed.
  claim if succeeds {
    identical(db.statements, (old db).statements) and every other_id: Text {
      other_id == id
        or other_id == result
        or identical(db.quotations.row(other_id), (old db).quotations.row(other_id))
    }
  }

  claim notices.tell never called

  // The marketer is never sent to put up something that has no permission, and the customer is
  // never made to have approved a place that they didn't see.
  claim if succeeds { book.has_permission(db, result, time.date(old tx.now)) }
  claim if succeeds { db.quotation(result)?.use.consent is some(:passed) }

  found = access.quotation_to_close(db, user, id)
  statement = access.statement(db, user, found.row.statement_id)
  (permission, today) = (statement.row.permission, time.date(tx.now))
  check_is_cleared(db, user, found, permission, today)

  moved = Quotation {
    statement_id: statement.id,
    marketer_id: user.id,
    use: Use { wording: found.row.use.wording, channel: found.row.use.channel, consent: :passed },
    place,
    note: "",
    submitted_at: tx.now,
  }

  if moved.use_key() == found.row.use_key() {
    fail calls.invalid("It's already in that place.", field: "place")
  }

  check_passes(db, user, moved, permission, today)
  spec before = db
  advance(edit db, edit tx, found, Use { ..found.row.use, is_closed: true }, :moved_to(place))
  new_id = add(edit db, edit tx, statement.customer_id, moved, :moved_from(found.row.place))
  proof book.only_an_answer_says_no(before, db, moved)
  new_id
}

fn check_is_cleared(
  db: State,
  user: User,
  found: Visible<Quotation>,
  permission: Permission,
  today: Date,
) {
  proved require identical(db.quotation(found.id), some(found.row))
  proved require db.statement(found.row.statement_id) is some(quoted)
    and identical(quoted.permission, permission)

  claim succeeds
    == (access.may_see_statement(db, user, found.row.statement_id)
      and book.is_cleared(db, found.id, today))

  overrides = standings.overrides_of(db, user, found)
  if found.row.use.standing(overrides, permission, today) is not :cleared(_) {
    fail calls.invalid("This use isn't cleared now, so it can't be moved.")
  }
}

// An approval covers just the place that the customer saw, so the new quotation has to pass by
// itself, as it would if it were submitted.
fn check_passes(db: State, user: User, moved: Quotation, permission: Permission, today: Date) {
  proved require db.statement(moved.statement_id) is some(quoted)
    and identical(quoted.permission, permission)
    and permission.is_in_force(today)

  there = standings.of_use(db, user, moved, permission, today)
  if there.is_waiting or there.is_cleared {
    fail calls.invalid(
      "This quotation is already waiting or cleared in that place.",
      field: "place",
    )
  }

  if there.has_said_no {
    fail calls.invalid(
      "The customer has said no to this quotation in that place. Submit it to ask them again.",
      field: "place",
    )
  }

  if not permission.passes(moved.use.wording, moved.use.channel, today) {
    fail calls.invalid(
      "The customer approved this for one place only. Submit it for the new place to ask them."
    )
  }
}

// ## What the claims mean

spec fn may_move(db: State, id: Str, place: Place, today: Date) -> Bool {
  was = db.quotation(id) else return false
  statement = db.statement(was.statement_id) else return false
  moved = Quotation { ..was, place }
  book.is_cleared(db, id, today)
    and not moved.is_same_use(was)
    and not (any other_id: Text { book.is_repeated_by(db, other_id, moved, today) })
    and not book.has_said_no(db, moved)
    and statement.permission.passes(was.use.wording, was.use.channel, today)
}
