// A customer's answer to a request for a renewal.
import calls { Seen }
import time { Date }
import server/backend { Now, Tx, User }
import ../share/permission { Terms }
import ../share/renewal { renewed }
import ./access { Visible }
import ./history
import ./notices
import ./quotations { advance }
import ./records { Quotation }
import ./renewals { check_day, check_is_waiting, renewable_uses, settle }
import ./shown { ShownQuotation }
import ./state { State }
import ./statements

// The uses that the customer is shown. The approvals among them are the ones that are offered.
export query uses(user: User, now: Now, db: State, id: Text) -> List<ShownQuotation> {
  statement = access.statement(db, user, access.renewal(db, user, id).row.statement_id)
  renewable_uses(db, user, statement)
    .map(it => shown.quotation(db, user, time.date(now), it, none, false))
}

// `seen` has the number of the last change of terms that the customer saw, and `ticked` has the ids
// of the approvals to renew.
export mutation accept(
  user: User,
  edit db: State,
  edit tx: Tx,
  id: Text,
  seen: Seen<Int>,
  last_day: Date,
  ticked: Set<Text>,
) {
  found = access.renewal_to_answer(db, user, id)
  statement = access.own_statement(db, user, found.row.statement_id)
  (given, today) = (statement.row.permission, time.date(tx.now))
  check_is_waiting(db, user, found.row, today)
  seen.check_unchanged(
    given.revisions.latest,
    "Your terms have changed since this was shown. Check them, and try again.",
  )

  renewable = renewable_uses(db, user, statement)
  check_are_offered(ticked, renewable)
  check_day(last_day, given, today)

  is_moved = last_day > given.terms.last_day
  if is_moved {
    terms = Terms { ..given.terms, last_day }

    // A later day brings nothing down, so the staff needn't be told.
    _ = statements.save(
      user,
      edit db,
      edit tx,
      statement,
      given.with_terms(terms),
      :terms_changed(terms),
    )
  }

  for it in renewable {
    if ticked.has(it.id) {
      advance(edit db, edit tx, it, renewed(it.row.use, last_day), :renewed(last_day))
    } else if is_moved and it.row.use.consent is :passed {
      history.record(edit db, edit tx, user.id, statement.id, :quotation(it.id, :renewed(last_day)))
    }
  }

  settle(edit db, edit tx, found, :accepted(last_day), :accepted(last_day))
  notices.tell(edit tx, found.row.marketer_id, :renewal_accepted(id))
}

// The refusal is the same whatever the id is, so it tells nothing of anyone else's quotations.
fn check_are_offered(ticked: Set<Text>, renewable: [Visible<Quotation>]) {
  offered = Set.of(renewable.filter(it => it.row.use.consent is :approved(_)).map(it => copy it.id))
  for id in ticked {
    if not offered.has(id) {
      fail calls.invalid(
        "An approval that you ticked can no longer be renewed. Check the list, and try again."
      ).with_code("not_offered")
    }
  }
}

export mutation decline(user: User, edit db: State, edit tx: Tx, id: Text) {
  found = access.renewal_to_answer(db, user, id)
  today = time.date(tx.now)
  check_is_waiting(db, user, found.row, today)
  settle(edit db, edit tx, found, :declined(today), :declined)
  notices.tell(edit tx, found.row.marketer_id, :renewal_declined(id))
}
