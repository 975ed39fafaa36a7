// A customer's answer to a request for a renewal.
import calls { Seen }
import time { Date }
import server/backend { Now, Tx, User }
import ../share/permission { Terms }
import ../share/renewal { is_extension, renewed }
import ../share/standing { no_overrides }
import ./access { Visible }
import ./book
import ./history
import ./notices
import ./quotations { advance }
import ./records { Quotation, Statement }
import ./renewals { changes_no_use, check_day, check_is_waiting, renewable_uses, settle }
import ./shown { ShownQuotation }
import ./state { State }
import ./statements

// The uses that the customer is shown. The approvals among them are the ones that are offered.
export query uses(user: User, now: Now, db: State, id: Text) -> List<ShownQuotation> {
  claim if succeeds { result.all(it => it.is_true_to(db, time.date(now))) }
  claim if succeeds and db.renewal(id) is some(asked) {
    every use_id: Text {
      result.any(it => it.id == use_id)
        == (db.quotation(use_id)?.statement_id == asked.statement_id
          and book.is_renewable(db, use_id))
    }
  }

  // An accepted renewal's page shows each one's present last day.
  claim if succeeds { result.all(it => it.has_last_day_in(db)) }

  statement = access.statement(db, user, access.renewal(db, user, id).row.statement_id)
  renewable_uses(db, user, statement)
    .map(it => shown.quotation(db, user, time.date(now), it, no_overrides))
}

// `seen` has the number of the last change of terms that the customer saw, and `ticked` has the ids
// of the approvals to renew.
export mutation accept(
  user: User,
  edit db: State,
  edit tx: Tx,
  id: Text,
  seen: Seen<Int>,
  last_day: Date,
  ticked: Set<Text>,
) {
  // A customer's acceptance is refused for just the reasons in NOTES.md. `State.rules` then limits
  // the changes of terms.
  claim if (old db).is_valid() {
    succeeds
      == ((old db).renewals.row(id)?.owner == user.id
        and book.is_renewal_waiting(old db, id, time.date(old tx.now))
        and (old db).renewal(id) is some(asked)
        and (old db).statements.row(asked.statement_id)?.owner == user.id
        and (old db).statement(asked.statement_id) is some(was)
        and was.permission.revisions.latest == seen.value
        and last_day >= time.date(old tx.now)
        and last_day >= was.permission.terms.last_day
        and every use_id in ticked { book.is_offered(old db, use_id, asked.statement_id) })
  }

  // That day becomes the statement's last, and no other term changes. share/renewal.stet proves
  // what this and the next do to a use.
  claim if succeeds and (old db).renewal(id) is some(asked) {
    db.statements.differs_only_at((old db).statements, asked.statement_id)
      and (old db).statement(asked.statement_id) is some(was)
      and db.statement(asked.statement_id) is some(now)
      and is_extension(was.permission, now.permission)
      and now.permission.terms.last_day == last_day
  }

  // Each ticked approval is renewed, and no other quotation changes.
  claim if succeeds {
    every use_id: Text {
      is_renewed_if(ticked.has(use_id), old db, db, use_id, last_day)
    }
  }

  found = access.renewal_to_answer(db, user, id)
  statement = access.own_statement(db, user, found.row.statement_id)
  (permission, today) = (statement.row.permission, time.date(tx.now))
  check_is_waiting(db, user, found.row, today)
  seen.check_unchanged(
    permission.revisions.latest,
    "Your terms have changed since this was shown. Check them, and try again.",
  )

  renewable = renewable_uses(db, user, statement)
  check_are_offered(ticked, renewable)
  prove every use_id in ticked { book.is_offered(db, use_id, statement.id) }
  check_day(last_day, permission, today)

  if last_day > permission.terms.last_day {
    terms = Terms { ..permission.terms, last_day }

    // A later day brings nothing down, so the staff needn't be told.
    _ = statements.save(
      user,
      edit db,
      edit tx,
      statement,
      permission.with_terms(terms),
      :terms_changed(terms),
    )
    record_passed_uses(edit db, edit tx, renewable, last_day)
  }

  renew_approvals(edit db, edit tx, user, ticked, last_day)
  settle(edit db, edit tx, found, :accepted(last_day), :accepted(last_day))
  notices.tell(edit tx, found.row.marketer_id, :renewal_accepted(id))
}

fn renew_approvals(edit db: State, edit tx: Tx, user: User, ticked: Set<Text>, last_day: Date) {
  claim identical(db, State { ..old db, quotations: db.quotations, history: db.history })
  claim history.only_grows(old db, db)
  claim succeeds == every id in ticked { (old db).quotations.row(id)?.owner == user.id }
  claim if succeeds {
    every id: Text { is_renewed_if(ticked.has(id), old db, db, id, last_day) }
  }

  claim if succeeds {
    every id in ticked { is_own_and_recorded(old db, db, user, id) }
  }

  for ticked_id in ticked {
    invariant identical(db, State { ..old db, quotations: db.quotations, history: db.history })
    invariant history.only_grows(old db, db)
    invariant every id: Text {
      is_renewed_if(ticked.has(id) and not _rest.has(id), old db, db, id, last_day)
    }

    invariant every id in ticked { _rest.has(id) or is_own_and_recorded(old db, db, user, id) }

    found = access.quotation_to_answer(db, user, ticked_id)
    advance(edit db, edit tx, found, renewed(found.row.use, last_day), :renewed(last_day))
  }
}

// A use that passed follows the statement's last day, so only its history has to change.
fn record_passed_uses(
  edit db: State,
  edit tx: Tx,
  renewable: [Visible<Quotation>],
  last_day: Date,
) {
  claim identical(db, State { ..old db, history: db.history }) and history.only_grows(old db, db)

  for it in renewable {
    invariant identical(db, State { ..old db, history: db.history })
      and history.only_grows(old db, db)

    if it.row.use.consent is not :passed { continue }
    history.record(
      edit db,
      edit tx,
      it.customer_id,
      it.row.statement_id,
      :quotation(it.id, :renewed(last_day)),
    )
  }
}

// The error is the same whatever the id is, so it tells nothing of anyone else's quotations.
fn check_are_offered(ticked: Set<Text>, renewable: [Visible<Quotation>]) {
  claim succeeds == every id in ticked {
    any it in renewable { it.id == id and it.row.use.consent is :approved(_) }
  }

  offered = Set.of(renewable.filter(it => it.row.use.consent is :approved(_)).map(it => copy it.id))
  for id in ticked {
    if not offered.has(id) {
      fail calls.invalid(
        "An approval that you ticked can no longer be renewed. Check the list, and try again."
      ).with_code("not_offered")
    }
  }
}

export mutation decline(user: User, edit db: State, edit tx: Tx, id: Text) {
  claim changes_no_use(old db, db)

  found = access.renewal_to_answer(db, user, id)
  today = time.date(tx.now)
  check_is_waiting(db, user, found.row, today)
  settle(edit db, edit tx, found, :declined(today), :declined)
  notices.tell(edit tx, found.row.marketer_id, :renewal_declined(id))
}

// ## What the claims mean

spec fn is_renewed_if(
  is_ticked: Bool,
  before: State,
  after: State,
  id: Str,
  last_day: Date,
) -> Bool {
  if not is_ticked {
    return identical(after.quotations.row(id), before.quotations.row(id))
  }

  before.quotations.row(id) is some(stored)
    and before.quotation(id) is some(was)
    and after.has_quotation(id, stored.owner, Quotation { ..was, use: renewed(was.use, last_day) })
}

spec fn is_own_and_recorded(before: State, after: State, user: User, id: Str) -> Bool {
  before.quotations.row(id)?.owner == user.id
    and before.quotation(id) is some(was)
    and history.was_added_to(before, after, was.statement_id)
}
