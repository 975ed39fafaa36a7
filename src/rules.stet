// The tests behind `State.rules`. Each compares the State before a change with the State after it.
import time { Date }
import server/private_rows { Private }
import server/saved_state { Tx }
import ../share/permission { Revisions, Terms }
import ../share/standing { Use }
import ./answer_order
import ./book
import ./earlier_releases
import ./records { Quotation }
import ./roles { Role }
import ./state { max_daily_changes, max_statements, State }

// ## Statements

pub fn statements_are_own(before: State, after: State, user_id: Str) -> Bool {
  after.statements.all_new_values(before.statements, row => row.owner, id => id == user_id)
}

pub fn words_are_fixed(before: State, after: State) -> Bool {
  after.statements.all_changes(before.statements, (_, old_row, new_row) => {
    was = inside(old_row) else return true
    var now = inside(new_row) else return false

    // Only these three may change.
    now.permission.terms = was.permission.terms
    now.permission.revisions = was.permission.revisions
    now.permission.is_withdrawn = was.permission.is_withdrawn
    now == was and old_row?.owner == new_row?.owner
  })
}

pub fn terms_are_own(before: State, after: State, user_id: Str) -> Bool {
  after.statements.all_changes(before.statements, (_, old_row, new_row) => {
    was = inside(old_row) else return true
    now = inside(new_row) else return true
    old_row?.owner == user_id or was.permission.terms == now.permission.terms
  })
}

pub fn revisions_follow_terms(before: State, after: State) -> Bool {
  after.statements.all_changes(before.statements, (_, old_row, new_row) => {
    now = (inside(new_row) else return true).permission
    was = (inside(old_row) else return now.revisions == Revisions {}).permission
    now.revisions
      == if now.terms == was.terms { was.revisions } else { was.with_terms(now.terms).revisions }
  })
}

// This and the next only look at what a change adds, so neither gets in a withdrawal's way.
pub fn statements_are_few(before: State, after: State) -> Bool {
  after.statements.all_new_values(
    before.statements,
    row => row.owner,
    id => after.statement_count(id) <= max_statements,
  )
}

pub fn terms_change_seldom(before: State, after: State, today: Date) -> Bool {
  after.history.all_changes(before.history, ((statement_id, _), _, row) => {
    inside(row)?.happening is not some(:terms_changed(_))
      or changes_of_terms(after, statement_id, today) <= max_daily_changes
  })
}

fn changes_of_terms(db: State, statement_id: Text, today: Date) -> Int {
  var count = 0
  for row in db.history.all().under(statement_id).reversed() {
    entry = inside(row.value()) else never
    if time.date(entry.at) != today { break }
    if entry.happening is :terms_changed(_) { count += 1 }
  }

  count
}

pub fn withdrawals_are_own(before: State, after: State, tx: Tx) -> Bool {
  after.statements.all_new_values(
    before.statements,
    row => (row.owner, inside(row)?.permission.is_withdrawn == true),
    ((owner, is_withdrawn)) => not is_withdrawn
      or owner == tx.user_id
      or tx.members.get(owner)?.disabled == true,
  )
}

// A rule can't see which accounts a change has edited, so this looks at them all.
pub fn disabled_accounts_are_withdrawn(after: State, tx: Tx) -> Bool {
  tx.members.list().items.all(
    account => not account.disabled
      or after.statements.count_by(it => it.not_withdrawn, account.id) == 0
  )
}

pub fn withdrawals_are_final(before: State, after: State) -> Bool {
  after.statements.all_changes(before.statements, (_, old_row, new_row) => {
    was = inside(old_row) else return true
    now = inside(new_row) else return true
    now.permission.is_withdrawn or not was.permission.is_withdrawn
  })
}

// ## Quotations

pub fn quotations_are_by_staff(before: State, after: State, user_id: Str, rank: Int) -> Bool {
  after.quotations.all_changes(before.quotations, (_, old_row, new_row) => {
    old_row is not none
      or (inside(new_row)?.marketer_id == user_id and rank >= Role.marketer.rank())
  })
}

pub fn statements_keep_their_owners(before: State, after: State) -> Bool {
  after.statements.all_changes(
    before.statements,
    (_, old_row, new_row) => old_row is none or old_row?.owner == new_row?.owner,
  )
}

pub fn quotations_have_their_statements_owners(before: State, after: State) -> Bool {
  after.quotations.all_changes(before.quotations, (_, _, row) => {
    stored = row else return true
    quotation = stored.read(private_rows.read_as(stored.owner)) else return false
    after.statements.get(quotation.statement_id) is some(quoted) and quoted.owner == stored.owner
  })
}

pub fn quotations_pass_or_ask(before: State, after: State, today: Date) -> Bool {
  after.quotations.all_changes(before.quotations, (_, old_row, new_row) => {
    if old_row is not none { return true }
    quotation = inside(new_row) else return true
    quoted = after.statements.get(quotation.statement_id)
    statement = inside(quoted) else return false
    use = quotation.use
    quoted?.owner == new_row?.owner and match use.consent {
      :passed => statement.permission.passes(use.wording, use.channel, today)
      :asked => statement.permission.is_in_force(today)
      else => false
    }
  })
}

pub fn fitting_quotations_pass(before: State, after: State, today: Date) -> Bool {
  after.quotations.all_changes(before.quotations, (_, old_row, new_row) => {
    if old_row is not none { return true }
    quotation = inside(new_row) else return true
    statement = inside(after.statements.get(quotation.statement_id)) else return true
    use = quotation.use
    (use.consent is :passed and not use.is_closed)
      or not statement.permission.passes(use.wording, use.channel, today)
      or has_said_no(before, quotation)
  })
}

pub fn notes_go_with_requests(before: State, after: State) -> Bool {
  after.quotations.all_changes(before.quotations, (_, old_row, new_row) => {
    if old_row is not none { return true }
    quotation = inside(new_row) else return true
    quotation.use.consent is :asked or quotation.note.is_empty()
  })
}

pub fn uses_with_a_no_are_asked(before: State, after: State) -> Bool {
  after.quotations.all_changes(before.quotations, (_, old_row, new_row) => {
    if old_row is not none { return true }
    quotation = inside(new_row) else return true
    quotation.use.consent is :asked or not has_said_no(before, quotation)
  })
}

fn has_said_no(db: State, quotation: Quotation) -> Bool {
  claim result == book.has_said_no(db, quotation)

  last = last_no(db, quotation) else return false
  not any_of_same_use(db, quotation, (id, other) => {
    other.consent is :approved(_) and db.answer_number(last) < db.answer_number(id)
  })
}

// Returns the id of the use's quotation that was declined or taken back most recently.
fn last_no(db: State, quotation: Quotation) -> Text? {
  claim if result is some(id) { book.is_no_to(db, id, quotation) }
  claim every id: Text {
    if book.is_no_to(db, id, quotation) {
      result is some(last) and db.answer_number(id) <= db.answer_number(last)
    }
  }

  key = quotation.use_key()
  ids = db.quotations.all_with_key(it => it.statement, quotation.statement_id).keys()
  var found: Text? = none
  for done, id in ids {
    invariant if found is some(last) { book.is_no_to(db, last, quotation) }
    invariant every i in 0..done {
      if book.is_no_to(db, ids[i], quotation) {
        found is some(last) and db.answer_number(ids[i]) <= db.answer_number(last)
      }
    }

    if found is some(last) and db.answer_number(id) <= db.answer_number(last) { continue }
    stored = db.quotations.get(id) else never
    other = stored.read(private_rows.read_as(stored.owner)) else never
    is_no = other.use.consent is :declined | :revoked
    if is_no and other.use.wording == key.wording and other.use_key() == key { found = id }
  }

  found
}

pub fn quotations_are_fixed(before: State, after: State) -> Bool {
  after.quotations.all_changes(before.quotations, (_, old_row, new_row) => {
    was = inside(old_row) else return true
    var now = inside(new_row) else return false

    // These three record what has become of it.
    now.use.consent = was.use.consent
    now.use.approved_in = was.use.approved_in
    now.use.is_closed = was.use.is_closed
    now == was and old_row?.owner == new_row?.owner
  })
}

pub fn answers_are_own(before: State, after: State, user_id: Str) -> Bool {
  after.quotations.all_changes(before.quotations, (_, old_row, new_row) => {
    was = inside(old_row) else return true
    now = inside(new_row) else return true
    old_row?.owner == user_id or was.use.consent == now.use.consent
  })
}

pub fn answers_are_in_turn(before: State, after: State, today: Date) -> Bool {
  after.quotations.all_changes(before.quotations, (_, old_row, new_row) => {
    was = inside(old_row) else return true
    now = inside(new_row) else return true
    match (was.use.consent, now.use.consent) {
      (:asked, :approved(terms)) => not was.use.is_closed
        and inside(after.statements.get(now.statement_id)) is some(statement)
        and statement.permission.is_in_force(today)
        and statement.permission.terms == terms
        and statement.permission.revisions.latest == now.use.approved_in
      (:asked, :declined) | (:approved(_), :revoked) => true
      // `approvals_last_as_given` says when the last day may change.
      (:approved(seen), :approved(terms)) => terms == Terms { ..seen, last_day: terms.last_day }
        and was.use.approved_in == now.use.approved_in
      else => was.use.consent == now.use.consent and was.use.approved_in == now.use.approved_in
    }
  })
}

pub fn answers_are_numbered(before: State, after: State) -> Bool {
  are_last = after.quotations.all_changes(before.quotations, (id, _, row) => {
    quotation = inside(row) else return true
    not has_new_answer(before, after, id)
      or after.answer_number(id) > answer_order.last_number(before, quotation.statement_id)
  })

  // Nothing but a new answer changes a number.
  are_last
    and (earlier_releases.may_number_all_at_once(before)
      or after.answer_numbers.all_changes(
        before.answer_numbers,
        (id, _, _) => has_new_answer(before, after, id),
      ))
}

pub fn has_new_answer(before: State, after: State, id: Text) -> Bool {
  was = inside(before.quotations.get(id)) else return false
  now = inside(after.quotations.get(id)) else return false
  (was.use.consent, now.use.consent) is (:asked, :approved(_) | :declined)
    | (:approved(_), :revoked)
}

pub fn closing_is_by_staff(before: State, after: State, rank: Int) -> Bool {
  after.quotations.all_changes(before.quotations, (_, old_row, new_row) => {
    rank >= Role.marketer.rank() or inside(old_row)?.use.is_closed == inside(new_row)?.use.is_closed
  })
}

// A canceled request can't be reopened or answered, and a use that's down can't come back.
pub fn closing_is_final(before: State, after: State) -> Bool {
  after.quotations.all_changes(before.quotations, (_, old_row, new_row) => {
    was = inside(old_row) else return true
    not was.use.is_closed or inside(new_row)?.use == was.use
  })
}

// ## Replacing

// Replacing goes by id, so these two see to it that a use's ids are in the order in which its
// quotations were allowed.
pub fn ids_are_in_order(before: State, after: State) -> Bool {
  after.quotations.all_changes(before.quotations, (id, old_row, _) => {
    old_row is not none or before.quotations.all().after(id).limit(1).count() == 0
  })
}

pub fn requests_are_not_overtaken(before: State, after: State) -> Bool {
  after.quotations.all_changes(before.quotations, (id, old_row, new_row) => {
    if old_row is not none { return true }
    quotation = inside(new_row) else return true
    not any_of_same_use(
      after,
      quotation,
      (other_id, other) => other_id != id and other.consent is :asked and not other.is_closed,
    )
  })
}

// A replaced quotation can't be taken back or taken down.
pub fn replacing_is_final(before: State, after: State) -> Bool {
  after.quotations.all_changes(before.quotations, (id, _, _) => not is_replaced(before, id))
}

fn is_replaced(db: State, id: Text) -> Bool {
  claim result == book.is_replaced(db, id)

  stored = db.quotations.get(id) else return false
  earlier = stored.read(private_rows.read_as(stored.owner)) else never
  earlier.use.consent.was_given()
    and not earlier.use.is_closed
    and any_of_same_use(
      db,
      earlier,
      (later_id, later) => id < later_id and later.consent.was_given(),
    )
}

// Whether any quotation of the same use passes `test`, which is given its id.
fn any_of_same_use(db: State, quotation: Quotation, test: pure fn(Text, Use) -> Bool) -> Bool {
  claim result == any id: Text {
    db.quotation(id) is some(other) and other.is_same_use(quotation) and test(id, other.use)
  }

  key = quotation.use_key()
  ids = db.quotations.all_with_key(it => it.statement, quotation.statement_id).keys()
  for done, id in ids {
    invariant every i in 0..done {
      not (db.quotation(ids[i]) is some(other) and other.has_key(key) and test(ids[i], other.use))
    }

    stored = db.quotations.get(id) else never
    other = stored.read(private_rows.read_as(stored.owner)) else never

    // A key is slow to work out, so that goes last.
    if test(id, other.use) and other.use.wording == key.wording and other.use_key() == key {
      return true
    }
  }

  false
}

// ## Renewals

pub fn renewals_are_asked_by_staff(before: State, after: State, user_id: Str, rank: Int) -> Bool {
  after.renewals.all_changes(before.renewals, (_, old_row, new_row) => {
    if old_row is not none { return true }
    renewal = inside(new_row) else return true
    renewal.marketer_id == user_id
      and rank >= Role.marketer.rank()
      and renewal.outcome is :unanswered
      and after.statements.get(renewal.statement_id)?.owner == new_row?.owner
  })
}

pub fn renewals_are_fixed(before: State, after: State) -> Bool {
  after.renewals.all_changes(before.renewals, (_, old_row, new_row) => {
    was = inside(old_row) else return true
    var now = inside(new_row) else return false
    now.outcome = was.outcome
    now == was and old_row?.owner == new_row?.owner
  })
}

pub fn renewals_are_settled_once(
  before: State,
  after: State,
  user_id: Str,
  rank: Int,
  today: Date,
) -> Bool {
  after.renewals.all_changes(before.renewals, (_, old_row, new_row) => {
    was = inside(old_row) else return true
    now = inside(new_row) else return true
    if now.outcome == was.outcome { return true }
    statement = inside(before.statements.get(was.statement_id)) else return false
    was.standing(statement.permission, today) is :waiting
      and if now.outcome is :canceled {
        rank >= Role.marketer.rank()
      } else {
        old_row?.owner == user_id
      }
  })
}

pub fn approvals_last_as_given(before: State, after: State) -> Bool {
  after.quotations.all_changes(before.quotations, (_, old_row, new_row) => {
    was = inside(old_row) else return true
    now = inside(new_row) else return true
    (:approved(seen), :approved(terms)) = (was.use.consent, now.use.consent) else return true
    terms.last_day == seen.last_day
      or (terms.last_day > seen.last_day
        and is_being_accepted(before, after, now.statement_id, terms.last_day))
  })
}

fn is_being_accepted(before: State, after: State, statement_id: Text, last_day: Date) -> Bool {
  claim result == any id: Text {
    before.renewal(id) is some(was)
      and was.statement_id == statement_id
      and was.outcome is :unanswered
      and after.renewal(id)?.outcome == some(:accepted(last_day))
  }

  ids = before.renewals.all_with_key(it => it.unanswered, statement_id).keys()
  ids.any(id => {
    after.renewals.get(id) is some(stored)
      and stored.read(private_rows.read_as(stored.owner)) is some(now)
      and now.outcome == :accepted(last_day)
  })
}

// ## History

pub fn changes_are_recorded(before: State, after: State) -> Bool {
  after.statements.all_changes(before.statements, (id, _, _) => has_new_entry(before, after, id))
    and after.quotations.all_changes(before.quotations, (_, _, row) => {
      inside(row) is some(quotation) and has_new_entry(before, after, quotation.statement_id)
    })
    and after.renewals.all_changes(before.renewals, (_, _, row) => {
      inside(row) is some(renewal) and has_new_entry(before, after, renewal.statement_id)
    })
}

fn has_new_entry(before: State, after: State, statement_id: Text) -> Bool {
  after.history.count_under(statement_id) > before.history.count_under(statement_id)
}

// A claim in main.stet keeps everything but the rules from reaching this.
fn inside<T: Copy + Owned>(row: Private<T>?) -> T? {
  stored = try row
  copy try stored.read(private_rows.read_as(stored.owner))
}
