// Submitting a quotation, and following what becomes of it.
import calls { Seen }
import time
import server/backend { Now, Tx, User }
import server/private_rows { Private }
import ../share/permission { Channel, Terms, Wording }
import ../share/sentences { tidy }
import ../share/standing { Use }
import ./access { Visible }
import ./book
import ./history
import ./notices
import ./records { Note, Place, Quotation, Step }
import ./replacements
import ./shown { ShownQuotation }
import ./standings
import ./state { State }

export query list(user: User, now: Now, db: State) -> List<ShownQuotation> {
  claim if db.is_valid() { succeeds }
  claim if succeeds and db.is_valid() { result.all(it => it.is_true_to(db, time.date(now))) }
  claim if succeeds { result.all_distinct(it => it.id) }
  claim if succeeds {
    every id: Text {
      result.any(it => it.id == id) == access.may_see_quotation(db, user, id)
    }
  }

  show_all(db, user, time.date(now), access.quotations(db, user))
}

export query of_statement(user: User, now: Now, db: State, id: Text) -> List<ShownQuotation> {
  claim if succeeds { result.all(it => it.is_true_to(db, time.date(now))) }

  // The warnings before a withdrawal or a change of terms are worked out from this list.
  claim if db.is_valid() { succeeds == access.may_see_statement(db, user, id) }
  claim if succeeds {
    every use_id: Text {
      result.any(it => it.id == use_id) == (db.quotation(use_id)?.statement_id == id)
    }
  }

  show_all(db, user, time.date(now), access.quotations_of(db, user, id))
}

export query one(user: User, now: Now, db: State, id: Text) -> ShownQuotation {
  claim if succeeds { result.id == id and result.is_true_to(db, time.date(now)) }

  found = access.quotation(db, user, id)
  shown.quotation(db, user, time.date(now), found, standings.overrides_of(db, user, found))
}

fn show_all(
  db: State,
  user: User,
  today: time.Date,
  all: [Visible<Quotation>],
) -> List<ShownQuotation> {
  proved require access.are_saved(db, all) and access.are_newest_first(all)
  proved require if db.is_valid() { replacements.has_whole_uses(db, all) }

  claim succeeds == all.all(it => access.may_see_statement(db, user, it.row.statement_id))
  claim if succeeds {
    result.size == all.size and every i in 0..all.size { result[i].id == all[i].id }
  }

  claim if succeeds and replacements.has_whole_uses(db, all) {
    result.all(it => it.is_true_to(db, today))
  }

  overrides = standings.overrides_among(db, all)
  all.map(it => shown.quotation(db, user, today, it, overrides.of(it.id)))
}

pub data Proposal {
  wording: Wording,
  channel: Channel,
  place: Place,
  note: Note = "",
  is_expected_to_pass: Bool = false,
}

// `seen` has the terms that the marketer went by. That and `is_expected_to_pass` keep a quotation
// from going to the customer without the marketer's knowing.
export mutation submit(
  user: User,
  edit db: State,
  edit tx: Tx,
  statement_id: Text,
  seen: Seen<Terms>,
  proposal: Proposal,
) -> Text {
  // A marketer who has seen the terms in force is only ever refused for a repeat, or for a no that
  // they hadn't been shown.
  spec is_valid = access.is_staff(user)
    and (old db).statement(statement_id) is some(quoted)
    and quoted.permission.is_in_force(time.date(old tx.now))
    and quoted.permission.terms == seen.value
  claim if is_valid {
    succeeds or any standings.of_use returned it {
      it.is_waiting or it.is_cleared or (proposal.is_expected_to_pass and it.has_said_no)
    }
  }

  // What's saved is what was proposed.
  claim if succeeds {
    db.quotation(result) is some(saved)
      and saved.statement_id == statement_id
      and saved.use.wording == tidy(proposal.wording)
      and saved.use.channel == proposal.channel
      and saved.place == proposal.place
      and (saved.use.consent is :passed or saved.note == proposal.note)
  }

  access.check_is_staff(user)
  statement = access.statement(db, user, statement_id)
  (permission, today) = (statement.row.permission, time.date(tx.now))
  statement.row.check_in_force(today)
  seen.check_unchanged(
    permission.terms,
    "The customer has just changed their terms. Check them, and try again.",
  )

  wording = tidy(proposal.wording)
  var quotation = Quotation {
    statement_id,
    marketer_id: user.id,
    use: Use { wording, channel: proposal.channel, consent: :asked },
    place: proposal.place,
    note: proposal.note,
    submitted_at: tx.now,
  }

  so_far = standings.of_use(db, user, quotation, permission, today)
  if permission.passes(wording, proposal.channel, today) and not so_far.has_said_no {
    quotation.use.consent = :passed
    quotation.note = ""  // The form hides that field, but still sends what was typed in it.
  }

  if so_far.is_waiting or so_far.is_cleared {
    fail calls.invalid("That quotation has already been submitted for that place.")
  }

  if so_far.has_said_no and proposal.is_expected_to_pass {
    fail calls.invalid("The customer has just said no to this use, so it now needs their approval.")
  }

  step: Step = if quotation.use.consent is :passed { :passed } else { :asked }
  add(edit db, edit tx, statement.customer_id, quotation, step)
}

// Saves a new quotation, and returns its id.
pub fn add(
  edit db: State,
  edit tx: Tx,
  customer_id: Str,
  quotation: Quotation,
  step: Step,
) -> Text {
  claim identical(db, State { ..old db, quotations: db.quotations, history: db.history })
  claim db.quotations.differs_only_at((old db).quotations, result)
  claim (old db).quotations.row(result) is none and db.has_quotation(result, customer_id, quotation)
  claim history.was_added_to(old db, db, quotation.statement_id)

  id = tx.new_id()
  db.quotations.insert(id, Private(customer_id, quotation))
  history.record(edit db, edit tx, customer_id, quotation.statement_id, :quotation(id, step))
  if step is :asked { notices.tell(edit tx, customer_id, :request(id)) }
  id
}

// Saves what has become of a quotation.
pub fn advance(edit db: State, edit tx: Tx, found: Visible<Quotation>, use: Use, step: Step) {
  claim identical(db, State { ..old db, quotations: db.quotations, history: db.history })
  claim db.quotations.differs_only_at((old db).quotations, found.id)
  claim db.has_quotation(found.id, found.customer_id, Quotation { ..found.row, use })
  claim history.was_added_to(old db, db, found.row.statement_id) and history.only_grows(old db, db)

  Visible { id, customer_id, row } = found
  db.quotations.put(id, Private(customer_id, Quotation { ..row, use }))
  history.record(edit db, edit tx, customer_id, row.statement_id, :quotation(id, step))
}
