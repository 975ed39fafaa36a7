// Submitting a quotation, and following what becomes of it.
import calls { Seen }
import time
import server/backend { Now, Tx, User }
import server/private_rows { Private }
import ../share/permission { Channel, Permission, Terms, Wording }
import ../share/sentences { tidy }
import ../share/standing { Consent, Use }
import ./access { Visible }
import ./history
import ./notices
import ./records { Note, Place, Quotation, Step }
import ./replacements
import ./shown { ShownQuotation }
import ./state { State }

export query list(user: User, now: Now, db: State) -> List<ShownQuotation> {
  show_all(db, user, time.date(now), access.quotations(db, user))
}

export query of_statement(user: User, now: Now, db: State, id: Text) -> List<ShownQuotation> {
  show_all(db, user, time.date(now), access.quotations_of(db, user, id))
}

export query one(user: User, now: Now, db: State, id: Text) -> ShownQuotation {
  found = access.quotation(db, user, id)
  shown.quotation(db, user, time.date(now), found, replacements.of(db, user, found))
}

fn show_all(
  db: State,
  user: User,
  today: time.Date,
  all: [Visible<Quotation>],
) -> List<ShownQuotation> {
  replaced_by = replacements.among(all)
  all.map(found => shown.quotation(db, user, today, found, replaced_by.get(found.id)))
}

pub data Proposal { wording: Wording, channel: Channel, place: Place, note: Note = "" }

// `seen` has the terms that the marketer went by, so that a quotation which they expected to pass
// doesn't go to the customer without their knowing.
export mutation submit(
  user: User,
  edit db: State,
  edit tx: Tx,
  statement_id: Text,
  seen: Seen<Terms>,
  proposal: Proposal,
) -> Text {
  access.check_is_staff(user)
  statement = access.statement(db, user, statement_id)
  (given, today) = (statement.row.permission, time.date(tx.now))
  statement.row.check_in_force(today)
  seen.check_unchanged(
    given.terms,
    "The customer has just changed their terms. Check them, and try again.",
  )

  wording = tidy(proposal.wording)
  consent: Consent = if given.passes(wording, proposal.channel, today) { :passed } else { :asked }
  quotation = Quotation {
    statement_id,
    marketer_id: user.id,
    use: Use { wording, channel: proposal.channel, consent },
    place: proposal.place,
    note: proposal.note,
    submitted_at: tx.now,
  }

  if is_repeat(quotation, access.quotations_of(db, user, statement_id), given, today) {
    fail calls.invalid("That quotation has already been submitted for that place.")
  }

  id = tx.new_id()
  db.quotations.insert(id, Private(statement.customer_id, quotation))
  step: Step = if consent is :passed { :passed } else { :asked }
  history.record(edit db, edit tx, statement.customer_id, statement_id, :quotation(id, step))
  if consent is :asked { notices.tell(edit tx, statement.customer_id, :request(id)) }
  id
}

// Saves what has become of a quotation.
pub fn advance(edit db: State, edit tx: Tx, found: Visible<Quotation>, use: Use, step: Step) {
  Visible { id, customer_id, row } = found
  db.quotations.put(id, Private(customer_id, Quotation { ..row, use }))
  history.record(edit db, edit tx, customer_id, row.statement_id, :quotation(id, step))
}

fn is_repeat(
  quotation: Quotation,
  others: [Visible<Quotation>],
  given: Permission,
  today: time.Date,
) -> Bool {
  key = quotation.use_key()
  earlier = others.filter(other => other.row.use_key() == key)
  replaced_by = replacements.among(earlier)
  earlier.any(
    it => it.row.use.standing(replaced_by.get(it.id), given, today) is :waiting | :cleared(_)
  )
}
