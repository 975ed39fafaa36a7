// The record of who did what to a statement and its quotations.
import server/backend { Tx, User }
import server/private_rows { Private }
import ./access
import ./account
import ./records { Entry }
import ./state { State }

pub type Happening = records.Happening
pub type Step = records.Step
pub type RenewalStep = records.RenewalStep

pub data ShownEntry { key id: Text, at: Moment, actor: Text, happening: Happening }

export query of_statement(user: User, db: State, id: Text) -> List<ShownEntry> {
  access.history_of(db, user, id).map(found => ShownEntry {
    id: found.id,
    at: found.row.at,
    actor: account.name_of(db, found.row.actor_id),
    happening: found.row.happening,
  })
}

pub fn record(
  edit db: State,
  edit tx: Tx,
  customer_id: Str,
  statement_id: Str,
  happening: Happening,
) {
  claim identical(db, State { ..old db, history: db.history })
  claim keeps_every_entry(old db, db)
  claim every id: Text {
    added = db.history.count_in(:under(id)) - (old db).history.count_in(:under(id))
    added == (if id == statement_id { 1 } else { 0 })
  }

  entry = Entry { at: tx.now, actor_id: tx.user_id, happening }
  db.history.insert((statement_id, tx.new_id()), Private(customer_id, entry))
}

// ## What the proofs of `State.rules` need to know about a change

pub spec fn keeps_every_entry(before: State, after: State) -> Bool {
  every key: (Text, Text) {
    if before.history.row(key) is some(entry) { identical(after.history.row(key), some(entry)) }
  }
}

pub spec fn was_added_to(before: State, after: State, statement_id: Text) -> Bool {
  keeps_every_entry(before, after)
    and after.history.count_in(:under(statement_id)) > before.history.count_in(:under(statement_id))
}

pub spec fn only_grows(before: State, after: State) -> Bool {
  keeps_every_entry(before, after) and every id: Text {
    after.history.count_in(:under(id)) >= before.history.count_in(:under(id))
  }
}
