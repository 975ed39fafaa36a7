// The order in which a customer gave their answers. It's usually that of the quotations' ids, but a
// saved book may have one use at two spellings of its place, answered in either order.
import unicode
import server/private_rows
import server/rules
import ../share/sentences { tidy }
import ./records { UseKey }
import ./state { database, State }

// Notes that quotation `id` has just been answered.
pub fn put_last(edit db: State, statement_id: Text, id: Str) {
  claim identical(db, State { ..old db, answer_numbers: db.answer_numbers })
  claim db.answer_numbers.differs_only_at((old db).answer_numbers, id)
  claim db.answer_number(id) > last_number(old db, statement_id)

  db.answer_numbers.put(id, last_number(db, statement_id) + 1)
}

pub fn last_number(db: State, statement_id: Text) -> Int {
  claim every id: Text {
    if db.quotation(id)?.statement_id == statement_id { db.answer_number(id) <= result }
  }

  ids = db.quotations.all_with_key(it => it.statement, statement_id).keys()
  ids.map(id => db.answer_number(id)).max() else 0
}

// ## Books that an earlier release saved

// The server calls this as it starts, and only the first start has anything to save.
pub fn number_saved_answers() {
  saved = database.state()
  if saved.answer_numbers.size() > 0 or answered_in_history(saved).is_empty() { return }
  database.change(rules.no_caller(), (db, tx) => {
    tx.allow_when_full()                        // A book that's short of room still has to open.
    if db.answer_numbers.size() > 0 { return }  // A proof can't rely on the look above.
    for i, id in answered_in_history(db) { db.answer_numbers.put(id, i + 1) }
  })
}

// Returns the quotation's id for each answer, with each statement's in the order they were given.
pub fn answered_in_history(db: State) -> List<Text> {
  ended = ended_noes(db)
  var ids = List<Text>()
  for row in db.history.all() {
    stored = row.value()
    entry = stored.read(private_rows.read_as(stored.owner)) else never
    if entry.happening is :quotation(id, :approved | :declined | :revoked) and not ended.has(id) {
      ids.push(id)
    }
  }

  ids
}

// For earlier releases, an approval ended each no to an earlier quotation whose place differed only
// in spaces and simple capitals, whichever was given first. Those get no number, and so stay ended.
fn ended_noes(db: State) -> Set<Text> {
  var approved = Set<UseKey>(), ended = Set<Text>()
  for row in db.quotations.all().reversed() {
    stored = row.value()
    quotation = stored.read(private_rows.read_as(stored.owner)) else never
    key = UseKey { ..quotation.use_key(), place: unicode.fold_simple(tidy(quotation.place)) }
    match quotation.use.consent {
      :approved(_) => approved.add(key)
      :declined | :revoked => if approved.has(key) { ended.add(row.key()) }
      :passed | :asked => {}
    }
  }

  ended
}
