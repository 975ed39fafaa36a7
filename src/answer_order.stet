// The order in which a customer gave their answers, which decides whether a no still stands.
import ./state { State }

// Notes that quotation `id` has just been answered.
pub fn put_last(edit db: State, statement_id: Text, id: Str) {
  claim identical(db, State { ..old db, answer_numbers: db.answer_numbers })
  claim db.answer_numbers.differs_only_at((old db).answer_numbers, id)
  claim db.answer_number(id) > last_number(old db, statement_id)

  db.answer_numbers.put(id, last_number(db, statement_id) + 1)
}

pub fn last_number(db: State, statement_id: Text) -> Int {
  claim every id: Text {
    if db.quotation(id)?.statement_id == statement_id { db.answer_number(id) <= result }
  }

  ids = db.quotations.all_with_key(it => it.statement, statement_id).keys()
  ids.map(id => db.answer_number(id)).max() else 0
}
