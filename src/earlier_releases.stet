// All that's only here for earlier releases. This file has the one upgrade, which numbers a saved
// book's answers. The rest needs no code of its own, but is why these mustn't be simplified:
// - A saved book may have one use at two spellings of its place, answered in either order. So
//   answer_order.stet numbers the answers, where the quotations' ids would otherwise do. Replacing
//   still goes by id, so there the later to be submitted wins, even if it was allowed first.
// - It may have an approval that a later no didn't take back. So `Use.standing` lets a no stop an
//   approval, and not just a quotation that passed.
// - It may have a quotation that passed with a note, or over a no. So the rules against those only
//   look at new quotations.
// - Its changes of terms may not be numbered. `Permission.revisions` and `Use.approved_in` then
//   have their defaults, so a restriction that was dropped and restored counts as kept.
// - A page from when anyone could join may still call `account.join`, which only refuses.
//
// saved/ records each release's layout. earlier_book.tests and two_spellings.tests each open a book
// that one really saved.
import unicode
import server/private_rows
import server/rules
import ../share/sentences { tidy }
import ./records { Quotation, UseKey }
import ./state { database, State }

// The server calls this as it starts, and only the first start has anything to save.
pub fn number_saved_answers() {
  saved = database.state()
  if saved.answer_numbers.size() > 0 or answered_in_history(saved).is_empty() { return }
  database.change(rules.no_caller(), (db, tx) => {
    tx.allow_when_full()                        // A book that's short of room still has to open.
    if db.answer_numbers.size() > 0 { return }  // A proof can't rely on the look above.
    for i, id in answered_in_history(db) { db.answer_numbers.put(id, i + 1) }
  })
}

// The exception that `rules.answers_are_numbered` makes for that change. The change doesn't call
// this, since it's what the rule checks.
pub fn may_number_all_at_once(before: State) -> Bool { before.answer_numbers.size() == 0 }

// Returns the quotation's id for each answer, with each statement's in the order they were given.
pub fn answered_in_history(db: State) -> List<Text> {
  ended = ended_noes(db)
  var ids = List<Text>()
  for row in db.history.all() {
    stored = row.value()
    entry = stored.read(private_rows.read_as(stored.owner)) else never
    if entry.happening is :quotation(id, :approved | :declined | :revoked) and not ended.has(id) {
      ids.push(id)
    }
  }

  ids
}

// An approval used to end each no to an earlier quotation of its use, whichever was given first.
// Those get no number, and so stay ended.
fn ended_noes(db: State) -> Set<Text> {
  var approved = Set<UseKey>(), ended = Set<Text>()
  for row in db.quotations.all().reversed() {
    stored = row.value()
    quotation = stored.read(private_rows.read_as(stored.owner)) else never
    key = earlier_use_key(quotation)
    match quotation.use.consent {
      :approved(_) => approved.add(key)
      :declined | :revoked => if approved.has(key) { ended.add(row.key()) }
      :passed | :asked => {}
    }
  }

  ended
}

// Two places used to be the same only if they differed in just spaces and simple capitals.
fn earlier_use_key(quotation: Quotation) -> UseKey {
  UseKey { ..quotation.use_key(), place: unicode.fold_simple(tidy(quotation.place)) }
}
