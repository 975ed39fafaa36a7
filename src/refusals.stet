// The uses that a customer has said no to. A no stands until they approve the same use. Like a
// standing, this is worked out each time and never saved.
//
// A "refusal" is only ever a customer's no. What a call fails with is an "error".
import server/backend { User }
import ./access { Visible }
import ./book { has_said_no }
import ./records { Quotation }
import ./replacements { has_whole_uses }
import ./state { State }

pub type UseKey = records.UseKey

// The form for a quotation warns the marketer by this list.
export query of_statement(user: User, db: State, id: Text) -> Set<UseKey> {
  claim succeeds == access.may_see_statement(db, user, id)
  claim if succeeds {
    every key: UseKey {
      every quotation: Quotation {
        if quotation.statement_id == id and quotation.has_key(key) {
          result.has(key) == has_said_no(db, quotation)
        }
      }
    }
  }

  uses_with_a_no(db, access.quotations_of(db, user, id))
}

// Returns the ids of the quotations whose use has a no standing. `quotations` has the newest first,
// and all of a use's or none.
pub fn among(db: State, quotations: [Visible<Quotation>]) -> Set<Text> {
  proved require access.are_saved(db, quotations) and access.are_newest_first(quotations)

  claim if has_whole_uses(db, quotations) {
    every found in quotations { result.has(found.id) == has_said_no(db, found.row) }
  }

  with_a_no = uses_with_a_no(db, quotations)
  var ids = Set<Text>()
  for at, found in quotations {
    invariant if has_whole_uses(db, quotations) {
      every id: Text {
        ids.has(id) == any i in 0..at {
          quotations[i].id == id and has_said_no(db, quotations[i].row)
        }
      }
    }

    key = found.row.use_key()
    prove if has_whole_uses(db, quotations) {
      with_a_no.has(key) == has_said_no(db, found.row)
    } by {
      if has_whole_uses(db, quotations) { list_agrees_with_book(db, quotations, found.row, key) }
    }

    if with_a_no.has(key) { ids.add(found.id) }
  }

  ids
}

// Whether a no stands against this quotation's use. It needn't have been saved yet, but `listed`
// has every saved quotation of that use.
pub fn stands_against(db: State, listed: [Visible<Quotation>], quotation: Quotation) -> Bool {
  proved require access.are_saved(db, listed) and access.are_newest_first(listed)
  proved require has_whole_use(db, listed, quotation)

  claim result == has_said_no(db, quotation)

  key = quotation.use_key()
  proof list_agrees_with_book(db, listed, quotation, key)
  uses_with_a_no(db, listed).has(key)
}

fn uses_with_a_no(db: State, quotations: [Visible<Quotation>]) -> Set<UseKey> {
  claim every key: UseKey {
    result.has(key) == any i in 0..quotations.size { is_standing_no(db, quotations, i, key) }
  }

  last_yes = last_approvals(db, quotations)
  var with_a_no = Set<UseKey>()
  for at, found in quotations {
    invariant every key: UseKey {
      with_a_no.has(key) == any i in 0..at { is_standing_no(db, quotations, i, key) }
    }

    if found.row.use.consent is not :declined | :revoked { continue }
    key = found.row.use_key()
    if not is_after(last_yes.get(key), db.answer_number(found.id)) { with_a_no.add(key) }
  }

  with_a_no
}

// Returns the highest number among each use's approvals.
fn last_approvals(db: State, quotations: [Visible<Quotation>]) -> Map<UseKey, Int> {
  claim every key: UseKey {
    every number: Int {
      is_after(result.get(key), number)
        == has_yes_after(db, quotations, quotations.size, key, number)
    }
  }

  var last = Map<UseKey, Int>()
  for at, found in quotations {
    invariant every key: UseKey {
      every number: Int {
        is_after(last.get(key), number) == has_yes_after(db, quotations, at, key, number)
      }
    }

    if found.row.use.consent is not :approved(_) { continue }
    (key, own) = (found.row.use_key(), db.answer_number(found.id))
    if not is_after(last.get(key), own) { last[key] = own }
  }

  last
}

fn is_after(answer: Int?, number: Int) -> Bool { answer is some(later) and later > number }

// ## What the claims say of a list

pub spec fn has_whole_use(db: State, listed: [Visible<Quotation>], quotation: Quotation) -> Bool {
  every id: Text {
    if db.quotation(id) is some(other) and other.is_same_use(quotation) {
      access.has_id(listed, id)
    }
  }
}

spec fn is_standing_no(db: State, listed: [Visible<Quotation>], at: Int, key: UseKey) -> Bool {
  listed[at].row.has_key(key)
    and listed[at].row.use.consent is :declined | :revoked
    and not has_yes_after(db, listed, listed.size, key, db.answer_number(listed[at].id))
}

// Whether any of the first `count` approves the use, in an answer that came after `number`.
spec fn has_yes_after(
  db: State,
  listed: [Visible<Quotation>],
  count: Int,
  key: UseKey,
  number: Int,
) -> Bool {
  any i in 0..count {
    listed[i].row.has_key(key)
      and listed[i].row.use.consent is :approved(_)
      and db.answer_number(listed[i].id) > number
  }
}

proof fn list_agrees_with_book(
  db: State,
  listed: [Visible<Quotation>],
  quotation: Quotation,
  key: UseKey,
) {
  require access.are_saved(db, listed)
    and access.are_newest_first(listed)
    and quotation.has_key(key)
  require has_whole_use(db, listed, quotation)

  claim has_said_no(db, quotation) == any i in 0..listed.size { is_standing_no(db, listed, i, key) }

  prove every i in 0..listed.size {
    has_yes_after(db, listed, listed.size, key, db.answer_number(listed[i].id))
      == book.is_approved_after(db, listed[i].id, quotation)
  }
}
