// The uses that a customer has said no to. A no stands until they approve the same use. Like a
// standing, this is worked out each time and never saved.
import server/backend { User }
import ./access { Visible }
import ./book { has_said_no }
import ./records { Quotation }
import ./replacements { has_whole_uses }
import ./state { State }

pub type UseKey = records.UseKey

// The form for a quotation warns the marketer by this list.
export query of_statement(user: User, db: State, id: Text) -> Set<UseKey> {
  claim succeeds == access.may_see_statement(db, user, id)
  claim if succeeds {
    every key: UseKey {
      every quotation: Quotation {
        if quotation.statement_id == id and quotation.has_key(key) {
          result.has(key) == has_said_no(db, quotation)
        }
      }
    }
  }

  refused_uses(access.quotations_of(db, user, id))
}

// Returns the ids of the quotations whose use has a no standing. `quotations` has the newest first,
// and all of a use's or none. That's also the order of their answers, since a use can't be
// submitted while a request for it waits, and a replaced approval can't be taken back.
pub fn among(db: State, quotations: [Visible<Quotation>]) -> Set<Text> {
  proved require access.are_saved(db, quotations) and access.are_newest_first(quotations)

  claim if has_whole_uses(db, quotations) {
    every found in quotations { result.has(found.id) == has_said_no(db, found.row) }
  }

  refused = refused_uses(quotations)
  var ids = Set<Text>()
  for at, found in quotations {
    invariant if has_whole_uses(db, quotations) {
      every id: Text {
        ids.has(id) == any i in 0..at {
          quotations[i].id == id and has_said_no(db, quotations[i].row)
        }
      }
    }

    key = found.row.use_key()
    prove if has_whole_uses(db, quotations) { refused.has(key) == has_said_no(db, found.row) } by {
      if has_whole_uses(db, quotations) { list_agrees_with_book(db, quotations, found.row, key) }
    }

    if refused.has(key) { ids.add(found.id) }
  }

  ids
}

// Whether a no stands against this quotation's use. It needn't have been saved yet.
pub fn stands_against(db: State, user: User, quotation: Quotation) -> Bool {
  claim succeeds == access.may_see_statement(db, user, quotation.statement_id)
  claim if succeeds { result == has_said_no(db, quotation) }

  of_statement(user, db, quotation.statement_id).has(quotation.use_key())
}

fn refused_uses(quotations: [Visible<Quotation>]) -> Set<UseKey> {
  claim every key: UseKey {
    result.has(key) == any i in 0..quotations.size { is_standing_no(quotations, i, key) }
  }

  var approved = Set<UseKey>(), refused = Set<UseKey>()
  for at, found in quotations {
    invariant every key: UseKey { approved.has(key) == has_yes(quotations, at, key) }
    invariant every key: UseKey {
      refused.has(key) == any i in 0..at { is_standing_no(quotations, i, key) }
    }

    match found.row.use.consent {
      :approved(_) => approved.add(found.row.use_key())
      :declined | :revoked => {
        key = found.row.use_key()
        if not approved.has(key) { refused.add(key) }
      }
      :passed | :asked => {}
    }
  }

  refused
}

// ## What the claims say of a list

spec fn is_standing_no(quotations: [Visible<Quotation>], at: Int, key: UseKey) -> Bool {
  quotations[at].row.has_key(key)
    and quotations[at].row.use.consent is :declined | :revoked
    and not has_yes(quotations, at, key)
}

// Whether any of the newest `count` approves the use.
spec fn has_yes(quotations: [Visible<Quotation>], count: Int, key: UseKey) -> Bool {
  any i in 0..count {
    quotations[i].row.has_key(key) and quotations[i].row.use.consent is :approved(_)
  }
}

proof fn list_agrees_with_book(
  db: State,
  listed: [Visible<Quotation>],
  quotation: Quotation,
  key: UseKey,
) {
  require access.are_saved(db, listed)
    and access.are_newest_first(listed)
    and quotation.has_key(key)
  require every id: Text {
    if db.quotation(id) is some(other) and other.is_same_use(quotation) {
      access.has_id(listed, id)
    }
  }

  claim has_said_no(db, quotation) == any i in 0..listed.size { is_standing_no(listed, i, key) }

  prove every i in 0..listed.size {
    has_yes(listed, i, key) == book.is_approved_after(db, listed[i].id, quotation)
  }
}
