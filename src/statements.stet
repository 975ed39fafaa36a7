// Giving a statement, changing its terms and withdrawing it.
import calls { Edit }
import text_search
import time
import server/backend { Now, Tx, User }
import server/private_rows { Private }
import ../share/permission { Channel, Permission, Terms, Wording }
import ../share/sentences { tidy }
import ../share/standing { no_overrides }
import ./access { Visible }
import ./account
import ./book
import ./history
import ./notices
import ./records { Happening, Statement }
import ./shown { ShownStatement }
import ./standings
import ./state { max_statements, State }
import ./withdrawals

pub type Credit = records.Credit

export query mine(user: User, now: Now, db: State) -> List<ShownStatement> {
  access.own_statements(db, user).map(found => shown.statement(db, user, time.date(now), found))
}

pub data Filter { search: Text = "", channel: Channel? = none, with_ended: Bool = false }

// `next` is the cursor for the older ones, if there are any.
pub data Shelf { statements: List<ShownStatement>, next: Text?, is_book_empty: Bool }

// This comes in pages, since any customer can add to it. The first cursor is "".
export query library(user: User, now: Now, db: State, filter: Filter, cursor: Text) -> Shelf {
  page = access.page_of_statements(db, user, cursor, found => {
    statement = shown.statement(db, user, time.date(now), found)
    if filter.matches(statement) { some(statement) } else { none }
  })

  Shelf { statements: page.items, next: page.next, is_book_empty: db.statements.size() == 0 }
}

fn Filter.matches(self, statement: ShownStatement) -> Bool {
  if not (@with_ended or statement.is_in_force) { return false }
  if @channel is some(wanted) and not statement.permission.terms.channels.has(wanted) {
    return false
  }

  text: Text =
    "{statement.permission.text()} {statement.credit} {statement.customer} {statement.email}"
  @search.words().list().all(word => text_search.contains(text, word))
}

export query one(user: User, now: Now, db: State, id: Text) -> ShownStatement {
  shown.statement(db, user, time.date(now), access.statement(db, user, id))
}

// The day by which permissions are judged, which may not be the browser's.
export query today(now: Now) -> time.Date { time.date(now) }

// What the form for a new statement starts with.
pub data Suggestions { credit: Text, last_day: time.Date }

export query suggestions(user: User, now: Now, db: State) -> Suggestions {
  access.check_is_customer(user)
  Suggestions {
    credit: account.name_of(db, user.id),
    last_day: time.date(now).plus_months(12) else panic("the calendar has a year left"),
  }
}

// The page suggests where the sentences end, but the customer has the last word, so they arrive
// already divided.
export mutation give(
  user: User,
  edit db: State,
  edit tx: Tx,
  credit: Credit,
  written: List<Text>,
  terms: Terms,
) -> Text {
  access.check_is_customer(user)
  if db.statement_count(user.id) >= max_statements {
    fail calls.invalid("You've given {max_statements} statements, which is the most that we keep.")
  }

  said = written.map(sentence => tidy(sentence))
  if said.any(sentence => sentence.is_empty()) or Wording.of(said.join(" ")) is none {
    fail calls.invalid("Write a statement of up to 2,000 characters, with no blank sentences.")
  }

  if terms.last_day < time.date(tx.now) { fail day_has_passed() }
  statement = Statement {
    credit,
    email: tx.members.get(user.id)?.name else panic("whoever is signed in has an account"),
    permission: Permission { sentences: said, terms: checked(terms, said.size) },
    given_at: tx.now,
  }

  id = tx.new_id()
  db.statements.insert(id, Private(user.id, statement))
  history.record(edit db, edit tx, user.id, id, :given(statement.permission.terms))
  id
}

export mutation change_terms(
  user: User,
  edit db: State,
  edit tx: Tx,
  id: Text,
  change: Edit<Terms>,
) -> Terms {
  // Removing a channel stops every use on it that was allowed before then.
  claim if succeeds and (old db).statement(id) is some(was) {
    every use_id: Text {
      if db.quotation(use_id) is some(it)
          and it.statement_id == id
          and it.use.approved_in <= was.permission.revisions.latest
          and was.permission.terms.channels.has(it.use.channel)
          and not result.channels.has(it.use.channel) {
        db.statement(id) is some(now)
          and it.use.standing(no_overrides, now.permission, time.date(old tx.now))
            is not :cleared(_)
      }
    }
  }

  found = access.own_statement(db, user, id)
  saved = found.row.permission
  if saved.is_withdrawn {
    fail calls.invalid("This statement has been withdrawn. To be quoted again, give a new one.")
  }

  terms = checked(change.over(saved.terms), saved.sentences.size)
  if terms == saved.terms { return terms }
  if terms.last_day < time.date(tx.now) { fail day_has_passed() }

  changed = saved.with_terms(terms)
  if save(user, edit db, edit tx, found, changed, :terms_changed(terms)) {
    notices.tell_staff_to_take_down(edit tx)
  }

  terms
}

// This takes an id and not what the customer saw, since nothing should get in a withdrawal's way.
export mutation withdraw(user: User, edit db: State, edit tx: Tx, id: Text) {
  claim succeeds == ((old db).statements.row(id)?.owner == user.id)
  claim if succeeds { withdrawals.is_withdrawn(db, id) }

  found = access.own_statement(db, user, id)
  if withdrawals.withdraw_one(edit db, edit tx, user, found.id, :withdrawn) {
    notices.tell_staff_to_take_down(edit tx)
  }
}

// Saves a change to a permission. Returns true if that brings any use down, and the caller then has
// to tell the staff.
pub fn save(
  user: User,
  edit db: State,
  edit tx: Tx,
  found: Visible<Statement>,
  changed: Permission,
  happening: Happening,
) -> Bool {
  claim db.statements.differs_only_at((old db).statements, found.id)
  claim if succeeds {
    db.has_statement(found.id, found.customer_id, Statement { ..found.row, permission: changed })
  }

  db.statements.put(found.id, Private(found.customer_id, Statement {
    ..found.row,
    permission: changed,
  }))

  history.record(edit db, edit tx, found.customer_id, found.id, happening)
  brings_any_down(db, user, found, changed, time.date(tx.now))
}

fn brings_any_down(
  db: State,
  user: User,
  found: Visible<Statement>,
  changed: Permission,
  today: time.Date,
) -> Bool {
  claim if succeeds {
    result == any id: Text {
      db.quotation(id) is some(quotation)
        and quotation.statement_id == found.id
        and book.speaks_for_its_use(db, id)
        and not book.has_said_no(db, quotation)
        and quotation.use.is_permitted(found.row.permission, today)
        and not quotation.use.is_permitted(changed, today)
    }
  }

  uses = access.quotations_of(db, user, found.id)
  overrides = standings.overrides_among(db, uses)
  saved = found.row.permission
  uses.any(it => it.row.use.is_brought_down(overrides.of(it.id), saved, changed, today))
}

// Returns the terms with their lists in order, and with nothing in them twice.
fn checked(terms: Terms, sentence_count: Int) -> Terms {
  // Putting them in order never changes what the customer chose.
  claim if succeeds { result.last_day == terms.last_day }
  claim if succeeds {
    every it: Channel { result.channels.has(it) == terms.channels.has(it) }
  }

  claim if succeeds {
    every it: Int { result.required.has(it) == terms.required.has(it) }
  }

  if not terms.required.all(position => 0 <= position < sentence_count) {
    fail calls.invalid("A sentence that must stay in isn't part of the statement.")
  }

  var required = List<Int>()
  for position in 0..sentence_count {
    invariant every it: Int {
      required.has(it) == (it < position and terms.required.has(it))
    }

    if terms.required.has(position) { required.push(position) }
  }

  Terms {
    required,
    channels: Channel.all.filter(it => terms.channels.has(it)),
    last_day: terms.last_day,
  }
}

pub fn day_has_passed() -> calls.CallError {
  calls.invalid("That day has passed. Choose a later one.", field: "last_day")
}
