// These tests break each rule in `State.rules` on purpose. The mutations never do, so nothing else
// would notice if a rule were weakened or removed.
import ../share/permission { Terms, march, sample_permission }
import ../share/renewal { Outcome }
import ../share/standing { Consent, Use }
import ./answer_order
import ./records { Place }

fn statement() -> Statement {
  Statement {
    credit: "Ann",
    email: "ann@example.com",
    permission: sample_permission(),
    given_at: Moment.epoch(),
  }
}

fn quotation(consent: Consent) -> Quotation {
  Quotation {
    statement_id: "given",
    marketer_id: "mia",
    use: Use { wording: "It's slow.", channel: :website, consent },
    place: "Home page",
    note: "",
    submitted_at: Moment.epoch(),
  }
}

fn renewal(outcome: Outcome) -> Renewal {
  Renewal {
    statement_id: "given",
    marketer_id: "mia",
    last_day: march(20),
    note: "",
    asked_at: Moment.epoch(),
    outcome,
  }
}

fn entry(actor_id: Str) -> Private<Entry> {
  Private("ann", Entry { at: Moment.epoch(), actor_id, happening: :withdrawn })
}

// This sorts after each of the sample's ids, as a real new id does.
const newest_id = "z"

fn approval() -> Consent { :approved(sample_permission().terms) }

// Ann has given two statements, and has withdrawn one. Mia has quoted the other in several ways.
fn sample_state() -> State {
  var db = State {}
  for id in ["given", "withdrawn"] { db.statements.put(id, Private("ann", statement())) }
  edit_statement(edit db, "withdrawn", it => { it.permission.is_withdrawn = true })
  db.history.put(("withdrawn", "1"), entry("ann"))

  // Each of these is in a place of its own, so no two are the same use.
  for (id, consent) in [
    ("passed", Consent.passed),
    ("asked", :asked),
    ("approved", approval()),
    ("declined", :declined),
    ("revoked", :revoked),
    ("canceled", :asked),
    ("taken down", approval()),
  ] {
    var saved = Quotation { ..quotation(consent), place: Place.of(id) else never }
    saved.use.is_closed = id is "canceled" | "taken down"
    db.quotations.put(id, Private("ann", saved))
  }

  // The second id sorts later, so it replaces the first.
  for id in ["replaced", "replacing"] {
    db.quotations.put(id, Private("ann", Quotation { ..quotation(approval()), place: "Poster" }))
  }

  // She said no to the poster before she approved it, and to the flyer afterwards.
  db.quotations.put("a no", Private("ann", Quotation { ..quotation(:declined), place: "Poster" }))
  for (id, consent) in [("flyer 1", approval()), ("flyer 2", :declined), ("flyer 3", :passed)] {
    db.quotations.put(id, Private("ann", Quotation { ..quotation(consent), place: "Flyer" }))
  }

  for i, id in [
    "a no", "approved", "declined", "flyer 1", "flyer 2", "replaced", "replacing", "revoked",
    "taken down",
  ] {
    db.answer_numbers.put(id, i + 1)
  }

  db.renewals.put("waiting", Private("ann", renewal(:unanswered)))
  db.renewals.put("canceled", Private("ann", renewal(:canceled)))
  db.renewals.put("declined", Private("ann", renewal(:declined(march(1)))))
  db.renewals.put("lapsed", Private("ann", Renewal {
    ..renewal(:unanswered),
    statement_id: "withdrawn",
  }))

  db
}

fn edited<T: Copy + Owned>(row: Private<T>?, change: fn(edit T)) -> Private<T> {
  stored = row else panic("the sample has no such row")
  var value = copy (stored.read(private_rows.read_as(stored.owner)) else never)
  change(edit value)
  Private(stored.owner, value)
}

fn edit_statement(edit db: State, id: Str, change: fn(edit Statement)) {
  db.statements.put(id, edited(db.statements.get(id), change))
}

table role_of(user_id: Str) -> Role {
  "admin" => :admin
  "mia"   => :marketer
  else    => :customer
}

// This adds to each statement's history, and numbers any new answer, so that an edit isn't refused
// just for leaving those out.
fn is_allowed(user_id: Str, day: Int = 1, make_edit: fn(edit State)) -> Bool {
  is_allowed_alone(user_id, day, db => {
    before = copy db
    make_edit(edit db)
    for id in db.quotations.all().keys() {
      if rules.has_new_answer(before, db, id) { answer_order.put_last(edit db, "given", id) }
    }

    for id in ["given", "withdrawn", "new", "missing"] { db.history.put((id, "2"), entry(user_id)) }
  })
}

fn is_allowed_alone(user_id: Str, day: Int = 1, make_edit: fn(edit State)) -> Bool {
  before = sample_state()
  var after = copy before
  var tx = saved_state.fake_tx(user_id, march(day).start_of_day(), role_of(user_id).rank())
  make_edit(edit after)
  saved_state.run_rules(before, after, edit tx)
  tx.broken_rule is none
}

fn may_edit_statement(user_id: Str, id: Str, change: fn(edit Statement)) -> Bool {
  is_allowed(user_id, db => edit_statement(edit db, id, change))
}

fn may_edit_quotation(user_id: Str, id: Str, day: Int = 1, change: fn(edit Quotation)) -> Bool {
  is_allowed(user_id, day, db => db.quotations.put(id, edited(db.quotations.get(id), change)))
}

fn may_edit_renewal(user_id: Str, id: Str, day: Int = 1, change: fn(edit Renewal)) -> Bool {
  is_allowed(user_id, day, db => db.renewals.put(id, edited(db.renewals.get(id), change)))
}

// `change` is made to a quotation that passes.
fn may_submit(user_id: Str = "mia", day: Int = 1, change: fn(edit Quotation)) -> Bool {
  is_allowed(
    user_id,
    day,
    db => db.quotations.put(newest_id, edited(db.quotations.get("passed"), change)),
  )
}

test "only staff can set someone else's name" {
  expect is_allowed(each("ann", "mia"), db => db.names.put("ann", "Ann"))
  expect not is_allowed("bo", db => db.names.put("ann", "Ann"))
}

test "nobody can put words in a customer's mouth" {
  expect is_allowed("ann", db => db.statements.put("new", Private("ann", statement())))
  expect not is_allowed(
    each("bo", "admin", ""),
    db => db.statements.put("new", Private("ann", statement())),
  )
}

test "a statement's words and credit never change" {
  expect not may_edit_statement("ann", "given", it => it.permission.sentences.push("Wow."))
  expect not may_edit_statement("ann", "given", it => { it.credit = "The Pope" })
  expect not may_edit_statement("ann", "given", it => { it.email = "pope@example.com" })
  expect not is_allowed("ann", db => db.statements.remove("given"))
  expect not is_allowed("bo", db => db.statements.put("given", Private("bo", statement())))
}

test "only the customer can change their terms" {
  expect may_edit_statement("ann", "given", it => remove_channels(edit it))
  expect not may_edit_statement(each("bo", "admin", ""), "given", it => remove_channels(edit it))
}

fn remove_channels(edit revised: Statement) {
  revised.permission =
    revised.permission.with_terms(Terms { ..revised.permission.terms, channels: [] })
}

test "each change of terms notes the restrictions that it brings in" {
  expect not may_edit_statement("ann", "given", it => it.permission.terms.channels.clear())
  expect not may_edit_statement("ann", "given", it => { it.permission.revisions.latest = 1 })
  expect not may_edit_statement("ann", "given", it => {
    remove_channels(edit it)
    it.permission.revisions.imposed_in.clear()
  })

  var revised = statement()
  remove_channels(edit revised)
  expect not is_allowed("ann", db => db.statements.put("new", Private("ann", revised)))
}

test "a customer has only so many statements" {
  var before = sample_state()
  count = each(99, 100, 101)
  for i in 2..count { before.statements.put("{i}", Private("ann", statement())) }
  var after = copy before
  is_withdrawal = each(true, false)
  if is_withdrawal {
    edit_statement(edit after, "given", it => { it.permission.is_withdrawn = true })
  } else {
    after.statements.put("new", Private("ann", statement()))
  }

  for id in ["given", "new"] { after.history.put((id, "1"), entry("ann")) }
  var tx = saved_state.fake_tx("ann", march(1).start_of_day(), Role.customer.rank())
  saved_state.run_rules(before, after, edit tx)
  expect (tx.broken_rule is none) == (is_withdrawal or count < 100)
}

test "a statement's terms change only so often" {
  happening = records.Happening.terms_changed(sample_permission().terms)
  change = Private("ann", Entry { at: march(1).start_of_day(), actor_id: "ann", happening })
  count = each(20, 21)
  expect is_allowed("ann", db => for i in 0..count { db.history.put(("given", "c{i}"), change) })
    == (count == 20)
}

test "only the customer can withdraw, unless their account is disabled" {
  expect not may_edit_statement(each("bo", "admin"), "given", it => {
    it.permission.is_withdrawn = true
  })
}

test "a disabled account's statements are all withdrawn" {
  var tx = saved_state.fake_tx("mia", march(1).start_of_day(), Role.marketer.rank())
  bo = members.add_account(edit tx, "bo", members.no_password(), database).id
  members.disable(edit tx, bo, members.allowed_by_app(), database)

  var before = sample_state()
  for id in ["first", "second"] { before.statements.put(id, Private(bo, statement())) }
  var after = copy before
  count = each(0..=2)
  for id in ["first", "second"][..count] {
    edit_statement(edit after, id, it => { it.permission.is_withdrawn = true })
    after.history.put((id, "1"), entry("mia"))
  }

  saved_state.run_rules(before, after, edit tx)
  expect (tx.broken_rule is none) == (count == 2)
}

test "a withdrawal is final" {
  expect may_edit_statement("ann", "given", it => { it.permission.is_withdrawn = true })
  expect not may_edit_statement("ann", "withdrawn", it => { it.permission.is_withdrawn = false })
}

test "only a marketer can submit, and in their own name" {
  expect may_submit("admin", it => { it.marketer_id = "admin" })
  expect not may_submit("admin", _ => {})
  expect not may_submit("ann", it => { it.marketer_id = "ann" })
}

test "a quotation fits one permission, or the customer is asked" {
  expect may_submit(day: 10, _ => {})
  expect may_submit(it => {
    it.use = Use { wording: "Wow.", channel: :ads, consent: :asked }
  })

  expect not may_submit(it => { it.use.wording = "I love it." })
  expect not may_submit(it => { it.use.channel = :ads })
  expect not may_submit(it => { it.use.consent = approval() })

  consent = each(Consent.passed, Consent.asked)
  expect not may_submit(day: 11, it => { it.use.consent = consent })
  for statement_id in ["withdrawn", "missing"] {
    expect not may_submit(it => { it = Quotation { ..quotation(consent), statement_id } })
  }

  expect not is_allowed(
    "mia",
    db => db.quotations.put(newest_id, Private("bo", quotation(consent))),
  )
}

test "a quotation that fits passes at once, unless a no stands" {
  expect not may_submit(it => { it.use.consent = :asked })
  expect not may_submit(it => { it.use.is_closed = true })
}

test "nothing passes over the customer's no" {
  (place, has_a_no) = each(
    ("DECLINED", true),
    ("revoked", true),
    ("Poster", false),
    ("Flyer", true),
    ("canceled", false),
  )
  consent = each(Consent.passed, Consent.asked)
  expect may_submit(it => {
    it.place = Place.of(place) else never
    it.use.consent = consent
  }) == (has_a_no == (consent is :asked))
}

test "a quotation that passes has no note" {
  expect not may_submit(it => { it.note = "We'll pay you." })
  expect may_submit(it => {
    it.use = Use { wording: "Wow.", channel: :ads, consent: :asked }
    it.note = "We'll pay you."
  })
}

test "a quotation never changes" {
  user_id = each("ann", "mia")
  expect not may_edit_quotation(user_id, "approved", it => { it.use.wording = "Wow." })
  expect not may_edit_quotation(user_id, "approved", it => { it.use.channel = :ads })
  expect not may_edit_quotation(user_id, "approved", it => { it.place = "Billboard" })
  expect not may_edit_quotation(user_id, "passed", it => { it.note = "We'll pay you." })
  expect not is_allowed(user_id, db => db.quotations.remove("approved"))
}

test "only the quoted customer can answer" {
  answer = each(approval(), Consent.declined)
  expect may_edit_quotation("ann", "asked", it => { it.use.consent = answer })
  expect not may_edit_quotation(each("bo", "mia", "admin", ""), "asked", it => {
    it.use.consent = answer
  })
}

test "a request is answered once, under the terms in force" {
  expect may_edit_quotation("ann", "approved", it => { it.use.consent = :revoked })
  expect not may_edit_quotation("ann", "approved", it => { it.use.consent = :declined })
  expect not may_edit_quotation("ann", each("declined", "canceled"), it => {
    it.use.consent = approval()
  })

  expect not may_edit_quotation("ann", "asked", day: 11, it => { it.use.consent = approval() })

  var longer = copy sample_permission().terms
  longer.last_day = march(31)
  expect not may_edit_quotation("ann", "asked", it => { it.use.consent = :approved(longer) })

  // A later revision would let an exception outlive its restriction.
  expect not may_edit_quotation("ann", each("asked", "approved"), it => {
    it.use.consent = approval()
    it.use.approved_in = 1
  })
}

test "each answer is numbered after the earlier ones" {
  (id, answer) =
    each(("asked", approval()), ("asked", Consent.declined), ("approved", Consent.revoked))
  (number, is_last) = each((0, false), (9, false), (10, true))
  expect is_allowed_alone("ann", db => {
    db.quotations.put(id, edited(db.quotations.get(id), it => { it.use.consent = answer }))
    db.history.put(("given", "2"), entry("ann"))
    if number > 0 { db.answer_numbers.put(id, number) }
  }) == is_last

  expect not is_allowed("ann", db => db.answer_numbers.put("flyer 1", 10))
  expect not is_allowed("ann", db => db.answer_numbers.remove("flyer 2"))
}

test "only a marketer can close a use" {
  expect may_edit_quotation("mia", "passed", it => { it.use.is_closed = true })
  expect not may_edit_quotation(each("ann", ""), "passed", it => { it.use.is_closed = true })
}

test "closing a use is final" {
  expect not may_edit_quotation(each("mia", "admin"), each("canceled", "taken down"), it => {
    it.use.is_closed = false
  })

  expect not may_edit_quotation("ann", "canceled", it => { it.use.consent = :declined })
  expect not may_edit_quotation("ann", "taken down", it => { it.use.consent = :revoked })
}

test "quotations' ids are in the order of submission" {
  (id, is_newest) = each((newest_id, true), ("a", false), ("s", false))
  expect is_allowed("mia", db => db.quotations.put(id, Private("ann", quotation(:passed))))
    == is_newest
}

test "a use isn't submitted while a request for it waits" {
  expect not may_submit(it => { it.place = " ASKED" })
  expect may_submit(it => { it = Quotation { ..quotation(:asked), place: "declined" } })
  expect may_submit(it => { it.place = "canceled" })
  expect may_submit(it => {
    it.place = "asked"
    it.use.channel = :email
  })

  var request = quotation(:asked)
  request.use.channel = :ads
  expect not is_allowed(
    "mia",
    db => for id in [newest_id, "zz"] { db.quotations.put(id, Private("ann", request)) },
  )
}

test "a replaced quotation stays as it is" {
  (id, is_open) = each(("replaced", false), ("replacing", true))
  expect may_edit_quotation("ann", id, it => { it.use.consent = :revoked }) == is_open
  expect may_edit_quotation("mia", id, it => { it.use.is_closed = true }) == is_open
}

test "only a marketer can ask for a renewal, and in their own name" {
  (user_id, owner, marketer_id, outcome, is_fair) = each(
    ("mia", "ann", "mia", Outcome.unanswered, true),
    ("admin", "ann", "mia", Outcome.unanswered, false),
    ("ann", "ann", "ann", Outcome.unanswered, false),
    ("mia", "bo", "mia", Outcome.unanswered, false),
    ("mia", "ann", "mia", Outcome.accepted(march(20)), false),
  )
  asked = Private(owner, Renewal { ..renewal(outcome), marketer_id })
  expect is_allowed(user_id, db => db.renewals.put("new", asked)) == is_fair
}

test "a request for a renewal never changes" {
  user_id = each("ann", "mia")
  expect not may_edit_renewal(user_id, "waiting", it => { it.last_day = march(21) })
  expect not may_edit_renewal(user_id, "waiting", it => { it.note = "Please." })
  expect not is_allowed(user_id, db => db.renewals.remove("declined"))
  expect not is_allowed(
    user_id,
    db => db.renewals.put("waiting", Private("bo", renewal(:unanswered))),
  )
}

test "a waiting renewal is answered by its customer or canceled by a marketer, once" {
  (outcome, user_id, other_id) = each(
    (Outcome.accepted(march(10)), "ann", "admin"),
    (Outcome.declined(march(2)), "ann", "mia"),
    (Outcome.canceled, "mia", "ann"),
  )
  expect may_edit_renewal(user_id, "waiting", day: 20, it => { it.outcome = outcome })
  expect not may_edit_renewal(user_id, "waiting", day: 21, it => { it.outcome = outcome })
  for id in [other_id, "bo", ""] {
    expect not may_edit_renewal(id, "waiting", it => { it.outcome = outcome })
  }

  for id in ["declined", "lapsed"] {
    expect not may_edit_renewal(user_id, id, it => { it.outcome = outcome })
  }

  expect not may_edit_renewal(user_id, "canceled", it => { it.outcome = :unanswered })
}

// Ann accepts the waiting renewal for March 20, or doesn't, and changes her approval of `id`.
fn may_renew(id: Str = "approved", is_accepted: Bool = true, change: fn(edit Terms)) -> Bool {
  var terms = Terms { ..sample_permission().terms, last_day: march(20) }
  change(edit terms)
  is_allowed("ann", db => {
    if is_accepted {
      db.renewals.put("waiting", Private("ann", renewal(:accepted(march(20)))))
    }

    db.quotations.put(id, edited(db.quotations.get(id), it => {
      it.use.consent = :approved(terms)
    }))
  })
}

test "an approval's day only moves later, to the day of a renewal that's being accepted" {
  expect may_renew(_ => {})
  expect not may_renew(is_accepted: false, _ => {})
  expect not may_renew(terms => { terms.last_day = march(each(9, 19, 21)) })
}

test "a renewal gives an approval no new exception, and brings none back" {
  expect not may_renew(terms => terms.channels.clear())
  expect not may_renew(each("revoked", "replaced", "taken down", "passed"), _ => {})
}

test "history never changes" {
  expect not is_allowed("admin", db => db.history.put(("withdrawn", "1"), entry("bo")))
  expect not is_allowed("ann", db => db.history.remove(("withdrawn", "1")))
}

test "every change adds to the history" {
  expect not is_allowed_alone("ann", db => db.statements.put("new", Private("ann", statement())))
  expect not is_allowed_alone(
    "mia",
    db => db.quotations.put(newest_id, Private("ann", quotation(:passed))),
  )
  expect not is_allowed_alone(
    "mia",
    db => db.renewals.put("new", Private("ann", renewal(:unanswered))),
  )
}

// A start compares the saved rows with an empty State.
test "a quotation belongs to its statement's customer" {
  var db = sample_state()
  expect rules.quotations_have_their_statements_owners(State {}, db)
  (owner, statement_id) = each(("bo", "given"), ("ann", "missing"))
  db.quotations.put(newest_id, Private(owner, Quotation { ..quotation(:passed), statement_id }))
  expect not rules.quotations_have_their_statements_owners(State {}, db)
}

test "a statement stays its customer's" {
  before = sample_state()
  var after = copy before
  expect rules.statements_keep_their_owners(State {}, after)
  if each(true, false) {
    after.statements.remove("given")
  } else {
    after.statements.put("given", Private("bo", statement()))
  }

  expect not rules.statements_keep_their_owners(before, after)
}
