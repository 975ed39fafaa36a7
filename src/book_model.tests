// Plays generated histories against the server and against a plain model. The model has one entry
// for each use, however often that was submitted, so it can't have a use in two standings at once.
// Every statement has the same words, so that nothing but its id keeps it apart from the others.
import random { Rng }
import time { Date }
import server/scenarios { TestClient, kill, start, wait }
import ../share/permission { Channel, Terms, march, sample_permission }
import ./answers
import ./helpers {
  accept_for, approve, id_of, invited, mailed, move_to_place, quote, set_terms, shown_uses,
  signed_in, to_take_down, to_the_team, warnings,
}
import ./main { play }
import ./people
import ./quotations
import ./renewal_answers
import ./renewals
import ./statements
import ./takedowns

// ## The model

// The next three differ from the first in one way. `kept` has the positions of the statement's
// sentences that are in the wording, and `is_cut` says that it has nothing else.
table Sample    | wording: Str            | channel: Channel | place: Str    | kept: [Int] | is_cut: Bool {
  plain         | "It's slow."            | :website         | "Große Halle" | [1]         | true
  other_wording | "It's fast."            | :website         | "Große Halle" | []          | false
  other_channel | "It's slow."            | :email           | "Große Halle" | [1]         | true
  other_place   | "It's slow."            | :website         | "Café menu"   | [1]         | true
  longer        | "I love it. It's slow." | :website         | "Große Halle" | [0, 1]      | true
  inside        | "Not It's slow."        | :website         | "Große Halle" | []          | false
  added_to      | "I love it. Wow."       | :website         | "Große Halle" | [0]         | false
}

type Customer = ann | bo

// What the customer last agreed to for a use, and the quotation that they agreed to it in. An
// approval excuses the use from whichever of the terms it didn't meet at the time, until the
// customer drops that term.
data Agreement { id: Text, kind: Kind }
type Kind = passed | approved(last_day: Date, excused: List<Lack>) | taken_back
type Lack = channel | sentence(Int)
type Answer = yes | no
data Request { id: Text, last_day: Date }

// One statement, and its uses.
data Statement {
  id: Text,
  customer: Customer,
  terms: Terms,
  is_withdrawn: Bool = false,
  requests: Map<Sample, Text> = Map(),
  may_be_up: Map<Sample, Agreement> = Map(),
  submitted: List<(Sample, Text)> = [],
  last_answers: Map<Sample, Answer> = Map(),
  renewal: Request? = none,  // the last one, until it's answered or canceled
  quiet_until: Date = march(1),
}

fn Statement.is_in_force(self, today: Date) -> Bool {
  not @is_withdrawn and today <= @terms.last_day
}

fn Statement.has_a_no(self, use: Sample) -> Bool { @last_answers.get(use) is some(:no) }

fn Statement.lacks(self, use: Sample) -> List<Lack> {
  var found = @terms.required.filter(it => not use.kept.has(it)).map(it => Lack.sentence(it))
  if not @terms.channels.has(use.channel) { found.push(:channel) }
  found
}

fn Statement.set_terms(edit self, terms: Terms) {
  @terms = terms
  for use in @may_be_up.keys() {
    lacks = @lacks(use)
    if edit @may_be_up.get(use) is some(agreement) and agreement.kind is :approved(day, excused) {
      agreement.kind = :approved(day, excused.filter(it => lacks.has(it)))
    }
  }
}

// Returns none unless the use is cleared.
fn Statement.cleared_through(self, use: Sample, today: Date) -> Date? {
  if not @is_in_force(today) or @has_a_no(use) { return none }
  match (try @may_be_up.get(use)).kind {
    :passed if @lacks(use).is_empty() => @terms.last_day
    :approved(last_day, excused)
      if today <= last_day and @lacks(use).all(it => excused.has(it)) => if last_day
          < @terms.last_day {
            last_day
          } else {
            @terms.last_day
          }
    else => none
  }
}

fn Statement.is_renewal_waiting(self, today: Date) -> Bool {
  not @is_withdrawn and @renewal is some(request) and today <= request.last_day
}

// The uses that nothing but a last day could stop.
fn Statement.renewable(self) -> List<Sample> {
  @may_be_up.keys().filter(use => {
    not @has_a_no(use) and match (@may_be_up.get(use) else never).kind {
      :passed => @lacks(use).is_empty()
      :approved(_, excused) => @lacks(use).all(it => excused.has(it))
      :taken_back => false
    }
  })
}

// Returns none unless the use is an approval that would be offered in a renewal.
fn Statement.offered_day(self, use: Sample) -> Date? {
  :approved(own_day, _) = (try @may_be_up.get(use)).kind else return none
  if @renewable().has(use) { own_day } else { none }
}

// The ids of the quotations that matter today. Each list is sorted.
data Lists {
  cleared: List<(Text, Date)> = [],
  due: List<Text> = [],
  waiting: List<Text> = [],
  approved: List<Text> = [],  // whether or not the approval has stopped
  all: List<Text> = [],
}

fn Lists.sorted(self) -> Lists {
  Lists {
    cleared: @cleared.sorted(),
    due: @due.sorted(),
    waiting: @waiting.sorted(),
    approved: @approved.sorted(),
    all: @all.sorted(),
  }
}

fn expected_lists(book: [Statement], today: Date) -> Lists {
  var lists = Lists {}
  for statement in book {
    lists.all.extend(statement.submitted.map(((_, id)) => copy id))
    if statement.is_in_force(today) { lists.waiting.extend(statement.requests.values()) }
    for use, agreement in statement.may_be_up {
      if agreement.kind is :approved(_, _) { lists.approved.push(agreement.id) }
      if statement.cleared_through(use, today) is some(last_day) {
        lists.cleared.push((agreement.id, last_day))
      } else {
        lists.due.push(agreement.id)
      }
    }
  }

  lists.sorted()
}

fn shown_lists(viewer: TestClient) -> Lists {
  var lists = Lists {}
  for it in viewer.send(Server.quotations.list()) {
    lists.all.push(it.id)
    if it.consent is :approved(_) and it.standing is :cleared(_) | :must_come_down(_) {
      lists.approved.push(it.id)
    }

    match it.standing {
      :cleared(last_day) => lists.cleared.push((it.id, last_day))
      :must_come_down(_) => lists.due.push(it.id)
      :waiting => lists.waiting.push(it.id)
      else => {}
    }
  }

  lists.sorted()
}

// ## The steps

// In each step, `at` is a statement's position in `book`.
data Scene {
  mia: TestClient,
  clients: Map<Customer, TestClient>,  // A customer has none while their account is disabled.
  dice: Rng,
  today: Date = march(1),
  book: List<Statement> = [],
}

fn Scene.client_for(self, at: Int) -> TestClient? { copy try @clients.get(@book[at].customer) }

fn Scene.give(edit self, customer: Customer) {
  if not @clients.has(customer) {
    @mia.send(Server.people.set_disabled(id_of(@mia, customer.name), false))
    @clients[customer] = signed_in(customer.name)
  }

  sample = sample_permission()
  terms = Terms { ..sample.terms, last_day: @today.plus_days(9) else never }
  client = @clients.get(customer) else never
  id = client.send(Server.statements.give("A customer", sample.sentences, terms))
  @book.push(Statement { id, customer, terms })
}

fn Scene.spell_place(edit self, use: Sample) -> Text {
  match @dice.below(6) {
    0 => " {use.place.upper_ascii()}"
    1 => use.place.replace("ß", "SS").replace("é", "e\u{301}")
    2 => use.place.replace(" ", "\u{205f}").replace("a", "a\u{ad}") + "\u{200b}"
    else => use.place
  }
}

fn Scene.submit(edit self, at: Int, use: Sample) {
  place = @spell_place(use)
  edit statement = @book[at]
  if not statement.is_in_force(@today)
      or statement.requests.has(use)
      or statement.cleared_through(use, @today) is not none {
    expect quote(@mia, statement.id, use.wording, use.channel, place) fails e and e.kind is :invalid
    return
  }

  var id = ""
  told = mailed(() => {
    id = quote(@mia, statement.id, use.wording, use.channel, place)
  })

  statement.submitted.push((use, id))
  if use.is_cut and statement.lacks(use).is_empty() and not statement.has_a_no(use) {
    expect told.is_empty()
    statement.may_be_up[use] = Agreement { id, kind: :passed }
  } else {
    expect told == ["{statement.customer.name} /uses/{id}"]
    statement.requests[use] = id
  }
}

fn Scene.answer(edit self, at: Int, use: Sample) {
  customer = @client_for(at) else return
  edit statement = @book[at]
  id = copy (statement.requests.get(use) else return)
  if not statement.is_in_force(@today) {
    expect approve(customer, id) fails e and e.kind is :invalid
    return
  }

  _ = statement.requests.swap_remove(use)

  // It's rare to be asked about a use that may already be up, so a no is likelier then.
  match @dice.below(if statement.may_be_up.has(use) { 3 } else { 6 }) {
    0 => {
      was_cleared = statement.cleared_through(use, @today) is not none
      statement.last_answers[use] = :no
      if edit statement.may_be_up.get(use) is some(agreement)
          and agreement.kind is :approved(_, _) {
        agreement.kind = :taken_back
      }

      to_mia: List<Text> = ["mia /uses/{id}"]
      expect mailed(() => customer.send(Server.answers.decline(id)))
        == if was_cleared { to_the_team + to_mia } else { to_mia }
    }
    1 => @mia.send(Server.takedowns.cancel_request(id))
    else => {
      approve(customer, id)
      statement.last_answers[use] = :yes
      kind = Kind.approved(statement.terms.last_day, statement.lacks(use))
      statement.may_be_up[use] = Agreement { id, kind }
    }
  }
}

fn Scene.take_back(edit self, at: Int, use: Sample) {
  customer = @client_for(at) else return
  if edit @book[at].may_be_up.get(use) is some(agreement) and agreement.kind is :approved(_, _) {
    customer.send(Server.answers.revoke(agreement.id))
    agreement.kind = :taken_back
    @book[at].last_answers[use] = :no
  }
}

fn Scene.take_down(edit self, at: Int, use: Sample) {
  agreement = @book[at].may_be_up.swap_remove(use) else return
  @mia.send(Server.takedowns.mark_taken_down(agreement.id))
}

// Only two samples differ in just their place, so the others are moved to where they already are.
fn Scene.move(edit self, at: Int, use: Sample) {
  to: Sample = match use {
    :plain => :other_place
    :other_place => :plain
    else => use
  }

  place = @spell_place(to)
  edit statement = @book[at]
  id = copy (statement.may_be_up.get(use) else return).id
  is_taken = statement.requests.has(to) or statement.cleared_through(to, @today) is not none
  needs_approval = not to.is_cut or not statement.lacks(to).is_empty() or statement.has_a_no(to)
  if statement.cleared_through(use, @today) is none or is_taken or needs_approval {
    expect move_to_place(@mia, id, place) fails e and e.kind is :invalid
    return
  }

  var new_id = ""
  expect mailed(() => { new_id = move_to_place(@mia, id, place) }).is_empty()
  _ = statement.may_be_up.swap_remove(use)
  statement.may_be_up[to] = Agreement { id: new_id, kind: :passed }
  statement.submitted.push((to, new_id))
}

// Only the quotation that says where a use stands can be taken back, taken down or moved.
fn Scene.try_the_others(self, at: Int, use: Sample) {
  statement = @book[at]
  for (its_use, id) in statement.submitted {
    if its_use != use or statement.may_be_up.get(use)?.id == id { continue }
    expect @mia.send(Server.takedowns.mark_taken_down(id)) fails e and e.kind is :invalid
    expect move_to_place(@mia, id, "Elsewhere") fails e and e.kind is :invalid
    customer = @client_for(at) else continue
    expect customer.send(Server.answers.revoke(id)) fails e and e.kind is :invalid
  }
}

// The team is mailed only if a use that was cleared now has to come down.
fn Scene.change_permissions(edit self, in_model: fn(edit List<Statement>), on_server: fn()) {
  were_cleared = expected_lists(@book, @today).cleared.map(((id, _)) => copy id)
  in_model(edit @book)
  is_any_down = expected_lists(@book, @today).due.any(id => were_cleared.has(id))
  expect mailed(on_server) == if is_any_down { to_the_team } else { [] }
}

// The new terms last a day or two, so that they often run out. A customer who has withdrawn has to
// give a new statement instead.
fn Scene.change_terms(edit self, at: Int) {
  var terms = copy @book[at].terms
  terms.last_day = @today.plus_days(1 + @dice.below(2)) else never
  terms.channels = if @dice.below(2) == 0 { [:website, :email] } else { [:email] }
  if @dice.below(2) == 0 { terms.required = [0, 1].filter(_ => @dice.below(2) == 0) }
  if @book[at].is_withdrawn { return @give(@book[at].customer) }

  (customer, id) = (@client_for(at) else never, copy @book[at].id)
  removed = @book[at].terms.channels.filter(it => not terms.channels.has(it))
  @change_permissions(
    book => book[at].set_terms(terms),
    () => set_terms(customer, id, it => { it = copy terms }),
  )

  // Whatever the model thinks, nothing stays up on a channel that has just been removed.
  uses = customer.send(Server.quotations.of_statement(id))
  expect not uses.any(it => it.standing is :cleared(_) and removed.has(it.channel))
}

// This is from yesterday to a few days ahead, so that each way to refuse a day comes up.
fn Scene.near_day(edit self) -> Date { @today.plus_days(@dice.below(11) - 1) else never }

fn Scene.ask_to_renew(edit self, at: Int) {
  last_day = if @dice.below(3) == 0 { @book[at].terms.last_day } else { @near_day() }
  edit statement = @book[at]
  asking = Server.renewals.ask(statement.id, last_day, "")
  is_longer = last_day > statement.terms.last_day
    or Sample.all.any(use => statement.offered_day(use) is some(own_day) and last_day > own_day)
  if statement.is_withdrawn
      or statement.is_renewal_waiting(@today)
      or last_day < @today
      or last_day < statement.terms.last_day
      or not is_longer
      or @today < statement.quiet_until {
    expect @mia.send(asking) fails e and e.kind is :invalid
    return
  }

  var id = ""
  told = mailed(() => { id = @mia.send(asking) })
  expect told == ["{statement.customer.name} /renewals/{id}"]
  statement.renewal = Request { id, last_day }
}

fn Scene.answer_renewal(edit self, at: Int) {
  customer = @client_for(at) else return
  id = copy (@book[at].renewal else return).id
  if not @book[at].is_renewal_waiting(@today) {
    expect accept_for(customer, id, march(31), []) fails e and e.kind is :invalid
    return
  }

  match @dice.below(12) {
    0 => {
      expect mailed(() => customer.send(Server.renewal_answers.decline(id)))
        == ["mia /renewals/{id}"]
      @book[at].quiet_until = @today.plus_days(30) else never
    }
    1 => @mia.send(Server.renewals.cancel(id))
    else => if not @try_to_accept(at, customer, id) { return }
  }

  @book[at].renewal = none
}

// Now and then the customer ticks something that isn't offered.
fn Scene.try_to_accept(edit self, at: Int, customer: TestClient, id: Str) -> Bool {
  last_day = if @dice.below(3) == 0 { @book[at].terms.last_day } else { @near_day() }
  edit statement = @book[at]
  expect shown_uses(customer, id).sorted()
    == statement.renewable().map(use => copy (statement.may_be_up.get(use) else never).id).sorted()

  ticked = statement.may_be_up.keys()
    .filter(use => @dice.below(8) < if statement.offered_day(use) is none { 1 } else { 6 })
  ids = ticked.map(use => copy (statement.may_be_up.get(use) else never).id)
  if last_day < @today
      or last_day < statement.terms.last_day
      or ticked.any(use => statement.offered_day(use) is none) {
    expect accept_for(customer, id, last_day, ids) fails e and e.kind is :invalid
    return false
  }

  expect mailed(() => accept_for(customer, id, last_day, ids)) == ["mia /renewals/{id}"]
  statement.terms.last_day = last_day
  for use in ticked {
    if edit statement.may_be_up.get(use) is some(agreement)
        and agreement.kind is :approved(own_day, excused)
        and own_day < last_day {
      agreement.kind = :approved(last_day, excused)
    }
  }

  true
}

fn Scene.withdraw(edit self, at: Int) {
  (customer, id) = (@client_for(at) else return, copy @book[at].id)
  @change_permissions(
    book => { book[at].is_withdrawn = true },
    () => customer.send(Server.statements.withdraw(id)),
  )
}

fn Scene.disable(edit self, customer: Customer) {
  _ = @clients.swap_remove(customer) else return
  mia = copy @mia
  @change_permissions(
    book => for edit statement in book {
      if statement.customer == customer { statement.is_withdrawn = true }
    },
    () => mia.send(Server.people.set_disabled(id_of(mia, customer.name), true)),
  )
}

fn Scene.pass_a_night(edit self) {
  @today = @today.plus_days(1) else never
  lists = expected_lists(@book, @today)
  var expected = List<Text>()
  if not lists.due.is_empty() { expected.extend(to_the_team) }
  if lists.cleared.any(((_, last)) => [7, 30].any(days => @today.plus_days(days) == last)) {
    expected.extend(warnings)
  }

  expect mailed(() => wait(24h)) == expected.sorted()
}

fn restart() {
  wait(1m)  // so that no mail is left to send
  kill()
  start([])
}

fn Scene.check_lists(self) {
  everything = expected_lists(@book, @today)
  expect to_take_down(@mia).sorted() == everything.due
  expect shown_lists(@mia) == everything
  for customer, client in @clients {
    expect shown_lists(client)
      == expected_lists(@book.filter(it => it.customer == customer), @today)
  }
}

// Most steps are about the newest statement, so that its uses have long histories.
fn Scene.take_a_step(edit self, use: Sample) {
  at = if @dice.below(3) == 0 { @dice.below(@book.size) } else { @book.size - 1 }
  match @dice.below(80) {
    0..=16 => @submit(at, use)
    17..=28 => @answer(at, use)
    29..=32 => @take_back(at, use)
    33..=35 => @take_down(at, use)
    36..=39 => @try_the_others(at, use)
    40..=49 => @change_terms(at)
    50 => @withdraw(at)
    51 => @disable(@book[at].customer)
    52 => restart()
    53..=58 => @ask_to_renew(at)
    59..=64 => @answer_renewal(at)
    65..=72 => @move(at, use)
    else => @pass_a_night()
  }
}

test "a use that may be up is either cleared or listed to come down, and just once" with scenarios {
  set_time_limit(10m)
  seed = each(0..48)  // A history takes seconds, which is too long for a parameter's 200 runs.
  play(() => {
    clients = Map.of(Customer.all, customer => (customer, invited(customer.name)))
    var scene = Scene { mia: invited("mia", :marketer), clients, dice: random.new(seed) }
    for customer in [Customer.ann, :bo, :ann] { scene.give(customer) }
    other = Sample.all[seed % Sample.all.size]
    for _ in 0..132 {
      use = if scene.dice.below(2) == 0 { Sample.plain } else { other }
      scene.take_a_step(use)
      scene.check_lists()
    }

    for at in 0..scene.book.size {
      scene.withdraw(at)
      scene.check_lists()
    }
  })
}
