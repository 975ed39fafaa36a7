// What the scenes share. A helper that only one file needs stays in that file.
//
// `Server.FILE.NAME(…)` makes the call that the page would. A client's `send` sends it and returns
// the result, or fails as it would on the page. `post_call` returns the whole reply.
import calls { Edit, Seen }
import test_tabs { BrowserTab, css }
import time { Date }
import server/scenarios {
  Checkpoint, TestClient, anonymous, as_user, becomes_true, checkpoint, last_as_reply, wait,
}
import ../share/permission { Channel, Terms, Wording, march, sample_permission }
import ../share/renewal { RenewalStanding }
import ../share/standing { Standing }
import ./account
import ./answers
import ./main { play_on }
import ./moves
import ./people
import ./quotations { Proposal }
import ./records { Credit, Place }
import ./renewal_answers
import ./renewals
import ./reset
import ./roles { Role }
import ./statements
import ./takedowns

// ## People

// Returns someone whom the admin has invited, signed in. Their address has just their first name.
pub fn invited(name: Str, role: Role = :customer) -> TestClient {
  (mailbox, since) = (name.cut(' ').0.lower_ascii(), checkpoint())
  signed_in("admin").send(Server.people.invite(name, "{mailbox}@example.com", role))
  anonymous().send(Server.reset.set_password(mailed_code(mailbox, since), "a-password"))
  signed_in(mailbox)
}

// The settings in `play` add an admin, who is `signed_in("admin")`.
pub fn signed_in(name: Str) -> TestClient {
  signing_in = Server.account.sign_in("{name}@example.com", "a-password")
  as_user(name).with_login(anonymous().post_call(signing_in))
}

pub fn sign_in_by_form(tab: BrowserTab, name: Str, password: Str) {
  tab.type("Email", "{name}@example.com")
  tab.type("Password", password)
  tab.click("Sign in")
}

pub fn id_of(staff: TestClient, name: Str) -> Text {
  everyone = staff.send(Server.people.list())
  copy (everyone.first_where(it => it.email == "{name}@example.com") else panic("not listed")).id
}

// ## Statements

// Gives the sample statement, and returns its id. A scene starts on March 1, and it ends on the
// 10th.
pub fn give_sample(customer: TestClient, credit: Credit = "Ann, Fernway") -> Text {
  sample = sample_permission()
  customer.send(Server.statements.give(credit, sample.sentences, sample.terms))
}

pub fn set_terms(customer: TestClient, id: Str, change: fn(edit Terms)) {
  saved = customer.send(Server.statements.one(id)).permission.terms
  var terms = copy saved
  change(edit terms)
  _ = customer.send(Server.statements.change_terms(id, Edit.of(saved, terms)))
}

// ## Quotations

// Submits a quotation, and returns its id.
pub fn quote(
  marketer: TestClient,
  statement_id: Str,
  wording: Wording,
  channel: Channel = :website,
  place: Place = "Home page",
) -> Text {
  terms = marketer.send(Server.statements.one(statement_id)).permission.terms
  marketer.send(Server.quotations.submit(statement_id, Seen.of(terms), Proposal {
    wording,
    channel,
    place,
  }))
}

// Approves from a screen that shows the current terms.
pub fn approve(customer: TestClient, id: Str) {
  terms = customer.send(Server.quotations.one(id)).statement.permission.terms
  approve_having_seen(customer, id, terms)
}

// Approves from a screen that shows `terms`, which may be out of date. It reads nothing first.
pub fn approve_having_seen(customer: TestClient, id: Str, terms: Terms) {
  customer.send(Server.answers.approve(id, Seen.of(terms)))
}

pub fn move_to_place(marketer: TestClient, id: Str, place: Place) -> Text {
  marketer.send(Server.moves.move_to(id, place))
}

pub fn standing_of(viewer: TestClient, id: Str) -> Standing {
  viewer.send(Server.quotations.one(id)).standing
}

// The oldest comes first. This checks that each quotation's own page agrees with the list.
pub fn standings(viewer: TestClient, statement_id: Str) -> List<Standing> {
  listed = viewer.send(Server.quotations.of_statement(statement_id)).reversed()
  for it in listed { expect standing_of(viewer, it.id) == it.standing }
  listed.map(it => copy it.standing)
}

pub fn cleared_through(last_days: [Date]) -> List<Standing> {
  last_days.map(day => Standing.cleared(day))
}

// Returns each quotation's place and standing, with the oldest first.
pub fn places(viewer: TestClient) -> List<(Text, Standing)> {
  viewer.send(Server.quotations.list()).reversed().map(it => (copy it.place, copy it.standing))
}

pub fn to_take_down(marketer: TestClient) -> List<Text> {
  marketer.send(Server.takedowns.due()).map(it => it.id)
}

// What a quotation's page says of its standing.
pub fn verdict(tab: BrowserTab) -> Text { tab.texts(css("main .alert")).join("") }

// ## Renewals

// Accepts from a page that shows the current terms.
pub fn accept_for(customer: TestClient, id: Str, last_day: Date, ticked: [Text]) {
  revision = customer.send(Server.renewals.one(id)).statement.permission.revisions.latest
  customer.send(Server.renewal_answers.accept(id, Seen.of(revision), last_day, Set.of(ticked)))
}

pub fn shown_uses(customer: TestClient, id: Str) -> List<Text> {
  customer.send(Server.renewal_answers.uses(id)).map(it => it.id)
}

// ## Mail

// Returns who is mailed because of `act`, once for each mail, with the path that it links to.
pub fn mailed(act: fn()) -> List<Text> {
  wait(1m)
  since = checkpoint()
  act()
  wait(1m)
  ["admin", "ann", "bo", "mia"]
    .flat_map(name => {
      since.outgoing_calls("MAIL {name}@example.com").map(mail => {
        link = last_as_reply([mail]).body.cut_text("https://app.example").1 else panic("no link")
        Text("{name} {link.trim()}")
      })
    })
    .sorted()
}

// What `mailed` returns when the team is told to take uses down, and when it's warned.
pub const to_the_team: List<Text> = ["admin /takedowns", "mia /takedowns"]
pub const warnings: List<Text> = ["admin /ending", "mia /ending"]

// Returns the code in the newest mail to them, which starts with that or with a link that ends in
// it.
pub fn mailed_code(name: Str, since: Checkpoint) -> Text {
  to_them: Text = "MAIL {name.lower_ascii()}@example.com"
  expect becomes_true(20s, () => not since.outgoing_calls(to_them).is_empty())
  line = copy last_as_reply(since.outgoing_calls(to_them)).body.lines()[0]
  Text(line.cut('#').1 else line)
}

// ## Books to start from

// Returns Ann, who has given the sample statement, a marketer called Mia, and the statement's id.
pub fn ann_and_mia() -> (TestClient, TestClient, Text) {
  ann = invited("ann")
  (copy ann, invited("mia", :marketer), give_sample(ann))
}

// The same, but no sentence has to stay in, and the permission lasts through March 31.
pub fn ann_and_mia_all_march() -> (TestClient, TestClient, Text) {
  (ann, sample) = (invited("ann"), sample_permission())
  terms = Terms { ..sample.terms, required: [], last_day: march(31) }
  id = ann.send(Server.statements.give("Ann, Fernway", sample.sentences, terms))
  (ann, invited("mia", :marketer), id)
}

pub const reworded = "I really love it. It's slow."

// Returns a quotation whose approval has run out. It's then March 11, and Ann has renewed her
// permission through the 31st.
pub fn run_out(ann: TestClient, mia: TestClient, statement_id: Str) -> Text {
  id = quote(mia, statement_id, reworded)
  approve(ann, id)
  wait(24h * 10)
  set_terms(ann, statement_id, terms => { terms.last_day = march(31) })
  id
}

// `scene` is given Ann, Mia and the id of the statement that has `credit`.
pub fn open_book(book: [u8], credit: Str, scene: fn(TestClient, TestClient, Text)) {
  play_on([("data/state.0", book)], () => {
    // Every scene's calls have the same idempotency keys, so let the saved ones expire.
    wait(48h)
    ann = signed_in("ann")
    statement = ann.send(Server.statements.mine()).first_where(it => it.credit == credit) else never
    scene(ann, signed_in("mia"), statement.id)
  })
}

// ## A statement that has been quoted

// Ann's statement, and the ids of the quotations that a scene starts with.
pub data Quoted {
  ann: TestClient,
  mia: TestClient,
  statement_id: Text,
  ids_by_place: Map<Text, Text> = Map(),
}

// The statement lasts through March 31, and "I love it." has passed for "Home page".
pub fn quoted_once() -> Quoted {
  (ann, mia, statement_id) = ann_and_mia_all_march()
  var it = Quoted { ann, mia, statement_id }
  it.add("I love it.", :website, "Home page")
  it
}

// Ann has also approved a rewording for "Pricing page", and then Print for "Brochure".
pub fn quoted_three_times() -> Quoted {
  var it = quoted_once()
  it.add("I really love it.", :website, "Pricing page")
  it.add("I love it.", :print, "Brochure")
  for place in ["Pricing page", "Brochure"] { approve(it.ann, it.at(place)) }
  it
}

pub fn Quoted.add(edit self, wording: Wording, channel: Channel, place: Place) {
  @ids_by_place[place] = quote(@mia, @statement_id, wording, channel, place)
}

// Returns the id of the quotation that was added for `place`.
pub fn Quoted.at(self, place: Str) -> Text {
  @ids_by_place.get(place) else panic("no quotation was added for that place")
}

pub fn Quoted.move_last_day(self, last_day: Date) {
  set_terms(@ann, @statement_id, terms => { terms.last_day = last_day })
}

// Returns the renewal's id.
pub fn Quoted.ask_to_renew(self, last_day: Date) -> Text {
  @mia.send(Server.renewals.ask(@statement_id, last_day, ""))
}

pub fn Quoted.renewal_standing(self, id: Str) -> RenewalStanding {
  @mia.send(Server.renewals.one(id)).standing
}

// Nobody stays signed in for a month, so this signs them both in again.
pub fn Quoted.wait_days(edit self, days: Int) {
  wait(24h * days)
  (@ann, @mia) = (signed_in("ann"), signed_in("mia"))
}
