// Plays generated histories against the server and against a plain model. The model has one entry
// for each use, however often that was submitted, so it can't have a use in two standings at once.
import random { Rng }
import time { Date }
import server/scenarios { TestClient, wait }
import ../share/permission { Channel, march }
import ./answers
import ./main { play }
import ./notices { mailed }
import ./quotations { ann_and_mia, quote }
import ./replacements { approve }
import ./statements { set_terms }
import ./takedowns { to_take_down }

// Each of these differs from the first in one way.
table Sample    | wording: Str | channel: Channel | place: Str {
  plain         | "It's slow." | :website         | "Home page"
  other_wording | "It's fast." | :website         | "Home page"
  other_channel | "It's slow." | :email           | "Home page"
  other_place   | "It's slow." | :website         | "Pricing page"
}

// What the customer last agreed to for a use, and the quotation that they agreed to it in.
data Agreement { id: Text, kind: Kind }
type Kind = passed | approved(last_day: Date, needs_channel: Bool) | taken_back

data Model {
  today: Date = march(1),
  last_day: Date = march(10),
  allows_website: Bool = true,
  is_withdrawn: Bool = false,
  requests: Map<Sample, Text> = Map(),
  may_be_up: Map<Sample, Agreement> = Map(),
}

fn Model.is_in_force(self) -> Bool { not @is_withdrawn and @today <= @last_day }

fn Model.allows_channel(self, use: Sample) -> Bool { use.channel is :email or @allows_website }

fn Model.is_cleared(self, use: Sample) -> Bool {
  agreement = @may_be_up.get(use) else return false
  @is_in_force() and match agreement.kind {
    :passed => @allows_channel(use)
    :approved(last_day, needs_channel) =>
      @today <= last_day and (@allows_channel(use) or not needs_channel)
    :taken_back => false
  }
}

fn Model.ids_where(self, is_wanted: fn(Sample) -> Bool) -> List<Text> {
  Sample.all.filter(is_wanted).filter_map(use => copy (try @may_be_up.get(use)).id).sorted()
}

fn Model.cleared(self) -> List<Text> { @ids_where(use => @is_cleared(use)) }
fn Model.due(self) -> List<Text> { @ids_where(use => not @is_cleared(use)) }

data Scene {
  ann: TestClient,
  mia: TestClient,
  statement_id: Text,
  dice: Rng,
  submitted: List<(Sample, Text)> = [],
  model: Model = Model {},
}

fn Scene.submit(edit self, use: Sample) {
  place: Text = if @dice.below(2) == 0 { use.place } else { " {use.place.upper_ascii()}" }
  if not @model.is_in_force() or @model.requests.has(use) or @model.is_cleared(use) {
    expect quote(@mia, @statement_id, use.wording, use.channel, place) fails e
      and e.kind is :invalid
    return
  }

  id = quote(@mia, @statement_id, use.wording, use.channel, place)
  @submitted.push((use, id))
  if use is not :other_wording and @model.allows_channel(use) {
    @model.may_be_up[use] = Agreement { id, kind: :passed }
  } else {
    @model.requests[use] = id
  }
}

fn Scene.answer(edit self, use: Sample) {
  if not @model.is_in_force() { return }
  id = @model.requests.swap_remove(use) else return
  match @dice.below(6) {
    0 => @ann.send(Server.answers.decline(id))
    1 => @mia.send(Server.takedowns.cancel_request(id))
    else => {
      approve(@ann, id)
      kind = Kind.approved(@model.last_day, @model.allows_channel(use))
      @model.may_be_up[use] = Agreement { id, kind }
    }
  }
}

fn Scene.take_back(edit self, use: Sample) {
  if edit @model.may_be_up.get(use) is some(agreement) and agreement.kind is :approved(_, _) {
    @ann.send(Server.answers.revoke(agreement.id))
    agreement.kind = :taken_back
  }
}

fn Scene.take_down(edit self, use: Sample) {
  agreement = @model.may_be_up.swap_remove(use) else return
  @mia.send(Server.takedowns.mark_taken_down(agreement.id))
}

// Only the quotation that says where a use stands can be taken back or taken down.
fn Scene.try_the_others(self, use: Sample) {
  for (its_use, id) in @submitted {
    if its_use != use or @model.may_be_up.get(use)?.id == id { continue }
    expect @ann.send(Server.answers.revoke(id)) fails e and e.kind is :invalid
    expect @mia.send(Server.takedowns.mark_taken_down(id)) fails e and e.kind is :invalid
  }
}

// The team is mailed only if a use that was cleared now has to come down.
fn Scene.change_permission(edit self, change: fn(edit Model)) {
  were_cleared = @model.cleared()
  change(edit @model)
  told = mailed(() => if @model.is_withdrawn {
    @ann.send(Server.statements.withdraw(@statement_id))
  } else {
    set_terms(@ann, @statement_id, terms => {
      terms.last_day = @model.last_day
      terms.channels = if @model.allows_website { [:website, :email] } else { [:email] }
    })
  })

  expect told.has("mia /takedowns") == @model.due().any(id => were_cleared.has(id))
}

// The permission lasts through tomorrow, so that it often runs out.
fn Scene.renew(edit self) {
  allows_website = @dice.below(2) == 0
  @change_permission(model => {
    model.last_day = model.today.plus_days(1) else never
    model.allows_website = allows_website
  })
}

fn Scene.pass_a_night(edit self) {
  @model.today = @model.today.plus_days(1) else never
  expect mailed(() => wait(24h)).is_empty() == @model.due().is_empty()
}

fn Scene.check_lists(self) {
  expect to_take_down(@mia).sorted() == @model.due()
  cleared = @ann.send(Server.quotations.list()).filter(it => it.standing is :cleared(_))
  expect cleared.map(it => it.id).sorted() == @model.cleared()
}

test "a use that may be up is either cleared or listed to come down, and just once" with scenarios {
  set_time_limit(5m)
  seed = each(0..48)  // A history takes two seconds, which is too long for a parameter's 200 runs.
  play(() => {
    (ann, mia, statement_id) = ann_and_mia()
    var scene = Scene { ann, mia, statement_id, dice: random.new(seed) }
    other = Sample.all[seed % Sample.all.size]
    for _ in 0..60 {
      chosen = if scene.dice.below(2) == 0 { Sample.plain } else { other }
      match scene.dice.below(14) {
        0..=3 => scene.submit(chosen)
        4..=6 => scene.answer(chosen)
        7 => scene.take_back(chosen)
        8 => scene.take_down(chosen)
        9 => scene.try_the_others(chosen)
        10 | 11 => scene.renew()
        else => scene.pass_a_night()
      }

      scene.check_lists()
    }

    scene.change_permission(model => { model.is_withdrawn = true })
    scene.check_lists()
  })
}
