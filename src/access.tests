import calls { Seen }
import server/access_test { Customer }
import server/scenarios { TestClient, anonymous }
import server/two_worlds
import ../share/permission { Channel, Terms, march, sample_permission }
import ./answers
import ./helpers {
  accept_for, ann_and_mia, approve, give_sample, id_of, invited, move_to_place, quote, signed_in,
}
import ./main { play }
import ./people
import ./quotations { Proposal }
import ./renewal_answers
import ./renewals
import ./statements
import ./takedowns

// This fails if a user can see or change what's another's, or use what's only for staff. It finds
// each export by itself, so it covers those that are added later.
test "each route keeps users apart" with scenarios {
  set_time_limit(5m)
  access_test.run(play, set_up_users, [
    :shared("/_calls/account/join"),
    :shared("/_calls/reset/*"),
  ])
}

// The test above lets a `:shared` route send anything. This one plays a scene twice, changing only
// a secret, and fails if any route then sends an outsider something different.
test "only staff can tell what a member's email address is" with scenarios {
  set_time_limit(5m)
  two_worlds.run(play, worlds => {
    (admin, bo) = (signed_in("admin"), invited("bo"))
    _ = worlds.secretly_either(
      owner: admin,
      outsiders: [bo, anonymous()],
      () => admin.post_call(Server.people.invite("Ann", "ann@example.com", :customer)),
      () => admin.post_call(Server.people.invite("Ann", "amy@example.com", :customer)),
    )
  })
}

test "one customer can't tell what another has said" with scenarios {
  set_time_limit(5m)
  two_worlds.run(play, worlds => {
    (ann, bo) = (invited("ann"), invited("bo"))
    own_id = give_sample(bo)
    asked = quote(signed_in("admin"), own_id, "Wow.")
    terms = Terms { required: [], channels: [], last_day: march(31) }
    _ = worlds.secretly(
      owner: ann,
      outsiders: [bo, anonymous()],
      () => ann.post_call(Server.statements.give("Ann", ["It's a secret."], terms)),
    )

    // The test can't make up the arguments for these.
    approve(bo, asked)
    bo.send(Server.answers.decline(quote(signed_in("admin"), own_id, "Gosh.")))
    answer_renewals(bo, signed_in("admin"), own_id)
    expect quote(bo, own_id, "It's a secret.") fails e and e.kind is :forbidden
  })
}

test "one customer can't tell how another is quoted" with scenarios {
  set_time_limit(5m)
  two_worlds.run(play, worlds => {
    ((_, mia, id), bo) = (ann_and_mia(), invited("bo"))
    seen = Seen.of(sample_permission().terms)
    proposal = Proposal { wording: "It's a secret.", channel: :ads, place: "Banner" }
    _ = worlds.secretly(
      owner: mia,
      outsiders: [bo, anonymous()],
      () => mia.post_call(Server.quotations.submit(id, seen, proposal)),
    )

    answer_renewals(bo, mia, give_sample(bo))
  })
}

test "one customer can't tell that another has been asked to renew" with scenarios {
  set_time_limit(5m)
  two_worlds.run(play, worlds => {
    ((_, mia, id), bo) = (ann_and_mia(), invited("bo"))
    own_id = give_sample(bo)
    _ = worlds.secretly(
      owner: mia,
      outsiders: [bo, anonymous()],
      () => mia.post_call(Server.renewals.ask(id, march(31), "It's a secret.")),
    )

    own_use = quote(mia, own_id, "Wow.")
    approve(bo, own_use)
    expect move_to_place(bo, own_use, "Banner") fails e and e.kind is :forbidden
    answer_renewals(bo, mia, own_id)
  })
}

fn answer_renewals(customer: TestClient, marketer: TestClient, id: Str) {
  accept_for(customer, marketer.send(Server.renewals.ask(id, march(20), "")), march(20), [])
  second = marketer.send(Server.renewals.ask(id, march(31), ""))
  customer.send(Server.renewal_answers.decline(second))
}

// List what a lower role may use after `except`, so that a route that's added later is refused too.
const only_for_admins = """
  /_calls/people/* except /_calls/people/list /_calls/people/invite /_calls/people/withdraw
  /_calls/people/set_disabled
  """

// This is called for each of two users, on one server. If the test can't make an export work, it
// prints a line to add here, and a release waits for that.
fn set_up_users(name: Str) -> Customer {
  (user, signed_out, admin) = (invited(name), invited("old-{name}"), signed_in("admin"))
  expect signed_out.post("/_calls/sign_out", "").status() == 204
  (clerk, leaver) = (invited("clerk-{name}", :marketer), invited("left-{name}", :marketer))
  leaver_id = id_of(admin, "left-{name}")
  terms = Terms { required: [0, 1], channels: copy Channel.all, last_day: march(31) }
  _ = user.send(Server.statements.give(name, ["I'm {name}.", "It works."], terms))
  statement_id = give_sample(user, name)
  approve(user, quote(clerk, statement_id, "{name} agrees."))
  for channel in Channel.all { _ = quote(clerk, statement_id, "So says {name}.", channel) }
  admin.send(Server.takedowns.mark_taken_down(quote(admin, statement_id, "It's slow.")))
  accept_for(user, clerk.send(Server.renewals.ask(statement_id, march(20), "")), march(20), [])
  _ = clerk.send(Server.renewals.ask(statement_id, march(31), "For {name}."))
  Customer {
    people: [user],
    staff: [copy admin, copy clerk],  // They may see every user's data.
    staff_only: [
      "/_calls/people/*", "/_calls/statements/library", "/_calls/quotations/submit",
      "/_calls/takedowns/*", "/_calls/renewals/ask", "/_calls/renewals/cancel", "/_calls/moves/*",
    ],
    refused: [(signed_out, "/_calls/account/my_name"), (clerk, only_for_admins)],
    leavers: [(leaver, admin.new_call(Server.people.set_disabled(leaver_id, true)))],
  }
}
