import calls { Seen }
import tasks
import server/scenarios { wait }
import ../share/permission { march }
import ./answers
import ./helpers {
  ann_and_mia_all_march, approve, mailed, move_to_place, quote, set_terms, signed_in, standing_of,
  to_take_down, to_the_team,
}
import ./main { play }
import ./quotations { Proposal }
import ./records { Place }
import ./statements
import ./takedowns

test "a use whose approval was taken back is asked about, though the terms would pass it"
    with scenarios {
  play(() => {
    (ann, mia, id) = ann_and_mia_all_march()
    set_terms(ann, id, terms => { terms.required = [1] })
    first = quote(mia, id, "I love it.")
    approve(ann, first)
    set_terms(ann, id, terms => terms.required.clear())
    ann.send(Server.answers.revoke(first))

    var second = ""
    told = mailed(() => { second = quote(mia, id, "I love it.", place: "home page") })
    expect standing_of(mia, second) == :waiting and told == ["ann /uses/{second}"]
    expect to_take_down(mia) == [first]
    for other in [
      quote(mia, id, "I love it.", place: "Pricing page"),
      quote(mia, id, "I love it.", :email),
      quote(mia, id, "I love it. Buy it."),
    ] {
      expect standing_of(mia, other) == :cleared(march(31))
    }

    approve(ann, second)
    expect standing_of(mia, second) == :cleared(march(31))
    expect standing_of(mia, first) == :replaced(second)
  })
}

test "a no keeps down a quotation that had passed, once the terms would pass it again"
    with scenarios {
  play(() => {
    (ann, mia, id) = ann_and_mia_all_march()
    first = quote(mia, id, "I love it.")
    set_terms(ann, id, terms => { terms.channels = [:email] })
    second = quote(mia, id, "I love it.")
    expect mailed(() => ann.send(Server.answers.decline(second))) == ["mia /uses/{second}"]
    set_terms(ann, id, terms => terms.channels.push(:website))
    expect to_take_down(mia) == [first] and standing_of(mia, first) == :must_come_down(:said_no)
    for _ in 0..2 { expect mailed(() => wait(24h)) == to_the_team }
  })
}

test "a no brings down a quotation that's cleared, and the team is told once" with scenarios {
  play(() => {
    (ann, mia, id) = ann_and_mia_all_march()
    first = quote(mia, id, "I love it.")
    set_terms(ann, id, terms => { terms.channels = [:email] })
    second = quote(mia, id, "I love it.")
    set_terms(ann, id, terms => terms.channels.push(:website))
    expect standing_of(mia, first) == :cleared(march(31))

    expect mailed(() => ann.send(Server.answers.decline(second)))
      == to_the_team + ["mia /uses/{second}"]
    expect to_take_down(mia) == [first]

    // It's already listed, so neither of these is news to the team.
    third = quote(mia, id, "I love it.")
    expect mailed(() => ann.send(Server.answers.decline(third))) == ["mia /uses/{third}"]
    expect mailed(() => set_terms(ann, id, terms => { terms.channels = [:email] })).is_empty()
  })
}

test "a no outlasts new terms and a canceled request, and ends with a yes" with scenarios {
  play(() => {
    (ann, mia, id) = ann_and_mia_all_march()
    ann.send(Server.answers.decline(quote(mia, id, "I love it.", :print)))
    set_terms(ann, id, terms => terms.channels.push(:print))
    canceled = quote(mia, id, "I love it.", :print)
    expect standing_of(mia, canceled) == :waiting
    mia.send(Server.takedowns.cancel_request(canceled))
    approved = quote(mia, id, "I love it.", :print)
    expect standing_of(mia, approved) == :waiting
    approve(ann, approved)
    expect standing_of(mia, approved) == :cleared(march(31))

    wait(24h * 31)  // This outlasts their sessions.
    april_30 = march(31).plus_days(30) else never
    set_terms(signed_in("ann"), id, terms => { terms.last_day = april_30 })
    in_april = signed_in("mia")
    passed = in_april.send(Server.quotations.one(quote(in_april, id, "I love it.", :print)))
    expect passed.consent is :passed and passed.standing == :cleared(april_30)
  })
}

test "a no outlasts a takedown" with scenarios {
  play(() => {
    (ann, mia, id) = ann_and_mia_all_march()
    first = quote(mia, id, "I love it.", :print)
    approve(ann, first)
    ann.send(Server.answers.revoke(first))
    mia.send(Server.takedowns.mark_taken_down(first))
    set_terms(ann, id, terms => terms.channels.push(:print))
    expect standing_of(mia, quote(mia, id, "I love it.", :print)) == :waiting
  })
}

test "nothing is cleared by racing a no" with scenarios {
  set_time_limit(5m)
  play(() => {
    (ann, mia, id) = ann_and_mia_all_march()
    first = quote(mia, id, "I love it.")
    set_terms(ann, id, terms => { terms.channels = [:email] })
    asked = quote(mia, id, "I love it.")
    set_terms(ann, id, terms => terms.channels.push(:website))
    seen = Seen.of(ann.send(Server.statements.one(id)).permission.terms)
    proposal = Proposal { wording: "I love it.", channel: :website, place: "Home page" }
    replies = simulate(only: [], () => tasks.map_index(3, i => match i {
      1 => ann.post_call(Server.answers.decline(asked))
      else => mia.post_call(Server.quotations.submit(id, seen, proposal))
    }))

    expect replies[1].status() == 200 and to_take_down(mia) == [first]
    expect not mia.send(Server.quotations.list()).any(it => it.standing is :cleared(_))
  })
}

test "a no stands however its place is typed" with scenarios {
  play(() => {
    (ann, mia, id) = ann_and_mia_all_march()
    declined: [Place] = ["Poster in Hauptstraße", "Caf\u{e9} menu", "Brochure"]
    for place in declined {
      ann.send(Server.answers.decline(quote(mia, id, "I love it.", :print, place)))
    }

    set_terms(ann, id, terms => terms.channels.push(:print))
    brochures: [Place] = ["Brochure\u{200b}", "Brochure\u{205f}", "Bro\u{ad}chure"]
    first = each(0..3)
    retyped: [Place] = ["POSTER IN HAUPTSTRASSE", "Cafe\u{301} menu", brochures[first]]
    for place in retyped {
      shown = mia.send(Server.quotations.one(quote(mia, id, "I love it.", :print, place)))
      expect shown.standing == :waiting and shown.place == place
    }

    for i, place in brochures {
      if i == first { continue }
      expect quote(mia, id, "I love it.", :print, place) fails e and e.message.contains("already")
    }

    expect standing_of(mia, quote(mia, id, "I love it.", :print, "Cafe menu"))
      == :cleared(march(31))
    street = quote(mia, id, "I love it.", :print, "Straße")
    expect standing_of(mia, street) == :cleared(march(31))
    expect move_to_place(mia, street, "STRASSE") fails e and e.message.contains("in that place")
  })
}
