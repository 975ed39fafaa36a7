import tasks
import server/scenarios { kill, start, wait }
import ../share/permission { date, march }
import ../share/standing { Standing }
import ./answers
import ./helpers {
  Quoted, accept_for, approve, invited, mailed, move_to_place, places, quote, quoted_once,
  set_terms, shown_uses, standing_of, to_take_down,
}
import ./history
import ./main { play }
import ./quotations
import ./takedowns

// Returns the reason, having checked that nothing changed and nobody was mailed.
fn why_not_moved(it: Quoted, id: Str, place: Place) -> Text {
  uses = it.ann.send(Server.quotations.list())
  entries = it.ann.send(Server.history.of_statement(it.statement_id))
  var reason = ""
  told = mailed(() => {
    _ = move_to_place(it.mia, id, place) catch e {
      expect e.kind is :invalid
      reason = e.message
    }
  })

  expect told.is_empty() and it.ann.send(Server.quotations.list()) == uses
  expect it.ann.send(Server.history.of_statement(it.statement_id)) == entries
  reason
}

test "a move records a new quotation, takes the old one down, and mails nobody" with scenarios {
  play(() => {
    (it, max) = (quoted_once(), invited("max", :marketer))
    var new_id = ""
    expect mailed(() => {
      new_id = move_to_place(max, it.at("Home page"), "Pricing page")
    }).is_empty()

    if each(false, true) {
      kill()
      start([])
    }

    for viewer in [max, it.ann] {
      expect places(viewer) == [("Home page", :taken_down), ("Pricing page", :cleared(march(31)))]
      moved = viewer.send(Server.quotations.one(new_id))
      expect (moved.marketer, moved.wording, moved.channel) == ("max", "I love it.", :website)
      expect moved.statement.id == it.statement_id and moved.place == "Pricing page"
      entries = viewer.send(Server.history.of_statement(it.statement_id)).reversed()[1..]
      expect entries.map(entry => entry.actor) == ["mia", "max", "max"]
      expect entries.map(entry => entry.happening) == [
        :quotation(it.at("Home page"), :passed),
        :quotation(it.at("Home page"), :moved_to("Pricing page")),
        :quotation(new_id, :moved_from("Home page")),
      ]
    }
  })
}

test "a use can be moved back, and the terms apply to just its last quotation" with scenarios {
  play(() => {
    it = quoted_once()
    last =
      move_to_place(it.mia, move_to_place(it.mia, it.at("Home page"), "Pricing page"), "Home page")
    expect places(it.mia) == [
      ("Home page", :taken_down),
      ("Pricing page", :taken_down),
      ("Home page", :cleared(march(31))),
    ]

    set_terms(it.ann, it.statement_id, terms => { terms.channels = [:email] })
    expect to_take_down(it.mia) == [last]
  })
}

test "a move to the same place, or to one where the use is cleared or waiting, is refused"
    with scenarios {
  play(() => {
    it = quoted_once()
    expect why_not_moved(it, it.at("Home page"), " home  PAGE") == "It's already in that place."

    _ = quote(it.mia, it.statement_id, "I love it.", :website, "About us")
    set_terms(it.ann, it.statement_id, terms => { terms.channels = [:email] })
    _ = quote(it.mia, it.statement_id, "I love it.", :website, "Blog")
    set_terms(it.ann, it.statement_id, terms => { terms.channels = [:website] })
    expect why_not_moved(it, it.at("Home page"), each("about us", "blog"))
      .contains("already waiting or cleared")
    expect places(it.mia) == [
      ("Home page", :cleared(march(31))),
      ("About us", :cleared(march(31))),
      ("Blog", :waiting),
    ]
  })
}

test "only a use that's cleared today can be moved" with scenarios {
  play(() => {
    var it = quoted_once()
    set_terms(it.ann, it.statement_id, terms => { terms.required = [1] })
    expect why_not_moved(it, it.at("Home page"), "Pricing page").contains("isn't cleared")
    expect to_take_down(it.mia) == [it.at("Home page")]

    // A request isn't moved, even once the terms would pass it.
    asked = quote(it.mia, it.statement_id, "Buy it.")
    set_terms(it.ann, it.statement_id, terms => terms.required.clear())
    expect standing_of(it.mia, it.at("Home page")) == :cleared(march(31))
    expect why_not_moved(it, asked, "Pricing page").contains("isn't cleared")

    it.wait_days(31)
    expect why_not_moved(it, it.at("Home page"), "Pricing page").contains("isn't cleared")
  })
}

test "a quotation that fits the terms isn't moved over a no, or once it's replaced" with scenarios {
  play(() => {
    it = quoted_once()
    set_terms(it.ann, it.statement_id, terms => { terms.channels = [:email] })
    again = quote(it.mia, it.statement_id, "I love it.")
    if each(true, false) {
      approve(it.ann, again)
    } else {
      it.ann.send(Server.answers.decline(again))
    }

    set_terms(it.ann, it.statement_id, terms => { terms.channels = [:website] })
    expect why_not_moved(it, it.at("Home page"), "Pricing page").contains("isn't cleared")
  })
}

test "a customer can't move a quotation, or tell whether one exists" with scenarios {
  play(() => {
    (it, bo) = (quoted_once(), invited("bo"))
    for (customer, id) in [
      (it.ann, it.at("Home page")),
      (copy bo, it.at("Home page")),
      (bo, "missing"),
    ] {
      expect move_to_place(customer, id, "Pricing page") fails e
        and (e.kind, e.message) == (:forbidden, "That's only for the marketing team.")
    }

    expect places(it.mia) == [("Home page", :cleared(march(31)))]
  })
}

test "a renewal extends the new quotation, and leaves the old one down" with scenarios {
  play(() => {
    it = quoted_once()
    new_id = move_to_place(it.mia, it.at("Home page"), "Pricing page")
    renewal = it.ask_to_renew(date(6, 30))
    expect shown_uses(it.ann, renewal) == [new_id]
    accept_for(it.ann, renewal, date(6, 30), [])
    expect places(it.mia) == [("Home page", :taken_down), ("Pricing page", :cleared(date(6, 30)))]
  })
}

test "an approval doesn't move to a place that the customer never saw" with scenarios {
  play(() => {
    it = quoted_once()
    approved = if each(true, false) {
      quote(it.mia, it.statement_id, "I love it.", :print, "Brochure")
    } else {
      quote(it.mia, it.statement_id, "I really love it.", :website, "Brochure")
    }

    approve(it.ann, approved)
    expect why_not_moved(it, approved, "Poster").contains("approved this for one place only")
  })
}

test "an approved use moves once the terms would pass it, and then goes by those" with scenarios {
  play(() => {
    it = quoted_once()
    approved = quote(it.mia, it.statement_id, "I love it.", :print, "Brochure")
    approve(it.ann, approved)
    last_day = each(march(20), march(31), date(6, 30))
    set_terms(it.ann, it.statement_id, terms => {
      (terms.channels, terms.last_day) = ([:print], last_day)
    })

    moved = it.ann.send(Server.quotations.one(move_to_place(it.mia, approved, "Poster")))
    expect moved.consent is :passed and moved.standing == :cleared(last_day)
    expect standing_of(it.mia, approved) == :taken_down
  })
}

test "a use isn't moved to a place where the customer has said no to it" with scenarios {
  play(() => {
    it = quoted_once()
    set_terms(it.ann, it.statement_id, terms => { terms.channels = [:email] })
    asked = quote(it.mia, it.statement_id, "I love it.", :website, "Pricing page")
    if each(true, false) {
      it.ann.send(Server.answers.decline(asked))
    } else {
      approve(it.ann, asked)
      it.ann.send(Server.answers.revoke(asked))
    }

    set_terms(it.ann, it.statement_id, terms => { terms.channels = [:website] })
    expect why_not_moved(it, it.at("Home page"), "pricing PAGE").contains("has said no")
  })
}

test "a move replaces an approval that has run out in the new place" with scenarios {
  play(() => {
    it = quoted_once()
    set_terms(it.ann, it.statement_id, terms => {
      (terms.channels, terms.last_day) = ([:email], march(1))
    })

    ended = quote(it.mia, it.statement_id, "I love it.", :website, "Pricing page")
    approve(it.ann, ended)
    wait(24h)
    set_terms(it.ann, it.statement_id, terms => {
      (terms.channels, terms.last_day) = ([:website], march(31))
    })

    expect to_take_down(it.mia) == [ended]
    new_id = move_to_place(it.mia, it.at("Home page"), "Pricing page")
    expect standing_of(it.mia, ended) == :replaced(new_id) and to_take_down(it.mia).is_empty()
  })
}

test "of two moves and a takedown at once, just one counts" with scenarios {
  set_time_limit(5m)
  play(() => {
    (it, max) = (quoted_once(), invited("max", :marketer))
    replies = simulate(only: [], () => tasks.map_index(3, i => match i {
      0 => it.mia.post_call(Server.moves.move_to(it.at("Home page"), "Pricing page"))
      1 => max.post_call(Server.moves.move_to(it.at("Home page"), "About us"))
      else => it.mia.post_call(Server.takedowns.mark_taken_down(it.at("Home page")))
    }))

    expect replies.map(reply => reply.status()).sorted() == [200, 400, 400]
    var expected: List<(Text, Standing)> = [("Home page", :taken_down)]
    for i, place in ["Pricing page", "About us"] {
      if replies[i].status() == 200 { expected.push((place, :cleared(march(31)))) }
    }

    expect places(it.mia) == expected
  })
}

test "a move happens whole or not at all, through a crash or a failing disk" with scenarios {
  set_time_limit(5m)
  play(() => {
    (it, max) = (quoted_once(), invited("max", :marketer))
    reply = simulate(() => max.post_call(Server.moves.move_to(it.at("Home page"), "Pricing page")))
    (now, entries) = (places(it.ann), it.ann.send(Server.history.of_statement(it.statement_id)))
    if reply.end is :status(200) or now.size > 1 {
      expect now == [("Home page", :taken_down), ("Pricing page", :cleared(march(31)))]
      expect entries.size == 4
    } else {
      expect now == [("Home page", :cleared(march(31)))] and entries.size == 2
    }
  })
}
