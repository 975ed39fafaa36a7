import tasks
import server/scenarios { checkpoint, kill, start, wait }
import ../share/permission { date, march }
import ./answers
import ./helpers {
  accept_for, approve, cleared_through, give_sample, id_of, invited, mailed, quote,
  quoted_three_times, set_terms, shown_uses, signed_in, standings, to_take_down,
}
import ./history
import ./main { play }
import ./people
import ./quotations
import ./refusals
import ./renewals
import ./statements
import ./takedowns

test "accepting extends the statement and the ticked approvals, and no other" with scenarios {
  play(() => {
    var it = quoted_three_times()
    it.wait_days(9)
    var id = ""
    told = mailed(() => { id = it.ask_to_renew(date(6, 30)) })
    expect told == ["ann /renewals/{id}"]
    expect standings(it.mia, it.statement_id) == cleared_through([march(31), march(31), march(31)])
    expect it.ask_to_renew(date(6, 30)) fails e and e.message.contains("already waiting")

    expect mailed(() => accept_for(it.ann, id, date(5, 31), [it.at("Pricing page")]))
      == ["mia /renewals/{id}"]
    kill()
    start([])
    expect it.renewal_standing(id) == :accepted(date(5, 31))
    expect standings(it.mia, it.statement_id)
      == cleared_through([date(5, 31), date(5, 31), march(31)])
    expect it.mia.send(Server.quotations.list()).size == 3

    it.wait_days(22)
    expect to_take_down(it.mia) == [it.at("Brochure")]
    it.move_last_day(date(12, 31))
    expect standings(it.mia, it.statement_id)
      == [:cleared(date(12, 31)), :cleared(date(5, 31)), :must_come_down(:ended(march(31)))]
  })
}

test "approvals that have ended come back, with the same exceptions" with scenarios {
  play(() => {
    var it = quoted_three_times()
    it.wait_days(35)
    expect to_take_down(it.mia) == [it.at("Brochure"), it.at("Pricing page"), it.at("Home page")]
    it.mia.send(Server.takedowns.mark_taken_down(it.at("Home page")))
    id = it.ask_to_renew(date(6, 30))
    expect to_take_down(it.mia) == [it.at("Brochure"), it.at("Pricing page")]
      and shown_uses(it.ann, id) == [it.at("Brochure"), it.at("Pricing page")]

    accept_for(it.ann, id, date(6, 30), [it.at("Pricing page"), it.at("Brochure")])
    expect to_take_down(it.mia).is_empty()
    expect standings(it.mia, it.statement_id)
      == [:taken_down, :cleared(date(6, 30)), :cleared(date(6, 30))]
    set_terms(it.ann, it.statement_id, terms => terms.channels.push(:print))
    set_terms(it.ann, it.statement_id, terms => { terms.channels = [:website, :email] })
    expect to_take_down(it.mia) == [it.at("Brochure")]
  })
}

test "a renewal can extend only the approvals" with scenarios {
  play(() => {
    it = quoted_three_times()
    it.move_last_day(date(6, 30))
    expect it.ask_to_renew(date(6, 29)) fails e and e.message.contains("before the statement's")
    accept_for(it.ann, it.ask_to_renew(date(6, 30)), date(6, 30), [
      it.at("Pricing page"), it.at("Brochure"),
    ])
    expect standings(it.mia, it.statement_id)
      == cleared_through([date(6, 30), date(6, 30), date(6, 30)])
    expect it.ask_to_renew(date(6, 30)) fails e and e.message.contains("extend neither")
  })
}

test "ticking an approval that has been taken back refuses the whole acceptance" with scenarios {
  play(() => {
    it = quoted_three_times()
    id = it.ask_to_renew(date(6, 30))
    it.ann.send(Server.answers.revoke(it.at("Pricing page")))
    expect accept_for(it.ann, id, date(6, 30), [it.at("Pricing page"), it.at("Brochure")]) fails e
      and e.code == "not_offered"
    expect standings(it.mia, it.statement_id)
      == [:cleared(march(31)), :must_come_down(:revoked), :cleared(march(31))]
    expect shown_uses(it.ann, id) == [it.at("Brochure"), it.at("Home page")]

    accept_for(it.ann, id, date(6, 30), [it.at("Brochure")])
    expect standings(it.mia, it.statement_id)
      == [:cleared(date(6, 30)), :must_come_down(:revoked), :cleared(date(6, 30))]
  })
}

test "a use that's stopped for another reason isn't shown, renewed or cleared" with scenarios {
  play(() => {
    it = quoted_three_times()
    set_terms(it.ann, it.statement_id, terms => { terms.required = [1] })
    expect to_take_down(it.mia).size == 3
    id = it.ask_to_renew(date(6, 30))
    expect shown_uses(it.ann, id).is_empty()
    expect accept_for(it.ann, id, date(6, 30), [it.at("Pricing page")]) fails e
      and e.code == "not_offered"
    accept_for(it.ann, id, date(6, 30), [])
    expect to_take_down(it.mia).size == 3
    set_terms(it.ann, it.statement_id, terms => terms.required.clear())
    expect standings(it.mia, it.statement_id)
      == cleared_through([date(6, 30), march(31), march(31)])
  })
}

test "ticking an approval never shortens it" with scenarios {
  play(() => {
    it = quoted_three_times()
    it.move_last_day(march(15))
    id = it.ask_to_renew(date(4, 30))
    expect accept_for(it.ann, id, march(14), []) fails e and e.field == "last_day"
    accept_for(it.ann, id, march(20), [it.at("Pricing page")])
    expect standings(it.mia, it.statement_id) == cleared_through([march(20), march(20), march(20)])
    it.move_last_day(date(4, 30))
    expect standings(it.mia, it.statement_id)
      == cleared_through([date(4, 30), march(31), march(31)])
  })
}

test "only the customer answers, and isn't asked for 30 days after declining" with scenarios {
  play(() => {
    var it = quoted_three_times()
    first = it.ask_to_renew(date(6, 30))
    accepting = Server.renewal_answers.accept(first, Seen.of(0), date(6, 30), Set())
    for staff in [copy it.mia, signed_in("admin")] {
      expect staff.send(accepting) fails e and e.kind is :forbidden
      expect staff.send(Server.renewal_answers.decline(first)) fails e and e.kind is :forbidden
    }

    bo = invited("bo")
    for id in [first, "missing"] {
      expect bo.send(Server.renewal_answers.accept(id, Seen.of(0), date(6, 30), Set())) fails e
        and (e.kind, e.message) == (:not_found, "There's no such renewal.")
      expect bo.send(Server.renewal_answers.decline(id)) fails e
        and (e.kind, e.message) == (:not_found, "There's no such renewal.")
    }

    it.wait_days(9)
    expect mailed(() => it.ann.send(Server.renewal_answers.decline(first)))
      == ["mia /renewals/{first}"]
    expect standings(it.mia, it.statement_id) == cleared_through([march(31), march(31), march(31)])
    expect it.ann.send(accepting) fails e and e.message.contains("already been answered")

    // This is late on April 8, and then just after midnight, which is under 30 times 24 hours.
    it.wait_days(29)
    wait(14h)
    expect it.ask_to_renew(date(4, 12)) fails e and e.message.contains("declined")
    wait(1h)
    second = it.ask_to_renew(date(4, 12))
    it.wait_days(3)
    expect it.renewal_standing(second) == :waiting
    it.wait_days(1)
    expect it.renewal_standing(second) == :lapsed
    expect accept_for(it.ann, second, date(6, 30), []) fails e and e.message.contains("lapsed")

    third = it.ask_to_renew(date(6, 30))
    it.mia.send(Server.renewals.cancel(third))
    expect accept_for(it.ann, third, date(6, 30), []) fails e and e.message.contains("canceled")

    fourth = it.ask_to_renew(date(6, 30))
    it.ann.send(Server.statements.withdraw(it.statement_id))
    expect it.renewal_standing(fourth) == :lapsed
    expect it.ann.send(Server.renewal_answers.decline(fourth)) fails e
      and e.message.contains("lapsed")
  })
}

test "an acceptance is refused if the terms have changed, even back again" with scenarios {
  play(() => {
    it = quoted_three_times()
    id = it.ask_to_renew(date(6, 30))
    for day in [march(20), march(31)] {
      it.move_last_day(day)
      accepting =
        Server.renewal_answers.accept(id, Seen.of(0), date(6, 30), Set.of([it.at("Pricing page")]))
      expect it.ann.send(accepting) fails e and e.message.contains("terms have changed")
      expect standings(it.mia, it.statement_id) == cleared_through([day, day, day])
    }
  })
}

test "only an approval of that statement can be ticked" with scenarios {
  play(() => {
    (it, bo) = (quoted_three_times(), invited("bo"))
    (own, bos) =
      (quote(it.mia, give_sample(it.ann), "Wow."), quote(it.mia, give_sample(bo), "Wow."))
    approve(it.ann, own)
    approve(bo, bos)
    id = it.ask_to_renew(date(6, 30))
    for other in [
      own,
      bos,
      it.at("Home page"),
      quote(it.mia, it.statement_id, "Unanswered."),
      "missing",
    ] {
      expect accept_for(it.ann, id, date(6, 30), [it.at("Pricing page"), other]) fails e
        and e.code == "not_offered"
    }
  })
}

test "an acceptance counts as a change of terms only if it moves the last day" with scenarios {
  play(() => {
    it = quoted_three_times()
    for day in 1..=20 { it.move_last_day(date(4, day)) }
    id = it.ask_to_renew(date(6, 30))
    expect accept_for(it.ann, id, date(6, 30), [it.at("Pricing page")]) fails e
      and e.message.contains("20 times")
    expect standings(it.mia, it.statement_id)
      == cleared_through([date(4, 20), march(31), march(31)])
    accept_for(it.ann, id, date(4, 20), [it.at("Pricing page")])
    expect standings(it.mia, it.statement_id)
      == cleared_through([date(4, 20), date(4, 20), march(31)])
  })
}

test "neither declining nor leaving an approval unticked is a no" with scenarios {
  play(() => {
    it = quoted_three_times()
    id = it.ask_to_renew(date(6, 30))
    if each(true, false) {
      accept_for(it.ann, id, date(6, 30), [])
    } else {
      it.ann.send(Server.renewal_answers.decline(id))
    }

    expect it.mia.send(Server.refusals.of_statement(it.statement_id)).size == 0
    expect to_take_down(it.mia).is_empty()
  })
}

test "the history has each request, cancellation and answer, and each use that's renewed"
    with scenarios {
  play(() => {
    it = quoted_three_times()
    first = it.ask_to_renew(date(4, 30))
    it.mia.send(Server.renewals.cancel(first))
    second = it.ask_to_renew(date(6, 30))
    accept_for(it.ann, second, date(5, 31), [it.at("Pricing page")])
    third = it.ask_to_renew(date(7, 31))
    it.ann.send(Server.renewal_answers.decline(third))

    terms = it.ann.send(Server.statements.one(it.statement_id)).permission.terms
    entries = it.ann.send(Server.history.of_statement(it.statement_id)).reversed()[6..]
    expect entries.map(entry => (entry.actor, entry.happening)) == [
      ("mia", :renewal(first, :asked(date(4, 30)))),
      ("mia", :renewal(first, :canceled)),
      ("mia", :renewal(second, :asked(date(6, 30)))),
      ("ann", :terms_changed(terms)),
      ("ann", :quotation(it.at("Home page"), :renewed(date(5, 31)))),
      ("ann", :quotation(it.at("Pricing page"), :renewed(date(5, 31)))),
      ("ann", :renewal(second, :accepted(date(5, 31)))),
      ("mia", :renewal(third, :asked(date(7, 31)))),
      ("ann", :renewal(third, :declined)),
    ]
  })
}

test "the mail says what the answer was, and has nobody's words in it" with scenarios {
  play(() => {
    it = quoted_three_times()
    wait(1m)
    since = checkpoint()
    id = it.mia.send(Server.renewals.ask(it.statement_id, date(6, 30), "Pretty please?"))
    answer = each("accepted", "declined")
    if answer == "accepted" {
      accept_for(it.ann, id, date(6, 30), [it.at("Pricing page")])
    } else {
      it.ann.send(Server.renewal_answers.decline(id))
    }

    wait(1m)
    [to_mia] = since.outgoing_calls("MAIL mia@example.com") else never
    expect to_mia.contains(answer)
    expect not since.outgoing_calls("MAIL")
      .any(mail => mail.contains("love") or mail.contains("Pretty"))
  })
}

test "whoever asked isn't told the answer once they've become a customer" with scenarios {
  play(() => {
    (it, admin) = (quoted_three_times(), signed_in("admin"))
    id = it.ask_to_renew(date(6, 30))
    admin.send(Server.people.set_role(id_of(admin, "mia"), :customer))
    is_accepted = each(true, false)
    expect mailed(() => if is_accepted {
      accept_for(it.ann, id, date(6, 30), [])
    } else {
      it.ann.send(Server.renewal_answers.decline(id))
    }).is_empty()
  })
}

test "of accepting, declining and canceling at once, just one counts" with scenarios {
  play(() => {
    it = quoted_three_times()
    id = it.ask_to_renew(date(6, 30))
    accepting = Server.renewal_answers.accept(
      id,
      Seen.of(0),
      date(6, 30),
      Set.of([it.at("Pricing page"), it.at("Brochure")]),
    )
    replies = simulate(only: [], () => tasks.map_index(4, i => match i {
      0 => it.ann.post_call(accepting)
      1 => it.ann.post_call(Server.renewal_answers.decline(id))
      2 => it.mia.post_call(Server.renewals.cancel(id))
      else => it.ann.post_call(Server.answers.revoke(it.at("Pricing page")))
    }))

    expect replies[..3].map(reply => reply.status()).sorted() == [200, 400, 400]
    day = if replies[0].status() == 200 { date(6, 30) } else { march(31) }
    expect standings(it.mia, it.statement_id)
      == [:cleared(day), :must_come_down(:revoked), :cleared(day)]
  })
}
