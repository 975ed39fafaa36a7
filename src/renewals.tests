import tasks
import server/scenarios { wait }
import ../share/permission { date, march }
import ./answers
import ./helpers {
  approve, cleared_through, id_of, invited, mailed, quote, quoted_three_times, set_terms, signed_in,
  standings,
}
import ./main { play }
import ./people
import ./statements
import ./takedowns

test "asking mails the customer once and changes no use, and only one renewal waits"
    with scenarios {
  play(() => {
    it = quoted_three_times()
    var id = ""
    told = mailed(() => { id = it.ask_to_renew(date(6, 30)) })
    expect told == ["ann /renewals/{id}"]
    expect standings(it.mia, it.statement_id) == cleared_through([march(31), march(31), march(31)])
    expect it.ask_to_renew(date(7, 31)) fails e and e.message.contains("already waiting")
  })
}

test "only a marketer can ask or cancel, and another customer can't find the renewal"
    with scenarios {
  play(() => {
    (it, bo) = (quoted_three_times(), invited("bo"))
    for customer in [it.ann, bo] {
      expect customer.send(Server.renewals.ask(it.statement_id, date(6, 30), "")) fails e
        and e.kind is :forbidden
    }

    id = it.ask_to_renew(date(6, 30))
    for customer in [it.ann, bo] {
      expect customer.send(Server.renewals.cancel(id)) fails e and e.kind is :forbidden
    }

    expect bo.send(Server.renewals.one(id)) fails e and e.kind is :not_found
    expect mailed(() => signed_in("admin").send(Server.renewals.cancel(id))).is_empty()
    expect it.renewal_standing(id) == :canceled
    expect it.mia.send(Server.renewals.cancel(id)) fails e and e.message.contains("canceled")
    expect it.renewal_standing(it.ask_to_renew(date(6, 30))) == :waiting
  })
}

test "the day can't be past or before the statement's, and has to extend something" with scenarios {
  play(() => {
    it = quoted_three_times()
    expect it.ask_to_renew(march(30)) fails e and e.message.contains("before the statement's")
    expect it.ask_to_renew(march(31)) fails e and e.message.contains("extend neither")
    it.move_last_day(march(1))
    wait(48h)
    expect it.ask_to_renew(march(2)) fails e and e.message.contains("has passed")
    expect it.renewal_standing(it.ask_to_renew(march(3))) == :waiting
  })
}

test "an approval that wouldn't be offered is no reason to ask" with scenarios {
  play(() => {
    it = quoted_three_times()
    it.move_last_day(date(6, 30))
    it.mia.send(Server.takedowns.mark_taken_down(it.at("Brochure")))
    match each("taken back", "taken down", "stopped", "replaced") {
      "taken back" => it.ann.send(Server.answers.revoke(it.at("Pricing page")))
      "taken down" => it.mia.send(Server.takedowns.mark_taken_down(it.at("Pricing page")))
      "stopped" => set_terms(it.ann, it.statement_id, terms => { terms.channels = [:email] })
      else => {
        set_terms(it.ann, it.statement_id, terms => { terms.channels = [:email] })
        approve(
          it.ann,
          quote(it.mia, it.statement_id, "I really love it.", :website, "Pricing page"),
        )
        set_terms(it.ann, it.statement_id, terms => terms.channels.push(:website))
      }
    }

    expect it.ask_to_renew(date(6, 30)) fails e and e.message.contains("extend neither")
  })
}

test "a renewal waits through a change of terms, and lapses for good after its day" with scenarios {
  play(() => {
    it = quoted_three_times()
    it.move_last_day(march(1))
    id = it.ask_to_renew(march(2))
    it.move_last_day(march(20))
    wait(24h)
    expect it.renewal_standing(id) == :waiting
    wait(15h)
    expect it.renewal_standing(id) == :lapsed
    expect it.mia.send(Server.renewals.cancel(id)) fails e and e.message.contains("lapsed")
    expect it.renewal_standing(it.ask_to_renew(march(21))) == :waiting
    expect it.renewal_standing(id) == :lapsed
  })
}

test "a renewal lapses when the statement is withdrawn, or its account is disabled" with scenarios {
  play(() => {
    it = quoted_three_times()
    id = it.ask_to_renew(date(6, 30))
    if each(true, false) {
      it.ann.send(Server.statements.withdraw(it.statement_id))
    } else {
      it.mia.send(Server.people.set_disabled(id_of(it.mia, "ann"), true))
    }

    expect it.renewal_standing(id) == :lapsed
    expect it.ask_to_renew(date(6, 30)) fails e and e.message.contains("withdrawn")
  })
}

test "of two marketers who ask at once, one is refused" with scenarios {
  play(() => {
    it = quoted_three_times()
    marketers = [copy it.mia, signed_in("admin")]
    asking = Server.renewals.ask(it.statement_id, date(6, 30), "")
    replies = simulate(only: [], () => tasks.map_index(2, i => marketers[i].post_call(asking)))
    expect replies.map(reply => reply.status()).sorted() == [200, 400]
  })
}
