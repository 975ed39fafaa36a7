import tasks
import server/scenarios { wait }
import ../share/permission { date, march }
import ../share/renewal { RenewalStanding }
import ../share/standing { Standing }
import ./answers
import ./helpers { approve, id_of, invited, mailed, quote, set_terms, signed_in, standing_of }
import ./main { play }
import ./people
import ./statements
import ./takedowns
import ./warnings { Quoted, quoted_three_times }

pub fn ask_through(it: Quoted, last_day: Date) -> Text {
  it.mia.send(Server.renewals.ask(it.id, last_day, ""))
}

pub fn renewal_standing(it: Quoted, id: Str) -> RenewalStanding {
  it.mia.send(Server.renewals.one(id)).standing
}

// These are P's, A's and B's.
pub fn standings(it: Quoted) -> List<Standing> {
  [standing_of(it.mia, it.p), standing_of(it.mia, it.a), standing_of(it.mia, it.b)]
}

pub fn cleared_through(p: Date, a: Date, b: Date) -> List<Standing> {
  [:cleared(p), :cleared(a), :cleared(b)]
}

pub fn move_last_day(it: Quoted, last_day: Date) {
  set_terms(it.ann, it.id, terms => { terms.last_day = last_day })
}

test "asking mails the customer once and changes no use, and only one renewal waits"
    with scenarios {
  play(() => {
    it = quoted_three_times()
    var id = ""
    told = mailed(() => { id = ask_through(it, date(6, 30)) })
    expect told == ["ann /renewals/{id}"]
    expect standings(it) == cleared_through(march(31), march(31), march(31))
    expect ask_through(it, date(7, 31)) fails e and e.message.contains("already waiting")
  })
}

test "only a marketer can ask or cancel, and another customer can't find the renewal"
    with scenarios {
  play(() => {
    (it, bo) = (quoted_three_times(), invited("bo"))
    for customer in [it.ann, bo] {
      expect customer.send(Server.renewals.ask(it.id, date(6, 30), "")) fails e
        and e.kind is :forbidden
    }

    id = ask_through(it, date(6, 30))
    for customer in [it.ann, bo] {
      expect customer.send(Server.renewals.cancel(id)) fails e and e.kind is :forbidden
    }

    expect bo.send(Server.renewals.one(id)) fails e and e.kind is :not_found
    expect mailed(() => signed_in("admin").send(Server.renewals.cancel(id))).is_empty()
    expect renewal_standing(it, id) == :canceled
    expect it.mia.send(Server.renewals.cancel(id)) fails e and e.message.contains("canceled")
    expect renewal_standing(it, ask_through(it, date(6, 30))) == :waiting
  })
}

test "the day can't be past or before the statement's, and has to extend something" with scenarios {
  play(() => {
    it = quoted_three_times()
    expect ask_through(it, march(30)) fails e and e.message.contains("before the statement's")
    expect ask_through(it, march(31)) fails e and e.message.contains("extend neither")
    move_last_day(it, march(1))
    wait(48h)
    expect ask_through(it, march(2)) fails e and e.message.contains("has passed")
    expect renewal_standing(it, ask_through(it, march(3))) == :waiting
  })
}

test "an approval that wouldn't be offered is no reason to ask" with scenarios {
  play(() => {
    it = quoted_three_times()
    move_last_day(it, date(6, 30))
    it.mia.send(Server.takedowns.mark_taken_down(it.b))
    match each("taken back", "taken down", "stopped", "replaced") {
      "taken back" => it.ann.send(Server.answers.revoke(it.a))
      "taken down" => it.mia.send(Server.takedowns.mark_taken_down(it.a))
      "stopped" => set_terms(it.ann, it.id, terms => { terms.channels = [:email] })
      else => {
        set_terms(it.ann, it.id, terms => { terms.channels = [:email] })
        approve(it.ann, quote(it.mia, it.id, "I really love it.", :website, "Pricing page"))
        set_terms(it.ann, it.id, terms => terms.channels.push(:website))
      }
    }

    expect ask_through(it, date(6, 30)) fails e and e.message.contains("extend neither")
  })
}

test "a renewal waits through a change of terms, and lapses for good after its day" with scenarios {
  play(() => {
    it = quoted_three_times()
    move_last_day(it, march(1))
    id = ask_through(it, march(2))
    move_last_day(it, march(20))
    wait(24h)
    expect renewal_standing(it, id) == :waiting
    wait(15h)
    expect renewal_standing(it, id) == :lapsed
    expect it.mia.send(Server.renewals.cancel(id)) fails e and e.message.contains("lapsed")
    expect renewal_standing(it, ask_through(it, march(21))) == :waiting
    expect renewal_standing(it, id) == :lapsed
  })
}

test "a renewal lapses when the statement is withdrawn, or its account is disabled" with scenarios {
  play(() => {
    it = quoted_three_times()
    id = ask_through(it, date(6, 30))
    if each(true, false) {
      it.ann.send(Server.statements.withdraw(it.id))
    } else {
      it.mia.send(Server.people.set_disabled(id_of(it.mia, "ann"), true))
    }

    expect renewal_standing(it, id) == :lapsed
    expect ask_through(it, date(6, 30)) fails e and e.message.contains("withdrawn")
  })
}

test "of two marketers who ask at once, one is refused" with scenarios {
  play(() => {
    it = quoted_three_times()
    marketers = [copy it.mia, signed_in("admin")]
    asking = Server.renewals.ask(it.id, date(6, 30), "")
    replies = simulate(only: [], () => tasks.map_index(2, i => marketers[i].post_call(asking)))
    expect replies.map(reply => reply.status()).sorted() == [200, 400]
  })
}
