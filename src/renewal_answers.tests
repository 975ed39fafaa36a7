import server/scenarios { TestClient, kill, start, wait }
import ../share/permission { march }
import ./account { joined, signed_in }
import ./answers
import ./main { play }
import ./notices { mailed }
import ./quotations { standing_of }
import ./renewals { ask_through, cleared_through, move_last_day, renewal_standing, standings }
import ./statements { set_terms }
import ./takedowns { to_take_down }
import ./warnings { Quoted, date, quoted_three_times }

// Accepts from a page that shows the current terms.
pub fn accept_for(customer: TestClient, id: Str, last_day: Date, ticked: [Text]) {
  revision = customer.send(Server.renewals.one(id)).statement.permission.revisions.latest
  customer.send(Server.renewal_answers.accept(id, Seen.of(revision), last_day, Set.of(ticked)))
}

pub fn shown_uses(customer: TestClient, id: Str) -> List<Text> {
  customer.send(Server.renewal_answers.uses(id)).map(it => it.id)
}

// Nobody stays signed in for a month.
pub fn wait_days(edit it: Quoted, days: Int) {
  wait(24h * days)
  (it.ann, it.mia) = (signed_in("ann"), signed_in("mia"))
}

test "accepting extends the statement and the ticked approvals, and no other" with scenarios {
  play(() => {
    var it = quoted_three_times()
    wait_days(edit it, 9)
    var id = ""
    told = mailed(() => { id = ask_through(it, date(6, 30)) })
    expect told == ["ann /renewals/{id}"]
    expect standings(it) == cleared_through(march(31), march(31), march(31))
    expect ask_through(it, date(6, 30)) fails e and e.message.contains("already waiting")

    expect mailed(() => accept_for(it.ann, id, date(5, 31), [it.a])) == ["mia /renewals/{id}"]
    kill()
    start([])
    expect renewal_standing(it, id) == :accepted(date(5, 31))
    expect standings(it) == cleared_through(date(5, 31), date(5, 31), march(31))
    expect it.mia.send(Server.quotations.list()).size == 3

    wait_days(edit it, 22)
    expect to_take_down(it.mia) == [it.b]
    move_last_day(it, date(12, 31))
    expect standings(it)
      == [:cleared(date(12, 31)), :cleared(date(5, 31)), :must_come_down(:ended(march(31)))]
  })
}

test "approvals that have ended come back, with the same exceptions" with scenarios {
  play(() => {
    var it = quoted_three_times()
    wait_days(edit it, 35)
    expect to_take_down(it.mia) == [it.b, it.a, it.p]
    it.mia.send(Server.takedowns.mark_taken_down(it.p))
    id = ask_through(it, date(6, 30))
    expect to_take_down(it.mia) == [it.b, it.a] and shown_uses(it.ann, id) == [it.b, it.a]

    accept_for(it.ann, id, date(6, 30), [it.a, it.b])
    expect to_take_down(it.mia).is_empty()
    expect standings(it) == [:taken_down, :cleared(date(6, 30)), :cleared(date(6, 30))]
    set_terms(it.ann, it.id, terms => terms.channels.push(:print))
    set_terms(it.ann, it.id, terms => { terms.channels = [:website, :email] })
    expect to_take_down(it.mia) == [it.b]
  })
}

test "a renewal can extend only the approvals" with scenarios {
  play(() => {
    it = quoted_three_times()
    move_last_day(it, date(6, 30))
    expect ask_through(it, date(6, 29)) fails e and e.message.contains("before the statement's")
    accept_for(it.ann, ask_through(it, date(6, 30)), date(6, 30), [it.a, it.b])
    expect standings(it) == cleared_through(date(6, 30), date(6, 30), date(6, 30))
    expect ask_through(it, date(6, 30)) fails e and e.message.contains("extend neither")
  })
}

test "ticking an approval that has been taken back refuses the whole acceptance" with scenarios {
  play(() => {
    it = quoted_three_times()
    id = ask_through(it, date(6, 30))
    it.ann.send(Server.answers.revoke(it.a))
    expect accept_for(it.ann, id, date(6, 30), [it.a, it.b]) fails e and e.code == "not_offered"
    expect standings(it) == [:cleared(march(31)), :must_come_down(:revoked), :cleared(march(31))]
    expect shown_uses(it.ann, id) == [it.b, it.p]

    accept_for(it.ann, id, date(6, 30), [it.b])
    expect standings(it)
      == [:cleared(date(6, 30)), :must_come_down(:revoked), :cleared(date(6, 30))]
  })
}

test "a use that's stopped for another reason isn't shown, renewed or cleared" with scenarios {
  play(() => {
    it = quoted_three_times()
    set_terms(it.ann, it.id, terms => { terms.required = [1] })
    expect to_take_down(it.mia).size == 3
    id = ask_through(it, date(6, 30))
    expect shown_uses(it.ann, id).is_empty()
    expect accept_for(it.ann, id, date(6, 30), [it.a]) fails e and e.code == "not_offered"
    accept_for(it.ann, id, date(6, 30), [])
    expect to_take_down(it.mia).size == 3
    set_terms(it.ann, it.id, terms => terms.required.clear())
    expect standings(it) == cleared_through(date(6, 30), march(31), march(31))
  })
}

test "ticking an approval never shortens it" with scenarios {
  play(() => {
    it = quoted_three_times()
    move_last_day(it, march(15))
    id = ask_through(it, date(4, 30))
    expect accept_for(it.ann, id, march(14), []) fails e and e.field == "last_day"
    accept_for(it.ann, id, march(20), [it.a])
    expect standings(it) == cleared_through(march(20), march(20), march(20))
    move_last_day(it, date(4, 30))
    expect standings(it) == cleared_through(date(4, 30), march(31), march(31))
  })
}

test "only the customer answers, and isn't asked for 30 days after declining" with scenarios {
  play(() => {
    var it = quoted_three_times()
    first = ask_through(it, date(6, 30))
    accepting = Server.renewal_answers.accept(first, Seen.of(0), date(6, 30), Set())
    for staff in [copy it.mia, signed_in("admin")] {
      expect staff.send(accepting) fails e and e.kind is :forbidden
      expect staff.send(Server.renewal_answers.decline(first)) fails e and e.kind is :forbidden
    }

    bo = joined("bo")
    for id in [first, "missing"] {
      expect bo.send(Server.renewal_answers.accept(id, Seen.of(0), date(6, 30), Set())) fails e
        and (e.kind, e.message) == (:not_found, "There's no such renewal.")
      expect bo.send(Server.renewal_answers.decline(id)) fails e
        and (e.kind, e.message) == (:not_found, "There's no such renewal.")
    }

    wait_days(edit it, 9)
    expect mailed(() => it.ann.send(Server.renewal_answers.decline(first)))
      == ["mia /renewals/{first}"]
    expect standings(it) == cleared_through(march(31), march(31), march(31))
    expect it.ann.send(accepting) fails e and e.message.contains("already been answered")

    // This is late on April 8, and then just after midnight, which is under 30 times 24 hours.
    wait_days(edit it, 29)
    wait(14h)
    expect ask_through(it, date(4, 12)) fails e and e.message.contains("declined")
    wait(1h)
    second = ask_through(it, date(4, 12))
    wait_days(edit it, 3)
    expect renewal_standing(it, second) == :waiting
    wait_days(edit it, 1)
    expect renewal_standing(it, second) == :lapsed
    expect accept_for(it.ann, second, date(6, 30), []) fails e and e.message.contains("lapsed")

    third = ask_through(it, date(6, 30))
    it.mia.send(Server.renewals.cancel(third))
    expect accept_for(it.ann, third, date(6, 30), []) fails e and e.message.contains("canceled")

    fourth = ask_through(it, date(6, 30))
    it.ann.send(Server.statements.withdraw(it.id))
    expect renewal_standing(it, fourth) == :lapsed
    expect it.ann.send(Server.renewal_answers.decline(fourth)) fails e
      and e.message.contains("lapsed")
  })
}
