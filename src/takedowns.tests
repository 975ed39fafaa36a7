import calls { Seen }
import tasks
import server/scenarios { kill, start, wait }
import ../share/permission { march, sample_permission }
import ./answers
import ./helpers {
  ann_and_mia, approve, give_sample, id_of, invited, quote, set_terms, standing_of, to_take_down,
}
import ./history
import ./main { play }
import ./people
import ./quotations { Proposal }
import ./statements { Filter }

test "a withdrawal lists just the uses that may be up, until they're taken down" with scenarios {
  play(() => {
    (ann, mia, id) = ann_and_mia()
    (passed, approved) = (quote(mia, id, "It's slow."), quote(mia, id, "Wow."))
    approve(ann, approved)
    _ = quote(mia, id, "Never answered.")
    ann.send(Server.answers.decline(quote(mia, id, "Declined.")))
    mia.send(Server.takedowns.mark_taken_down(quote(mia, id, "It's slow.", :email)))
    _ = quote(mia, give_sample(ann), "It's slow.")
    expect to_take_down(mia).is_empty()

    ann.send(Server.statements.withdraw(id))
    expect to_take_down(mia) == [copy approved, copy passed]
    invited("max", :marketer).send(Server.takedowns.mark_taken_down(approved))
    expect to_take_down(mia) == [passed]
  })
}

test "a marketer can't keep a quotation up by locking the customer out" with scenarios {
  play(() => {
    (_, mia, id) = ann_and_mia()
    use = quote(mia, id, "It's slow.")
    _ = quote(mia, give_sample(invited("bo")), "It's slow.")
    for is_disabled in [true, false] {
      mia.send(Server.people.set_disabled(id_of(mia, "ann"), is_disabled))
      expect to_take_down(mia) == [copy use]
    }

    expect mia.send(Server.history.of_statement(id))[0].happening is :account_disabled
  })
}

test "a statement can't slip in while its customer is being disabled" with scenarios {
  set_time_limit(5m)
  play(() => {
    (ann, mia, _) = ann_and_mia()
    (ann_id, sample) = (id_of(mia, "ann"), sample_permission())
    replies = simulate(only: [], () => tasks.map_index(3, i => match i {
      1 => mia.post_call(Server.people.set_disabled(ann_id, true))
      else => ann.post_call(Server.statements.give("Ann {i}", sample.sentences, sample.terms))
    }))

    expect replies[1].status() == 200
    expect replies.all(reply => reply.status() is 200 | 401)
    library = mia.send(Server.statements.library(Filter { with_ended: true }, "")).statements
    expect library.size == replies.count(reply => reply.status() == 200)
    expect library.all(it => it.permission.is_withdrawn)
  })
}

test "a permission ends at midnight UTC, even while the server is down" with scenarios {
  play(() => {
    (ann, mia, id) = ann_and_mia()
    use = quote(mia, id, "It's slow.")
    set_terms(ann, id, terms => { terms.last_day = march(1) })
    wait(14h + 55m)
    expect to_take_down(mia).is_empty()
    kill()
    wait(5m)
    start([])
    expect standing_of(mia, use) == :must_come_down(:ended(march(1)))
  })
}

test "a use is closed once, by the staff, and in the way that suits it" with scenarios {
  play(() => {
    (ann, mia, id) = ann_and_mia()
    (passed, asked) = (quote(mia, id, "It's slow."), quote(mia, id, "Wow."))
    expect mia.send(Server.takedowns.mark_taken_down(asked)) fails e
      and e.message.contains("never cleared")
    expect mia.send(Server.takedowns.cancel_request(passed)) fails e
      and e.message.contains("decided")
    for closing in [
      Server.takedowns.mark_taken_down(passed),
      Server.takedowns.cancel_request(asked),
    ] {
      expect ann.send(closing) fails e and e.kind is :forbidden
      mia.send(closing)
      expect mia.send(closing) fails e and e.message.contains("already")
    }

    expect approve(ann, asked) fails e and e.message == "This request has been canceled."
    expect ann.send(Server.quotations.list()).map(it => it.standing) == [:canceled, :taken_down]
  })
}

test "nothing stays cleared by racing a withdrawal" with scenarios {
  set_time_limit(5m)
  play(() => {
    (ann, mia, id) = ann_and_mia()
    (asked, seen) = (quote(mia, id, "Wow."), Seen.of(sample_permission().terms))
    proposal = Proposal { wording: "It's slow.", channel: :email, place: "Newsletter" }
    replies = simulate(only: [], () => tasks.map_index(3, i => match i {
      0 => mia.post_call(Server.quotations.submit(id, seen, proposal))
      1 => ann.post_call(Server.answers.approve(asked, seen))
      else => ann.post_call(Server.statements.withdraw(id))
    }))

    expect to_take_down(mia).size == replies[..2].count(reply => reply.status() == 200)
    expect not mia.send(Server.quotations.list()).any(it => it.standing is :cleared(_) | :waiting)
  })
}

test "a withdrawal that was confirmed survives a crash or a failing disk" with scenarios {
  set_time_limit(5m)
  play(() => {
    (ann, mia, id) = ann_and_mia()
    use = quote(mia, id, "It's slow.")
    reply = simulate(() => ann.post_call(Server.statements.withdraw(id)))
    if reply.end is not :status(200) { ann.send(Server.statements.withdraw(id)) }
    expect to_take_down(mia) == [use]
  })
}
