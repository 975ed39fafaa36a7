import calls { Seen }
import tasks
import server/scenarios { kill, move_clock, start, wait }
import ../share/permission { Channel, march, sample_permission }
import ../share/standing { Standing }
import ./answers
import ./helpers {
  ann_and_mia, approve, give_sample, mailed, quote, reworded, run_out, set_terms, standing_of,
  standings, to_take_down, to_the_team,
}
import ./main { play }
import ./quotations { Proposal }
import ./statements
import ./takedowns

test "a use that the customer has allowed again no longer has to come down" with scenarios {
  play(() => {
    (ann, mia, id) = ann_and_mia()
    first = run_out(ann, mia, id)
    second = quote(mia, id, reworded)
    expect to_take_down(mia) == [first]

    approve(ann, second)
    expect standing_of(mia, first) == :replaced(second)
    expect standing_of(mia, second) == :cleared(march(31))
    expect to_take_down(mia).is_empty()
    expect mailed(() => wait(24h)).is_empty()
  })
}

test "a request that isn't approved replaces nothing" with scenarios {
  play(() => {
    (ann, mia, id) = ann_and_mia()
    first = run_out(ann, mia, id)
    second = quote(mia, id, reworded)
    outcome = each(Standing.declined, Standing.canceled, Standing.lapsed)
    match outcome {
      :declined => ann.send(Server.answers.decline(second))
      :canceled => mia.send(Server.takedowns.cancel_request(second))
      else => set_terms(ann, id, terms => { terms.last_day = march(11) })
    }

    for _ in 0..2 { expect mailed(() => wait(24h)) == to_the_team }
    expect standing_of(mia, second) == outcome
    expect to_take_down(mia) == [first]
  })
}

test "a quotation stays replaced once the later one has come down" with scenarios {
  play(() => {
    (ann, mia, id) = ann_and_mia()
    first = run_out(ann, mia, id)
    second = quote(mia, id, reworded)
    approve(ann, second)
    ann.send(Server.statements.withdraw(id))
    expect to_take_down(mia) == [second]

    mia.send(Server.takedowns.mark_taken_down(second))
    expect to_take_down(mia).is_empty()
    expect standing_of(mia, first) == :replaced(second)
  })
}

test "a replaced quotation isn't cleared by terms that would pass it again" with scenarios {
  play(() => {
    (ann, mia, id) = ann_and_mia()
    first = quote(mia, id, "It's slow.")
    set_terms(ann, id, terms => { terms.channels = [:email] })
    second = quote(mia, id, "It's slow.", place: "home page")
    approve(ann, second)
    expect standing_of(mia, first) == :replaced(second)

    set_terms(ann, id, terms => terms.channels.push(:website))
    expect quote(mia, id, "It's slow.") fails e and e.message.contains("already been submitted")
    ann.send(Server.answers.revoke(second))
    expect standings(mia, id) == [:replaced(second), :must_come_down(:revoked)]

    // Nothing is waiting or cleared, so this isn't refused as a repeat.
    third = quote(mia, id, "It's slow.")
    expect standings(mia, id) == [:replaced(second), :must_come_down(:revoked), :waiting]
    approve(ann, third)
    expect standings(mia, id) == [:replaced(second), :replaced(third), :cleared(march(10))]
  })
}

test "a quotation whose approval was taken back is only replaced by a new yes" with scenarios {
  play(() => {
    (ann, mia, id) = ann_and_mia()
    first = quote(mia, id, "It's slow.", :print)
    approve(ann, first)
    ann.send(Server.answers.revoke(first))
    set_terms(ann, id, terms => terms.channels.push(:print))
    second = quote(mia, id, "It's slow.", :print)
    expect standings(ann, id) == [:must_come_down(:revoked), :waiting]
    approve(ann, second)
    expect standings(ann, id) == [:replaced(second), :cleared(march(10))]
    expect to_take_down(mia).is_empty()
  })
}

test "a quotation for another place or channel replaces nothing" with scenarios {
  play(() => {
    (ann, mia, id) = ann_and_mia()
    first = run_out(ann, mia, id)
    (channel, place) = each((Channel.website, "Pricing page"), (Channel.email, "Home page"))
    second = quote(mia, id, reworded, channel, place)
    approve(ann, second)
    expect standing_of(mia, second) == :cleared(march(31))
    expect to_take_down(mia) == [first]
  })
}

test "a quotation of another statement replaces nothing" with scenarios {
  play(() => {
    (ann, mia, id) = ann_and_mia()
    first = quote(mia, id, "It's slow.")
    ann.send(Server.statements.withdraw(id))
    expect standing_of(mia, quote(mia, give_sample(ann), "It's slow.")) == :cleared(march(10))
    expect to_take_down(mia) == [first]
  })
}

test "a quotation that's marked as taken down isn't replaced" with scenarios {
  play(() => {
    (_, mia, id) = ann_and_mia()
    mia.send(Server.takedowns.mark_taken_down(quote(mia, id, "It's slow.")))
    _ = quote(mia, id, "It's slow.")
    expect standings(mia, id) == [:taken_down, :cleared(march(10))]
  })
}

test "an approval that races the earlier quotation's end leaves the use cleared" with scenarios {
  set_time_limit(5m)
  play(() => {
    (ann, mia, id) = ann_and_mia()
    first = quote(mia, id, reworded)
    approve(ann, first)
    set_terms(ann, id, terms => { terms.channels = [:email] })
    second = quote(mia, id, reworded)
    seen = Seen.of(ann.send(Server.statements.one(id)).permission.terms)
    replies = simulate(only: [], () => tasks.map_index(3, i => match i {
      0 => ann.post_call(Server.answers.approve(second, seen))
      1 => mia.post_call(Server.takedowns.mark_taken_down(first))
      else => ann.post_call(Server.answers.revoke(first))
    }))

    was_taken_down = replies[1].status() == 200
    earlier: Standing = if was_taken_down { :taken_down } else { :replaced(second) }
    expect standings(mia, id) == [earlier, :cleared(march(10))]
  })
}

test "a replaced quotation can't be taken back or taken down" with scenarios {
  play(() => {
    (ann, mia, id) = ann_and_mia()
    first = run_out(ann, mia, id)
    approve(ann, quote(mia, id, reworded))
    expect ann.send(Server.answers.revoke(first)) fails e and e.message.contains("replaced")
    expect mia.send(Server.takedowns.mark_taken_down(first)) fails e
      and e.message.contains("replaced")
  })
}

test "the later quotation replaces the earlier even if the clock was set back between them"
    with scenarios {
  play(() => {
    (ann, mia, id) = ann_and_mia()
    wait(5h)
    first = quote(mia, id, reworded)
    approve(ann, first)
    ann.send(Server.answers.revoke(first))
    kill()
    move_clock(-4h)
    start([])

    second = quote(mia, id, reworded)
    expect mia.send(Server.quotations.one(second)).submitted_at
      < mia.send(Server.quotations.one(first)).submitted_at
    approve(ann, second)
    expect standings(mia, id) == [:replaced(second), :cleared(march(10))]
  })
}

test "a use that's submitted three times at once is saved once" with scenarios {
  set_time_limit(5m)
  play(() => {
    (_, mia, id) = ann_and_mia()
    proposal = Proposal { wording: reworded, channel: :website, place: "Home page" }
    submitting = Server.quotations.submit(id, Seen.of(sample_permission().terms), proposal)
    replies = simulate(only: [], () => tasks.map_index(3, _ => mia.post_call(submitting)))
    expect replies.map(reply => reply.status()).sorted() == [200, 400, 400]
    expect standings(mia, id) == [:waiting]
  })
}
