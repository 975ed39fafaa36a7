import server/scenarios { kill, start, wait }
import ../share/permission { march, sample_permission }
import ./helpers { ann_and_mia, invited, quote, set_terms, signed_in, standing_of }
import ./main { play }
import ./statements

test "whole sentences pass on an allowed channel, and anything else waits" with scenarios {
  play(() => {
    (_, mia, id) = ann_and_mia()
    expect standing_of(mia, quote(mia, id, " I love it.\n\nIt's  slow.")) == :cleared(march(10))
    expect standing_of(mia, quote(mia, id, "I love it. Buy it.")) == :waiting
    expect standing_of(mia, quote(mia, id, "It's slow. I love it.")) == :waiting
    expect standing_of(mia, quote(mia, id, "It's slow.", :print)) == :waiting
  })
}

test "two statements don't lend each other sentences, channels or days" with scenarios {
  play(() => {
    (ann, mia, first) = ann_and_mia()
    terms = Terms { required: [], channels: [:website, :print], last_day: march(20) }
    second = ann.send(Server.statements.give("Ann", ["It's slow.", "It's cheap."], terms))
    expect standing_of(mia, quote(mia, each(first, second), "I love it. It's slow. It's cheap."))
      == :waiting
    expect standing_of(mia, quote(mia, first, "It's slow.", :print)) == :waiting
    expect standing_of(mia, quote(mia, second, "It's slow.", :email)) == :waiting
    expect standing_of(mia, quote(mia, first, "It's slow.")) == :cleared(march(10))
  })
}

test "only the staff can submit, and only they and the customer can look" with scenarios {
  play(() => {
    ((ann, mia, id), bo) = (ann_and_mia(), invited("bo"))
    expect quote(ann, id, "It's slow.") fails e and e.kind is :forbidden
    use = quote(mia, id, "It's slow.")
    for viewer in [ann, mia, signed_in("admin")] {
      expect viewer.send(Server.quotations.list()).map(it => it.id) == [use]
    }

    expect bo.send(Server.quotations.list()).is_empty()
    expect bo.send(Server.quotations.one(use)) fails e and e.kind is :not_found
    expect bo.send(Server.quotations.of_statement(id)) fails e and e.kind is :not_found
  })
}

test "a marketer is told what's wrong with a submission" with scenarios {
  play(() => {
    (ann, mia, id) = ann_and_mia()
    _ = quote(mia, id, "It's slow.")
    expect quote(mia, id, "It's slow.", place: "home  page") fails e
      and e.message.contains("already")

    set_terms(ann, id, terms => { terms.last_day = march(1) })
    proposal = Proposal { wording: "It's slow.", channel: :email, place: "Newsletter" }
    from_old_screen = Server.quotations.submit(id, Seen.of(sample_permission().terms), proposal)
    expect mia.send(from_old_screen) fails e and e.message.contains("changed their terms")

    wait(24h)
    expect quote(mia, id, "Buy it.") fails e and e.message.contains("has ended")
    ann.send(Server.statements.withdraw(id))
    expect quote(mia, id, "Buy it.") fails e and e.message.contains("withdrawn")
  })
}

test "a quotation is saved once, even if it's sent again after a restart" with scenarios {
  play(() => {
    (_, mia, id) = ann_and_mia()
    proposal = Proposal { wording: "It's slow.", channel: :email, place: "Newsletter" }
    submitting = Server.quotations.submit(id, Seen.of(sample_permission().terms), proposal)
    same_call = mia.with_header("idempotency-key", "first-quotation")
    use = same_call.send(submitting)
    kill()
    start([])
    expect same_call.send(submitting) == use
    expect mia.send(Server.quotations.list()).map(it => it.standing) == [:cleared(march(10))]
  })
}
