import server/scenarios { TestClient, wait }
import ../share/permission { march, sample_permission }
import ./helpers {
  ann_and_mia, ann_and_mia_all_march, approve, approve_having_seen, invited, quote, set_terms,
  signed_in, standing_of, standings,
}
import ./main { play }
import ./quotations
import ./refusals
import ./statements
import ./takedowns

test "only the quoted customer can answer" with scenarios {
  play(() => {
    (ann, mia, id) = ann_and_mia()
    (asked, approved) = (quote(mia, id, "I love it!"), quote(mia, id, "Buy it!"))
    approve(ann, approved)
    others: List<(TestClient, calls.CallErrorKind)> = [
      (copy mia, :forbidden),
      (signed_in("admin"), :forbidden),
      (invited("bo"), :not_found),
    ]
    for (other, kind) in others {
      expect approve_having_seen(other, asked, sample_permission().terms) fails e and e.kind == kind
      expect other.send(Server.answers.decline(asked)) fails e and e.kind == kind
      expect other.send(Server.answers.revoke(approved)) fails e and e.kind == kind
    }

    expect mia.send(Server.quotations.list()).all(it => not it.may_answer and not it.may_revoke)
    expect standing_of(mia, asked) == :waiting
    expect standing_of(mia, approved) == :cleared(march(10))
  })
}

test "an approval covers one wording, on one channel, in one place" with scenarios {
  play(() => {
    (ann, mia, id) = ann_and_mia()
    approve(ann, quote(mia, id, "I love it!", :website))
    approve(ann, quote(mia, id, "It's slow.", :print))
    expect standing_of(mia, quote(mia, id, "I love it!", :email)) == :waiting
    expect standing_of(mia, quote(mia, id, "I love it!", :print)) == :waiting
    expect standing_of(mia, quote(mia, id, "I love it!", :website, "Pricing page")) == :waiting
    expect standing_of(mia, quote(mia, id, "I love it! It's slow.", :website)) == :waiting
    expect standing_of(mia, quote(mia, id, "It's slow. Buy it.", :print)) == :waiting
  })
}

test "an answer is given once, though an approval can be taken back" with scenarios {
  play(() => {
    (ann, mia, id) = ann_and_mia()
    (first, second) = (quote(mia, id, "I love it!"), quote(mia, id, "Buy it!"))
    ann.send(Server.answers.decline(first))
    expect standing_of(mia, first) == :declined
    expect ann.send(Server.answers.revoke(first)) fails e and e.message.contains("no approval")

    approve(ann, second)
    expect ann.send(Server.answers.decline(second)) fails e
      and e.message.contains("already answered")
    ann.send(Server.answers.revoke(second))
    expect standing_of(mia, second) == :must_come_down(:revoked)
    for use in [first, second] {
      expect approve(ann, use) fails e and e.message.contains("already answered")
    }

    expect approve(ann, quote(mia, id, "It's slow.")) fails e
      and e.message.contains("needs no answer")
  })
}

test "nothing is approved from an old screen, or once the permission has stopped" with scenarios {
  play(() => {
    (ann, mia, id) = ann_and_mia()
    (asked, seen) = (quote(mia, id, "I love it!"), sample_permission().terms)
    set_terms(ann, id, terms => { terms.last_day = march(1) })
    expect approve_having_seen(ann, asked, seen) fails e
      and e.message.contains("terms have changed")
    wait(24h)
    expect approve_having_seen(ann, asked, seen) fails e and e.message.contains("has ended")
    ann.send(Server.statements.withdraw(id))
    expect approve_having_seen(ann, asked, seen) fails e and e.message.contains("withdrawn")
    expect standing_of(mia, asked) == :lapsed
  })
}

test "a use that the customer has said no to isn't cleared by their earlier yes" with scenarios {
  play(() => {
    (ann, mia, id) = ann_and_mia()
    approved = quote(mia, id, "Wow.")
    approve(ann, approved)
    set_terms(ann, id, terms => { terms.channels = [:email] })
    asked = quote(mia, id, "Wow.")

    // She allows the website again, either before she answers or afterwards.
    is_allowed_first = each(true, false)
    if is_allowed_first { set_terms(ann, id, terms => terms.channels.push(:website)) }
    ann.send(Server.answers.decline(asked))
    if not is_allowed_first { set_terms(ann, id, terms => terms.channels.push(:website)) }

    expect standing_of(mia, asked) == :declined
    expect standing_of(mia, approved) == :must_come_down(:revoked)
  })
}

test "a lapsed request waits again once the permission is back, unless it was canceled"
    with scenarios {
  play(() => {
    (ann, mia, id) = ann_and_mia_all_march()
    (wow, gosh) = (quote(mia, id, "Wow."), quote(mia, id, "Gosh."))
    set_terms(ann, id, terms => { terms.last_day = march(1) })
    wait(24h)
    expect standings(mia, id) == [:lapsed, :lapsed]
    expect ann.send(Server.answers.decline(wow)) fails e
      and e.message == "The permission to quote this statement has ended."

    mia.send(Server.takedowns.cancel_request(gosh))
    set_terms(ann, id, terms => { terms.last_day = march(31) })
    expect standings(mia, id) == [:waiting, :canceled]
    expect mia.send(Server.refusals.of_statement(id)).size == 0
  })
}
