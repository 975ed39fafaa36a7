import server/scenarios { anonymous, wait }
import ../share/permission { march, sample_permission }
import ./helpers { give_sample, invited, set_terms, signed_in }
import ./main { play }

test "a statement is seen by its customer and the staff, and by nobody else" with scenarios {
  play(() => {
    (ann, bo) = (invited("ann"), invited("bo"))
    id = give_sample(ann)
    expect ann.send(Server.statements.mine())[0].permission == sample_permission()
    listing = Server.statements.library(Filter {}, "")
    expect signed_in("admin").send(listing).statements[0].email == "ann@example.com"
    expect bo.send(Server.statements.mine()).is_empty()
    expect bo.send(Server.statements.one(id)) fails e and e.kind is :not_found
    expect bo.send(listing) fails e and e.kind is :forbidden
    expect anonymous().send(Server.statements.mine()) fails e and e.kind is :signed_out
  })
}

test "a statement is tidied, and one that makes no sense is refused" with scenarios {
  play(() => {
    ann = invited("ann")
    terms = Terms { required: [1, 0, 1], channels: [:ads, :email, :ads], last_day: march(1) }
    id = ann.send(Server.statements.give("Ann", [" It\nworks. ", "Yes."], terms))
    expect ann.send(Server.statements.one(id)).permission == Permission {
      sentences: ["It works.", "Yes."],
      terms: Terms { required: [0, 1], channels: [:email, :ads], last_day: march(1) },
    }

    expect ann.send(Server.statements.give("Ann", [], terms)) fails e
      and e.message.contains("Write a statement")
    expect ann.send(Server.statements.give("Ann", ["Yes.", " "], terms)) fails e
      and e.message.contains("blank")
    expect ann.send(Server.statements.give("Ann", ["Yes.", "a".repeat(1_996)], terms)) fails e
      and e.message.contains("2,000")
    expect ann.send(Server.statements.give("Ann", ["Yes."], terms)) fails e
      and e.message.contains("isn't part of")
    wait(24h)
    expect ann.send(Server.statements.give("Ann", ["Yes.", "No."], terms)) fails e
      and e.message.contains("has passed")
  })
}

test "not even an admin can give, change or withdraw a customer's statement" with scenarios {
  play(() => {
    (id, admin) = (give_sample(invited("ann")), signed_in("admin"))
    expect not admin.send(Server.statements.one(id)).may_change
    expect give_sample(admin) fails e and e.kind is :forbidden
    expect set_terms(admin, id, terms => terms.channels.push(:ads)) fails e and e.kind is :forbidden
    expect admin.send(Server.statements.withdraw(id)) fails e and e.kind is :forbidden
  })
}

test "a permission that has ended can be renewed, but not one that's withdrawn" with scenarios {
  play(() => {
    ann = invited("ann")
    id = give_sample(ann)
    set_terms(ann, id, terms => { terms.last_day = march(1) })
    wait(48h)
    expect not ann.send(Server.statements.one(id)).is_in_force
    expect set_terms(ann, id, terms => { terms.last_day = march(2) }) fails e
      and e.message.contains("has passed")
    set_terms(ann, id, terms => { terms.last_day = march(3) })
    expect ann.send(Server.statements.one(id)).is_in_force

    ann.send(Server.statements.withdraw(id))
    expect not ann.send(Server.statements.one(id)).is_in_force
    expect set_terms(ann, id, terms => { terms.last_day = march(9) }) fails e
      and e.message.contains("withdrawn")
  })
}

test "one customer can't fill the server with statements" with scenarios {
  set_time_limit(2m)
  play(() => {
    (ann, bo) = (invited("ann"), invited("bo"))
    for _ in 0..100 { ann.send(Server.statements.withdraw(give_sample(ann))) }
    expect give_sample(ann) fails e and e.message.contains("100 statements")
    _ = give_sample(bo)
  })
}

test "one customer can't fill the server by changing their terms, but can always withdraw"
    with scenarios {
  play(() => {
    ann = invited("ann")
    (id, other) = (give_sample(ann), give_sample(ann))
    for day in 11..=30 {
      set_terms(ann, id, terms => { terms.last_day = march(day) })
    }

    expect set_terms(ann, id, terms => terms.channels.clear()) fails e
      and e.message.contains("20 times")
    set_terms(ann, other, terms => terms.channels.clear())

    if each(true, false) {
      ann.send(Server.statements.withdraw(id))
    } else {
      wait(15h)
      set_terms(ann, id, terms => terms.channels.clear())
    }
  })
}

test "a huge request is refused unread, but the largest real one isn't" with scenarios {
  set_time_limit(2m)
  play(() => {
    ann = invited("ann")
    terms = Terms { required: List.filled_by(1_000, i => i), channels: [], last_day: march(10) }
    sentences = List.filled(1_000, Text("😀"))
    id = ann.send(Server.statements.give("Ann", sentences, terms))
    set_terms(ann, id, it => { it.channels = copy Channel.all })

    padded = Terms { ..terms, required: List.filled(50_000, 0) }
    expect ann.post_call(Server.statements.give("Ann", sentences, padded)).status() == 413
  })
}
