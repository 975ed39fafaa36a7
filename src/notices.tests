import server/scenarios { checkpoint, set_peer, wait }
import ../share/permission { march }
import ./answers
import ./helpers {
  accept_for, ann_and_mia, ann_and_mia_all_march, approve, give_sample, id_of, mailed, quote,
  set_terms, signed_in, to_the_team, warnings,
}
import ./main { play }
import ./people
import ./renewal_answers
import ./renewals
import ./roles { Role }
import ./statements
import ./takedowns

test "a customer is told of a request, and the marketer of the answer" with scenarios {
  play(() => {
    (ann, mia, id) = ann_and_mia()
    expect mailed(() => { _ = quote(mia, id, "It's slow.") }).is_empty()
    var use = ""
    told = mailed(() => { use = quote(mia, id, "Wow.") })
    expect told == ["ann /uses/{use}"]
    is_approved = each(true, false)
    expect mailed(() => if is_approved {
      approve(ann, use)
    } else {
      ann.send(Server.answers.decline(use))
    }) == ["mia /uses/{use}"]
  })
}

test "the team is told whenever a customer's change brings a use down" with scenarios {
  play(() => {
    (ann, mia, id) = ann_and_mia()
    _ = (quote(mia, id, "It's slow."), quote(mia, id, "It's slow.", :email))
    approved = quote(mia, id, "Wow.")
    approve(ann, approved)
    expect mailed(() => ann.send(Server.answers.revoke(approved))) == to_the_team
    expect mailed(() => set_terms(ann, id, terms => terms.channels.push(:ads))).is_empty()
    expect mailed(() => set_terms(ann, id, terms => { terms.channels = [:email] })) == to_the_team
    expect mailed(() => ann.send(Server.statements.withdraw(id))) == to_the_team
  })
}

test "the team is told of a no only if it brings down a use that was cleared" with scenarios {
  play(() => {
    (ann, mia, id) = ann_and_mia()
    approve(ann, quote(mia, id, "Wow."))
    set_terms(ann, id, terms => { terms.channels = [:email] })
    asked = quote(signed_in("admin"), id, "Wow.")
    is_cleared = each(true, false)
    if is_cleared { set_terms(ann, id, terms => terms.channels.push(:website)) }
    wait(1m)
    since = checkpoint()
    ann.send(Server.answers.decline(asked))
    wait(1m)
    expect since.outgoing_calls("MAIL mia@example.com").size == if is_cleared { 1 } else { 0 }
  })
}

test "the team is told once when a disabled account has several statements in use" with scenarios {
  play(() => {
    (ann, mia, first) = ann_and_mia()
    for id in [first, give_sample(ann)] { _ = quote(mia, id, "It's slow.") }
    _ = give_sample(ann)
    expect mailed(() => mia.send(Server.people.set_disabled(id_of(mia, "ann"), true)))
      == to_the_team
  })
}

test "the team is reminded each day from when a permission ends until its uses are down"
    with scenarios {
  play(() => {
    (ann, mia, id) = ann_and_mia()
    use = quote(mia, id, "It's slow.")
    set_terms(ann, id, terms => { terms.last_day = march(2) })
    expect mailed(() => wait(24h)).is_empty()
    for _ in 0..2 { expect mailed(() => wait(24h)) == to_the_team }
    mia.send(Server.takedowns.mark_taken_down(use))
    expect mailed(() => wait(24h)).is_empty()
  })
}

test "a former marketer gets neither an answer nor takedown mail that was held up" with scenarios {
  play(() => {
    ((ann, mia, id), admin) = (ann_and_mia_all_march(), signed_in("admin"))
    _ = quote(mia, id, "I love it.")
    asked = quote(mia, id, "Wow.")
    wait(1m)
    set_peer("smtp", :down)
    set_terms(ann, id, terms => terms.channels.retain(it => it != :website))
    wait(10m)
    admin.send(Server.people.set_role(id_of(admin, "mia"), :customer))
    expect mailed(() => {
      set_peer("smtp", :ok)
      wait(30m)
    }) == ["admin /takedowns"]

    expect mailed(() => approve(ann, asked)).is_empty()
  })
}

// Each thing that makes the server mail Mia.
type Event = approval | decline | withdrawal | reminder | warning | renewal | renewal_decline

test "the team's mail goes just to those who are on the staff when it's sent" with scenarios {
  set_time_limit(2m)
  (event, role, is_held_up) = (each(Event.all), each(Role.customer, Role.admin), each(true, false))
  play(() => {
    ((ann, mia, id), admin) = (ann_and_mia_all_march(), signed_in("admin"))
    _ = quote(mia, id, "I love it.")
    asked = quote(mia, id, "Wow.")
    set_terms(ann, id, terms => {
      terms.last_day = march(if event is :reminder { 1 } else { 9 })
    })

    renewing = mia.send(Server.renewals.ask(id, march(20), ""))
    wait(if event is :reminder | :warning { 14h + 50m } else { 1m })

    setting_role = Server.people.set_role(id_of(admin, "mia"), role)
    told = mailed(() => {
      if is_held_up { set_peer("smtp", :down) } else { admin.send(setting_role) }
      match event {
        :approval => approve(ann, asked)
        :decline => ann.send(Server.answers.decline(asked))
        :withdrawal => ann.send(Server.statements.withdraw(id))
        :reminder | :warning => {}  // Midnight is ten minutes away.
        :renewal => accept_for(ann, renewing, march(20), [])
        :renewal_decline => ann.send(Server.renewal_answers.decline(renewing))
      }

      wait(15m)
      if is_held_up {
        admin.send(setting_role)
        set_peer("smtp", :ok)
        wait(30m)
      }
    })

    to_staff: List<Text> = match event {
      :approval | :decline => ["mia /uses/{asked}"]
      :withdrawal | :reminder => to_the_team
      :warning => warnings
      :renewal | :renewal_decline => ["mia /renewals/{renewing}"]
    }

    expect told == to_staff.filter(it => role is :admin or not it.starts_with("mia"))
  })
}

test "a customer who joins the staff is still asked about her own words" with scenarios {
  play(() => {
    ((_, mia, id), admin) = (ann_and_mia(), signed_in("admin"))
    admin.send(Server.people.set_role(id_of(admin, "ann"), :marketer))
    var use = ""
    told = mailed(() => { use = quote(mia, id, "Wow.") })
    expect told == ["ann /uses/{use}"]
  })
}
