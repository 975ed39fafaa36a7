import test_tabs { css, open_tab }
import server/scenarios { anonymous, checkpoint }
import ./account
import ./helpers {
  ann_and_mia_all_march, give_sample, id_of, invited, mailed_code, sign_in_by_form, signed_in,
}
import ./main { play }
import ./people
import ./reset
import ./statements

test "an admin invites a marketer, demotes them, and disables them" with scenarios, test_tabs {
  play(() => {
    (office, since) = (signed_in("admin").open_tab("/account"), checkpoint())
    office.click("People")
    office.type("Their name", "ann")
    office.type("Their email", "ann@example.com")
    office.type("Their role", "marketer")
    office.click("Invite")
    anonymous().send(Server.reset.set_password(mailed_code("ann", since), "a-password"))

    ann = signed_in("ann")
    expect ann.send(Server.people.list()).size == 2
    office.click("Make ann@example.com customer")
    expect ann.send(Server.people.list()) fails e and e.kind is :forbidden
    office.click("Disable ann@example.com")
    office.click("Disable")
    expect ann.send(Server.people.list()) fails e and e.kind is :signed_out
  })
}

test "a marketer invites a customer, who sets a password and gives a statement"
    with scenarios, test_tabs {
  play(() => {
    mia = invited("mia", :marketer)
    (office, since) = (mia.open_tab("/people"), checkpoint())
    office.type("Their name", "Bo")
    office.type("Their email", "bo@example.com")
    office.click("Invite")

    tab = open_tab("/reset#{mailed_code("bo", since)}")
    tab.type("Password", "a-password")
    for step in ["Set password", "Sign in with it"] { tab.click(step) }
    sign_in_by_form(tab, "bo", "a-password")
    expect tab.is_visible("Give a statement")
    expect mia.send(Server.statements.one(give_sample(signed_in("bo")))).customer == "Bo"
  })
}

test "staff can't give a role, or change their equals or an admin" with scenarios {
  play(() => {
    (ann, _) = (invited("ann", :marketer), invited("bo", :marketer))
    inviting = Server.people.invite("cy", "cy@example.com", :marketer)
    expect ann.send(inviting) fails e and e.kind is :forbidden
    for person in ann.send(Server.people.list()) {
      expect ann.send(Server.people.set_disabled(person.id, true)) fails e and e.kind is :forbidden
    }
  })
}

test "an admin can disable another, even the first, but not themselves" with scenarios {
  play(() => {
    (ann, first) = (invited("ann", :admin), signed_in("admin"))
    ann_id = id_of(ann, "ann")
    ann.send(Server.people.set_disabled(id_of(ann, "admin"), true))
    expect first.send(Server.people.list()) fails e and e.kind is :signed_out
    expect ann.send(Server.people.set_disabled(ann_id, true)) fails e and e.kind is :forbidden
  })
}

test "a marketer can't take over or delete a customer's account" with scenarios {
  play(() => {
    (mia, ann) = (invited("mia", :marketer), invited("ann"))
    expect mia.send(Server.people.invite("Mal", "ann@example.com", :customer)) fails _
    expect mia.send(Server.people.withdraw(id_of(mia, "ann"))) fails _
    expect ann.send(Server.account.my_name()) == "ann"
  })
}

test "an invitation can be deleted until it's answered, and then sent again"
    with scenarios, test_tabs {
  play(() => {
    ((_, mia, _), since) = (ann_and_mia_all_march(), checkpoint())
    mia.send(Server.people.invite("Bo", "bo@example.com", :customer))
    bos = open_tab("/reset#{mailed_code("bo", since)}")
    office = mia.open_tab("/people")
    expect office.count(css("button", text: "Delete")) == 1
    office.click("Delete bo@example.com")
    expect not office.has_text(css("main"), "bo@example.com")
    bos.type("Password", "a-password")
    bos.click("Set password")
    expect bos.is_visible("This link has been used or has expired.")

    again = checkpoint()
    mia.send(Server.people.invite("Bo", "bo@example.com", :customer))
    bos.visit("/reset#{mailed_code("bo", again)}")
    bos.type("Password", "a-password")
    for step in ["Set password", "Sign in with it"] { bos.click(step) }
    sign_in_by_form(bos, "bo", "a-password")
    expect bos.is_visible("Give a statement")

    office.reload()
    expect office.has_text(css("main"), "bo@example.com")
    expect office.count(css("button", text: "Delete")) == 0
  })
}
