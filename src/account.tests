import test_tabs { css, open_tab }
import server/scenarios { anonymous, checkpoint, wait }
import ./helpers { invited, sign_in_by_form, signed_in }
import ./main { play }
import ./people
import ./reset

test "signing in takes the right password, which its owner can change" with scenarios, test_tabs {
  play(() => {
    (_, tab) = (invited("ann"), open_tab("/"))
    sign_in_by_form(tab, "ann", "a-wrong-one")
    expect tab.is_visible("Those details don't match an account.")
    sign_in_by_form(tab, "ann", "a-password")
    tab.visit("/account")
    tab.type("Current password", "a-password")
    tab.type("New password", "another-password")
    tab.click("Change password")
    expect tab.is_visible("Your password has been changed.")
  })
}

test "a stranger can't create an account" with scenarios, test_tabs {
  play(() => {
    (since, code) = (checkpoint(), each(none, some(""), some("123456")))
    joining = Server.account.join("mal", "mal@example.com", "a-password", code)
    expect anonymous().send(joining) fails e
      and (e.kind, e.message) == (:forbidden, "You need an invitation to join.")
    expect anonymous().send(Server.account.sign_in("mal@example.com", "a-password")) fails _
    anonymous().send(Server.reset.send_link("mal@example.com"))
    wait(1m)
    expect since.outgoing_calls("MAIL").is_empty()
    expect signed_in("admin").send(Server.people.list()).size == 1

    tab = open_tab("/")
    expect tab.texts(css("button")) == ["Sign in"]
    expect tab.has_text(css("main"), "Joining is by invitation only.")
  })
}
