import test_tabs { BrowserTab, css }
import server/scenarios { wait }
import ../share/permission { march }
import ./helpers {
  ann_and_mia, ann_and_mia_all_march, approve, give_sample, id_of, quote, quoted_once, set_terms,
  signed_in,
}
import ./main { play }
import ./people
import ./statements
import ./takedowns

fn actions(tab: BrowserTab) -> List<Text> { tab.texts(css("main button, main .button")) }

test "a customer sees where they're quoted, and withdraws" with scenarios, test_tabs {
  play(() => {
    (ann, mia, id) = ann_and_mia()
    _ = quote(mia, id, "It's slow.")
    approve(ann, quote(mia, id, "Wow.", :ads, "Banner"))
    _ = quote(mia, id, "Gosh.", :print, "Flyer")
    _ = quote(mia, give_sample(ann, "A. N."), "It's slow.", :email, "Newsletter")

    tab = ann.open_tab("/")
    expect tab.texts(css(".use-row a")) == ["Newsletter", "Banner", "Home page"]
    tab.visit("/statements/{id}")
    expect tab.texts(css(".use-row .words")) == ["“Gosh.”", "“Wow.”", "“It's slow.”"]
    expect tab.texts(css(".standing")) == ["Waiting", "Cleared", "Cleared"]
    expect not tab.is_visible("Quote this")

    tab.click("Withdraw permission")
    expect tab.has_text(css("dialog"), "2 uses will have to come down.")
    tab.click("Withdraw")
    expect tab.texts(css(".standing")) == ["Lapsed", "Must come down", "Must come down"]
    expect not tab.is_visible("Withdraw permission")
    expect tab.texts(css(".history p")) == [
      "ann withdrew permission",
      "mia asked about “Flyer”",
      "ann approved “Banner”",
      "mia asked about “Banner”",
      "mia recorded a use in “Home page”",
      "ann gave this statement",
    ]

    tab.click("Banner")
    expect tab.texts(css(".history p")) == ["ann approved “Banner”", "mia asked about “Banner”"]
    tab.click("Your words")
    expect tab.texts(css(".standing")) == ["Cleared", "Must come down", "Must come down"]
  })
}

test "a marketer can quote a statement, but not change it" with scenarios, test_tabs {
  play(() => {
    (_, mia, id) = ann_and_mia()
    tab = mia.open_tab("/statements/{id}")
    expect actions(tab) == ["Ask to renew", "Quote this"]
    expect tab.is_visible("This hasn't been quoted.") and tab.is_visible("Given by ann@example.com")
  })
}

test "a customer sees what new terms will bring down before they save them"
    with scenarios, test_tabs {
  play(() => {
    (ann, mia, id) = ann_and_mia()
    _ = quote(mia, id, "It's slow.")
    _ = quote(mia, id, "It's slow. Buy it.", :website, "Shop")
    _ = quote(mia, id, "It's slow. Buy it.", :email, "Newsletter")
    mia.send(Server.takedowns.mark_taken_down(quote(mia, id, "It's slow.", :email, "Old mail")))

    tab = ann.open_tab("/")
    for step in ["Manage", "Change terms", "Email"] { tab.click(step) }
    expect tab.is_visible("Your words will have to come down from “Newsletter”.")
    tab.click("Buy it.")
    expect tab.is_visible("Your words will have to come down from “Newsletter” and “Home page”.")
    tab.click("Save terms")
    expect tab.texts(css(".why")) == [
      "It's no longer in use.",
      "Email is no longer an agreed channel.",
      "It fits the terms, and can be used through Mar 10, 2027.",
      "It lacks a sentence that now must stay in.",
    ]
    expect tab.texts(css(".history .terms")) == [
      "Website, through Mar 10, 2027. Sentences 2 and 3 must stay.",
      "Website and Email, through Mar 10, 2027. Sentence 2 must stay.",
    ]
  })
}

test "a customer is warned that removing a channel will stop what began as an exception"
    with scenarios, test_tabs {
  play(() => {
    (ann, mia, id) = ann_and_mia()
    set_terms(ann, id, terms => terms.channels.push(:print))
    set_terms(ann, id, terms => { terms.channels = [:website] })
    approve(ann, quote(mia, id, "It's slow.", :print, "Flyer"))
    approve(ann, quote(mia, id, "It's slow.", :email, "Newsletter"))
    set_terms(ann, id, terms => terms.channels.push(:print))

    tab = ann.open_tab("/statements/{id}/terms")
    tab.click("Print")
    expect tab.is_visible("Your words will have to come down from “Flyer”.")

    // The newsletter was approved after Email was removed, so it's still an exception.
    tab.click("Buy it.")
    expect tab.is_visible("Your words will have to come down from “Newsletter” and “Flyer”.")
  })
}

test "a customer who has changed their terms too often today is told so" with scenarios, test_tabs {
  play(() => {
    (ann, _, id) = ann_and_mia()
    for day in 11..=30 {
      set_terms(ann, id, terms => { terms.last_day = march(day) })
    }

    tab = ann.open_tab("/statements/{id}/terms")
    for step in ["Print", "Save terms"] { tab.click(step) }
    expect tab.has_text(css("main"), "You've changed these terms 20 times today.")
  })
}

test "an old form doesn't bring back a channel that was removed on another device"
    with scenarios, test_tabs {
  play(() => {
    (ann, _, id) = ann_and_mia()
    tab = ann.open_tab("/statements/{id}/terms")
    tab.type("Last day", "2027-03-20")
    tab.set_network(:late_request(2s))
    tab.click("Save terms")
    set_terms(ann, id, terms => { terms.channels = [:email] })
    wait(5s)
    expect ann.send(Server.statements.one(id)).permission.terms.channels == [:email]

    tab.set_network(:ok)
    tab.click("Save terms")
    expect tab.texts(css(".history .terms"))[0]
      == "Email, through Mar 20, 2027. Sentence 2 must stay."
  })
}

test "a customer renews a permission that has ended, for a day that hasn't passed"
    with scenarios, test_tabs {
  play(() => {
    (ann, _, id) = ann_and_mia_all_march()
    set_terms(ann, id, terms => { terms.last_day = march(1) })
    wait(24h)
    tab = ann.open_tab("/statements/{id}")
    expect actions(tab) == ["Withdraw permission", "Renew"]
    for step in ["Renew", "Print", "Save terms"] { tab.click(step) }
    expect tab.is_visible("That day has passed. Choose a later one.")

    for channel in ["Website", "Email", "Print"] { tab.click(channel) }
    tab.type("Last day", "2027-03-20")
    tab.click("Save terms")
    expect tab.texts(css(".history .terms"))[0] == "Only by asking, through Mar 20, 2027."
    expect actions(tab) == ["Withdraw permission", "Change terms"]
  })
}

test "a statement stays withdrawn once its customer's account is enabled again"
    with scenarios, test_tabs {
  play(() => {
    it = quoted_once()
    for is_disabled in [true, false] {
      it.mia.send(Server.people.set_disabled(id_of(it.mia, "ann"), is_disabled))
    }

    tab = signed_in("ann").open_tab("/statements/{it.statement_id}")
    expect tab.texts(css(".statement .status")) == ["Withdrawn"] and actions(tab).is_empty()
    expect tab.texts(css(".history p"))[0] == "mia disabled the account, which withdrew permission"
    expect tab.texts(css(".standing")) == ["Must come down"]
    expect tab.texts(css(".why")) == ["The permission was withdrawn."]
  })
}
