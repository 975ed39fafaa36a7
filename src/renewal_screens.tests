import test_tabs { BrowserTab, css }
import server/scenarios { wait }
import ../share/permission { date, march }
import ./answers
import ./helpers {
  accept_for, ann_and_mia_all_march, cleared_through, invited, quote, quoted_three_times, set_terms,
  standings,
}
import ./main { play }
import ./renewals
import ./statements
import ./takedowns

test "a marketer asks from a statement, is told why a day won't do, and cancels"
    with scenarios, test_tabs {
  play(() => {
    it = quoted_three_times()
    tab = it.mia.open_tab("/statements/{it.statement_id}")
    tab.click("Ask to renew")
    tab.type("Proposed last day", "2027-03-31")
    tab.type("Note to the customer (optional)", "It's our favorite.")
    tab.click("Send request")
    expect tab.is_visible("That day would extend neither the statement nor any approval.")
    tab.type("Proposed last day", "2027-06-30")
    tab.click("Send request")
    expect tab.is_visible("On Mar 1, 2027, mia asked for permission through Jun 30, 2027.")
    expect tab.is_visible("This is waiting for ann's answer, and changes nothing until then.")
    expect tab.is_visible("It's our favorite.") and tab.count(css("form")) == 0

    tab.click("All its uses")
    expect not tab.is_visible("Ask to renew")
    tab.click("See the request")
    tab.click("Cancel request")
    expect tab.is_visible("The request was canceled before there was an answer.")
    tab.click("All its uses")
    expect tab.texts(css(".history p"))[..2]
      == ["mia canceled the request for a renewal", "mia asked for a renewal through Jun 30, 2027"]
  })
}

test "a use that's ending soon or has ended offers a renewal, and then shows that it waits"
    with scenarios, test_tabs {
  set_time_limit(2m)
  play(() => {
    // The home page lasts for months and the banner waits, so only the approvals are running out.
    var it = quoted_three_times()
    it.move_last_day(date(6, 30))
    _ = quote(it.mia, it.statement_id, "Wow.", :ads, "Banner")
    has_ended = each(false, true)
    if has_ended { it.wait_days(35) }
    screens: List<(Text, Int)> = [
      ("/", 2),
      ("/statements/{it.statement_id}", 2),
      ("/uses", 2),
      ("/takedowns", if has_ended { 2 } else { 0 }),
      ("/uses/{it.at("Pricing page")}", 1),
      ("/uses/{it.at("Home page")}", 0),
    ]

    (tab, anns) = (it.mia.open_tab("/"), it.ann.open_tab("/"))
    expect anns.count(css(".renewal")) == 0
    for (address, count) in screens {
      tab.visit(address)
      expect tab.texts(css(".renewal")) == List.filled(count, Text("Ask to renew"))
    }

    tab.visit("/")
    tab.click("Ask to renew Brochure")
    tab.type("Proposed last day", "2027-06-30")
    tab.click("Send request")
    for (address, count) in screens {
      tab.visit(address)
      expect tab.texts(css(".renewal")) == List.filled(count, Text("Renewal waiting"))
    }

    wait(4s)
    expect anns.texts(css(".renewal")) == ["Renewal waiting", "Renewal waiting"]
  })
}

test "a renewal is on the overview and its customer's home page until it lapses"
    with scenarios, test_tabs {
  play(() => {
    it = quoted_three_times()
    id = it.ask_to_renew(date(6, 30))
    (mias, anns, bos) = (it.mia.open_tab("/"), it.ann.open_tab("/"), invited("bo").open_tab("/"))
    expect mias.texts(css(".stats dd")) == ["0", "1", "3", "3"]
    expect mias.texts(css("#waiting a")) == ["Renewal through Jun 30, 2027"]
    expect anns.is_visible("Waiting for your answer")
    expect anns.texts(css(".renewal-row a")) == ["Renewal through Jun 30, 2027", "Answer"]
    expect bos.count(css(".renewal-row")) == 0
    bos.visit("/renewals/{id}")
    expect bos.is_visible("There's no such renewal.")

    it.ann.send(Server.statements.withdraw(it.statement_id))
    wait(4s)
    for tab in [mias, anns] { expect tab.count(css(".renewal-row, .renewal")) == 0 }
    anns.visit("/renewals/{id}")
    expect anns.is_visible("The request lapsed before there was an answer.")
  })
}

fn days_shown(tab: BrowserTab) -> List<Text> { tab.texts(css(".runs-through")) }
fn runs(day: Str) -> Text { "If you accept, this runs through {day}, 2027." }

test "the customer sees how long each use will run, and renews the approvals that they tick"
    with scenarios, test_tabs {
  play(() => {
    it = quoted_three_times()
    it.move_last_day(march(15))
    _ = it.ask_to_renew(date(4, 30))
    tab = it.ann.open_tab("/")
    tab.click("Answer")
    expect tab.texts(css(".statement .status")) == ["Through Mar 15, 2027"]
    expect tab.texts(css(".use h3")) == ["Brochure", "Pricing page", "Home page"]
    expect tab.texts(css(".use .badge")) == ["Print", "Website", "Website"]
    expect tab.texts(css(".use .quotation"))
      == ["“I love it.”", "“I really love it.”", "“I love it.”"]
    expect tab.texts(css(".use .words ins")).map(text => Text(text.trim())) == ["really"]
    expect tab.value("Last day") == "2027-04-30" and tab.count(css("[type=checkbox]")) == 2
    expect not tab.is_checked("Renew Brochure") and not tab.is_checked("Renew Pricing page")
    expect days_shown(tab) == [runs("Mar 31"), runs("Mar 31"), runs("Apr 30")]

    tab.click("Renew Pricing page")
    expect days_shown(tab) == [runs("Mar 31"), runs("Apr 30"), runs("Apr 30")]
    tab.type("Last day", "2027-03-14")
    tab.click("Accept")
    expect tab.is_visible("That's before the statement's last day. Choose a later one.")
    expect days_shown(tab).is_empty()
    tab.type("Last day", "2027-03-20")
    expect days_shown(tab) == [runs("Mar 20"), runs("Mar 20"), runs("Mar 20")]
    tab.type("Last day", "2027-05-31")
    tab.click("Accept")
    expect tab.is_visible("You accepted, through May 31, 2027.") and tab.count(css("form")) == 0
    expect standings(it.mia, it.statement_id)
      == cleared_through([date(5, 31), date(5, 31), march(31)])

    tab.visit("/uses/{it.at("Pricing page")}")
    expect tab.texts(css(".history p"))[0] == "ann renewed “Pricing page” through May 31, 2027"
    tab.visit("/statements/{it.statement_id}")
    expect tab.texts(css(".history p"))[0] == "ann accepted a renewal through May 31, 2027"
  })
}

test "an approval that has ended says that it stays so unless it's ticked"
    with scenarios, test_tabs {
  play(() => {
    var it = quoted_three_times()
    it.wait_days(35)
    it.mia.send(Server.takedowns.mark_taken_down(it.at("Home page")))
    tab = it.ann.open_tab("/renewals/{it.ask_to_renew(date(6, 30))}")
    tab.click("Renew Brochure")
    expect days_shown(tab)
      == [runs("Jun 30"), "This stays ended, since your approval ran through Mar 31, 2027."]
  })
}

test "taking back a ticked approval in another tab refuses the acceptance"
    with scenarios, test_tabs {
  play(() => {
    it = quoted_three_times()
    tab = it.ann.open_tab("/renewals/{it.ask_to_renew(date(6, 30))}")
    for box in ["Renew Pricing page", "Renew Brochure"] { tab.click(box) }
    it.ann.send(Server.answers.revoke(it.at("Pricing page")))
    if each(true, false) { wait(10s) }  // The page may or may not have heard.
    tab.click("Accept")
    expect tab.has_text(css("form"), "An approval that you ticked can no longer be renewed.")
    expect standings(it.mia, it.statement_id)
      == [:cleared(march(31)), :must_come_down(:revoked), :cleared(march(31))]
    expect tab.texts(css(".use h3")) == ["Brochure", "Home page"]
    expect not tab.is_checked("Renew Brochure")

    for step in ["Renew Brochure", "Accept"] { tab.click(step) }
    expect standings(it.mia, it.statement_id)
      == [:cleared(date(6, 30)), :must_come_down(:revoked), :cleared(date(6, 30))]
  })
}

test "a change of terms refuses the acceptance, and the form starts afresh"
    with scenarios, test_tabs {
  play(() => {
    it = quoted_three_times()
    tab = it.ann.open_tab("/renewals/{it.ask_to_renew(date(6, 30))}")
    tab.click("Renew Brochure")
    it.move_last_day(date(7, 31))
    if each(true, false) { wait(10s) }
    tab.click("Accept")
    expect tab.has_text(css("form"), "Your terms have changed")
    expect standings(it.mia, it.statement_id)
      == cleared_through([date(7, 31), march(31), march(31)])
    expect tab.texts(css(".statement .status")) == ["Through Jul 31, 2027"]
    expect tab.value("Last day") == "2027-07-31" and not tab.is_checked("Renew Brochure")

    for step in ["Renew Brochure", "Accept"] { tab.click(step) }
    expect standings(it.mia, it.statement_id)
      == cleared_through([date(7, 31), march(31), date(7, 31)])
  })
}

test "the customer can decline, even with no use to show" with scenarios, test_tabs {
  play(() => {
    it = quoted_three_times()
    set_terms(it.ann, it.statement_id, terms => { terms.required = [1] })
    id = it.ask_to_renew(date(6, 30))
    tab = it.ann.open_tab("/renewals/{id}")
    expect tab.count(css(".use")) == 0
      and tab.is_visible("There's no use that a later day would keep going.")
    tab.click("Decline")
    expect tab.is_visible("You declined. That changed no use.")
    mias = it.mia.open_tab("/statements/{it.statement_id}")
    expect mias.texts(css(".history p"))[0] == "ann declined a renewal"
  })
}

fn uses_listed(tab: BrowserTab) -> List<Text> { tab.texts(css(".use-row .row a, .use-row .why")) }

test "an accepted renewal lists each use with its own last day" with scenarios, test_tabs {
  play(() => {
    it = quoted_three_times()
    it.mia.send(Server.takedowns.mark_taken_down(it.at("Pricing page")))
    id = it.ask_to_renew(date(6, 30))
    expect uses_listed(it.mia.open_tab("/renewals/{id}")).is_empty()
    accept_for(it.ann, id, date(5, 31), [])
    for (viewer, who) in [(it.ann, "You"), (it.mia, "ann")] {
      tab = viewer.open_tab("/renewals/{id}")
      expect tab.is_visible("{who} accepted, through May 31, 2027.")
      expect uses_listed(tab) == [
        "Brochure",
        "{who} approved this one use, through Mar 31, 2027.",
        "Home page",
        "It fits the terms, and can be used through May 31, 2027.",
      ]
    }
  })
}

test "an accepted renewal's list follows what has happened since" with scenarios, test_tabs {
  play(() => {
    var it = quoted_three_times()
    id = it.ask_to_renew(date(6, 30))
    accept_for(it.ann, id, date(5, 31), [it.at("Pricing page")])
    it.wait_days(35)
    it.move_last_day(date(7, 31))
    tab = it.mia.open_tab("/renewals/{id}")
    expect tab.texts(css(".standing")) == ["Must come down", "Cleared", "Cleared"]
    expect uses_listed(tab) == [
      "Brochure",
      "The permission ended on Mar 31, 2027.",
      "Pricing page",
      "ann approved this one use, through May 31, 2027.",
      "Home page",
      "It fits the terms, and can be used through Jul 31, 2027.",
    ]

    // No later day would bring any of them back now.
    set_terms(it.ann, it.statement_id, terms => { terms.required = [1] })
    wait(4s)
    expect uses_listed(tab).is_empty()
    expect tab.is_visible("No use is cleared, or would be but for a last day.")
  })
}

test "someone who opens a form that they can't use is told why" with scenarios, test_tabs {
  play(() => {
    (ann, mia, id) = ann_and_mia_all_march()
    asking: Text = "/statements/{id}/renew"
    expect ann.open_tab(asking).is_visible("Only the marketing team can ask for a renewal.")
    tab = mia.open_tab("/statements/{id}/terms")
    expect tab.is_visible("You can't change this statement's terms.")

    _ = mia.send(Server.renewals.ask(id, date(6, 30), ""))
    tab.visit(asking)
    expect tab.texts(css("main .alert")) == ["A renewal is already waiting. See the request"]

    ann.send(Server.statements.withdraw(id))
    tab.reload()
    expect tab.is_visible("This statement has been withdrawn, so it can't be renewed.")
  })
}
