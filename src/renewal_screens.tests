import test_tabs { css }
import server/scenarios { wait }
import ./account { joined }
import ./main { play }
import ./quotations { quote }
import ./renewal_answers { wait_days }
import ./renewals { ask_through, move_last_day, renewal_standing }
import ./statements { set_terms }
import ./warnings { date, quoted_three_times }

test "a marketer asks from a statement, is told why a day won't do, and cancels"
    with scenarios, test_tabs {
  play(() => {
    it = quoted_three_times()
    tab = it.mia.open_tab("/statements/{it.id}")
    tab.click("Ask to renew")
    tab.type("Proposed last day", "2027-03-31")
    tab.type("Note to the customer (optional)", "It's our favorite.")
    tab.click("Send request")
    expect tab.is_visible("That day would extend neither the statement nor any approval.")
    tab.type("Proposed last day", "2027-06-30")
    tab.click("Send request")
    expect tab.is_visible("On Mar 1, 2027, mia asked for permission through Jun 30, 2027.")
    expect tab.is_visible("This is waiting for ann's answer, and changes nothing until then.")
    expect tab.is_visible("It's our favorite.") and tab.count(css("form")) == 0

    tab.click("All its uses")
    expect not tab.is_visible("Ask to renew")
    tab.click("See the request")
    tab.click("Cancel request")
    expect tab.is_visible("The request was canceled before there was an answer.")
    tab.click("All its uses")
    expect tab.texts(css(".history p"))[..2]
      == ["mia canceled the request for a renewal", "mia asked for a renewal through Jun 30, 2027"]
  })
}

test "a use that's ending soon or has ended offers a renewal, and then shows that it waits"
    with scenarios, test_tabs {
  set_time_limit(2m)
  play(() => {
    // P lasts for months and a request is waiting, so only A and B are running out.
    var it = quoted_three_times()
    move_last_day(it, date(6, 30))
    _ = quote(it.mia, it.id, "Wow.", :ads, "Banner")
    has_ended = each(false, true)
    if has_ended { wait_days(edit it, 35) }
    screens: List<(Text, Int)> = [
      ("/", 2),
      ("/statements/{it.id}", 2),
      ("/uses", 2),
      ("/takedowns", if has_ended { 2 } else { 0 }),
      ("/uses/{it.a}", 1),
      ("/uses/{it.p}", 0),
    ]

    (tab, anns) = (it.mia.open_tab("/"), it.ann.open_tab("/"))
    expect anns.count(css(".renewal")) == 0
    for (address, count) in screens {
      tab.visit(address)
      expect tab.texts(css(".renewal")) == List.filled(count, Text("Ask to renew"))
    }

    tab.visit("/")
    tab.click("Ask to renew Brochure")
    tab.type("Proposed last day", "2027-06-30")
    tab.click("Send request")
    for (address, count) in screens {
      tab.visit(address)
      expect tab.texts(css(".renewal")) == List.filled(count, Text("Renewal waiting"))
    }

    wait(4s)
    expect anns.texts(css(".renewal")) == ["Renewal waiting", "Renewal waiting"]
  })
}

test "a renewal is on the overview and its customer's home page until it lapses"
    with scenarios, test_tabs {
  play(() => {
    it = quoted_three_times()
    id = ask_through(it, date(6, 30))
    (mias, anns, bos) = (it.mia.open_tab("/"), it.ann.open_tab("/"), joined("bo").open_tab("/"))
    expect mias.texts(css(".stats dd")) == ["0", "1", "3", "3"]
    expect mias.texts(css("#waiting a")) == ["Renewal through Jun 30, 2027"]
    expect anns.is_visible("Waiting for your answer")
    expect anns.texts(css(".renewal-row a")) == ["Renewal through Jun 30, 2027", "Answer"]
    expect bos.count(css(".renewal-row")) == 0
    bos.visit("/renewals/{id}")
    expect bos.is_visible("There's no such renewal.")

    it.ann.send(Server.statements.withdraw(it.id))
    wait(4s)
    for tab in [mias, anns] { expect tab.count(css(".renewal-row, .renewal")) == 0 }
    anns.visit("/renewals/{id}")
    expect anns.is_visible("The request lapsed before there was an answer.")
  })
}
