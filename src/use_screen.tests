import test_tabs { BrowserTab, css }
import server/scenarios { wait }
import ./helpers { ann_and_mia, approve, invited, quote, reworded, run_out, set_terms, verdict }
import ./main { play }

// This gives the page time to hear of someone else's change.
fn verdict_soon(tab: BrowserTab) -> Text {
  wait(3s)
  verdict(tab)
}

fn buttons(tab: BrowserTab) -> List<Text> { tab.texts(css("main button")) }

test "a request is approved, used, taken back and taken down" with scenarios, test_tabs {
  play(() => {
    (ann, mia, id) = ann_and_mia()
    address = "/uses/{quote(mia, id, "I love it. Buy it.", :ads, "Banner")}"
    (customer, marketer) = (ann.open_tab("/"), mia.open_tab(address))
    expect verdict_soon(marketer) == "Waiting. It can't be used without ann's approval."
    expect buttons(marketer) == ["Cancel request"]

    expect customer.texts(css(".use .quotation")) == ["“I love it. Buy it.”"]
    expect customer.texts(css(".use .words del")) == ["It's slow."]
    expect customer.texts(css(".use .badge")) == ["Paid ads"]
      and customer.count(css(".concerns li")) == 2
    expect customer.is_visible("A yes covers only these words in this place, through Mar 10, 2027.")
    customer.click("Approve Banner")
    expect customer.count(css(".use")) == 0
    expect verdict_soon(marketer) == "Cleared. ann approved this one use, through Mar 10, 2027."
    marketer.click("Copy with credit")
    expect marketer.copied() == "“I love it. Buy it.” — Ann, Fernway"

    customer.visit(address)
    expect verdict_soon(customer) == "Cleared. You approved this one use, through Mar 10, 2027."
    expect buttons(customer) == ["Take back approval"]
    customer.click("Take back approval")
    customer.click("Take it back")
    expect verdict_soon(marketer) == "Must come down. The approval was taken back."
    expect buttons(marketer) == ["Mark as taken down"]
    marketer.click("Mark Banner as taken down")
    marketer.click("Yes, it's down")
    expect verdict_soon(customer) == "Taken down. It's no longer in use."
    expect invited("bo").open_tab(address).is_visible("There's no such quotation.")
  })
}

test "a request that's declined can't be copied" with scenarios, test_tabs {
  play(() => {
    (ann, mia, id) = ann_and_mia()
    marketer = mia.open_tab("/uses/{quote(mia, id, "Wow.")}")
    ann.open_tab("/").click("Decline Home page")
    expect verdict_soon(marketer) == "Declined. ann said no, so it can't be used."
    expect buttons(marketer).is_empty()
  })
}

test "a quotation that had passed says that the customer said no" with scenarios, test_tabs {
  play(() => {
    (ann, mia, id) = ann_and_mia()
    address = "/uses/{quote(mia, id, "It's slow.")}"
    set_terms(ann, id, terms => { terms.channels = [:email] })
    _ = quote(mia, id, "It's slow.")
    ann.open_tab("/").click("Decline Home page")
    expect verdict_soon(mia.open_tab(address)) == "Must come down. ann said no to this use."
    expect verdict_soon(ann.open_tab(address)) == "Must come down. You said no to this use."
  })
}

test "a customer whose yes is overtaken by a cancellation is told" with scenarios, test_tabs {
  play(() => {
    (ann, mia, id) = ann_and_mia()
    address = "/uses/{quote(mia, id, "Wow.")}"
    (customer, marketer) = (ann.open_tab(address), mia.open_tab(address))
    customer.set_network(:late_request(2s))
    customer.click("Approve Home page")
    marketer.click("Cancel request")
    expect verdict_soon(marketer)
      == "Canceled. The request was canceled before there was an answer."
    expect customer.is_visible("This request has been canceled.")
  })
}

test "a replaced quotation keeps its history, and links to the one that replaced it"
    with scenarios, test_tabs {
  play(() => {
    (ann, mia, id) = ann_and_mia()
    first = run_out(ann, mia, id)
    second = quote(mia, id, reworded)
    approve(ann, second)
    for viewer in [copy ann, copy mia] {
      tab = viewer.open_tab("/uses/{first}")
      expect verdict_soon(tab).starts_with("Replaced. This use was allowed again")
      expect buttons(tab).is_empty()
      expect tab.texts(css(".history p"))
        == ["ann approved “Home page”", "mia asked about “Home page”"]
      tab.click("See the one that replaced it")
      expect tab.address() == "/uses/{second}"
      tab.click("All its uses")
      expect tab.texts(css(".standing")) == ["Cleared", "Replaced"]
    }

    expect mia.open_tab("/").texts(css(".stats dd")) == ["0", "0", "1", "1"]
    expect ann.open_tab("/").texts(css(".standing")) == ["Cleared"]
  })
}
