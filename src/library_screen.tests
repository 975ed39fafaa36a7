import test_tabs { css }
import server/scenarios { wait }
import ../share/permission { Terms, march }
import ./helpers { ann_and_mia, give_sample }
import ./main { play }
import ./statements

test "the library finds statements by their words, channel and standing" with scenarios, test_tabs {
  play(() => {
    (ann, mia, _) = ann_and_mia()
    terms = Terms { required: [], channels: [:print], last_day: march(2) }
    _ = ann.send(Server.statements.give("In print", ["It's cheap."], terms))
    _ = ann.send(Server.statements.give("Over", ["It's cheap."], Terms {
      ..terms,
      last_day: march(1),
    }))

    ann.send(Server.statements.withdraw(give_sample(ann, "Gone")))
    wait(24h)

    tab = mia.open_tab("/statements")
    expect tab.texts(css(".credit")) == ["— In print", "— Ann, Fernway"]
    tab.click("Show ended and withdrawn")
    expect tab.texts(css(".status"))
      == ["Withdrawn", "Ended Mar 1, 2027", "Through Mar 2, 2027", "Through Mar 10, 2027"]
    expect tab.count(css("a", text: "Quote this")) == 2
    tab.type("Search", "fernway SLOW")
    expect tab.texts(css(".credit")) == ["— Ann, Fernway"]
    tab.type("Channel", "Print")
    expect tab.is_visible("No statement matches.")
    tab.type("Search", "")
    expect tab.texts(css(".credit")) == ["— Over", "— In print"]
  })
}

test "the library comes in pages, and a search covers them all" with scenarios, test_tabs {
  set_time_limit(2m)
  play(() => {
    (ann, mia, _) = ann_and_mia()
    for _ in 0..50 { _ = give_sample(ann, "Filler") }

    tab = mia.open_tab("/statements")
    expect tab.texts(css(".credit")) == List.filled(50, Text("— Filler"))
    tab.click("Older")
    expect tab.texts(css(".credit")) == ["— Ann, Fernway"] and not tab.is_visible("Older")
    tab.type("Search", "filler")
    expect tab.count(css(".credit")) == 50 and not tab.is_visible("Older")
    tab.type("Search", "fernway")
    expect tab.texts(css(".credit")) == ["— Ann, Fernway"]
    tab.type("Search", "")
    tab.click("Older")
    tab.click("Newest")
    expect tab.count(css(".credit")) == 50
  })
}
