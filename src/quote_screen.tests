import test_tabs { css }
import server/scenarios { wait }
import ../share/permission { march }
import ./answers
import ./helpers { ann_and_mia, ann_and_mia_all_march, approve, quote, set_terms }
import ./main { play }
import ./quotations
import ./statements

test "a marketer sees what's dropped or changed, and what will happen" with scenarios, test_tabs {
  play(() => {
    (_, mia, _) = ann_and_mia()
    tab = mia.open_tab("/statements")
    tab.click("Quote Ann, Fernway")
    expect tab.is_visible("This passes") and tab.is_visible("Nothing was dropped or changed.")

    tab.click("Keep sentence 2")
    expect tab.value("Quotation") == "I love it. Buy it."
    expect tab.texts(css(".words del")) == ["It's slow."]
    expect tab.texts(css(".concerns li")) == ["It lacks what must stay in: “It's slow.”"]

    tab.type("Quotation", "I adore it. It's slow. Buy it.")
    tab.type("Channel", "print")
    expect tab.texts(css(".words del")) == ["love"] and tab.texts(css(".words ins")) == ["adore"]
    expect tab.texts(css(".concerns li")) == [
      "It isn't whole sentences, unchanged and in order.",
      "Print isn't one of the agreed channels.",
    ]
    tab.type("Where will it appear?", "Spring flyer")
    tab.type("Note to the customer (optional)", "May we?")
    tab.click("Ask for approval")

    saved = copy mia.send(Server.quotations.list())[0]
    expect tab.address() == "/uses/{saved.id}" and saved.standing == :waiting
    expect saved.wording == "I adore it. It's slow. Buy it." and saved.channel == :print
    expect saved.place == "Spring flyer" and saved.note == "May we?"
  })
}

test "a form that's open follows the customer's changes" with scenarios, test_tabs {
  play(() => {
    (ann, mia, id) = ann_and_mia()
    tab = mia.open_tab("/statements/{id}/quote")
    expect tab.is_visible("You can use it through Mar 10, 2027.")
    tab.type("Where will it appear?", "Home page")
    set_terms(ann, id, terms => terms.channels.clear())
    wait(3s)
    tab.click("Ask for approval")
    expect mia.send(Server.quotations.list()).is_empty()
    expect tab.has_text(css("body"), "has changed since")

    ann.send(Server.statements.withdraw(id))
    wait(3s)
    expect tab.is_visible("You can't quote this statement.")
  })
}

test "the required sentences are marked, and just the missing one is named"
    with scenarios, test_tabs {
  play(() => {
    (ann, mia, id) = ann_and_mia()
    set_terms(ann, id, terms => terms.required.push(2))
    tab = mia.open_tab("/statements/{id}/quote")
    expect tab.texts(css(".choice")).map(text => text.contains("Must stay")) == [false, true, true]
    tab.type("Quotation", "It's slow.")
    expect [1, 2, 3].map(number => tab.is_checked("Keep sentence {number}")) == [false, true, false]
    expect tab.texts(css(".concerns li")) == ["It lacks what must stay in: “Buy it.”"]
  })
}

test "the marketer and the customer are both told when a no is why she's asked"
    with scenarios, test_tabs {
  play(() => {
    (ann, mia, id) = ann_and_mia_all_march()
    ann.send(Server.answers.decline(quote(mia, id, "I love it.", :print, "Café flyer")))
    set_terms(ann, id, terms => terms.channels.push(:print))

    tab = mia.open_tab("/statements/{id}/quote")
    for (wording, channel, place, passes) in [
      ("I love it.", "print", "Poster", true),
      ("I love it.", "email", "Café flyer", true),
      ("Buy it.", "print", "Café flyer", true),
      (" I  love it.", "print", " CAFÉ  flyer", false),
    ] {
      tab.type("Quotation", wording)
      tab.type("Channel", channel)
      tab.type("Where will it appear?", place)
      expect tab.is_visible("This passes") == passes
    }

    why = "said no to this use before, and only a new yes changes that."
    expect tab.is_visible("This needs ann's approval")
    expect tab.texts(css(".concerns li")) == ["ann {why}"]
    tab.click("Ask for approval")
    expect tab.texts(css(".concerns li")) == ["ann {why}"]
    expect ann.open_tab("/").texts(css(".concerns li")) == ["You {why}"]
  })
}

test "a quotation that was shown to pass isn't sent to a customer who has just said no"
    with scenarios, test_tabs {
  play(() => {
    (ann, mia, id) = ann_and_mia_all_march()
    first = quote(mia, id, "I love it.", :print)
    approve(ann, first)
    set_terms(ann, id, terms => terms.channels.push(:print))

    tab = mia.open_tab("/statements/{id}/quote")
    tab.type("Quotation", "I love it.")
    tab.type("Channel", "print")
    tab.type("Where will it appear?", "Home page")
    tab.set_network(:late_request(2s))
    tab.click("Record this use")
    ann.send(Server.answers.revoke(first))
    tab.set_network(:ok)
    wait(10s)
    expect tab.has_text(css("form"), "has just said no")
    expect mia.send(Server.quotations.list()).size == 1

    tab.click("Ask for approval")
    expect mia.send(Server.quotations.list())[0].standing == :waiting
  })
}

test "a note is only sent with a quotation that needs approval" with scenarios, test_tabs {
  play(() => {
    (ann, mia, id) = ann_and_mia_all_march()
    (field, offer) = ("Note to the customer (optional)", "We'll pay you $500.")
    for (place, is_asked) in [("Home page", false), ("About us", true)] {
      tab = mia.open_tab("/statements/{id}/quote")
      tab.type("Quotation", "I adore it.")
      tab.type("Where will it appear?", place)
      tab.type(field, offer)
      tab.type("Quotation", "I love it.")
      expect tab.is_visible("This passes") and not tab.is_visible(field)
      if is_asked {
        tab.type("Quotation", "I adore it.")
        expect tab.is_visible(field) and tab.value(field) == offer
      }

      tab.click(if is_asked { "Ask for approval" } else { "Record this use" })
      saved = copy mia.send(Server.quotations.list())[0]
      expect saved.place == place
      expect saved.standing == if is_asked { :waiting } else { :cleared(march(31)) }
      for viewer in [tab, ann.open_tab("/uses/{saved.id}")] {
        expect viewer.texts(css(".note")) == if is_asked { [offer] } else { [] }
      }
    }
  })
}
