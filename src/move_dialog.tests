import test_tabs { BrowserTab, css }
import server/scenarios { TestClient, wait }
import ../share/permission { date, march }
import ./helpers {
  approve, invited, places, quote, quoted_once, set_terms, signed_in, to_take_down, verdict,
}
import ./main { play }
import ./quotations

fn open_move(marketer: TestClient, id: Str) -> BrowserTab {
  tab = marketer.open_tab("/uses/{id}")
  tab.click("Move")
  tab
}

fn send(tab: BrowserTab, place: Str) {
  tab.type("New place", place)
  tab.click("Move it")
}

test "a marketer names the new place, and is shown the new quotation" with scenarios, test_tabs {
  play(() => {
    (it, max) = (quoted_once(), invited("max", :marketer))
    tab = open_move(max, it.at("Home page"))
    expect tab.count(css("dialog input")) == 1

    // A move whose reply is lost is sent again, and isn't refused for having already happened.
    tab.set_network(each(:ok, :lost_reply(1)))
    send(tab, "Pricing page")
    wait(30s)
    expect tab.address() == "/uses/{max.send(Server.quotations.list())[0].id}"
    expect tab.count(css("dialog")) == 0
    expect verdict(tab) == "Cleared. It fits the terms, and can be used through Mar 31, 2027."
    expect tab.texts(css(".use h3, .use .badge, .use .quotation"))
      == ["Pricing page", "Website", "“I love it.”"]
    expect tab.is_visible("From max, Mar 1, 2027")
    expect tab.texts(css(".history p"))
      == ["max recorded a use in “Pricing page”, moved from “Home page”"]

    tab.visit("/uses/{it.at("Home page")}")
    expect verdict(tab) == "Taken down. It's no longer in use." and not tab.is_visible("Move")
    expect tab.texts(css(".history p")) == [
      "max took it down from “Home page”, and moved it to “Pricing page”",
      "mia recorded a use in “Home page”",
    ]

    expect it.ann.open_tab("/statements/{it.statement_id}").texts(css(".use-row .row a, .standing"))
      == ["Pricing page", "Cleared", "Home page", "Taken down"]
  })
}

test "a place that won't do is refused with the reason" with scenarios, test_tabs {
  play(() => {
    it = quoted_once()
    _ = quote(it.mia, it.statement_id, "I love it.", :website, "About us")
    tab = open_move(it.mia, it.at("Home page"))
    bad_places: List<(Text, Text)> = [
      (" home  PAGE", "It's already in that place."),
      ("  ", "Say where it will appear, in up to 200 characters."),
      ("about us", "This quotation is already waiting or cleared in that place."),
      ("é".repeat(201), "Say where it will appear, in up to 200 characters."),
    ]

    for (place, reason) in bad_places {
      send(tab, place)
      expect tab.is_visible(reason)
    }

    tab.click("Cancel")
    expect tab.count(css("dialog")) == 0 and verdict(tab).starts_with("Cleared.")
    expect tab.texts(css(".history p")) == ["mia recorded a use in “Home page”"]

    tab.click("Move")
    send(tab, "é".repeat(200))
    expect tab.texts(css(".use h3")) == ["é".repeat(200)]
  })
}

test "a use that stops being cleared while the form is open isn't moved" with scenarios, test_tabs {
  play(() => {
    (it, max) = (quoted_once(), invited("max", :marketer))
    tab = open_move(it.mia, it.at("Home page"))
    set_terms(it.ann, it.statement_id, terms => { terms.required = [1] })
    if each(true, false) { wait(10s) }  // The page may or may not have heard.
    send(tab, "Pricing page")
    expect tab.is_visible("This use isn't cleared now, so it can't be moved.")
    expect to_take_down(it.mia) == [it.at("Home page")]
    expect not max.open_tab("/uses/{it.at("Home page")}").is_visible("Move")
  })
}

test "the second of two marketers is told that the use has gone" with scenarios, test_tabs {
  play(() => {
    (it, max) = (quoted_once(), invited("max", :marketer))
    (mias, maxs) = (open_move(it.mia, it.at("Home page")), open_move(max, it.at("Home page")))
    send(mias, "Pricing page")
    if each(true, false) { wait(10s) }
    send(maxs, "About us")
    expect maxs.is_visible("This use isn't cleared now, so it can't be moved.")
    expect places(max) == [("Home page", :taken_down), ("Pricing page", :cleared(march(31)))]
  })
}

test "only the staff are offered a move, and only through the last day" with scenarios, test_tabs {
  play(() => {
    it = quoted_once()
    anns = it.ann.open_tab("/uses/{it.at("Home page")}")
    expect verdict(anns).starts_with("Cleared.") and not anns.is_visible("Move")
    anns.close()  // It would otherwise poll all month.

    (days, is_offered) = each((30, true), (31, false))
    wait(24h * days)
    expect signed_in("mia").open_tab("/uses/{it.at("Home page")}").is_visible("Move") == is_offered
  })
}

test "a use that rests on an approval says so, and leads to a new request"
    with scenarios, test_tabs {
  play(() => {
    it = quoted_once()
    approved = quote(it.mia, it.statement_id, "I love it.", :print, "Brochure")
    approve(it.ann, approved)
    tab = open_move(it.mia, approved)
    expect tab.texts(css("dialog p"))
      == ["ann approved this for “Brochure” only, so another place needs their approval too."]
    expect not tab.is_visible("Move it")
    tab.click("Ask for approval")
    expect tab.address() == "/statements/{it.statement_id}/quote"

    set_terms(it.ann, it.statement_id, terms => terms.channels.push(:print))
    send(open_move(it.mia, approved), "Poster")
    expect places(it.mia)[1..] == [("Brochure", :taken_down), ("Poster", :cleared(march(31)))]
  })
}

test "the customer's page for a renewal shows only the new place" with scenarios, test_tabs {
  play(() => {
    it = quoted_once()
    send(open_move(it.mia, it.at("Home page")), "Pricing page")
    tab = it.ann.open_tab("/renewals/{it.ask_to_renew(date(6, 30))}")
    expect tab.texts(css(".use h3")) == ["Pricing page"]
    tab.click("Accept")
    expect tab.texts(css(".use-row .row a, .use-row .why"))
      == ["Pricing page", "It fits the terms, and can be used through Jun 30, 2027."]
  })
}
