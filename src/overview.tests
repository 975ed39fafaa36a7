import test_tabs { css }
import server/scenarios { wait }
import ../share/permission { date, march }
import ./helpers {
  ann_and_mia, ann_and_mia_all_march, give_sample, id_of, invited, quote, set_terms, signed_in,
}
import ./main { play }
import ./people
import ./renewals
import ./sample_book { sample_book }
import ./statements

test "the overview counts and lists what needs attention, and follows the date"
    with scenarios, test_tabs {
  set_time_limit(2m)
  play(() => {
    mia = sample_book().mia
    tab = mia.open_tab("/")
    expect tab.texts(css(".stats dd")) == ["2", "1", "3", "1"]
    expect tab.texts(css("#due a")) == ["Enterprise deck, slide 4", "Pricing page", "Ask to renew"]
    expect tab.texts(css("#waiting a")) == ["Spring launch post"]
    expect tab.texts(css("#ending a")) == ["Small business brochure", "Ask to renew"]
    expect tab.is_visible("16 days left")

    // A page that's open at midnight notices by itself.
    tab.close()
    wait(24h * 16 + 14h + 55m)
    late = mia.open_tab("/")
    expect late.is_visible("Last day")
    wait(6m)
    expect late.texts(css(".stats dd")) == ["3", "1", "2", "0"]
  })
}

test "ending soon means within 30 days, and the soonest comes first" with scenarios, test_tabs {
  play(() => {
    (ann, mia, _) = ann_and_mia()
    for days in [9, 31, 1, 30] {
      id = give_sample(ann)
      set_terms(ann, id, terms => { terms.last_day = march(1).plus_days(days) else never })
      _ = quote(mia, id, "It's slow.")
    }

    tab = mia.open_tab("/")
    expect tab.texts(css("#ending .warning")) == ["1 day left", "9 days left", "30 days left"]
  })
}

test "the team works through the takedowns together" with scenarios, test_tabs {
  play(() => {
    book = sample_book()
    (mias, admins) = (book.mia.open_tab("/takedowns"), signed_in("admin").open_tab("/takedowns"))
    expect mias.texts(css("main h2")) == ["Website", "Sales decks"]
    expect mias.texts(css(".why"))
      == ["The permission ended on Mar 2, 2027.", "The permission was withdrawn."]
    expect mias.texts(css("nav .badge")) == ["2"]

    mias.click("Mark Pricing page as taken down")
    mias.click("Not yet")
    admins.click("Mark Enterprise deck, slide 4 as taken down")
    admins.click("Yes, it's down")
    wait(4s)
    expect mias.texts(css(".use-row a")) == ["Pricing page", "Ask to renew"]
    mias.click("Mark Pricing page as taken down")
    mias.click("Yes, it's down")
    expect mias.is_visible("Nothing has to come down.") and mias.count(css("nav .badge")) == 0
    expect book.maya.open_tab("/takedowns").is_visible("That's only for the marketing team.")
  })
}

test "a customer who becomes a marketer can still withdraw" with scenarios, test_tabs {
  play(() => {
    (_, admin) = (give_sample(invited("ann")), signed_in("admin"))
    admin.send(Server.people.set_role(id_of(admin, "ann"), :marketer))
    _ = quote(admin, give_sample(invited("bo")), "It's slow.")
    tab = signed_in("ann").open_tab("/")
    expect tab.texts(css(".stats dd")) == ["0", "0", "1", "1"]
    expect tab.is_visible("Your words aren't in use anywhere.")
    for step in ["Manage", "Withdraw permission", "Withdraw"] { tab.click(step) }
    expect tab.texts(css(".statement .status")) == ["Withdrawn"]
  })
}

test "a new book's screens say that they're empty" with scenarios, test_tabs {
  play(() => {
    tab = signed_in("admin").open_tab("/")
    expect tab.texts(css(".stats dd")) == ["0", "0", "0", "0"] and tab.count(css(".empty")) == 2
    tab.click("New quotation")
    expect tab.is_visible("Invite a customer")
  })
}

test "the renewal and the request that have waited longest come first" with scenarios, test_tabs {
  play(() => {
    (ann, mia, first) = ann_and_mia_all_march()
    same = ann.send(Server.statements.one(first)).permission
    second = ann.send(Server.statements.give("Ann, Fernway", same.sentences, same.terms))
    _ = mia.send(Server.renewals.ask(second, date(6, 30), ""))
    wait(1h)
    _ = mia.send(Server.renewals.ask(first, date(4, 30), ""))
    _ = quote(mia, second, "Wow.", place: "Poster")
    _ = quote(mia, first, "Wow.", place: "Banner")

    (june, april) = ("Renewal through Jun 30, 2027", "Renewal through Apr 30, 2027")
    expect mia.open_tab("/").texts(css("#waiting a")) == ["Poster", "Banner", june, april]
    expect ann.open_tab("/").texts(css(".renewal-row p a, .use h3"))
      == [june, april, "Poster", "Banner"]
  })
}
