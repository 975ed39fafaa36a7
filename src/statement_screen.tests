import test_tabs { css }
import server/scenarios
import ./answers { say_yes }
import ./main { play }
import ./quotations { ann_and_mia, quote }
import ./statements { give_sample }

test "a customer sees where they're quoted, and withdraws" with scenarios, test_tabs {
  play(() => {
    (ann, mia, id) = ann_and_mia()
    _ = quote(mia, id, "It's slow.")
    say_yes(ann, quote(mia, id, "Wow.", :ads, "Banner"))
    _ = quote(mia, id, "Gosh.", :print, "Flyer")
    _ = quote(mia, give_sample(ann, "A. N."), "It's slow.", :email, "Newsletter")

    tab = ann.open_tab("/")
    expect tab.texts(css(".use-row a")) == ["Newsletter", "Banner", "Home page"]
    tab.visit("/statements/{id}")
    expect tab.texts(css(".use-row .words")) == ["“Gosh.”", "“Wow.”", "“It's slow.”"]
    expect tab.texts(css(".standing")) == ["Waiting", "Cleared", "Cleared"]
    expect not tab.is_visible("Quote this")

    tab.click("Withdraw permission")
    expect tab.has_text(css("dialog"), "2 uses will have to come down.")
    tab.click("Withdraw")
    expect tab.texts(css(".standing")) == ["Lapsed", "Must come down", "Must come down"]
    expect not tab.is_visible("Withdraw permission")
    expect tab.texts(css(".history p")) == [
      "ann withdrew permission",
      "mia asked about “Flyer”",
      "ann approved “Banner”",
      "mia asked about “Banner”",
      "mia recorded a use in “Home page”",
      "ann gave this statement",
    ]

    tab.click("Banner")
    expect tab.texts(css(".history p")) == ["ann approved “Banner”", "mia asked about “Banner”"]
    tab.click("Your words")
    expect tab.texts(css(".standing")) == ["Cleared", "Must come down", "Must come down"]
  })
}

test "a marketer can quote a statement, but not change it" with scenarios, test_tabs {
  play(() => {
    (_, mia, id) = ann_and_mia()
    tab = mia.open_tab("/statements/{id}")
    expect tab.texts(css("main button, main .button")) == ["Quote this"]
    expect tab.is_visible("This hasn't been quoted.") and tab.is_visible("Given by ann@example.com")
  })
}
