// Follows "Trying it" in README.md, from where Ann has signed in. Change the two together.
import test_tabs { BrowserTab, css }
import server/scenarios { wait }
import ./helpers { invited, signed_in, verdict }
import ./main { play }

fn start_quoting(tab: BrowserTab, wording: Str, place: Str) {
  tab.click("Statements")
  tab.click(css("a", text: "Quote this"))
  tab.type("Quotation", wording)
  tab.type("Where will it appear?", place)
}

test "a newcomer can follow the README through a pass, an approval and a takedown"
    with scenarios, test_tabs {
  play(() => {
    (mia, ann) = (signed_in("admin").open_tab("/"), invited("Ann").open_tab("/"))
    ann.click("Give a statement")
    ann.type("What are you happy to be quoted on?", "I love it. It's slow. Buy it.")
    for step in ["Choose your terms", "It's slow.", "Website", "Give permission"] {
      ann.click(step)
    }

    start_quoting(mia, "I love it. It's slow.", "Home page")
    expect mia.texts(css(".words del")) == ["Buy it."] and mia.is_visible("This passes")
    mia.click("Record this use")
    expect verdict(mia).starts_with("Cleared.")

    start_quoting(mia, "I adore it.", "Pricing page")
    expect mia.is_visible("This needs Ann's approval")
    mia.click("Ask for approval")
    wait(3s)
    for step in [css("nav a", text: "Your words"), css("button", text: "Approve")] {
      ann.click(step)
    }

    wait(3s)
    expect verdict(mia).starts_with("Cleared.")

    for step in ["Manage", "Withdraw permission", "Withdraw"] { ann.click(step) }
    mia.click(css("nav a[href='/takedowns']"))
    for place in ["Home page", "Pricing page"] {
      mia.click("Mark {place} as taken down")
      mia.click("Yes, it's down")
    }

    expect mia.is_visible("Nothing has to come down.")
  })
}
