import test_tabs { css }
import server/scenarios { wait }
import ./main { play }
import ./sample_book { sample_book }

test "every use is listed with its standing, and can be found by its words"
    with scenarios, test_tabs {
  play(() => {
    tab = sample_book().mia.open_tab("/uses")
    (places, standings) = (tab.texts(css("tbody .row-link")), tab.texts(css("tbody .standing")))
    expect List.filled_by(places.size, i => "{places[i]}: {standings[i]}") == [
      "Welcome email: Taken down",
      "Enterprise deck, slide 4: Must come down",
      "Funding announcement: Lapsed",
      "Pricing page: Must come down",
      "Radio spot: Canceled",
      "Small business brochure: Cleared",
      "Spring launch post: Waiting",
      "Search ads: Declined",
      "Booth wall at FinOps Live: Cleared",
      "Booth wall at FinOps Live: Replaced",
      "Customer stories page: Cleared",
    ]

    tab.type(css("input[type=search]"), "bread")
    wait(1s)
    expect tab.texts(css("tbody a")) == ["Small business brochure", "Ask to renew"]
    for cell in ["Tomas Rivera", "Print", "Mia Lindqvist", "Mar 1, 2027"] {
      expect tab.has_text(css("tbody"), cell)
    }

    tab.click("Small business brochure")
    expect tab.is_visible("A quotation of Tomas Rivera")
  })
}
