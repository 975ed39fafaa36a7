import test_tabs { css }
import server/scenarios { wait }
import ../share/permission { Permission, Terms, march }
import ./helpers { invited, signed_in }
import ./main { play }
import ./statements

const words = "What are you happy to be quoted on?"

test "a customer writes a statement, corrects its sentences and sets its terms"
    with scenarios, test_tabs {
  play(() => {
    ann = invited("ann")
    tab = ann.open_tab("/")
    expect tab.has_text(css("main"), "You haven't given a statement yet")
    tab.click("Give a statement")
    tab.type(words, "I love it. I doubt Comdr. Lee does.\nBuy it.")
    expect tab.texts(css("li .words")) == ["I love it.", "I doubt Comdr.", "Lee does.", "Buy it."]
    tab.click("Join sentence 3 to the one above")
    tab.type("How should we credit you?", "Ann, Fernway")
    tab.click("Choose your terms")
    tab.click("Back")
    tab.click("Choose your terms")

    expect tab.value("Last day") == "2028-03-01"
    for choice in ["I doubt Comdr. Lee does.", "Print", "Website"] { tab.click(choice) }
    tab.type("Last day", "2027-03-20")
    tab.click("Give permission")
    expect ann.send(Server.statements.mine())[0].permission == Permission {
      sentences: ["I love it.", "I doubt Comdr. Lee does.", "Buy it."],
      terms: Terms { required: [1], channels: [:website, :print], last_day: march(20) },
    }

    expect tab.texts(css(".statement mark")) == ["I doubt Comdr. Lee does."]
    expect tab.texts(css(".statement .credit")) == ["— Ann, Fernway"]
    expect tab.texts(css(".statement .badge")) == ["Website", "Print"]
    expect tab.texts(css(".statement .status")) == ["Through Mar 20, 2027"]

    tab.visit("/give")
    expect tab.value(words) == ""
  })
}

test "two sentences stay joined when one of them is corrected" with scenarios, test_tabs {
  play(() => {
    tab = invited("ann").open_tab("/give")
    tab.type(words, "I love it. I doubt Comdr. Lee dose.")
    tab.click("Join sentence 3 to the one above")
    tab.type(words, "I love it. I doubt Comdr. Lee does.")
    expect tab.texts(css("li .words")) == ["I love it.", "I doubt Comdr. Lee does."]
  })
}

test "going back to the words doesn't lose the terms" with scenarios, test_tabs {
  play(() => {
    ann = invited("ann")
    tab = ann.open_tab("/give")
    tab.type(words, "I love it. It's slow.")
    for step in ["Choose your terms", "It's slow.", "Print"] { tab.click(step) }
    tab.type("Last day", "2027-03-20")
    for step in ["Back", "Choose your terms", "Give permission"] { tab.click(step) }
    expect ann.send(Server.statements.mine())[0].permission.terms
      == Terms { required: [1], channels: [:print], last_day: march(20) }
  })
}

test "what a customer has joined or ticked stays with its words, whichever sentence they edit"
    with scenarios, test_tabs {
  set_time_limit(2m)
  play(() => {
    ann = invited("ann")
    tab = ann.open_tab("/give")
    var sentences: List<Text> = ["Lee does.", "I doubt Comdr. Lee does.", "Buy it."]
    tab.type(words, sentences.join(" "))
    tab.click("Join sentence 3 to the one above")
    for step in ["Choose your terms", "I doubt Comdr. Lee does.", "Back"] { tab.click(step) }

    var caveat = 1
    match each(0..7) {
      0 => sentences[0] = "Kim really does."
      1 => sentences[1] = "I very much doubt Comdr. Lee does."
      2 => sentences[1] = "I doubt Lieut. Lee does."
      3 => sentences[1] = "I doubt Comdr. Leigh does."
      4 => sentences[2] = "Try it."
      5 => {
        sentences.insert(0, "It's fine.")
        caveat = 2
      }
      else => {
        _ = sentences.remove(0)
        caveat = 0
      }
    }

    tab.type(words, sentences.join(" "))
    for step in ["Choose your terms", "Give permission"] { tab.click(step) }
    permission = copy ann.send(Server.statements.mine())[0].permission
    expect permission.sentences == sentences and permission.terms.required == [caveat]
  })
}

test "mistakes are explained, and a lost reply doesn't save it twice" with scenarios, test_tabs {
  set_time_limit(120s)
  play(() => {
    ann = invited("ann")
    tab = ann.open_tab("/give")
    tab.type(words, "a".repeat(2_001))
    tab.click("Choose your terms")
    expect tab.is_visible("Write between 1 and 2,000 characters.")
    tab.type(words, "I love it.")
    tab.click("Choose your terms")
    tab.type("Last day", "2027-02-28")
    tab.click("Give permission")
    expect tab.is_visible("That day has passed. Choose a later one.")

    tab.type("Last day", "2027-03-01")
    tab.set_network(:lost_reply(1))
    tab.click("Give permission")
    wait(45s)
    expect ann.send(Server.statements.mine()).size == 1
    expect tab.is_visible("Ask before every use")
  })
}

test "the staff aren't offered the form" with scenarios, test_tabs {
  play(() => {
    expect signed_in("admin").open_tab("/give").is_visible("Only a customer can give a statement.")
  })
}
