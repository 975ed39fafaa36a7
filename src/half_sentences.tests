// Part of a sentence never passes because the form divided it in the wrong place.
import random { Rng }
import test_tabs { BrowserTab, css }
import server/scenarios { TestClient }
import ../share/permission { march }
import ./helpers { approve, invited, quote, set_terms, standing_of }
import ./main { play }
import ./statements

fn type_statement(customer: TestClient, text: Str) -> BrowserTab {
  tab = customer.open_tab("/give")
  tab.type("What are you happy to be quoted on?", text)
  tab
}

// Saves the sentences as the form shows them, and returns the statement's id.
fn save(customer: TestClient, tab: BrowserTab, sentences: List<Text>) -> Text {
  expect tab.texts(css("li .words")) == sentences
  for step in ["Choose your terms", "Website"] { tab.click(step) }
  tab.type("Last day", "2027-03-31")
  tab.click("Give permission")
  saved = copy customer.send(Server.statements.mine())[0]
  expect saved.permission.sentences == sentences
  saved.id
}

fn give(customer: TestClient, sentences: List<Text>) -> Text {
  save(customer, type_statement(customer, sentences.join(" ")), sentences)
}

test "what follows a short capitalized word or a small number doesn't pass by itself"
    with scenarios, test_tabs {
  play(() => {
    (ann, mia) = (invited("ann"), invited("mia", :marketer))
    doubt = "I doubt that Sen. Warren would recommend it."
    id = give(ann, [doubt, "Nobody outside our Ft. Worth office likes it."])
    expect standing_of(mia, quote(mia, id, "Warren would recommend it.")) == :waiting
    expect standing_of(mia, quote(mia, id, "Worth office likes it.")) == :waiting
    expect standing_of(mia, quote(mia, id, doubt)) == :cleared(march(31))

    numbered = give(ann, ["1. It is fast. 2. It is dear."])
    expect standing_of(mia, quote(mia, numbered, "It is fast. 2.")) == :waiting
  })
}

test "a customer can separate a doubtful end, and a wording still has the sentence after one"
    with scenarios, test_tabs {
  play(() => {
    (ann, mia) = (invited("ann"), invited("mia", :marketer))
    tab = type_statement(ann, "I love Acme. It's slow. Buy it.")
    expect tab.texts(css("li .words")) == ["I love Acme. It's slow.", "Buy it."]
    tab.click("Separate after “Acme.”")
    id = save(ann, tab, ["I love Acme.", "It's slow.", "Buy it."])

    passed = quote(mia, id, "I love Acme.")
    expect standing_of(mia, passed) == :cleared(march(31))
    approved = quote(mia, id, "I really love Acme. It's slow.")
    approve(ann, approved)
    set_terms(ann, id, terms => { terms.required = [1] })
    expect standing_of(mia, passed) == :must_come_down(:sentence_required)
    expect standing_of(mia, approved) == :cleared(march(31))
  })
}

test "what's inside brackets or quotation marks doesn't pass by itself" with scenarios, test_tabs {
  play(() => {
    (ann, mia) = (invited("ann"), invited("mia", :marketer))
    sentence = each(
      "I never said...‘It's fast. It's cheap. It works’ at all.",
      "He said,'It's fast. It's cheap. It works' but I disagree.",
      "The ad 【It's fast. It's cheap. It works】 was wrong.",
    )
    expect standing_of(mia, quote(mia, give(ann, [sentence]), "It's cheap.")) == :waiting
  })
}

fn draw(edit dice: Rng, choices: [Str], count: Int = 1) -> Text {
  List.filled_by(count, _ => Text(choices[dice.below(choices.size)])).join("")
}

// Returns a sentence's last word, and whether a period after it would be a doubtful end.
fn draw_last_word(edit dice: Rng) -> (Text, Bool) {
  capitals: [Str] = ["B", "K", "Q", "Z", "É", "E\u{301}", "Ж", "Σ"]
  small: [Str] = ["b", "k", "q", "z", "é", "e\u{301}", "ж", "ß"]
  prefix = draw(edit dice, ["", "", "ex-", "boss—", "*"])
  size = 2 + dice.below(4)
  (word, is_doubtful) = match dice.below(5) {
    0 => (draw(edit dice, capitals) + draw(edit dice, small, size - 1), size <= 4)
    1 => (draw(edit dice, capitals) + draw(edit dice, small, size - 2) + "'t", size <= 4)
    2 => (draw(edit dice, capitals, size), size <= 4)
    3 => (draw(edit dice, ["0", "1", "7", "٣"], size - 1), size - 1 <= 2)
    else => (draw(edit dice, small, size), false)
  }

  (prefix + word, is_doubtful)
}

test "the form starts with every doubtful end joined, and every other end apart"
    with scenarios, test_tabs {
  set_time_limit(2m)
  play(() => {
    (ann, seed) = (invited("ann"), each(0..8))
    var dice = random.new(seed), expected = List<Text>(), is_joined = false
    for _ in 0..30 {
      (word, is_doubtful) = draw_last_word(edit dice)
      mark = draw(edit dice, [".", ".", ".", "!", "?"])
      part: Text = "Ask {word}{mark}"
      if is_joined { expected[expected.size - 1] += " {part}" } else { expected.push(part) }
      is_joined = is_doubtful and mark == "."
    }

    _ = give(ann, expected)
  })
}

test "a separation lasts through other edits, and never moves to another doubtful end"
    with scenarios, test_tabs {
  play(() => {
    tab = type_statement(invited("ann"), "I met the Sen. He uses Acme. Buy it.")
    tab.click("Separate after “Sen.”")
    expect tab.texts(css("li .words")) == ["I met the Sen.", "He uses Acme. Buy it."]
    sentences: List<Text> = match each(0..4) {
      0 => ["It's true.", "I once met the Sen.", "He likes Acme. Try it."]
      1 => ["I met the Sen. Warren who uses Acme. Buy it."]
      2 => ["I met the Rep. He uses Acme. Buy it."]
      else => ["I met the Sen. Ray Sr's son at Acme. He uses Acme. Buy it."]
    }

    tab.type("What are you happy to be quoted on?", sentences.join(" "))
    expect tab.texts(css("li .words")) == sentences
  })
}

test "undoing a join leaves the doubtful ends as they were" with scenarios, test_tabs {
  play(() => {
    tab = type_statement(invited("ann"), "I love Acme. So does Sen. Lee of Maine. Buy it.")
    expect not tab.is_visible("Separate them again")
    tab.click("Separate after “Acme.”")
    for _ in 0..2 { tab.click("Join sentence 2 to the one above") }
    expect tab.count(css("li .words")) == 1
    tab.click("Separate after “Acme.”")
    expect tab.texts(css("li .words")) == ["I love Acme.", "So does Sen. Lee of Maine. Buy it."]
    tab.click("Separate them again")
    expect tab.texts(css("li .words")) == ["I love Acme.", "So does Sen. Lee of Maine.", "Buy it."]
  })
}
