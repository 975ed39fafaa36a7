fn texts(division: Division, text: Str) -> List<Text> { division.divide(text).map(it => it.text) }

expect Division().divide(" \n ").is_empty()

test "a doubtful end starts joined, and positions count words whatever the spaces are" {
  expect Division().divide(" I\u{a0}love  it.\nAsk Sen. Lee now. Buy it.") == [
    Sentence { text: "I love it.", start: 0 },
    Sentence { text: "Ask Sen. Lee now.", start: 3, doubts: [Doubt { at: 5, word: "Sen." }] },
    Sentence { text: "Buy it.", start: 7 },
  ]
}

test "a join lasts while either word beside it does" {
  var division = Division()
  division.join("I doubt Comdr. Lee does.", 3)
  sentences: List<Text> = match each(0..5) {
    0 => ["I doubt Comdr. Lee does."]
    1 => ["It's fine.", "I really doubt Comdr. Lee does."]
    2 => ["I doubt Lieut. Lee does."]
    3 => ["I doubt Comdr. Leigh does."]
    else => ["I doubt Lieut.", "Leigh does."]
  }

  expect texts(division, sentences.join(" ")) == sentences
}

test "a separation lasts only while both words beside it do" {
  var division = Division()
  division.separate("I met the Sen. He agrees.", 4)
  sentences: List<Text> = match each(0..5) {
    0 => ["I met the Sen.", "He agrees."]
    1 => ["I once met the Sen.", "He nods."]
    2 => ["I met the Rep. He agrees."]
    3 => ["I met the Sen. Warren agrees."]
    else => ["I met the Sen. Ray at Acme. He agrees."]
  }

  expect texts(division, sentences.join(" ")) == sentences
}

test "the later of a join and a separation decides, and undoing the joins keeps the separations" {
  text = "I love Acme. It works. Buy it."
  var division = Division()
  division.separate(text, 3)
  for at in [3, 5] { division.join(text, at) }
  expect texts(division, text) == [text]
  expect texts(division.without_joins(), text) == ["I love Acme.", "It works.", "Buy it."]

  division.separate(text, 3)
  expect texts(division, text) == ["I love Acme.", "It works. Buy it."]
}

type Step = write(List<u8>) | join(u8) | separate(u8)

test "no word is lost or added, whatever is joined, separated or rewritten" (steps: List<Step>) {
  pieces: [Str] = ["It ", "works. ", "Sen.\n", "Lee\u{a0}", "2. ", "Wow! "]
  var division = Division(), text = ""
  for step in steps {
    match step {
      :write(picks) => text = picks.map(pick => pieces[pick % pieces.size]).join("")
      :join(at) => division.join(text, at % 8)
      :separate(at) => division.separate(text, at % 8)
    }

    expect texts(division, text).join(" ") == sentences.tidy(text)
  }
}
