expect tidy("  It\u{a0}works.\r\n\tReally. ") == "It works. Really."
expect split(" \n ").is_empty()

test "a sentence ends at a period, a question mark or an exclamation mark" {
  expect split("It works! Does it? Yes.\nÉlise agrees")
    == ["It works!", "Does it?", "Yes.", "Élise agrees"]
  expect split(`She said "Wow." (So did I!) I give it 5. Buy it.`)
    == [`She said "Wow."`, "(So did I!)", "I give it 5.", "Buy it."]
  expect split("很好。 我喜欢。") == ["很好。", "我喜欢。"]
}

test "no sentence is cut in two" {
  sentence = each(
    "I doubt that Dr. Patel loves it.",
    "It's not true that J. Smith loves it.",
    "Outside the U.S. It's the best.",
    "I wish I could say... It's perfect.",
    "I wouldn't say\nIt's perfect.",
    "We were No. 1 for a week.",
    "Yahoo! never bought it.",
    `They told us "It's fast. It's cheap. It works" and were wrong.`,
    "They told us “It's fast. It's cheap.” and were wrong.",
    "The ad (It's fast. It's cheap. It works) was wrong.",
    "They told us „It's fast. It's cheap. It works“ and were wrong.",
    "They told us 'It's fast. It's cheap. It works' and were wrong.",
    "They told us “1) It's fast. It's cheap. It works” and were wrong.",
    `For our 27" screens they said "It's fast. It's cheap. It works" and were wrong.`,
    "The ad (so funny :) It's fast. It's cheap. It works) was wrong.",
    "I wish I could say . . . It's perfect.",
    "I doubt that my boss—Dr. Patel—loves it.",
  )
  expect split(sentence) == [sentence.replace("\n", " ")]
}

const enclosures: [(Str, Str)] = [
  ("(", ")"),
  ("[", "]"),
  ("\{", "\}"),
  ("（", "）"),
  ("「", "」"),
  ("『", "』"),
  (`"`, `"`),
  ("“", "”"),
  ("„", "“"),
  ("„", "”"),
  ("”", "”"),
  ("“", `"`),
  ("«", "»"),
  ("« ", " »"),
  ("»", "«"),
  ("‹", "›"),
  ("'", "'"),
  ("‘", "’"),
  ("‚", "‘"),
]

// Each of these has a mark that doesn't enclose anything.
const strays: [Str] = [`27"`, "27”", ":)", ":(", "1)", "users'", "users’", "'90s", "don't"]

test "what's enclosed is never cut, whatever other marks are around or in it" {
  ((open, close), ending) = (each(enclosures), each("", ".", "!"))
  others = strays.map(it => Text(it)) + enclosures.map(((left, right)) => Text("{left}so{right}"))
  for other in others {
    for (outside, inside) in [("", " {other}"), (" {other}", ""), (" {other}", " {other}")] {
      sentence: Text = "Our{outside} ad said {open}The{inside} screen is fast. It's cheap. It works{ending}{close} and lied."
      expect split("I was there. {sentence}") == ["I was there.", sentence]
    }
  }
}

// Unicode lists each opening bracket just before its closing one.
fn all_brackets() -> List<(Text, Text)> {
  var found = List<(Text, Text)>(), opening: Char? = none
  for code in 0..0x10000 {
    c = Char.of(code) else continue
    match unicode.category(c) {
      :open_punctuation => opening = c
      :close_punctuation => if opening.take() is some(open) { found.push(("{open}", "{c}")) }
      else => {}
    }
  }

  found
}

test "no bracket in Unicode has a sentence end inside it, or hides the ends around it" {
  brackets = all_brackets()
  expect brackets.size > 70
  for (open, close) in brackets {
    sentence: Text = "The ad {open}It's fast. It's cheap. It works{close} was wrong."
    sentences = ["I was there.", sentence, "It's slow."]
    expect split(sentences.join(" ")) == sentences
  }
}

test "what's enclosed is never cut, whatever punctuation is written against its marks" {
  (open, close) = each(enclosures)
  for before in ["...", "…", ",", "-", "‑", "—", ":", ";", "/", ".", "?", "*"] {
    for (start, end) in [("", ""), ("", ","), ("...", "...")] {
      for after in [" and", "—and", "-and", "...and", ",and"] {
        for stray in ["", " '90s", ` 27"`] {
          sentence: Text = "Our{stray} ad said{before}{open}{start}It's fast. It's cheap. It works{end}{close}{after} lied."
          expect split("I was there. {sentence}") == ["I was there.", sentence]
        }
      }
    }
  }
}

test "an apostrophe after punctuation doesn't hide the ends that follow it" {
  word = each("Inc.'s", "U.S.’s", "Yahoo!'s", "C++'s", "rock-'n'-roll", "mid-'90s")
  sentences: List<Text> = ["The {word} part is good.", "It's slow.", "I don't mind."]
  expect split(sentences.join(" ")) == sentences
}

test "sentences still end before, between and after what's enclosed" {
  (open, close) = each(enclosures)
  sentence: Text = "They said {open}It's fast. It works{close} and lied."
  sentences = ["I don't know.", sentence, "It's slow.", sentence, "I'd not buy it."]
  expect split(sentences.join(" ")) == sentences
}

test "no sentence ends at an ellipsis" {
  ellipsis = each("...", " ...", "…", "….", " . . .", ". . .", " [...]", " [. . .]")
  expect split("I wish I could say{ellipsis} It's perfect.").size == 1
}

test "no sentence ends at a title or an initial, whatever is written against it" {
  for short in abbreviations + ["Dr", "J", "É", "E\u{301}"] {
    for before in [" ", " ex-", "—", "/", ",", " *", " _"] {
      expect split("I doubt my boss{before}{short}. Patel loves it.").size == 1
    }
  }
}

test "an end is doubtful whatever closes after its period" {
  expect [`She said "Wow."`, "(It's by Acme.)", "I give it 【5.】"].all(it => has_doubtful_end(it))
  expect not ["It's Great.", "Wow!", "It's 100.", "It's 5%.", ""].any(it => has_doubtful_end(it))
}

test "splitting loses nothing, and adds nothing" (picks: List<u8>, rest: Text) {
  pieces: [Str] = ["It", "works", ".", "!", " ", " ", "\n", "Dr.", "(", ")", `"`, "É"]
  text = picks.map(pick => pieces[pick % pieces.size]).join("") + rest
  expect split(text).join(" ") == tidy(text)
  expect split(text).all(sentence => not sentence.is_empty() and tidy(sentence) == sentence)
}

// A Wording can't be blank, so this means that tidying never leaves a quotation empty.
test "only what's blank is tidied away" {
  for code in 0..=0x3000 {
    c = Char.of(code) else never
    expect not is_wording_space(c) or "{c}".is_blank()
  }
}
