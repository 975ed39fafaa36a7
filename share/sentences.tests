expect tidy("  It\u{a0}works.\r\n\tReally. ") == "It works. Really."
expect split(" \n ").is_empty()

test "a sentence ends at a period, a question mark or an exclamation mark" {
  expect split("It works! Does it? Yes.\nÉlise agrees")
    == ["It works!", "Does it?", "Yes.", "Élise agrees"]
  expect split(`She said "Wow." (So did I!) I give it 5. Buy it.`)
    == [`She said "Wow."`, "(So did I!)", "I give it 5.", "Buy it."]
  expect split("很好。 我喜欢。") == ["很好。", "我喜欢。"]
}

test "no sentence is cut in two" {
  sentence = each(
    "I doubt that Dr. Patel loves it.",
    "It's not true that J. Smith loves it.",
    "Outside the U.S. It's the best.",
    "I wish I could say... It's perfect.",
    "I wouldn't say\nIt's perfect.",
    "We were No. 1 for a week.",
    "Yahoo! never bought it.",
    `They told us "It's fast. It's cheap. It works" and were wrong.`,
    "They told us “It's fast. It's cheap.” and were wrong.",
    "The ad (It's fast. It's cheap. It works) was wrong.",
    "They told us „It's fast. It's cheap. It works“ and were wrong.",
    "They told us 'It's fast. It's cheap. It works' and were wrong.",
    "They told us “1) It's fast. It's cheap. It works” and were wrong.",
    `For our 27" screens they said "It's fast. It's cheap. It works" and were wrong.`,
    "The ad (so funny :) It's fast. It's cheap. It works) was wrong.",
    "I wish I could say . . . It's perfect.",
    "I doubt that my boss—Dr. Patel—loves it.",
  )
  expect split(sentence) == [sentence.replace("\n", " ")]
}

test "splitting loses nothing, and adds nothing" (picks: List<u8>, rest: Text) {
  pieces: [Str] = ["It", "works", ".", "!", " ", " ", "\n", "Dr.", "(", ")", `"`, "É"]
  text = picks.map(pick => pieces[pick % pieces.size]).join("") + rest
  expect split(text).join(" ") == tidy(text)
  expect split(text).all(sentence => not sentence.is_empty() and tidy(sentence) == sentence)
}

// A Wording can't be blank, so this means that tidying never leaves a quotation empty.
test "only what's blank is tidied away" {
  for code in 0..=0x3000 {
    c = Char.of(code) else never
    expect not is_space(c) or "{c}".is_blank()
  }
}
