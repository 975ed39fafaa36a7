const praise: List<Text> = ["I love it.", "It's slow.", "Buy it."]

test "whole sentences in order are an excerpt, if the required one is there" {
  wording = each(
    "I love it. It's slow. Buy it.",
    "I love it. It's slow.",
    "It's slow.",
    "It's slow. Buy it.",
  )
  expect is_excerpt(praise, [1], wording)
}

test "nothing else is" {
  wording = each(
    "",
    "I love it. Buy it.",
    "It's slow. I love it.",
    "It's slow. It's slow.",
    "It's slow. Buy it. Now.",
    "It's slow. Buy it!",
    "it's slow.",
    "love it. It's slow.",
    "It's slow",
    "It's slow.Buy it.",
  )
  expect not is_excerpt(praise, [1], wording)
}

test "the first match isn't always the right one" {
  repeated: List<Text> = ["Wow.", "It's fast.", "Wow."]
  expect is_excerpt(repeated, [2], "Wow.")
  expect not is_excerpt(repeated, [2], "Wow. It's fast.")
  expect not is_excerpt(repeated, [0, 2], "Wow.")

  alike: List<Text> = ["Wow!", "Wow! is what I said."]
  expect is_excerpt(alike, [], "Wow! is what I said.")
}

test "many sentences that are all the same take no time" {
  sentences = List.filled(60, Text("Ha."))
  expect not is_excerpt(sentences, [], "Ha. ".repeat(30) + "No.")
}
