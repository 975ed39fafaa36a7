const statement: List<Text> = ["Wow.", "It is fast.", "It is cheap.", "Wow."]

// Puts what's dropped in square brackets, and what's added in angle brackets.
fn marked(wording: Str) -> Text {
  texts = between(statement, wording).map(piece => match piece.change {
    :removed => Text("[{piece.text}]")
    :added => "<{piece.text}>"
    else => piece.text
  })

  texts.join("").trim()
}

expect marked("It is cheap.") == "[Wow. It is fast.] It is cheap. [Wow.]"
expect marked("It is fast. Wow.") == "[Wow.] It is fast. [It is cheap.] Wow."
expect marked("Wow. It is fast. It is free. Wow.") == "Wow. It is fast. It is [cheap.] <free.> Wow."
expect marked("Wow. It was fast. Wow.") == "Wow. It [is] <was> fast. [It is cheap.] Wow."
expect marked("") == "[Wow. It is fast. It is cheap. Wow.]"
expect kept(statement, "It is fast. It is free. Wow.") == [1, 3]

test "no change is hidden, since both texts can be read back from the pieces" (picks: List<u8>) {
  parts: [Str] = ["Wow.", "It is fast.", "It is cheap.", "It", "is", "not", "fast.", "é"]
  wording = picks.map(pick => parts[pick % parts.size]).join(" ")
  pieces = between(statement, wording)
  for (left_out, text) in [
    (prose_diff.Change.added, statement.join(" ")),
    (prose_diff.Change.removed, wording),
  ] {
    read_back = pieces.filter(piece => piece.change != left_out).map(piece => piece.text).join("")
    expect read_back.words().list() == text.words().list()
  }
}
