// Finds what a quotation drops from a statement, and what it adds. Whole sentences are matched
// first, and words only between them, so that a dropped sentence shows as just that.
import diff
import extra/prose_diff { Piece }

pub fn between(sentences: [Text], wording: Str) -> List<Piece> {
  parts = parts_of(wording, sentences)
  var pieces = List<Piece>(), dropped = List<Text>(), added = List<Text>()
  for change in diff.items(sentences, parts) {
    match change {
      :removed(i) => for word in sentences[i].words() { dropped.push(word) }
      :added(i) => for word in parts[i].words() { added.push(word) }
      :same(i, _) => {
        add_words(edit pieces, replace(edit dropped, []), replace(edit added, []))
        add(edit pieces, :same, sentences[i])
      }
    }
  }

  add_words(edit pieces, dropped, added)
  pieces
}

// The positions of the sentences that the wording has, unchanged and in order.
pub fn kept(sentences: [Text], wording: Str) -> List<Int> {
  diff.items(sentences, parts_of(wording, sentences)).filter_map(change => {
    if change is :same(i, _) { some(Int(i)) } else { none }
  })
}

// Divides the wording into whole sentences of the statement, and single words.
fn parts_of(wording: Str, sentences: [Text]) -> List<Text> {
  var parts = List<Text>(), rest = wording
  while not rest.is_empty() {
    found = sentences.filter(sentence => rest == sentence or rest.starts_with("{sentence} "))
    part = found.max_by(sentence => sentence.size) else Text(rest.cut(' ').0)
    rest = (rest.strip_prefix(part) else panic("the part was found there")).trim()
    parts.push(part)
  }

  parts
}

// A word keeps its punctuation, or one sentence's period could be matched with another's.
fn add_words(edit pieces: List<Piece>, before: [Text], after: [Text]) {
  for change in diff.items(before, after) {
    match change {
      :removed(i) => add(edit pieces, :removed, before[i])
      :added(i) => add(edit pieces, :added, after[i])
      :same(i, _) => add(edit pieces, :same, before[i])
    }
  }
}

fn add(edit pieces: List<Piece>, change: prose_diff.Change, text: Str) {
  if pieces.last()?.change == change {
    pieces[pieces.size - 1].text += " {text}"
    return
  }

  if not pieces.is_empty() { pieces.push(Piece { change: :same, text: " " }) }
  pieces.push(Piece { change, text })
}
