// Finds what a quotation drops from a statement, and what it adds. Whole sentences are matched
// first, and words only between them, so that a dropped sentence shows as just that.
import diff
import extra/prose_diff { Piece }

pub fn between(sentences: [Text], wording: Str) -> List<Piece> {
  parts = parts_of(wording, sentences)
  var pieces = List<Piece>(), dropped = "", added = ""
  for change in diff.items(sentences, parts) {
    match change {
      :removed(i) => dropped += "{sentences[i]} "
      :added(i) => added += "{parts[i]} "
      :same(i, _) => {
        pieces.append(by_words(replace(edit dropped, ""), replace(edit added, "")))
        pieces.push(Piece { change: :same, text: "{sentences[i]} " })
      }
    }
  }

  pieces + by_words(dropped, added)
}

// The positions of the sentences that the wording has, unchanged and in order.
pub fn kept(sentences: [Text], wording: Str) -> List<Int> {
  diff.items(sentences, parts_of(wording, sentences)).filter_map(change => {
    if change is :same(i, _) { some(Int(i)) } else { none }
  })
}

// Divides the wording into whole sentences of the statement, and single words.
fn parts_of(wording: Str, sentences: [Text]) -> List<Text> {
  var parts = List<Text>(), rest = wording
  while not rest.is_empty() {
    found = sentences.filter(sentence => rest == sentence or rest.starts_with("{sentence} "))
    part = found.max_by(sentence => sentence.size) else Text(rest.cut(' ').0)
    rest = (rest.strip_prefix(part) else panic("the part was found there")).trim()
    parts.push(part)
  }

  parts
}

fn by_words(dropped: Str, added: Str) -> List<Piece> {
  var pieces = diff.words(dropped.trim(), added.trim()).map(segment => Piece {
    change: match segment.kind {
      :removed => :removed
      :added => :added
      else => :same
    },
    text: segment.text,
  })

  if not pieces.is_empty() { pieces.push(Piece { change: :same, text: " " }) }
  pieces
}
