// Two places are the same if they differ only in capitals, extra or unusual spaces, invisible
// characters, or how an accent is stored.
import unicode

pub fn place_key(place: Str) -> Text {
  // What's invisible goes first, since it may come between a letter and its accent.
  visible = unicode.split_where(place, is_invisible).join("")
  folded = unicode.nfd(unicode.fold_full(unicode.nfd(visible)))

  // Folding leaves out Turkish, where the capital of ı is I and that of i is İ.
  dotted = folded.replace("ı", "i").replace("i\u{307}", "i")
  unicode.split_where(dotted, is_place_space).filter(word => not word.is_empty()).join(" ")
}

// This counts more than `is_wording_space` in sentences.stet, so that no space can hide a no. It
// has all of Unicode's, and U+2800, an empty Braille cell that people paste as one.
fn is_place_space(c: Char) -> Bool { c.is_space() or c == '\u{2800}' }

fn is_invisible(c: Char) -> Bool {
  unicode.is_default_ignorable(c) or (unicode.category(c) is :control and not is_place_space(c))
}
