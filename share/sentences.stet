// Dividing what a customer wrote into sentences. A break in the wrong place would let half a
// sentence pass as a whole one, while a missed break only means that the customer is asked. So when
// in doubt, this doesn't break.
import unicode

const abbreviations: [Str] = [
  "approx", "assoc", "ave", "bros", "capt", "co", "col", "corp", "dept", "dr", "esp", "est", "etc",
  "excl", "gen", "gov", "inc", "incl", "jr", "lt", "ltd", "mr", "mrs", "ms", "mt", "mx", "prof",
  "rev", "sgt", "sr", "st", "univ", "vs",
]

// Leaves one space between words, and none at either end.
pub fn tidy(text: Str) -> Text { words_of(text).join(" ") }

pub fn split(text: Str) -> List<Text> {
  words = words_of(text)
  var sentences = List<Text>(), start = 0, nesting = Nesting {}
  for i, word in words {
    nesting.follow(word)
    is_last = i + 1 == words.size
    if is_last or (not nesting.is_open() and can_end(word) and can_begin(words[i + 1])) {
      sentences.push(words[start..i + 1].join(" "))
      start = i + 1
    }
  }

  sentences
}

fn words_of(text: Str) -> List<Str> {
  unicode.split_where(text, is_space).filter(word => not word.is_empty())
}

// Pasted text often has the rarer ones.
fn is_space(c: Char) -> Bool {
  c is '\t'..='\r' | ' ' | '\u{85}' | '\u{a0}' | '\u{2000}'..='\u{200a}' | '\u{2028}' | '\u{2029}'
    | '\u{202f}' | '\u{3000}'
}

// A sentence doesn't end inside brackets or double quotation marks.
type Nesting { depth: Int = 0, is_quoting: Bool = false }

fn Nesting.follow(edit self, word: Str) {
  for c in word.chars {
    match c {
      '(' | '[' | '“' | '«' => @depth += 1
      ')' | ']' | '”' | '»' => @depth = max(0, @depth - 1)
      '"' => @is_quoting = not @is_quoting
      else => {}
    }
  }
}

fn Nesting.is_open(self) -> Bool { @depth > 0 or @is_quoting }

fn without_brackets(word: Str) -> Str {
  unicode.trim_where(
    word,
    c => c is '(' | ')' | '[' | ']' | '"' | '\'' | '“' | '”' | '‘' | '’' | '«' | '»' | '¿' | '¡',
  )
}

fn can_end(word: Str) -> Bool {
  bare = without_brackets(word)
  stem = bare.strip_suffix(".")
    else return ["!", "?", "。", "！", "？"].any(mark => bare.ends_with(mark))

  // Another dot makes it an ellipsis, or something like "U.S.".
  is_initial = stem.char_count() == 1 and starts_with_letter(stem)
  not (stem.has('.') or is_initial or abbreviations.has(stem.lower_ascii()))
}

fn can_begin(word: Str) -> Bool {
  first_char(without_brackets(word)) is some(c) and unicode.is_letter(c) and not unicode.is_lower(c)
}

fn starts_with_letter(word: Str) -> Bool { first_char(word) is some(c) and unicode.is_letter(c) }

fn first_char(word: Str) -> Char? {
  for c in word.chars { return c }
  none
}
