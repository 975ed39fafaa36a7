// Dividing what a customer wrote into sentences. A break in the wrong place would let half a
// sentence pass as a whole one, while a missed break only means that the customer is asked. So when
// in doubt, this doesn't break.
import unicode

const abbreviations: [Str] = [
  "approx", "assoc", "ave", "bros", "capt", "co", "col", "corp", "dept", "dr", "esp", "est", "etc",
  "excl", "gen", "gov", "inc", "incl", "jr", "lt", "ltd", "mr", "mrs", "ms", "mt", "mx", "prof",
  "rev", "sgt", "sr", "st", "univ", "vs",
]

// Leaves one space between words, and none at either end.
pub fn tidy(text: Str) -> Text { words_of(text).join(" ") }

// This divides at doubtful ends too.
pub fn split(text: Str) -> List<Text> {
  words = words_of(text)
  var is_enclosed = List.filled(words.size, false)  // of the space after each word
  marks = marks_in(words)
  for pair in Pair.all {
    pair.enclose(marks.filter(it => it.pair == pair), edit is_enclosed)
  }

  var sentences = List<Text>(), start = 0
  for i, word in words {
    is_last = i + 1 == words.size
    if is_last or (not is_enclosed[i] and can_end(word) and can_begin(words[i + 1])) {
      sentences.push(words[start..i + 1].join(" "))
      start = i + 1
    }
  }

  sentences
}

pub fn words_of(text: Str) -> List<Str> {
  unicode.split_where(text, is_wording_space).filter(word => not word.is_empty())
}

// Pasted text often has the rarer ones. places.stet also counts U+1680, U+205F and U+2800. Don't
// add any here, since saved wordings were tidied by this list, and new ones are compared with them.
fn is_wording_space(c: Char) -> Bool {
  c is '\t'..='\r' | ' ' | '\u{85}' | '\u{a0}' | '\u{2000}'..='\u{200a}' | '\u{2028}' | '\u{2029}'
    | '\u{202f}' | '\u{3000}'
}

// ## Whether a wording has a sentence

// `parts` are the wording's own sentences. It takes a run of them, and not just one, since a
// customer can join several into one.
pub fn is_run_of(sentence: Str, parts: [Text]) -> Bool {
  claim result == has_run(parts, sentence)

  for from in 0..parts.size {
    if is_first_run(sentence, parts[from..]) { return true }
  }

  false
}

fn is_first_run(text: Str, parts: [Text]) -> Bool {
  claim terminates
  claim result == any count in 1..=parts.size { parts[..count].join(" ") == text }

  first = parts.first() else return false
  prove every count in 2..=parts.size {
    parts[..count].join(" ").bytes == first.bytes + [' '] + parts[1..][..count - 1].join(" ").bytes
  }

  prove parts[..1].join(" ") == first
  rest = text.strip_prefix(first) else return false

  // allow(deep-input): a wording has at most 2,000 characters, and so 1,000 parts.
  rest.is_empty() or (rest.strip_prefix(" ") is some(more) and is_first_run(more, parts[1..]))
}

// What the claims mean by a wording's having a sentence.
pub spec fn has_sentence(wording: Str, sentence: Str) -> Bool { has_run(split(wording), sentence) }

spec fn has_run(parts: [Text], sentence: Str) -> Bool {
  any from in 0..parts.size {
    any to in from + 1..=parts.size { parts[from..to].join(" ") == sentence }
  }
}

// ## Brackets and quotation marks

// A sentence doesn't end inside any of these. Each mark is only matched with those of its own pair.
type Pair = round | square | curly | corner | rare_bracket | double | angle | single

fn pair_of(c: Char) -> Pair? {
  if is_in_word(c) { return none }
  match c {
    '(' | ')' | '（' | '）' => :round
    '[' | ']' => :square
    '{' | '}' => :curly
    '「' | '」' | '『' | '』' => :corner
    '"' | '“' | '”' | '„' => :double
    '«' | '»' | '‹' | '›' => :angle
    '\'' | '‘' | '’' | '‚' => :single
    _ if unicode.category(c) is :open_punctuation | :close_punctuation => :rare_bracket
    else => none
  }
}

// Where a mark is among its word's letters and digits.
type Spot =
  | starts_word        // (It
  | ends_word          // works.)
  | after_punctuation  // said,'It. Only a quotation mark counts as this.
  | elsewhere          // works)and, or with no letter beside it

type Mark {
  pair: Pair,
  word: Int,  // the position of the word that it's in
  spot: Spot,
  is_usually_closing: Bool,
}

// Languages disagree about which quotation mark opens, so its spot counts for more than its shape.
fn Mark.opens(self, is_inside_pair: Bool) -> Bool {
  match @spot {
    :starts_word => true
    :after_punctuation => not is_inside_pair
    :ends_word | :elsewhere => not is_inside_pair and not @is_usually_closing
  }
}

// Whether a mark that's taken to open may really close what `previous` began.
fn Mark.may_close(self, previous: Mark) -> Bool {
  match @spot {
    :starts_word => false
    :ends_word => true
    :after_punctuation | :elsewhere => previous.spot is :after_punctuation
  }
}

// `marks` are this pair's, in order. What looked like a closing mark may have been an inch mark, a
// smiley or an apostrophe. So if the next one may close too, the text between them is also
// enclosed.
fn Pair.enclose(self, marks: [Mark], edit is_enclosed: List<Bool>) {
  var depth = 0
  var last: Mark? = none  // This stays none until a mark has opened.
  for mark in marks {
    is_inside_pair = depth > 0
    opens = mark.opens(is_inside_pair)
    if last is some(previous) and (is_inside_pair or not opens or mark.may_close(previous)) {
      is_enclosed[previous.word..mark.word].fill(true)
    }

    depth = if opens { depth + 1 } else { max(0, depth - 1) }
    if opens or last is not none { last = mark }
  }

  // What's never closed encloses the rest, unless it's a single mark, as in '90s.
  if depth > 0 and self is not :single and last is some(mark) {
    is_enclosed[mark.word..].fill(true)
  }
}

fn marks_in(words: [Str]) -> List<Mark> {
  var found = List<Mark>()
  for i, word in words {
    for (at, c) in unicode.char_indices(word) {
      pair = pair_of(c) else continue
      spot = spot_between(word[..at], word[at + "{c}".size..], pair) else continue
      is_usually_closing =
        pair is :single or c is '”' | '»' | '›' or unicode.category(c) is :close_punctuation
      found.push(Mark { pair, word: i, spot, is_usually_closing })
    }
  }

  found
}

// `before` and `after` are the rest of the mark's word. Returns none for an apostrophe.
fn spot_between(before: Str, after: Str, pair: Pair) -> Spot? {
  // A colon or a dash begins a new word, as in "said:“It".
  follows_text = has_text(before) and not [":", "—", "–"].any(it => before.ends_with(it))
  if pair is :single and follows_text and is_apostrophe(before, after) { return none }
  if not has_text(after) {
    return if has_text(before) { :ends_word } else { :elsewhere }
  }

  if not follows_text { return :starts_word }
  is_quotation_mark = pair is :double | :angle | :single
  if is_quotation_mark and not ends_in_word(before) { :after_punctuation } else { :elsewhere }
}

// An apostrophe is inside a word, or makes a possessive such as "Inc.'s".
fn is_apostrophe(before: Str, after: Str) -> Bool {
  next = unicode.split_prefix_where(after, is_in_word).0
  next == "s" or (ends_in_word(before) and not next.is_empty())
}

fn ends_in_word(part: Str) -> Bool {
  not unicode.split_suffix_where(part, is_in_word).1.is_empty()
}

fn has_text(part: Str) -> Bool {
  not unicode.trim_where(part, c => not is_in_word(c)).is_empty()
}

fn is_in_word(c: Char) -> Bool { unicode.is_word_char(c) and c != '_' }

fn without_brackets(word: Str) -> Str {
  unicode.trim_where(word, c => c is '¿' | '¡' or pair_of(c) is not none)
}

// ## Where a sentence can end and begin

fn can_end(word: Str) -> Bool {
  bare = without_brackets(word)
  stem = bare.strip_suffix(".")
    else return ["!", "?", "。", "！", "？"].any(mark => bare.ends_with(mark))

  // Another dot makes it an ellipsis, or something like "U.S.". A dot by itself may end ". . .".
  if stem.has('.') or stem.ends_with("…") or word.starts_with(".") { return false }

  last = last_word_in(stem)
  is_initial = unicode.grapheme_count(last) == 1 and starts_with_letter(last)
  not (is_initial or abbreviations.has(last.lower_ascii()))
}

// Whether one of `split`'s sentences may really stop at an abbreviation or an item's number, as in
// "Sen." and "2.". Text can't settle that, so the form joins it to the next and asks the customer.
pub fn has_doubtful_end(sentence: Str) -> Bool {
  word = words_of(sentence).last() else return false
  stem = without_brackets(word).strip_suffix(".") else return false
  last = last_word_in(stem).replace("'", "").replace("’", "")
  first = first_char(last) else return false
  size = unicode.grapheme_count(last)
  is_capital = unicode.category(first) is :uppercase_letter | :titlecase_letter
  is_number = unicode.trim_where(last, unicode.is_digit).is_empty()
  (is_capital and size <= 4) or (is_number and size <= 2)
}

// A title may be written against something else, as in "ex-Gov.".
fn last_word_in(stem: Str) -> Str {
  unicode.split_suffix_where(stem, c => is_in_word(c) or c is '\'' | '’').1
}

fn can_begin(word: Str) -> Bool {
  first_char(without_brackets(word)) is some(c) and unicode.is_letter(c) and not unicode.is_lower(c)
}

fn starts_with_letter(word: Str) -> Bool { first_char(word) is some(c) and unicode.is_letter(c) }

fn first_char(word: Str) -> Char? {
  for c in word.chars { return c }
  none
}
