// How a statement is divided into sentences while the customer writes it. share/sentences.stet
// suggests the ends, and the customer's corrections follow their words as they edit the text.
import diff
import ../../share/sentences { has_doubtful_end, split, words_of }

// `start` is its first word's position in the statement.
pub data Sentence { text: Text, start: Int, doubts: List<Doubt> = [] }

// A doubtful end that's joined. It comes after `word`, and before the statement's word `at`.
pub data Doubt { key at: Int, word: Text }

// Where the customer has joined and separated. With none of those, just the doubtful ends are
// joined.
pub type Division { joined: List<Gap>, separated: List<Gap> }

pub fn Division.new() -> Division { Division { joined: [], separated: [] } }

// In this and the next, `at` is the position in `text` of the word that follows the end.
pub fn Division.join(edit self, text: Str, at: Int) { @joined.push(Gap(text, at)) }

pub fn Division.separate(edit self, text: Str, at: Int) {
  gap = Gap(text, at)
  @joined.retain(it => not it.positions_in(gap.words).has(at))
  @separated.push(gap)
}

pub fn Division.without_joins(self) -> Division { Division { ..self, joined: [] } }

// A join lasts while either word beside it does. A separation needs both, since otherwise it could
// end up at a doubtful end that the customer never looked at.
pub fn Division.divide(self, text: Str) -> List<Sentence> {
  words = words_of(text).map(word => Text(word))
  joins = @joined.flat_map(gap => gap.positions_in(words))
  breaks = @separated.filter_map(gap => match gap.positions_in(words) {
    [after_one, before_other] if after_one == before_other => some(after_one)
    else => none
  })

  var whole = List<Sentence>(), at = 0, follows_a_doubt = false
  for part in split(text) {
    if at > 0 and (joins.has(at) or (follows_a_doubt and not breaks.has(at))) {
      edit last = whole[whole.size - 1]
      last.text += " {part}"
      if follows_a_doubt { last.doubts.push(Doubt { at, word: words[at - 1] }) }
    } else {
      whole.push(Sentence { text: part, start: at })
    }

    at += part.words().list().size
    follows_a_doubt = has_doubtful_end(part)
  }

  whole
}

// The space before `words[at]`, when those were the statement's words.
data Gap { words: List<Text>, at: Int }

fn Gap.new(text: Str, at: Int) -> Gap { Gap { words: words_of(text).map(word => Text(word)), at } }

// Where that is now, once for each of the two words beside it that's still there.
fn Gap.positions_in(self, words: [Text]) -> List<Int> {
  diff.items(@words, words).filter_map(change => match change {
    :same(was, now) if was == @at => some(Int(now))
    :same(was, now) if was + 1 == @at => some(Int(now) + 1)
    else => none
  })
}
