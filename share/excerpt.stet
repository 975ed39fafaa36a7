// Whether a wording is made of a statement's whole sentences, unchanged and in order, with every
// required one included.

// The wording is compared with the customer's sentences directly, and is never split itself, so
// there's only one opinion of where a sentence ends.
pub fn is_excerpt(sentences: [Text], required: [Int], wording: Str) -> Bool {
  claim result == can_reach(sentences, required, wording.bytes, sentences.size, wording.size + 1)

  // A sentence may be repeated, or be how another one begins, so taking the first match isn't
  // enough. This keeps every place in the wording where the next sentence could start.
  var starts = Set.of([0])
  for i, sentence in sentences {
    invariant every at: Int {
      starts.has(at) == can_reach(sentences, required, wording.bytes, i, at)
    }

    starts = starts_after(starts, sentence.bytes, required.has(i), wording.bytes)
  }

  starts.has(wording.size + 1)
}

fn starts_after(starts: Set<Int>, sentence: [u8], is_required: Bool, wording: [u8]) -> Set<Int> {
  claim every at: Int {
    start = at - sentence.size - 1
    result.has(at)
      == ((not is_required and starts.has(at))
        or (starts.has(start) and stands_at(wording, start, sentence)))
  }

  var next = if is_required { Set<Int>() } else { copy starts }
  for start in starts {
    invariant every at: Int {
      from = at - sentence.size - 1
      next.has(at)
        == ((not is_required and starts.has(at))
          or (starts.has(from) and not _rest.has(from) and stands_at(wording, from, sentence)))
    }

    if not (0 <= start <= wording.size) { continue }
    rest = wording[start..].strip_prefix(sentence) else continue
    if rest.is_empty() or rest[0] == ' ' { next.add(start + sentence.size + 1) }
  }

  next
}

// ## What that means

// A wording is an excerpt exactly if some choice of the sentences, which has all the required ones,
// spells it out.
pub proof fn is_exactly_a_choice_of_sentences(sentences: [Text], required: [Int], wording: Str) {
  claim is_excerpt(sentences, required, wording) == any kept: [Bool] {
    kept.size == sentences.size
      and keeps_required(kept, required)
      and spelled(sentences, kept) == wording.bytes + [' ']
  }

  if is_excerpt(sentences, required, wording) {
    reaching_gives_choice(sentences, required, wording.bytes, sentences.size, wording.size + 1)
  }

  prove every kept: [Bool] {
    if kept.size == sentences.size
        and keeps_required(kept, required)
        and spelled(sentences, kept) == wording.bytes + [' '] {
      can_reach(sentences, required, wording.bytes, sentences.size, wording.size + 1)
    }
  } by {
    choice_reaches(sentences, required, wording.bytes, kept)
  }
}

// The kept sentences in their order, each followed by a space.
spec fn spelled(sentences: [Text], kept: [Bool]) -> [u8] {
  last = kept.size - 1
  if not (0 <= last < sentences.size) { return [] }
  earlier = spelled(sentences, kept[..last])
  if kept[last] { earlier + sentences[last].bytes + [' '] } else { earlier }
}

spec fn keeps_required(kept: [Bool], required: [Int]) -> Bool {
  every i in 0..kept.size {
    if required.has(i) { kept[i] }
  }
}

// ## The proof

spec fn stands_at(wording: [u8], start: Int, sentence: [u8]) -> Bool {
  end = start + sentence.size
  0 <= start
    and end <= wording.size
    and wording[start..end] == sentence
    and (end == wording.size or wording[end] == ' ')
}

// Whether a choice among the first `count` sentences spells out the wording up to `at`.
spec fn can_reach(sentences: [Text], required: [Int], wording: [u8], count: Int, at: Int) -> Bool {
  last = count - 1
  if not (0 <= last < sentences.size) { return at == 0 }
  start = at - sentences[last].size - 1
  (not required.has(last) and can_reach(sentences, required, wording, last, at))
    or (stands_at(wording, start, sentences[last].bytes)
      and can_reach(sentences, required, wording, last, start))
}

// One such choice.
spec fn choice(sentences: [Text], required: [Int], wording: [u8], count: Int, at: Int) -> [Bool] {
  last = count - 1
  if not (0 <= last < sentences.size) { return [] }
  if not required.has(last) and can_reach(sentences, required, wording, last, at) {
    choice(sentences, required, wording, last, at) + [false]
  } else {
    choice(sentences, required, wording, last, at - sentences[last].size - 1) + [true]
  }
}

proof fn reaching_gives_choice(
  sentences: [Text],
  required: [Int],
  wording: [u8],
  count: Int,
  at: Int,
) {
  require 0 <= count <= sentences.size and can_reach(sentences, required, wording, count, at)

  spec kept = choice(sentences, required, wording, count, at)
  claim kept.size == count and keeps_required(kept, required)
  claim 0 <= at <= wording.size + 1 and spelled(sentences, kept) == (wording + [' '])[..at]

  if count == 0 { return }
  last = count - 1
  is_dropped = not required.has(last) and can_reach(sentences, required, wording, last, at)
  start = if is_dropped { at } else { at - sentences[last].size - 1 }
  reaching_gives_choice(sentences, required, wording, last, start)
}

proof fn choice_reaches(sentences: [Text], required: [Int], wording: [u8], kept: [Bool]) {
  spec text = spelled(sentences, kept)
  claim if kept.size <= sentences.size
      and keeps_required(kept, required)
      and text.size <= wording.size + 1
      and text == (wording + [' '])[..text.size] {
    can_reach(sentences, required, wording, kept.size, text.size)
  }

  if kept.size > 0 {
    choice_reaches(sentences, required, wording, kept[..kept.size - 1])
  }
}
