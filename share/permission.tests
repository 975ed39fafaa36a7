// Scenes are set in 2027, and start on March 1.
pub fn date(month: Int, day: Int) -> Date { Date.of(2027, month, day) else never }

pub fn march(day: Int) -> Date {
  Date.of(2027, 3, day) else panic("that's not a day in March")
}

// The second sentence has to stay in.
pub fn sample_permission() -> Permission {
  Permission {
    sentences: ["I love it.", "It's slow.", "Buy it."],
    terms: Terms { required: [1], channels: [:website, :email], last_day: march(10) },
  }
}

test "a quotation passes through the last day, unless the permission is withdrawn" {
  var permission = sample_permission()
  expect permission.passes("It's slow.", :email, march(10))
  expect not permission.passes("It's slow.", :email, march(11))
  expect not permission.passes("It's slow.", :print, march(10))
  permission.is_withdrawn = true
  expect not permission.passes("It's slow.", :email, march(1))
}

test "each reason to ask the customer is named" {
  permission = sample_permission()
  expect permission.concerns("I love it. It's slow.", :website).is_empty()
  expect permission.concerns("I love it. It's slow.", :ads) == [:new_channel]
  expect permission.concerns("I love it.", :website) == [:drops_required]
  expect permission.concerns("It's slow. I love it.", :website) == [:reworded]
  expect permission.concerns("I love it!", :ads) == [:reworded, :drops_required, :new_channel]
}

// Each of these is one whole sentence, whichever others are around it.
const whole_sentences: [Str] = [
  "It's slow.",
  "Buy it.",
  "Nobody thinks It's slow.",
  "It's slow.ish, they say.",
  "They said “Wow. It's slow. Buy it. Yes” and lied.",
  "Dr. Buy it.",
]

test "a wording has a sentence just if that's a run of its own" (
  picks: List<u8>,
  wanted: List<u8>,
) {
  written = picks.map(pick => whole_sentences[pick % whole_sentences.size])
  run = wanted[..min(wanted.size, 3)].map(pick => whole_sentences[pick % 3])
  if run.is_empty() { return }

  var permission = sample_permission()
  permission.sentences[1] = run.join(" ")
  wording = written.join(" ") + " Wow."
  is_there = List.filled_by(written.size, i => written[i..].starts_with(run)).has(true)
  expect permission.concerns(wording, :website).has(:drops_required) == not is_there
}

test "an excerpt passes even where its breaks would be missed" {
  var permission = sample_permission()
  permission.sentences[0] = "I asked my Dr."
  wording = "I asked my Dr. It's slow."
  expect permission.lacking([1], wording) == [1]
  expect permission.passes(wording, :website, march(1))
    and permission.concerns(wording, :website).is_empty()
}
