// What a customer has agreed to. The server decides by these functions, and the page uses the same
// ones to show what it will decide.
import time { Date }
import ./excerpt { is_excerpt }

pub table Channel | label: Str {
  website         | "Website"
  social          | "Social media"
  email           | "Email"
  ads             | "Paid ads"
  print           | "Print"
  sales           | "Sales decks"
  press           | "Press"
  events          | "Events"
}

pub type Wording = Text
  where not it.is_blank() and it.char_count() <= 2_000, "Write between 1 and 2,000 characters."

// `required` has the positions of the sentences that must stay in. With no channels, the customer
// is asked about every use.
pub data Terms { required: List<Int>, channels: List<Channel>, last_day: Date }

pub data Permission { sentences: List<Text>, terms: Terms, is_withdrawn: Bool = false }

// A permission lasts through its last day.
pub fn Permission.is_in_force(self, today: Date) -> Bool {
  // The rules and the mutations both call this, so only a claim of its own would notice a slip.
  claim if @is_withdrawn or today > @terms.last_day { not result } else { result }

  not @is_withdrawn and today <= @terms.last_day
}

pub fn Permission.text(self) -> Text { @sentences.join(" ") }

// Whether a quotation may be used without asking. Nothing but this one permission is looked at, so
// no other statement or earlier approval can help it to pass.
pub fn Permission.passes(self, wording: Str, channel: Channel, today: Date) -> Bool {
  claim result
    == (not @is_withdrawn
      and today <= @terms.last_day
      and @terms.channels.has(channel)
      and is_excerpt(@sentences, @terms.required, wording))

  @is_in_force(today) and @concerns(wording, channel).is_empty()
}

// Why a quotation has to go to the customer.
pub type Concern = reworded | drops_required | new_channel

pub fn Permission.concerns(self, wording: Str, channel: Channel) -> List<Concern> {
  var found = List<Concern>()
  if not is_excerpt(@sentences, @terms.required, wording) {
    is_reworded = not is_excerpt(@sentences, [], wording)
    if is_reworded { found.push(:reworded) }
    if not is_reworded or @terms.required.any(i => not @is_kept_in(i, wording)) {
      found.push(:drops_required)
    }
  }

  if not @terms.channels.has(channel) { found.push(:new_channel) }
  found
}

// Whether the sentence at `position` is anywhere in the wording.
pub fn Permission.is_kept_in(self, position: Int, wording: Str) -> Bool {
  @sentences.get(position) is some(sentence) and wording.contains(sentence)
}
