// What a customer has agreed to. The server decides by these functions, and the page uses the same
// ones to show what it will decide.
import time { Date }
import ./excerpt { is_excerpt }
import ./sentences { has_sentence, is_run_of, split }

pub table Channel | label: Str {
  website         | "Website"
  social          | "Social media"
  email           | "Email"
  ads             | "Paid ads"
  print           | "Print"
  sales           | "Sales decks"
  press           | "Press"
  events          | "Events"
}

pub type Wording = Text
  where not it.is_blank() and it.char_count() <= 2_000, "Write between 1 and 2,000 characters."

// `required` has the positions of the sentences that must stay in. With no channels, the customer
// is asked about every use.
pub data Terms { required: List<Int>, channels: List<Channel>, last_day: Date }

// One thing that terms can ask of a use.
pub type Restriction = not_on(Channel) | must_keep(position: Int)

pub fn Terms.imposes(self, restriction: Restriction) -> Bool {
  match restriction {
    :not_on(channel) => not @channels.has(channel)
    :must_keep(position) => @required.has(position)
  }
}

// Changes of terms are numbered from 1. `imposed_in` has the last one that brought each restriction
// in, so that an approval can tell whether one has been dropped and restored since.
pub data Revisions { latest: Int = 0, imposed_in: Map<Restriction, Int> = Map() }

pub fn Revisions.is_imposed_after(self, revision: Int, restriction: Restriction) -> Bool {
  @imposed_in.get(restriction) is some(imposed) and imposed > revision
}

// This is true of a new statement's, and each change of terms keeps it so.
pub spec fn Revisions.is_valid(self) -> Bool {
  every it: Restriction { not @is_imposed_after(@latest, it) }
}

pub data Permission {
  sentences: List<Text>,
  terms: Terms,
  is_withdrawn: Bool = false,
  revisions: Revisions = Revisions {},
}

pub fn Permission.with_terms(self, terms: Terms) -> Permission {
  claim identical(result, Permission { ..self, terms, revisions: result.revisions })
  claim result.revisions.latest == @revisions.latest + 1
  claim if @revisions.is_valid() { result.revisions.is_valid() }
  claim every it: Restriction {
    is_new = terms.imposes(it) and not @terms.imposes(it)
    result.revisions.imposed_in.get(it)
      == if is_new { some(result.revisions.latest) } else { @revisions.imposed_in.get(it) }
  }

  var revisions = Revisions { ..@revisions, latest: @revisions.latest + 1 }
  for channel in @terms.channels {
    if not terms.channels.has(channel) { revisions.imposed_in[:not_on(channel)] = revisions.latest }
  }

  for i in terms.required {
    if not @terms.required.has(i) { revisions.imposed_in[:must_keep(i)] = revisions.latest }
  }

  Permission { ..self, terms, revisions }
}

// A permission lasts through its last day.
pub fn Permission.is_in_force(self, today: Date) -> Bool {
  // The rules and the mutations both call this, so only a claim of its own would notice a slip.
  claim if @is_withdrawn or today > @terms.last_day { not result } else { result }

  not @is_withdrawn and today <= @terms.last_day
}

pub fn Permission.text(self) -> Text { @sentences.join(" ") }

// Whether a quotation may be used without asking. Nothing but this one permission is looked at, so
// no other statement or earlier approval can help it to pass.
pub fn Permission.passes(self, wording: Str, channel: Channel, today: Date) -> Bool {
  claim result
    == (not @is_withdrawn
      and today <= @terms.last_day
      and @terms.channels.has(channel)
      and is_excerpt(@sentences, @terms.required, wording))

  @is_in_force(today) and @concerns(wording, channel).is_empty()
}

// Why a quotation has to go to the customer.
pub type Concern = reworded | drops_required | new_channel

pub fn Permission.concerns(self, wording: Str, channel: Channel) -> List<Concern> {
  var found = List<Concern>()
  if not is_excerpt(@sentences, @terms.required, wording) {
    is_reworded = not is_excerpt(@sentences, [], wording)
    if is_reworded { found.push(:reworded) }
    if not is_reworded or not @lacking(@terms.required, wording).is_empty() {
      found.push(:drops_required)
    }
  }

  if not @terms.channels.has(channel) { found.push(:new_channel) }
  found
}

// Returns those of `positions` whose sentence the wording lacks.
pub fn Permission.lacking(self, positions: [Int], wording: Str) -> List<Int> {
  claim every i: Int {
    result.has(i)
      == (positions.has(i)
        and not (0 <= i < @sentences.size and has_sentence(wording, @sentences[i])))
  }

  if positions.is_empty() { return [] }  // Dividing a wording is slow.
  parts = split(wording)
  positions.filter(i => not (@sentences.get(i) is some(sentence) and is_run_of(sentence, parts)))
}
