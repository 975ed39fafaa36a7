// The rows that the server saves.
import calls
import time { Date }
import ../share/permission { Channel, Permission, Terms }
import ../share/places { place_key }
import ../share/renewal { Outcome }
import ../share/standing { Use }

// A form shows the message that follows each `where`.
pub type Credit = Text
  where not it.is_blank() and it.char_count() <= 120,
    "Say how you'd like to be credited, in up to 120 characters."

pub type Place = Text
  where not it.is_blank() and it.char_count() <= 200,
    "Say where it will appear, in up to 200 characters."

pub type Note = Text where it.char_count() <= 500, "Keep the note to 500 characters."

// `email` is the confirmed address of whoever gave it, since anyone can type any name or credit.
pub data Statement { credit: Credit, email: Text, permission: Permission, given_at: Moment }

pub fn Statement.check_in_force(self, today: Date) {
  if @permission.is_withdrawn {
    fail calls.invalid("The permission to quote this statement has been withdrawn.")
  }

  if not @permission.is_in_force(today) {
    fail calls.invalid("The permission to quote this statement has ended.")
  }
}

// `place` says where to find it when it has to come down, and `note` is for the customer.
pub data Quotation {
  statement_id: Text,
  marketer_id: Text,
  use: Use,
  place: Place,
  note: Note,
  submitted_at: Moment,
}

// Two quotations are the same use if their keys are equal.
pub data UseKey { statement_id: Text, wording: Text, channel: Channel, place: Text }

pub fn Quotation.use_key(self) -> UseKey {
  UseKey {
    statement_id: @statement_id,
    wording: @use.wording,
    channel: @use.channel,
    place: place_key(@place),
  }
}

// `returns` is here and below because a proof can't tell that there's memory to build a text.
pub spec fn Quotation.has_key(self, key: UseKey) -> Bool {
  @statement_id == key.statement_id
    and @use.wording == key.wording
    and @use.channel == key.channel
    and place_key(@place) returns _
    and place_key(@place) == key.place
}

// What the claims mean by the same use.
pub spec fn Quotation.is_same_use(self, other: Quotation) -> Bool {
  @statement_id == other.statement_id
    and @use.wording == other.use.wording
    and @use.channel == other.use.channel
    and place_key(@place) returns _
    and place_key(other.place) returns _
    and place_key(@place) == place_key(other.place)
}

// A marketer's request that a statement last through `last_day`. `note` is for the customer.
pub data Renewal {
  statement_id: Text,
  marketer_id: Text,
  last_day: Date,
  note: Note,
  asked_at: Moment,
  outcome: Outcome,
}

pub fn Renewal.standing(self, permission: Permission, today: Date) -> renewal.RenewalStanding {
  renewal.standing_of(@outcome, @last_day, permission, today)
}

// One line of a statement's history.
pub data Entry { at: Moment, actor_id: Text, happening: Happening }

pub type Happening =
  | given(Terms)
  | terms_changed(Terms)
  | withdrawn
  | account_disabled
  | quotation(id: Text, step: Step)
  | renewal(id: Text, step: RenewalStep)

pub type Step =
  | passed
  | asked
  | approved
  | declined
  | revoked
  | canceled
  | taken_down
  | renewed(last_day: Date)
  | moved_to(place: Text)
  | moved_from(place: Text)

pub type RenewalStep = asked(last_day: Date) | canceled | accepted(last_day: Date) | declined
