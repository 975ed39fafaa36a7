// Where a quotation stands today. This is worked out each time and never saved, so a use can't stay
// cleared because nobody got round to updating it.
import time { Date }
import ./permission { Channel, Permission, Terms }

// An approval keeps the terms that the customer saw when they gave it.
pub type Consent = passed | asked | approved(Terms) | declined | revoked

// A marketer closes a use by canceling the request for it, or by taking it down.
pub data Use { wording: Text, channel: Channel, consent: Consent, is_closed: Bool = false }

// Why a use has lost its permission. `ended` has the last day on which it was allowed.
pub type Reason = withdrawn | ended(Date) | revoked | channel_removed | sentence_required

pub type Standing =
  | waiting
  | cleared(last_day: Date)
  | must_come_down(Reason)
  | declined
  | lapsed  // The permission stopped before the customer answered.
  | canceled
  | taken_down
  | replaced(by_id: Text)  // A later quotation says where this use stands.

pub fn Consent.was_given(self) -> Bool { self is :passed | :approved(_) | :revoked }

// A quotation can't tell that it has been replaced, so get `replaced_by` from
// src/replacements.stet.
pub fn Use.standing(self, replaced_by: Text?, permission: Permission, today: Date) -> Standing {
  // Nothing is cleared after a withdrawal, or for a day past the customer's last.
  claim if result is :cleared(last_day) {
    not permission.is_withdrawn and today <= last_day and last_day <= permission.terms.last_day
  }

  // What's cleared would either pass today, or has an approval that hasn't run out.
  claim if result is :cleared(last_day) {
    (@consent is :passed and permission.passes(@wording, @channel, today))
      or (@consent is :approved(seen) and last_day <= seen.last_day)
  }

  // A use that passed stays cleared for as long as it would pass again, unless it's replaced.
  claim if @consent is :passed and not @is_closed and permission.passes(@wording, @channel, today) {
    result is :cleared(_) or replaced_by is not none
  }

  // A use that may have been published is never lost track of.
  spec may_be_up = not @is_closed and @consent is not :asked | :declined
  claim (result is :cleared(_) | :must_come_down(_)) == (may_be_up and replaced_by is none)
  claim (result is :replaced(_)) == (may_be_up and replaced_by is not none)

  match @consent {
    :declined => :declined
    :asked if @is_closed => :canceled
    :asked => if permission.is_in_force(today) { :waiting } else { :lapsed }
    _ if @is_closed => :taken_down
    _ if replaced_by is some(id) => :replaced(id)
    _ if permission.is_withdrawn => :must_come_down(:withdrawn)
    :revoked => :must_come_down(:revoked)
    :passed => @standing_by_terms(permission, today)
    :approved(seen) => @standing_by_approval(permission, seen, today)
  }
}

// Whether changing the permission from `before` to `after` makes this use have to come down.
pub fn Use.is_brought_down(
  self,
  replaced_by: Text?,
  before: Permission,
  after: Permission,
  today: Date,
) -> Bool {
  @standing(replaced_by, before, today) is :cleared(_)
    and @standing(replaced_by, after, today) is :must_come_down(_)
}

fn Use.standing_by_terms(self, permission: Permission, today: Date) -> Standing {
  last_day = permission.terms.last_day
  if today > last_day { return :must_come_down(:ended(last_day)) }
  concerns = permission.concerns(@wording, @channel)
  if concerns.is_empty() { return :cleared(last_day) }
  :must_come_down(if concerns.has(:new_channel) { :channel_removed } else { :sentence_required })
}

// Later terms can narrow an approval, but never widen it.
fn Use.standing_by_approval(self, permission: Permission, seen: Terms, today: Date) -> Standing {
  terms = permission.terms
  last_day = if seen.last_day < terms.last_day { seen.last_day } else { terms.last_day }
  if today > last_day { return :must_come_down(:ended(last_day)) }
  if seen.channels.has(@channel) and not terms.channels.has(@channel) {
    return :must_come_down(:channel_removed)
  }

  if terms.required.any(i => not seen.required.has(i) and not permission.is_kept_in(i, @wording)) {
    return :must_come_down(:sentence_required)
  }

  :cleared(last_day)
}
