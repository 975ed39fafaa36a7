// Where a quotation stands today. This is worked out each time and never saved, so a use can't stay
// cleared because nobody got round to updating it.
import time { Date }
import ./permission { Channel, Permission, Restriction, Terms }
import ./sentences { has_sentence }

// An approval keeps the terms that the customer saw when they gave it. A renewal can move their
// last day later.
pub type Consent = passed | asked | approved(Terms) | declined | revoked

pub data Use {
  wording: Text,
  channel: Channel,
  consent: Consent,
  is_closed: Bool = false,  // A marketer has canceled the request for it, or taken it down.
  approved_in: Int = 0,     // the latest revision of the terms when it was approved
}

// Why a use has lost its permission. `ended` has the last day on which it was allowed.
pub type Reason = withdrawn | ended(Date) | revoked | said_no | channel_removed | sentence_required

pub type Standing =
  | waiting
  | cleared(last_day: Date)
  | must_come_down(Reason)
  | declined
  | lapsed  // The permission stopped before the customer answered.
  | canceled
  | taken_down
  | replaced(by_id: Text)  // A later quotation says where this use stands.

// Whether the quotation ever passed or was approved. Taking an approval back doesn't change that.
pub fn Consent.was_given(self) -> Bool { self is :passed | :approved(_) | :revoked }

// What outweighs a quotation's own consent: a later quotation that has replaced it, and a no that
// stands against its use. A quotation can't tell these by itself, so src/standings.stet finds them.
pub data Overrides { replaced_by: Text?, has_said_no: Bool }

// This is for a quotation that's known to have neither, and for claims about the terms alone.
pub const no_overrides = Overrides { replaced_by: none, has_said_no: false }

pub fn Use.standing(self, overrides: Overrides, permission: Permission, today: Date) -> Standing {
  // A use is cleared for just as long as it has permission, unless it's closed or overridden.
  claim (result is :cleared(_))
    == (not @is_closed
      and overrides.replaced_by is none
      and not overrides.has_said_no
      and @is_permitted(permission, today))

  // The day that's shown is the sooner of the statement's last and an approval's own.
  claim if result is :cleared(last_day) {
    if @consent is :approved(seen) and seen.last_day < permission.terms.last_day {
      last_day == seen.last_day
    } else {
      last_day == permission.terms.last_day
    }
  }

  // Whatever `is_permitted` says, nothing is cleared after a withdrawal, or for a day past the
  // customer's last.
  claim if result is :cleared(last_day) {
    not permission.is_withdrawn and today <= last_day and last_day <= permission.terms.last_day
  }

  // The reason that's given for a takedown fits what has happened.
  claim if result is :must_come_down(reason) {
    match reason {
      :withdrawn => permission.is_withdrawn
      :ended(last_day) => last_day < today
      :revoked => @consent is :revoked
      :said_no => overrides.has_said_no
      :channel_removed => not permission.terms.channels.has(@channel)
      :sentence_required => permission.is_in_force(today) and @consent is not :revoked
    }
  }

  claim if result is :must_come_down(reason) and overrides.has_said_no and @consent is :passed {
    reason is :said_no
  }

  // A request waits for as long as it can be answered, whatever the terms have become.
  spec is_unanswered = @consent is :asked and not @is_closed
  claim (result is :waiting) == (is_unanswered and permission.is_in_force(today))

  // A use that may have been published is never lost track of.
  spec may_be_up = not @is_closed and @consent is not :asked | :declined
  claim (result is :cleared(_) | :must_come_down(_))
    == (may_be_up and overrides.replaced_by is none)
  claim (result is :replaced(_)) == (may_be_up and overrides.replaced_by is not none)
  claim if result is :replaced(id) { overrides.replaced_by == id }

  match @consent {
    :declined => :declined
    :asked if @is_closed => :canceled
    :asked => if permission.is_in_force(today) { :waiting } else { :lapsed }
    _ if @is_closed => :taken_down
    _ if overrides.replaced_by is some(id) => :replaced(id)
    :passed | :approved(_) if overrides.has_said_no => :must_come_down(:said_no)
    _ if permission.is_withdrawn => :must_come_down(:withdrawn)
    :revoked => :must_come_down(:revoked)
    :passed => @standing_by_terms(permission, today)
    :approved(seen) => @standing_by_approval(permission, seen, today)
  }
}

// Whether changing the permission from `before` to `after` makes this use have to come down.
pub fn Use.is_brought_down(
  self,
  overrides: Overrides,
  before: Permission,
  after: Permission,
  today: Date,
) -> Bool {
  @standing(overrides, before, today) is :cleared(_)
    and @standing(overrides, after, today) is :must_come_down(_)
}

fn Use.standing_by_terms(self, permission: Permission, today: Date) -> Standing {
  last_day = permission.terms.last_day
  if today > last_day { return :must_come_down(:ended(last_day)) }
  concerns = permission.concerns(@wording, @channel)
  if concerns.is_empty() { return :cleared(last_day) }
  :must_come_down(if concerns.has(:new_channel) { :channel_removed } else { :sentence_required })
}

// Later terms can narrow an approval, but never widen it.
fn Use.standing_by_approval(self, permission: Permission, seen: Terms, today: Date) -> Standing {
  terms = permission.terms
  last_day = if seen.last_day < terms.last_day { seen.last_day } else { terms.last_day }
  if today > last_day { return :must_come_down(:ended(last_day)) }
  if not terms.channels.has(@channel) and not @is_exception_to(:not_on(@channel), permission) {
    return :must_come_down(:channel_removed)
  }

  binding = terms.required.filter(i => not @is_exception_to(:must_keep(i), permission))
  if not permission.lacking(binding, @wording).is_empty() {
    return :must_come_down(:sentence_required)
  }

  :cleared(last_day)
}

// An approval is an exception to each restriction that the customer saw, until they drop it.
fn Use.is_exception_to(self, restriction: Restriction, permission: Permission) -> Bool {
  @consent is :approved(seen)
    and seen.imposes(restriction)
    and not permission.revisions.is_imposed_after(@approved_in, restriction)
}

// ## What the claims mean by having permission

pub spec fn Use.is_permitted(self, permission: Permission, today: Date) -> Bool {
  match @consent {
    :passed => permission.passes(@wording, @channel, today)
    :approved(seen) => @approval_holds(seen, permission, today)
    else => false
  }
}

// `seen` has the terms under which the customer approved.
spec fn Use.approval_holds(self, seen: Terms, permission: Permission, today: Date) -> Bool {
  terms = permission.terms
  not permission.is_withdrawn
    and today <= seen.last_day
    and today <= terms.last_day
    and (terms.channels.has(@channel)
      or (not seen.channels.has(@channel)
        and not permission.revisions.is_imposed_after(@approved_in, :not_on(@channel))))
    and every position in terms.required {
      (seen.required.has(position)
          and not permission.revisions.is_imposed_after(@approved_in, :must_keep(position)))
        or (0 <= position < permission.sentences.size
          and has_sentence(@wording, permission.sentences[position]))
    }
}

// ## What must never happen to a customer

// Their yes counts, through the last day, for as long as they change nothing.
pub proof fn an_approval_is_honored(use: Use, permission: Permission, today: Date) {
  require use.consent == :approved(permission.terms) and not use.is_closed
  require use.approved_in == permission.revisions.latest and permission.revisions.is_valid()
  require not permission.is_withdrawn and today <= permission.terms.last_day

  claim use.standing(no_overrides, permission, today) == :cleared(permission.terms.last_day)
}

// Waiting never brings back a use that had lost its permission.
pub proof fn time_clears_nothing(use: Use, permission: Permission, today: Date, later: Date) {
  require today <= later and use.standing(no_overrides, permission, later) is :cleared(_)

  claim use.standing(no_overrides, permission, today) is :cleared(_)
}

// Unticking a channel stops every use on it, unless they approved that use as an exception to
// terms that already left the channel out.
pub proof fn a_removed_channel_is_respected(use: Use, permission: Permission, today: Date) {
  require not permission.terms.channels.has(use.channel)
  require use.standing(no_overrides, permission, today) is :cleared(_)

  claim use.consent is :approved(seen) and not seen.channels.has(use.channel)
  claim use.is_exception_to(:not_on(use.channel), permission)
}

// No change of terms starts an exception, or brings one back. So a restriction that they've dropped
// and restored binds the use, however many changes later.
pub proof fn an_exception_never_returns(
  use: Use,
  before: Permission,
  terms: Terms,
  it: Restriction,
) {
  require use.approved_in <= before.revisions.latest
  require terms.imposes(it) and use.is_exception_to(it, before.with_terms(terms))

  claim before.terms.imposes(it) and use.is_exception_to(it, before)
}

// Nor does a change end an exception to a restriction that it leaves in place.
pub proof fn an_exception_is_left_alone(
  use: Use,
  before: Permission,
  terms: Terms,
  it: Restriction,
) {
  require before.terms.imposes(it) and use.is_exception_to(it, before)

  claim use.is_exception_to(it, before.with_terms(terms))
}
