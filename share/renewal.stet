// When a use is running out, and what renewing its permission does.
import time { Date }
import ./permission { Permission, Restriction, Terms }
import ./standing { Consent, Overrides, Standing, Use }

// What "ending soon" means.
pub const days_of_warning = 30

pub fn days_between(from: Date, to: Date) -> Int { Int(to.day_number()) - Int(from.day_number()) }

// Whether a use is ending soon, or has ended.
pub fn is_running_out(standing: Standing, today: Date) -> Bool {
  match standing {
    :cleared(last_day) => days_between(today, last_day) <= days_of_warning
    :must_come_down(:ended(_)) => true
    else => false
  }
}

// Whether the team is warned about a use as `today` begins.
pub fn is_warning_due(standing: Standing, today: Date) -> Bool {
  :cleared(last_day) = standing else return false
  days_left = days_between(today, last_day)
  days_left == days_of_warning or days_left == 7
}

// ## Requests

// `declined` has the day of the answer, in UTC.
pub type Outcome = unanswered | accepted(last_day: Date) | declined(on: Date) | canceled

// Like a use's standing, this is worked out each time and never saved.
pub type RenewalStanding = waiting | lapsed | accepted(last_day: Date) | declined | canceled

pub fn standing_of(
  outcome: Outcome,
  proposed: Date,
  permission: Permission,
  today: Date,
) -> RenewalStanding {
  // The terms make no difference, and neither a day nor a withdrawal is ever undone.
  claim (result is :waiting)
    == (outcome is :unanswered and today <= proposed and not permission.is_withdrawn)

  match outcome {
    :unanswered => if today > proposed or permission.is_withdrawn { :lapsed } else { :waiting }
    :accepted(last_day) => :accepted(last_day)
    :declined(_) => :declined
    :canceled => :canceled
  }
}

// A customer who declines isn't asked again for this long.
pub const days_of_quiet = 30

// ## Uses

const first_day = Date { year: 0, month: 1, day: 1 }

// Whether a use is cleared, or would be but for a last day. A use's standing today can't tell,
// since one that has ended may have been stopped for another reason too.
pub fn is_renewable(use: Use, overrides: Overrides, permission: Permission) -> Bool {
  claim result
    == (not use.is_closed
      and overrides.replaced_by is none
      and not overrides.has_said_no
      and is_ever_permitted(use, permission))

  use.standing(overrides, permission, first_day) is :cleared(_)
}

pub spec fn is_ever_permitted(use: Use, permission: Permission) -> Bool {
  opaque
  any day: Date { use.is_permitted(permission, day) }
}

// What ticking an approval makes of it. It keeps the restrictions that the customer saw, and so its
// exceptions.
pub fn renewed(use: Use, last_day: Date) -> Use {
  claim identical(result, Use { ..use, consent: result.consent })
  claim match use.consent {
    :approved(own) => result.consent is :approved(now)
      and identical(now, Terms { ..own, last_day: now.last_day })
      and now.last_day == (if own.last_day > last_day { own.last_day } else { last_day })
    else => identical(result, use)
  }

  if use.consent is :approved(own) and own.last_day < last_day {
    return Use { ..use, consent: :approved(Terms { ..own, last_day }) }
  }

  use
}

// The day through which a renewable use will run, if the customer accepts for `last_day`.
pub fn runs_through(consent: Consent, is_ticked: Bool, last_day: Date) -> Date {
  if consent is :approved(own) and not is_ticked and own.last_day < last_day {
    own.last_day
  } else {
    last_day
  }
}

// ## What must never happen in a renewal

// `after` is `before` with a later last day, or the same one.
pub spec fn is_extension(before: Permission, after: Permission) -> Bool {
  after.terms.last_day >= before.terms.last_day
    and identical(after.terms, Terms { ..before.terms, last_day: after.terms.last_day })
    and identical(after, Permission { ..before, terms: after.terms, revisions: after.revisions })
    and every it: Restriction {
      after.revisions.imposed_in.get(it) == before.revisions.imposed_in.get(it)
    }
}

// Whether or not it's ticked, a use keeps every day on which it had permission, and gains none if
// anything but a last day was stopping it.
pub proof fn only_days_change(
  use: Use,
  before: Permission,
  after: Permission,
  is_ticked: Bool,
  day: Date,
) {
  require is_extension(before, after)

  spec now = if is_ticked { renewed(use, after.terms.last_day) } else { use }
  claim if use.is_permitted(before, day) { now.is_permitted(after, day) }
  claim if now.is_permitted(after, day) { is_ever_permitted(use, before) }
}

// A use that the customer is shown has permission through the day beside it, and no later.
pub proof fn the_day_shown_is_kept(
  use: Use,
  before: Permission,
  after: Permission,
  is_ticked: Bool,
  day: Date,
) {
  require is_extension(before, after) and is_ever_permitted(use, before)

  spec now = if is_ticked { renewed(use, after.terms.last_day) } else { use }
  claim now.is_permitted(after, day)
    == (day <= runs_through(use.consent, is_ticked, after.terms.last_day))
}
