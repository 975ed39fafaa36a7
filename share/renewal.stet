// When a use is running out, and what renewing its permission does.
import time { Date }
import ./standing { Standing }

// What "ending soon" means.
pub const days_of_warning = 30

pub fn days_between(from: Date, to: Date) -> Int { Int(to.day_number()) - Int(from.day_number()) }

// Whether the team is warned about a use as `today` begins.
pub fn is_warning_due(standing: Standing, today: Date) -> Bool {
  :cleared(last_day) = standing else return false
  days_left = days_between(today, last_day)
  days_left == days_of_warning or days_left == 7
}
