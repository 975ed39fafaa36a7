import ./permission { march, sample_permission }

fn passed() -> Use {
  Use { wording: "It's slow.", channel: :website, consent: :passed }
}

fn approved(channel: Channel = :website) -> Use {
  Use { wording: "I love it. Wow!", channel, consent: :approved(sample_permission().terms) }
}

fn after_change(use: Use, today: Int, change: fn(edit Permission)) -> Standing {
  var changed = sample_permission()
  change(edit changed)
  use.standing(no_overrides, changed, march(today))
}

test "a use is cleared through the last day, and must then come down" {
  use = each(passed(), approved())
  expect use.standing(no_overrides, sample_permission(), march(10)) == :cleared(march(10))
  expect use.standing(no_overrides, sample_permission(), march(11))
    == :must_come_down(:ended(march(10)))
}

test "narrower terms bring a use down, even one that was approved" {
  use = each(passed(), approved())
  expect after_change(use, 6, it => { it.is_withdrawn = true }) == :must_come_down(:withdrawn)
  expect after_change(use, 6, it => { it.terms.last_day = march(5) })
    == :must_come_down(:ended(march(5)))
  expect after_change(use, 6, it => { it.terms.channels = [:email] })
    == :must_come_down(:channel_removed)
  expect after_change(use, 6, it => { it.terms.required = [1, 2] })
    == :must_come_down(:sentence_required)
}

test "an approval outlives a change that has nothing to do with it" {
  expect after_change(approved(:print), 6, it => { it.terms.channels = [] }) == :cleared(march(10))
  expect after_change(approved(), 6, it => { it.terms.required = [0, 1] }) == :cleared(march(10))
}

test "a later last day extends a use that passed, but not an approval" {
  expect after_change(passed(), 11, it => { it.terms.last_day = march(20) }) == :cleared(march(20))
  expect after_change(approved(), 11, it => { it.terms.last_day = march(20) })
    == :must_come_down(:ended(march(10)))
}

test "a request is never cleared by the terms, even ones that would now pass it" {
  (consent, open, closed) = each(
    (Consent.asked, Standing.waiting, Standing.canceled),
    (Consent.declined, Standing.declined, Standing.declined),
    (Consent.revoked, Standing.must_come_down(:revoked), Standing.taken_down),
  )
  expect Use { ..passed(), consent }.standing(no_overrides, sample_permission(), march(1)) == open
  expect Use { ..passed(), consent, is_closed: true }.standing(
    no_overrides,
    sample_permission(),
    march(1),
  ) == closed
}

expect Use { ..passed(), consent: :asked }.standing(no_overrides, sample_permission(), march(11))
  == :lapsed

// An older book may have an approval that a later no didn't take back.
test "a no brings a use down, and is the reason that's given whatever else has happened" {
  var permission = sample_permission()
  permission.terms.channels = each([Channel.website], [Channel.email])
  permission.is_withdrawn = each(true, false)
  after_a_no = Overrides { replaced_by: none, has_said_no: true }
  expect each(passed(), approved()).standing(after_a_no, permission, march(each(1, 11)))
    == :must_come_down(:said_no)
}
