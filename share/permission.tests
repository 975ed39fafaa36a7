pub fn march(day: Int) -> Date {
  Date.of(2027, 3, day) else panic("that's not a day in March")
}

// The second sentence has to stay in.
pub fn sample_permission() -> Permission {
  Permission {
    sentences: ["I love it.", "It's slow.", "Buy it."],
    terms: Terms { required: [1], channels: [:website, :email], last_day: march(10) },
  }
}

test "a quotation passes through the last day, unless the permission is withdrawn" {
  var given = sample_permission()
  expect given.passes("It's slow.", :email, march(10))
  expect not given.passes("It's slow.", :email, march(11))
  expect not given.passes("It's slow.", :print, march(10))
  given.is_withdrawn = true
  expect not given.passes("It's slow.", :email, march(1))
}

test "each reason to ask the customer is named" {
  given = sample_permission()
  expect given.concerns("I love it. It's slow.", :website).is_empty()
  expect given.concerns("I love it. It's slow.", :ads) == [:new_channel]
  expect given.concerns("I love it.", :website) == [:drops_required]
  expect given.concerns("It's slow. I love it.", :website) == [:reworded]
  expect given.concerns("I love it!", :ads) == [:reworded, :drops_required, :new_channel]
}
