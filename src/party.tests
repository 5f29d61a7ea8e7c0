fn Party.run_until(edit self, time: Tick) {
  while @now < time { @tick() }
}

test "the party ends at midnight" {
  var party = Party.new(1)
  party.run_until(midnight - 1)
  expect not party.is_over()
  party.tick()
  expect party.is_over()
  expect party.host(:turn(:sofa)) fails :too_late
}

test "the hall fills up in the first half hour" {
  var party = Party.new(u32(each(1..=5)))
  party.run_until(10 * evening.ticks_per_minute)
  expect party.floor.places.count(place => place is not none) == 8
  party.run_until(30 * evening.ticks_per_minute)
  expect not party.floor.places.has(none)
}
