// How guests arrive at the hall, and at a group.

test "the hall fills up in the first half hour" {
  var party = Party.new(u32(each(1..=5)))
  party.run_until(evening.minutes(10))
  expect party.floor.places.count(place => place is not none) == 8
  party.run_until(evening.minutes(30))
  expect not party.floor.places.has(none)
}

test "two friends who arrive together start talking" {
  var party = empty_party()
  for id in [3, 4] { party.invited.guests[id].arrives = 0 }
  party.run_until(evening.minutes(6))
  expect party.minds[3].activity is :talking(spot) and party.members(spot) == [3, 4]
}

test "an arrival restarts the minutes of a guest who is alone, but not of one with company" {
  var party = empty_party()
  group: List<GuestId> = each([3], [3, 2])
  party.gather(group, west)
  party.now = evening.minutes(6)
  before = party.minds[3]

  // One is her friend, and the other a stranger.
  id: GuestId = each(4, 9)
  expect party.floor.enter(id)
  party.begin(id, :joining(west))
  while party.minds[id].activity == :joining(west) {
    expect party.minds[3] == before
    party.live(id, party.soundscape())
  }

  expect party.minds[3]
    == if group.size == 1 { Mind { ..before, since: party.now } } else { before }
}
