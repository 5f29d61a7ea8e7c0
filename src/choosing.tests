// Which group a guest joins, and where she goes if there's none.
import ./helpers/hosts

test "a guest joins the group that's discussing her hobby" {
  var party = empty_party()
  party.rng = random.new(u32(each(0..8)))
  party.gather([3, 4], north)
  party.gather([6, 7], south)
  spot = each(north, south)
  party.start_conversation(spot, party.guest(5).hobby)
  expect party.welcome(5) == spot
}

test "a shy guest joins the group where she knows someone, even if the other has her hobby" {
  var party = empty_party()
  party.rng = random.new(u32(each(0..8)))
  party.invited.guests[5].shyness = 4
  spot = each(north, south)
  other = if spot == north { south } else { north }
  party.gather([3, 4], spot)
  party.gather([8, 9], other)
  party.start_conversation(other, party.guest(5).hobby)
  expect party.welcome(5) == spot
}

test "a guest joins her friends only if she could hear them" {
  volume: Volume = each(:silent, :deafening)
  var party = empty_party(volume)
  party.invited.guests[5].shyness = 4
  by_the_band = Cell { x: 17, y: 3 }
  party.gather([4, 6], by_the_band)
  party.start_conversation(by_the_band, party.guest(5).hobby)
  expect (party.welcome(5) == by_the_band) == (volume == :silent)
}

test "a guest sets off for a group only if it has a place for her" {
  var party = empty_party()
  party.rng = random.new(u32(each(0..8)))
  size = each(4, 5)
  party.gather(guests.ids[6 - size..6], at_the_buffet)
  party.gather([7, 8], south)
  party.start_conversation(at_the_buffet, party.guest(6).hobby)
  party.minds[6].served = 0
  expect party.welcome(6) == if size < 5 { at_the_buffet } else { south }
}

test "the shyest guest heads for the sofa, but only if it's quiet" {
  volume: Volume = each(:silent, :deafening)
  var party = empty_party(volume)
  party.invited.guests[guests.shyest].arrives = 0
  party.run_until(evening.minutes(5))
  expect party.is_seated(guests.shyest) == (volume == :silent)
}

test "a guest doesn't go straight back to a group, but holds nothing against it later" {
  var party = empty_party()
  party.rng = random.new(u32(each(0..8)))
  party.gather([3, 4, 5], west)
  party.now = evening.minutes(30)
  party.live(4, party.soundscape())
  expect party.news.last()?.event == :left(4, :bored)

  // Her two friends are now the only group in the hall, and they're discussing her hobby.
  wait = each(1, evening.minutes(2) - 1, evening.minutes(2), evening.minutes(90))
  party.now += wait
  party.start_conversation(west, party.guest(4).hobby)
  party.choose(4, party.soundscape())
  expect (party.minds[4].activity == :joining(west)) == (wait >= evening.minutes(2))
}

test "a guest doesn't go straight back to a group, even if she has walked out of another since" {
  var party = empty_party()
  party.rng = random.new(u32(each(0..8)))
  party.invited.guests[4].shyness = 7
  party.gather([3, 4, 5], west)
  party.gather([8, 9], beside_west)
  party.now = evening.minutes(30)
  party.live(4, party.soundscape())
  expect party.news.last()?.event == :left(4, :bored)

  // A minute later she's among strangers, and her friends have got on to her hobby.
  party.begin(4, :joining(beside_west))
  while party.minds[4].activity != :talking(beside_west) { party.live(4, party.soundscape()) }
  party.now += evening.minutes(1)
  party.start_conversation(west, party.guest(4).hobby)
  party.reconsider(4, beside_west, party.soundscape())
  expect party.news.last()?.event == :left(4, :knows_nobody)
  expect party.minds[4].activity != :joining(west)
}

test "a guest doesn't go straight back to settle where the group that she left stood" {
  var party = empty_party()
  party.rng = random.new(u32(each(0..8)))

  // Against the top wall, the sofa has only one side where a group can stand.
  hosts.carry(edit party, :sofa, Cell { x: 12, y: 1 })
  by_the_sofa = Cell { x: 12, y: 2 }
  party.arrange([(guests.shyest, 11, 1), (5, 12, 1)], by_the_sofa)
  party.reconsider(guests.shyest, by_the_sofa, party.soundscape())
  expect party.news.last()?.event == :left(guests.shyest, :knows_nobody)

  // The stranger goes too, and the shyest guest is looking for somewhere to settle.
  for id in [guests.shyest, 5] { party.begin(id, :strolling(grid.door)) }
  party.conversations = Map()
  wait = each(1, evening.minutes(2) - 1, evening.minutes(2))
  party.now += wait
  party.choose(guests.shyest, party.soundscape())
  has_gone_back = party.minds[guests.shyest].activity == :joining(by_the_sofa)
  expect has_gone_back == (wait >= evening.minutes(2))
}

test "a shy guest with nowhere that she could hear wanders about, until the band is turned down" {
  var party = empty_party(:deafening)
  party.rng = random.new(u32(each(0..8)))
  party.invited.guests[5].shyness = each(6, 7, 10)

  // From the middle, the band drowns out all but the ends of the hall, and strangers have those.
  hosts.carry(edit party, :band, Cell { x: 13, y: 7 })
  for at, (x, y) in [(3, 3), (3, 7), (3, 12), (23, 3), (23, 7), (23, 12)] {
    party.gather([8 + 2 * at, 9 + 2 * at], Cell { x, y })
  }

  by_the_band = Cell { x: 13, y: 10 }
  party.gather([4, 5], by_the_band)
  party.now = evening.minutes(2)
  party.live(5, party.soundscape())
  expect party.news.last()?.event == :left(5, :cannot_hear)
  expect party.minds[5].activity is :strolling(_)

  for _ in 0..2 { party.host(:softer) }
  while party.minds[5].activity is :strolling(_) and party.now < evening.minutes(12) {
    party.tick()
  }

  expect party.minds[5].activity is :joining(_)
}
