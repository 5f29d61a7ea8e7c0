// Introductions and splits.

test "a friend introduces two strangers in her conversation" {
  var party = empty_party(:soft)
  party.gather([3, 4, 5], west)
  party.run_until(evening.minutes(12))
  expect party.known.handshakes is [Handshake { first: 3, second: 5, introducer: 4, .. }]
}

test "the talk turns to a hobby when two who share it are introduced" {
  var party = empty_party(:soft)
  party.invited.guests[3].hobby = :cats
  party.invited.guests[5].hobby = each(:cats, :films)
  party.gather([3, 4, 5], west)
  party.make_introduction(west, party.soundscape())
  expect party.conversation(west).topic
    == if party.guest(5).hobby == :cats { :cats } else { :weather }
}

test "two with the same hobby are introduced first" {
  var party = empty_party(:soft)
  party.rng = random.new(u32(each(0..20)))
  for (id, hobby) in [(0, Topic.moths), (1, :films), (2, :cats), (3, :travel), (4, :cats)] {
    party.invited.guests[id].hobby = hobby
  }

  party.gather([0, 1, 2, 3, 4], west)
  party.make_introduction(west, party.soundscape())
  expect party.known.handshakes is [Handshake { first: 2, second: 4, introducer: 3, .. }]
}

test "strangers with no friend between them stay strangers" {
  var party = empty_party(:soft)
  party.gather([3, 6, 9], west)
  party.run_until(midnight)
  expect party.known.handshakes.is_empty()
}

test "the shyest guest won't be introduced over a din, though others will" {
  first: GuestId = each(0, 3)
  var party = empty_party(:deafening)
  spot = Cell { x: 10, y: 8 }
  party.gather([first, first + 1, first + 2], spot)
  party.make_introduction(spot, party.soundscape())
  expect party.known.know(first, first + 2) == (first != guests.shyest)
}

test "cake gives the shyest guest the courage to be introduced over a din" {
  var party = empty_party(:deafening)
  spot = Cell { x: 10, y: 8 }
  party.gather([0, 1, 2], spot)
  party.minds[guests.shyest].served = 0
  party.make_introduction(spot, party.soundscape())
  expect party.known.know(guests.shyest, 2)
}

test "introductions come sooner in easy talk, with cake, and with some music" {
  var party = empty_party(each(:soft, :lively, :deafening))
  members: List<GuestId> = [3, 4, 5]
  easy = party.introduction_chance(members, :chatting)
  expect party.introduction_chance(members, each(:raised, :shouting)) < easy
  expect empty_party(:silent).introduction_chance(members, :chatting) < easy
  party.minds[4].served = 0
  expect party.introduction_chance(members, :chatting) > easy
}

// Returns a party with a group of six in the west, of whom guest 3 is the boldest.
fn party_with_big_group() -> Party {
  var party = empty_party()
  for id in 1..=6 {
    party.invited.guests[id].shyness = if id == 3 { 0 } else { 5 }
  }

  party.gather([1, 2, 3, 4, 5, 6], west)
  party
}

test "a big group splits, and its boldest member's friends follow her" {
  var party = party_with_big_group()
  party.split(west, party.soundscape())
  expect party.members(west) == [1, 5, 6]
  spot = party.minds[3].activity.spot() else panic("she has somewhere to go")
  expect party.takers(spot) == [2, 3, 4]
  expect party.conversation(spot).topic == party.guest(3).hobby
}

test "a guest follows a split, even away from her hobby to a topic that she doesn't care for" {
  var party = party_with_big_group()
  party.invited.guests[3].hobby = :football
  party.invited.guests[4].hobby = :cats
  party.start_conversation(west, :cats)
  party.split(west, party.soundscape())
  expect party.minds[4].activity is :joining(spot) and party.conversation(spot).topic == :football
}

test "a split takes nobody back to where she has just walked out" {
  var party = party_with_big_group()
  var trial = copy party
  trial.split(west, trial.soundscape())
  spot = trial.minds[3].activity.spot() else panic("she has somewhere to go")
  id: GuestId = each(2, 3)
  party.walkouts[(id, spot)] = party.now
  party.split(west, party.soundscape())

  // The leader picks another spot, and a follower stays behind.
  expect party.minds[3].activity is :joining(new_spot) and (new_spot == spot) == (id != 3)
  expect party.members(west).has(2) == (id == 2)
}

test "as time goes by, a group of six or more splits, and a smaller one doesn't" {
  size = each(4..=8)
  var party = empty_party()
  for edit guest in party.invited.guests { guest.hobby = :moths }
  party.gather(guests.ids[1..=size], west)

  // Nobody thinks of leaving by herself, and the talk never gets round to moths.
  for edit mind in party.minds { mind.rethinks = midnight }
  while party.members(west).size == size and not party.is_over() {
    party.start_conversation(west, :weather)
    party.tick()
  }

  expect party.news.any(news => news.event is :split(_, _)) == (size >= 6)
  expect party.is_over() or party.now <= evening.minutes(60)
}
