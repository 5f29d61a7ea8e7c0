// What a guest does when her way is long, or blocked.
import ./helpers/hosts

test "a guest gives up on a group after ten minutes on the way" {
  var party = empty_party()
  far_end = Cell { x: 24, y: 9 }
  party.gather([3, 4], far_end)
  expect party.floor.enter(5)
  party.begin(5, :joining(far_end))
  party.now = evening.minutes(10) - 1
  party.tick()
  expect party.minds[5].activity == :joining(far_end)
  party.tick()

  // There's no other group, so she finds a place to settle.
  expect party.minds[5].activity is :joining(spot) and party.takers(spot) == [5]
}

test "a guest who is beaten to the last place in a group joins another" {
  var party = empty_party()
  party.rng = random.new(u32(each(0..8)))
  party.gather([1, 2, 3, 4, 5], at_the_buffet)
  party.gather([7, 8], south)
  party.start_conversation(south, party.guest(6).hobby)
  expect party.floor.enter(6)
  party.begin(6, :joining(at_the_buffet))
  party.live(6, party.soundscape())
  expect party.minds[6].activity == :joining(south)
}

// Returns a party at which guest 4 is against the wall behind the buffet, with no way out.
fn party_with_guest_hemmed_in(volume: Volume = :silent) -> Party {
  var party = empty_party(volume)
  party.rng = random.new(u32(each(0..8)))
  party.arrange([(4, 6, 0), (8, 5, 0), (10, 7, 0), (12, 5, 1), (14, 7, 1)], Cell { x: 6, y: 1 })
  party
}

test "a guest who is hemmed in doesn't draw her friend to a place that she can't get to" {
  var party = party_with_guest_hemmed_in()
  party.invited.guests[4].shyness = 7
  party.invited.guests[5].shyness = 7
  party.reconsider(4, Cell { x: 6, y: 1 }, party.soundscape())
  expect party.news.last()?.event == :left(4, :knows_nobody)
  expect party.welcome(5) is some(spot) and party.takers(spot) == [5]
  expect party.minds[4].activity is :strolling(_)
}

test "a guest who is hemmed in squeezes past nobody, and waits until a way opens" {
  var party = party_with_guest_hemmed_in()
  party.invited.guests[4].shyness = 7
  for edit mind in party.minds { mind.rethinks = midnight }
  places = party.floor.places
  party.reconsider(4, Cell { x: 6, y: 1 }, party.soundscape())
  party.run_until(evening.minutes(6))

  // Only her own cell and the middle of the group are open to her.
  expect party.place(4) is Cell { x: 6, y: 0 | 1 }
  expect guests.ids.all(id => id == 4 or party.floor.places[id] == places[id])

  hosts.carry(edit party, :buffet, Cell { x: 12, y: 2 })
  party.run_until(evening.minutes(7))
  expect party.place(4).steps_to(Cell { x: 6, y: 0 }) > 1
}

test "a guest who is hemmed in doesn't start dancing, or stops if she was on her way" {
  var party = party_with_guest_hemmed_in(:deafening)
  party.invited.guests[4].shyness = 0
  if each(false, true) {
    party.begin(4, :out_to_dance)
    party.live(4, party.soundscape())
  } else {
    party.choose(4, party.soundscape())
  }

  expect party.minds[4].activity != :out_to_dance
}

test "a guest who is hemmed in doesn't leave her group for cake that she can't get to" {
  var party = party_with_guest_hemmed_in()
  party.invited.kindred = 4
  hosts.carry(edit party, :buffet, Cell { x: 12, y: 2 })
  party.arrange([(5, 5, 2), (16, 6, 2), (18, 7, 2)], Cell { x: 6, y: 1 })
  party.host(:cake)
  party.reconsider(4, Cell { x: 6, y: 1 }, party.soundscape())
  expect party.minds[4].activity != :fetching_cake
}

test "a guest who is hemmed in stays behind when her group splits" {
  var party = empty_party()
  for id in 1..=8 {
    party.invited.guests[id].shyness = if id == 3 { 0 } else { 5 }
  }

  spot = Cell { x: 13, y: 1 }
  party.arrange([(2, 13, 0), (1, 12, 0), (5, 14, 0), (6, 12, 1), (7, 14, 1)], spot)
  party.arrange([(3, 13, 2), (4, 12, 2), (8, 14, 2)], spot)
  party.split(spot, party.soundscape())
  expect party.members(spot) == [1, 2, 5, 6, 7, 8]
}
