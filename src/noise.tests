// What the band, the other groups and the rackets do to a conversation.
import ./helpers/hosts
import ./helpers/model
import ./windows { Window }

test "a group raises its voice when another starts up nearby" {
  var party = empty_party()
  party.gather([1, 2], west)
  party.run_until(12)
  expect party.conversation(west).voice == :murmuring
  party.gather([5, 6, 7, 8, 9], beside_west)
  party.run_until(16)
  expect party.conversation(west).voice == :chatting

  // The newcomers then have to talk over that.
  expect party.conversation(beside_west).voice == :chatting
  party.run_until(24)
  expect party.conversation(beside_west).voice == :raised
}

test "the band drowns out a conversation, and its members leave" {
  var party = empty_party(:deafening)
  by_the_band = Cell { x: 17, y: 3 }
  party.gather([1, 2], by_the_band)
  party.run_until(evening.minutes(3))
  expect party.members(by_the_band).is_empty()
}

test "the band drowns out a conversation that it's put down in the middle of" {
  var party = empty_party(:deafening)
  spot = Cell { x: 21, y: 10 }
  party.gather([3, 4, 5], spot)

  // They line up on one side, which leaves room for the band.
  for (id, x) in [(3, 22), (4, 21), (5, 20)] {
    walk(edit party, id, cell => cell == Cell { x, y: 11 })
  }

  hosts.carry(edit party, :band, spot)
  party.make_introduction(spot, party.soundscape())
  expect party.known.handshakes.is_empty()
  party.run_until(evening.minutes(3))
  expect party.members(spot).is_empty()
}

test "a racket is as loud as a lively band at its window, for just forty minutes" {
  window = each(Window.all)
  var party = party_with_racket(window)
  minutes = each(-10, 0, 40)
  is_early = each(false, true)
  party.now += evening.minutes(minutes) - if is_early { 1 } else { 0 }
  power = if (minutes, is_early) is (0, false) | (40, true) { Volume.lively.power } else { 0.0 }
  (scape, screen) = (party.soundscape(), party.floor.placement(:screen))
  for cell in grid.cells {
    expect scape.noise_at(cell, except: model.inside(window))
      == model.heard(power, model.inside(window), cell, screen)
  }
}

test "a guest joins her friends only if she could hear them over a racket" {
  var party = party_with_racket(:left)
  party.rng = random.new(u32(each(0..8)))
  (x, hearing) = each((4, Hearing.drowned), (5, Hearing.strained), (9, Hearing.easy))
  spot = Cell { x, y: 5 }
  party.invited.guests[5].shyness = 4
  party.gather([4, 6], spot)
  party.start_conversation(spot, party.guest(5).hobby)
  expect party.impression(5, spot, spot, party.soundscape()).hearing == hearing
  expect (party.welcome(5) == spot) == (hearing != :drowned)
}

test "a racket isn't music, so nobody dances to it, and a silent band is as awkward as ever" {
  var party = party_with_racket(:left)
  party.invited.guests[5].shyness = each(0..=3)
  _ = party.welcome(5)
  for _ in 0..evening.minutes(40) {
    expect party.minds[5].activity != :out_to_dance
    expect party.introduction_chance([3, 4], :chatting)
      == empty_party().introduction_chance([3, 4], :chatting)
    party.tick()
  }
}

test "a group has to shout over a racket, and speaks softly again once it's shut out" {
  var party = party_with_racket(:left)
  spot = Cell { x: 5, y: 5 }
  party.gather([8, 9], spot)
  for edit mind in party.minds { mind.rethinks = midnight }
  party.run_until(party.now + evening.minutes(2))
  expect party.conversation(spot).voice == :shouting
  party.put_screen(1, 5, true)
  party.run_until(party.now + evening.minutes(2))
  expect party.conversation(spot).voice == :murmuring
}

test "a racket drives off those who can't hear before anyone is introduced" {
  var party = party_with_racket(:left)
  by_the_window = Cell { x: 2, y: 5 }
  party.gather([3, 4, 5], by_the_window)
  party.make_introduction(by_the_window, party.soundscape())
  party.run_until(party.now + evening.minutes(2) + 1)
  expect party.known.handshakes.is_empty()
  for id in [3, 4, 5] {
    expect party.news.any(news => news.event == :left(id, :cannot_hear))
  }
}

test "the screen shuts a racket out, even for a guest between it and the wall" {
  var party = party_with_racket(:left)
  (x, y, is_upright, is_shut) = each((1, 7, true, true), (1, 8, true, false), (3, 5, false, false))
  party.put_screen(x, y, is_upright)
  scape = party.soundscape()
  expect scape.noise_at(Cell { x: 0, y: 5 }) == if is_shut { 0.0 } else { 110.0 }
  expect grid.cells.all(cell => (scape.noise_at(cell) == 0.0) == is_shut)
}

test "a step further from the wall, the screen only muffles a racket" {
  var party = party_with_racket(:left)
  spot = Cell { x: 4, y: 5 }
  party.put_screen(2, 5, true)
  party.gather([4, 6], spot)
  expect party.hearing_at(spot, spot, party.soundscape()) == :easy
  expect party.hearing_at(spot, Cell { x: 1, y: 5 }, party.soundscape()) == :drowned
  party.run_until(party.now + evening.minutes(40))
  expect party.ticks_shut_out == 0
}
