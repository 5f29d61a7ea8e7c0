// How long a guest stays, in company or alone.

test "a guest stays on for her hobby, when she'd have had enough of the weather" {
  var party = empty_party()
  party.invited.guests[4].hobby = :cats
  party.gather([3, 4, 5], west)
  topic: Topic = each(:cats, :weather)
  party.start_conversation(west, topic)
  party.now = evening.minutes(20)
  party.live(4, party.soundscape())
  expect party.members(west).has(4) == (topic == :cats)
}

// The whole hall lies between the door and this spot, where a lively band makes it hard to hear.
const far_side = Cell { x: 25, y: 8 }

// Returns a party at which the shyest guest has stood alone for some minutes, and another guest is
// just setting off for her.
fn party_with_guest_on_the_way(id: GuestId, minutes: Int, volume: Volume) -> Party {
  var party = empty_party(volume)
  party.rng = random.new(u32(each(0..8)))
  party.gather([guests.shyest], far_side)
  party.run_until(evening.minutes(minutes))
  expect party.floor.enter(id)
  party.begin(id, :joining(far_side))
  party
}

fn Party.has_news_of_leaving(self) -> Bool { @news.any(news => news.event is :left(_, _)) }

test "a guest who is alone waits for her friend, though she has to strain to hear" {
  var party = party_with_guest_on_the_way(1, each(2, 4), :lively)
  expect party.hearing_at(far_side, party.place(guests.shyest), party.soundscape()) == :strained
  while party.minds[1].activity == :joining(far_side) { party.tick() }
  expect party.now > evening.minutes(6)
  expect party.members(far_side) == [guests.shyest, 1]
  expect not party.has_news_of_leaving()
}

test "the shyest guest stays two more minutes once her friend gets there, however long she waited" {
  var party = party_with_guest_on_the_way(1, 2, :lively)
  while party.minds[1].activity == :joining(far_side) { party.tick() }
  expect party.now > evening.minutes(6)
  for _ in 0..evening.minutes(2) {
    expect party.members(far_side).has(guests.shyest)
    expect party.hearing_at(far_side, party.place(guests.shyest), party.soundscape()) == :strained
    party.tick()
  }

  // She still tires of the shouting.
  party.run_until(party.now + evening.minutes(2))
  expect party.news.any(news => news.event == :left(guests.shyest, :too_loud))
}

test "a guest who is alone doesn't wait for her friend where she can't hear" {
  var party = party_with_guest_on_the_way(1, 2, :lively)
  party.tick()
  party.host(:louder)
  party.run_until(party.minds[guests.shyest].rethinks)
  expect party.members(far_side) == [guests.shyest]
  party.tick()
  expect party.members(far_side).is_empty()
  expect party.news.last()?.event == :left(guests.shyest, :cannot_hear)
}

test "a guest who is alone waits her usual time, though a stranger is on the way" {
  minutes = each(0, 2, 4)
  var party = party_with_guest_on_the_way(5, minutes, :silent)
  party.invited.guests[5].shyness = 0
  while party.members(far_side) == [guests.shyest] {
    is_due = party.now >= max(party.minds[guests.shyest].rethinks, evening.minutes(5))
    party.tick()
    expect party.members(far_side).has(guests.shyest) == not is_due
  }

  // Only a stranger who sets off early gets there in time. Moving on is no walkout.
  expect minutes == 2 or party.members(far_side).has(guests.shyest) == (minutes == 0)
  expect not party.has_news_of_leaving() and party.walkouts.is_empty()
}
