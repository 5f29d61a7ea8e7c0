import ./floor { Placement }
import ./helpers/hosts
import ./helpers/model
import ./windows { Window }

fn Party.run_until(edit self, time: Tick) {
  while @now < time { @tick() }
}

test "the party ends at midnight" {
  var party = Party.new(1)
  party.run_until(midnight - 1)
  expect not party.is_over()
  party.tick()
  expect party.is_over()
  expect party.host(:turn(:sofa)) fails :too_late
}

// Returns a party that nobody has arrived at, and that nobody will unless a test brings them.
fn empty_party(volume: Volume = :silent) -> Party {
  var party = Party.new(1)
  party.volume = volume
  for edit guest in party.invited.guests { guest.arrives = midnight }
  party
}

// Walks a guest to the nearest cell that `is_goal` accepts, with no time going by. She comes in
// first if she has to.
pub fn walk(edit party: Party, id: GuestId, is_goal: fn(Cell) -> Bool) {
  if party.floor.place_of(id) is none { expect party.floor.enter(id) }
  party.minds[id].since = party.now  // or late in the evening she'd give up at once
  while party.head_for(id, is_goal) == :on_the_way {}
  expect is_goal(party.place(id))
}

// Stands these guests around a spot, talking about the weather.
fn Party.gather(edit self, ids: [GuestId], spot: Cell) {
  @start_conversation(spot, :weather)
  for id in ids {
    walk(edit self, id, cell => cell.steps_to(spot) == 1)
    @begin(id, :talking(spot))
  }
}

// The same, with each on a cell of her own.
fn Party.arrange(edit self, places: [(GuestId, Int, Int)], spot: Cell) {
  for (id, x, y) in places {
    walk(edit self, id, cell => cell == Cell { x, y })
    @gather([id], spot)
  }
}

const west = Cell { x: 4, y: 8 }
const beside_west = Cell { x: 7, y: 8 }

// Two places that are equally far from the door.
const north = Cell { x: 4, y: 9 }
const south = Cell { x: 4, y: 13 }

// Lets a guest in, and returns the spot that she sets off for.
fn Party.welcome(edit self, id: GuestId) -> Cell? {
  @invited.guests[id].arrives = @now
  @live(id, @soundscape())
  @minds[id].activity.spot()
}

test "a group raises its voice when another starts up nearby" {
  var party = empty_party()
  party.gather([1, 2], west)
  party.run_until(12)
  expect party.conversation(west).voice == :murmuring
  party.gather([5, 6, 7, 8, 9], beside_west)
  party.run_until(16)
  expect party.conversation(west).voice == :chatting

  // The newcomers then have to talk over that.
  expect party.conversation(beside_west).voice == :chatting
  party.run_until(24)
  expect party.conversation(beside_west).voice == :raised
}

test "the band drowns out a conversation, and its members leave" {
  var party = empty_party(:deafening)
  by_the_band = Cell { x: 17, y: 3 }
  party.gather([1, 2], by_the_band)
  party.run_until(evening.minutes(3))
  expect party.members(by_the_band).is_empty()
}

test "the band drowns out a conversation that it's put down in the middle of" {
  var party = empty_party(:deafening)
  spot = Cell { x: 21, y: 10 }
  party.gather([3, 4, 5], spot)

  // They line up on one side, which leaves room for the band.
  for (id, x) in [(3, 22), (4, 21), (5, 20)] {
    walk(edit party, id, cell => cell == Cell { x, y: 11 })
  }

  hosts.carry(edit party, :band, spot)
  party.make_introduction(spot, party.soundscape())
  expect party.known.handshakes.is_empty()
  party.run_until(evening.minutes(3))
  expect party.members(spot).is_empty()
}

test "a friend introduces two strangers in her conversation" {
  var party = empty_party(:soft)
  party.gather([3, 4, 5], west)
  party.run_until(evening.minutes(12))
  expect party.known.handshakes is [Handshake { first: 3, second: 5, introducer: 4, .. }]
}

test "the talk turns to a hobby when two who share it are introduced" {
  var party = empty_party(:soft)
  party.invited.guests[3].hobby = :cats
  party.invited.guests[5].hobby = each(:cats, :films)
  party.gather([3, 4, 5], west)
  party.make_introduction(west, party.soundscape())
  expect party.conversation(west).topic
    == if party.guest(5).hobby == :cats { :cats } else { :weather }
}

test "two with the same hobby are introduced first" {
  var party = empty_party(:soft)
  party.rng = random.new(u32(each(0..20)))
  for (id, hobby) in [(0, Topic.moths), (1, :films), (2, :cats), (3, :travel), (4, :cats)] {
    party.invited.guests[id].hobby = hobby
  }

  party.gather([0, 1, 2, 3, 4], west)
  party.make_introduction(west, party.soundscape())
  expect party.known.handshakes is [Handshake { first: 2, second: 4, introducer: 3, .. }]
}

test "strangers with no friend between them stay strangers" {
  var party = empty_party(:soft)
  party.gather([3, 6, 9], west)
  party.run_until(midnight)
  expect party.known.handshakes.is_empty()
}

test "the shyest guest won't be introduced over a din, though others will" {
  first: GuestId = each(0, 3)
  var party = empty_party(:deafening)
  spot = Cell { x: 10, y: 8 }
  party.gather([first, first + 1, first + 2], spot)
  party.make_introduction(spot, party.soundscape())
  expect party.known.know(first, first + 2) == (first != guests.shyest)
}

test "cake gives the shyest guest the courage to be introduced over a din" {
  var party = empty_party(:deafening)
  spot = Cell { x: 10, y: 8 }
  party.gather([0, 1, 2], spot)
  party.minds[guests.shyest].served = 0
  party.make_introduction(spot, party.soundscape())
  expect party.known.know(guests.shyest, 2)
}

// Returns a party with a group of six in the west, of whom guest 3 is the boldest.
fn party_with_big_group() -> Party {
  var party = empty_party()
  for id in 1..=6 {
    party.invited.guests[id].shyness = if id == 3 { 0 } else { 5 }
  }

  party.gather([1, 2, 3, 4, 5, 6], west)
  party
}

test "a big group splits, and its boldest member's friends follow her" {
  var party = party_with_big_group()
  party.split(west, party.soundscape())
  expect party.members(west) == [1, 5, 6]
  spot = party.minds[3].activity.spot() else panic("she has somewhere to go")
  expect party.takers(spot) == [2, 3, 4]
  expect party.conversation(spot).topic == party.guest(3).hobby
}

test "a guest follows a split, even away from her hobby to a topic that she doesn't care for" {
  var party = party_with_big_group()
  party.invited.guests[3].hobby = :football
  party.invited.guests[4].hobby = :cats
  party.start_conversation(west, :cats)
  party.split(west, party.soundscape())
  expect party.minds[4].activity is :joining(spot) and party.conversation(spot).topic == :football
}

test "a split takes nobody back to where she has just walked out" {
  var party = party_with_big_group()
  var trial = copy party
  trial.split(west, trial.soundscape())
  spot = trial.minds[3].activity.spot() else panic("she has somewhere to go")
  id: GuestId = each(2, 3)
  party.walkouts[(id, spot)] = party.now
  party.split(west, party.soundscape())

  // The leader picks another spot, and a follower stays behind.
  expect party.minds[3].activity is :joining(new_spot) and (new_spot == spot) == (id != 3)
  expect party.members(west).has(2) == (id == 2)
}

test "as time goes by, a group of six or more splits, and a smaller one doesn't" {
  size = each(4..=8)
  var party = empty_party()
  for edit guest in party.invited.guests { guest.hobby = :moths }
  party.gather(guests.ids[1..=size], west)

  // Nobody thinks of leaving by herself, and the talk never gets round to moths.
  for edit mind in party.minds { mind.rethinks = midnight }
  while party.members(west).size == size and not party.is_over() {
    party.start_conversation(west, :weather)
    party.tick()
  }

  expect party.news.any(news => news.event is :split(_, _)) == (size >= 6)
  expect party.is_over() or party.now <= evening.minutes(60)
}

test "there are three cakes, and only one is out at a time" {
  var party = empty_party()
  for _ in 0..3 {
    party.host(:cake)
    expect party.host(:cake) fails :cake_already_out
    for _ in 0..12 { expect party.buffet.take_slice() }
    expect not party.buffet.take_slice()
  }

  expect party.host(:cake) fails :no_more_cake
}

test "cake draws guests to the buffet, and each takes one slice" {
  var party = Party.new(u32(each(1..=3)))
  party.host(:softer)
  party.run_until(evening.minutes(40))
  party.host(:cake)
  party.run_until(evening.minutes(59))
  eating = guests.ids.count(id => party.is_eating(id))
  expect eating >= 6 and eating + party.buffet.slices == 12
}

test "a slice lasts twenty minutes" {
  var party = empty_party()
  party.minds[3].served = 100
  party.now = 100 + evening.minutes(20) - 1
  expect party.is_eating(3)
  party.tick()
  expect not party.is_eating(3)
}

test "a guest with a plate joins the group by the buffet, rather than a nearer one" {
  var party = empty_party()
  party.rng = random.new(u32(each(0..8)))
  by_the_buffet = Cell { x: 6, y: 4 }
  party.gather([3, 4], by_the_buffet)
  party.gather([6, 7], south)
  party.minds[5].served = 0
  expect party.welcome(5) == by_the_buffet
}

// The buffet takes up three of the eight places around this spot.
const at_the_buffet = Cell { x: 6, y: 3 }

fn Party.gather_shouting(edit self, ids: [GuestId], spot: Cell) {
  @gather(ids, spot)
  @conversations[spot] = Conversation { ..@conversation(spot), voice: :shouting }
}

// Whether a guest would ever go for cake, if she kept thinking about it with the hall as it is.
fn Party.can_be_tempted(self, id: GuestId) -> Bool {
  spot = @minds[id].activity.spot() else panic("she's in a conversation")
  for seed in 0..100 {
    var trial = Party { ..self, rng: random.new(u32(seed)) }
    trial.reconsider(id, spot, @soundscape())
    if trial.minds[id].activity == :fetching_cake { return true }
  }

  false
}

test "a group that's shouting at the buffet keeps nobody from the cake" {
  var party = empty_party(:soft)
  party.gather_shouting([3, 4, 5], at_the_buffet)
  party.gather([9], south)
  party.host(:cake)
  expect party.can_be_tempted(each(3, 4, 5, 9))

  // It's still noise to any other group there.
  middle = party.floor.placement(:buffet).middle
  expect party.hearing_at(middle, middle, party.soundscape()) == :drowned
}

test "two groups that are shouting three steps from the buffet keep everyone from the cake" {
  var party = empty_party()
  steps = each(2, 3)
  party.gather_shouting([3, 4], Cell { x: 6 - steps, y: 2 })
  party.gather_shouting([6, 7], Cell { x: 6 + steps, y: 2 })
  party.gather([9], south)
  party.host(:cake)
  expect party.can_be_tempted(each(3, 4, 6, 7, 9)) == (steps == 2)
}

test "the band keeps guests from the cake, even from the middle of a group at the buffet" {
  volume: Volume = each(:soft, :lively)
  var party = empty_party(volume)
  spot = Cell { x: 6, y: 4 }
  hosts.carry(edit party, :band, Cell { x: 21, y: spot.y })
  hosts.carry(edit party, :band, spot)
  party.gather_shouting([3, 4], spot)
  party.host(:cake)
  expect party.can_be_tempted(3) == (volume == :soft)
}

test "the noise that puts guests off cake is as the model says, wherever a group is shouting" {
  var party = empty_party(each(Volume.all))
  party.gather_shouting([3, 4], Cell { x: 3, y: 3 })
  party.gather_shouting([6, 7], south)
  talk = party.conversation(south)
  for spot in grid.cells.filter(cell => cell != Cell { x: 3, y: 3 }) {
    var trial = copy party
    trial.conversations[spot] = talk
    for id in [6, 7] { trial.minds[id].activity = :talking(spot) }
    expect (trial.hearing_at_buffet(trial.soundscape()) == :drowned)
      == model.is_too_noisy_for_cake(trial)
  }
}

test "introductions come sooner in easy talk, with cake, and with some music" {
  var party = empty_party(each(:soft, :lively, :deafening))
  members: List<GuestId> = [3, 4, 5]
  easy = party.introduction_chance(members, :chatting)
  expect party.introduction_chance(members, each(:raised, :shouting)) < easy
  expect empty_party(:silent).introduction_chance(members, :chatting) < easy
  party.minds[4].served = 0
  expect party.introduction_chance(members, :chatting) > easy
}

test "the bold dance to a loud band, and stop when it's turned down" {
  var party = empty_party(:deafening)
  party.invited.guests[5].shyness = each(0, 1, 2, 3)
  party.invited.guests[5].arrives = 0
  party.run_until(evening.minutes(5))
  expect party.minds[5].activity == :dancing
  expect party.floor.area(:band).widened(2).has(party.place(5))
  for _ in 0..2 { party.host(:softer) }
  party.tick()
  expect party.minds[5].activity != :dancing
}

test "nobody dances in the doorway, even if the band is beside it" {
  var party = empty_party(:deafening)
  hosts.carry(edit party, :band, Cell { x: 2, y: grid.door.y })
  expect party.floor.is_near(:band, grid.door)
  party.invited.guests[5].shyness = 0
  _ = party.welcome(5)
  party.run_until(evening.minutes(1))
  while party.now < evening.minutes(7) {
    party.tick()
    expect party.minds[5].activity == :dancing and party.place(5).steps_to(grid.door) > 2
  }
}

// Returns an empty party with a silent band, whose first racket will be at this window.
pub fn party_before_racket(window: Window) -> Party {
  var party = empty_party(), seed: u32 = 0
  while Schedule.new(seed).rackets[0].window != window { seed += 1 }
  party.schedule = Schedule.new(seed)
  party
}

// The same, once that racket has started.
fn party_with_racket(window: Window) -> Party {
  var party = party_before_racket(window)
  party.run_until(party.schedule.rackets[0].starts)
  party
}

fn Party.put_screen(edit self, x: grid.Column, y: grid.Row, is_upright: Bool) {
  goal = Placement { middle: Cell { x, y }, is_upright }
  for move in hosts.screen_moves(@floor, screen => screen == goal) { @host(move) }
  expect @floor.placement(:screen) == goal
}

test "a racket is as loud as a lively band at its window, for just forty minutes" {
  window = each(Window.all)
  var party = party_with_racket(window)
  minutes = each(-10, 0, 40)
  is_early = each(false, true)
  party.now += evening.minutes(minutes) - if is_early { 1 } else { 0 }
  power = if (minutes, is_early) is (0, false) | (40, true) { Volume.lively.power } else { 0.0 }
  (scape, screen) = (party.soundscape(), party.floor.placement(:screen))
  for cell in grid.cells {
    expect scape.noise_at(cell, except: model.inside(window))
      == model.heard(power, model.inside(window), cell, screen)
  }
}

test "a guest joins her friends only if she could hear them over a racket" {
  var party = party_with_racket(:left)
  party.rng = random.new(u32(each(0..8)))
  (x, hearing) = each((4, Hearing.drowned), (5, Hearing.strained), (9, Hearing.easy))
  spot = Cell { x, y: 5 }
  party.invited.guests[5].shyness = 4
  party.gather([4, 6], spot)
  party.start_conversation(spot, party.guest(5).hobby)
  expect party.impression(5, spot, spot, party.soundscape()).hearing == hearing
  expect (party.welcome(5) == spot) == (hearing != :drowned)
}

test "a racket isn't music, so nobody dances to it, and a silent band is as awkward as ever" {
  var party = party_with_racket(:left)
  party.invited.guests[5].shyness = each(0..=3)
  _ = party.welcome(5)
  for _ in 0..evening.minutes(40) {
    expect party.minds[5].activity != :dancing
    expect party.introduction_chance([3, 4], :chatting)
      == empty_party().introduction_chance([3, 4], :chatting)
    party.tick()
  }
}

test "a group has to shout over a racket, and speaks softly again once it's shut out" {
  var party = party_with_racket(:left)
  spot = Cell { x: 5, y: 5 }
  party.gather([8, 9], spot)
  for edit mind in party.minds { mind.rethinks = midnight }
  party.run_until(party.now + evening.minutes(2))
  expect party.conversation(spot).voice == :shouting
  party.put_screen(1, 5, true)
  party.run_until(party.now + evening.minutes(2))
  expect party.conversation(spot).voice == :murmuring
}

test "a racket drives off those who can't hear before anyone is introduced" {
  var party = party_with_racket(:left)
  by_the_window = Cell { x: 2, y: 5 }
  party.gather([3, 4, 5], by_the_window)
  party.make_introduction(by_the_window, party.soundscape())
  party.run_until(party.now + evening.minutes(2) + 1)
  expect party.known.handshakes.is_empty()
  for id in [3, 4, 5] {
    expect party.news.any(news => news.event == :left(id, :cannot_hear))
  }
}

test "the screen shuts a racket out, even for a guest between it and the wall" {
  var party = party_with_racket(:left)
  (x, y, is_upright, is_shut) = each((1, 7, true, true), (1, 8, true, false), (3, 5, false, false))
  party.put_screen(x, y, is_upright)
  scape = party.soundscape()
  expect scape.noise_at(Cell { x: 0, y: 5 }) == if is_shut { 0.0 } else { 110.0 }
  expect grid.cells.all(cell => (scape.noise_at(cell) == 0.0) == is_shut)
}

test "a step further from the wall, the screen only muffles a racket" {
  var party = party_with_racket(:left)
  spot = Cell { x: 4, y: 5 }
  party.put_screen(2, 5, true)
  party.gather([4, 6], spot)
  expect party.hearing_at(spot, spot, party.soundscape()) == :easy
  expect party.hearing_at(spot, Cell { x: 1, y: 5 }, party.soundscape()) == :drowned
  party.run_until(party.now + evening.minutes(40))
  expect party.ticks_shut_out == 0
}

test "a racket keeps guests from the cake, until the buffet makes way for the screen" {
  var party = party_with_racket(:top_left)
  party.gather([9], south)
  party.host(:cake)
  expect not party.can_be_tempted(9)
  expect hosts.screen_moves(party.floor, screen => model.shuts(screen, :top_left)).is_empty()
  party.host(:shift(:buffet, :left))
  party.put_screen(10, 1, false)
  expect party.can_be_tempted(9)
}

// Makes up the record of an evening. Only this module may write these fields.
pub fn rewrite(
  edit party: Party,
  now: Tick,
  invited: GuestList,
  known: Acquaintances,
  news: [News],
) {
  party = Party { ..party, now, invited, known, news: copy news }
}
