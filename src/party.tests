// The test of the clock, and the staging that the tests of all the party's parts share. That has to
// be here, and not in helpers/, since it writes the party's private fields.
import ./floor { Placement }
import ./helpers/hosts
import ./windows { Window }

test "the party ends at midnight" {
  var party = Party.new(1)
  party.run_until(midnight - 1)
  expect not party.is_over()
  party.tick()
  expect party.is_over()
  expect party.host(:turn(:sofa)) fails :too_late
}

const west = Cell { x: 4, y: 8 }
const beside_west = Cell { x: 7, y: 8 }

// Two places that are equally far from the door.
const north = Cell { x: 4, y: 9 }
const south = Cell { x: 4, y: 13 }

// The buffet takes up three of the eight places around this spot.
const at_the_buffet = Cell { x: 6, y: 3 }

// Returns a party that nobody has arrived at, and that nobody will unless a test brings them.
fn empty_party(volume: Volume = :silent) -> Party {
  var party = Party.new(1)
  party.volume = volume
  for edit guest in party.invited.guests { guest.arrives = midnight }
  party
}

// Returns an empty party with a silent band, whose first racket will be at this window.
pub fn party_before_racket(window: Window) -> Party {
  var party = empty_party(), seed: u32 = 0
  while Schedule.new(seed).rackets[0].window != window { seed += 1 }
  party.schedule = Schedule.new(seed)
  party
}

// The same, once that racket has started.
fn party_with_racket(window: Window) -> Party {
  var party = party_before_racket(window)
  party.run_until(party.schedule.rackets[0].starts)
  party
}

fn Party.run_until(edit self, time: Tick) {
  while @now < time { @tick() }
}

// Lets a guest in, and returns the spot that she sets off for.
fn Party.welcome(edit self, id: GuestId) -> Cell? {
  @invited.guests[id].arrives = @now
  @live(id, @soundscape())
  @minds[id].activity.spot()
}

// Walks a guest to the nearest cell that `is_goal` accepts, with no time going by. She comes in
// first if she has to.
pub fn walk(edit party: Party, id: GuestId, is_goal: fn(Cell) -> Bool) {
  if party.floor.place_of(id) is none { expect party.floor.enter(id) }
  party.minds[id].since = party.now  // or late in the evening she'd give up at once
  while party.head_for(id, is_goal) == :on_the_way {}
  expect is_goal(party.place(id))
}

// Stands these guests around a spot, talking about the weather.
fn Party.gather(edit self, ids: [GuestId], spot: Cell) {
  @start_conversation(spot, :weather)
  for id in ids {
    walk(edit self, id, cell => cell.steps_to(spot) == 1)
    @begin(id, :talking(spot))
  }
}

// The same, with each on a cell of her own.
fn Party.arrange(edit self, places: [(GuestId, Int, Int)], spot: Cell) {
  for (id, x, y) in places {
    walk(edit self, id, cell => cell == Cell { x, y })
    @gather([id], spot)
  }
}

fn Party.put_screen(edit self, x: grid.Column, y: grid.Row, is_upright: Bool) {
  goal = Placement { middle: Cell { x, y }, is_upright }
  for move in hosts.screen_moves(@floor, screen => screen == goal) { @host(move) }
  expect @floor.placement(:screen) == goal
}

// Makes up the record of an evening. Only this module may write these fields.
pub fn rewrite(
  edit party: Party,
  now: Tick,
  invited: GuestList,
  known: Acquaintances,
  news: [News],
) {
  party = Party { ..party, now, invited, known, news: copy news }
}
