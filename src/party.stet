// One evening at the hall. This module knows nothing about the screen.
part mingling

import random { Rng }
import ./evening { Tick, midnight }
import ./floor { Floor, Piece }
import ./grid { Cell, Direction }
import ./guests { Guest, GuestId, GuestList }
import ./routes
import ./sound { Soundscape, Source, Volume }

// All that the host can do.
pub type Move = shift(Piece, Direction) | turn(Piece) | louder | softer

pub table Refusal | message: Str {
  no_room         | "There's no room for it there."
  loudest         | "The band can't play any louder."
  softest         | "The band has already stopped."
  too_late        | "The party is over."
}

pub type Activity = expected | strolling(Cell) | standing

// What a guest is up to.
pub data Mind {
  activity: Activity = :expected,
  since: Tick = 0,
  // The tick at which she'll next think about doing something else.
  rethinks: Int = 0,
}

pub type Party {
  pub readonly now: Tick = 0,
  pub readonly floor: Floor,
  pub readonly volume: Volume = :lively,
  pub readonly invited: GuestList,
  pub readonly minds: [Mind; guests.count] = [Mind {}; guests.count],
  rng: Rng,
}

// The same seed and the same moves give the same evening.
pub fn Party.new(seed: u32) -> Party {
  var rng = random.new(seed)
  invited = guests.invite(edit rng)
  Party { floor: Floor.new(), invited, rng }
}

pub fn Party.guest(self, id: GuestId) -> read Guest { @invited.guests[id] }

pub fn Party.is_over(self) -> Bool { @now == midnight }

pub fn Party.soundscape(self) -> Soundscape {
  band = Source { cell: @floor.placement(:band).middle, power: @volume.power }
  Soundscape { sources: [band], screen: @floor.area(:screen) }
}

// Lets one tick go by.
pub fn Party.tick(edit self) {
  // The clock moves on until midnight, and after that nothing happens.
  claim if old @now < midnight { @now == old @now + 1 } else { identical(self, old self) }

  if @is_over() { return }
  for id in 0..guests.count { @live(id) }
  @now += 1
}

pub fn Party.host(edit self, move: Move) fails Refusal {
  // The host can't direct anyone.
  claim @floor.places == old @floor.places and identical(@minds, old @minds)

  if @is_over() { fail Refusal.too_late }
  match move {
    :shift(piece, direction) => if not @floor.shift(piece, direction) { fail Refusal.no_room }
    :turn(piece) => if not @floor.turn(piece) { fail Refusal.no_room }
    :louder => @volume = @volume.louder() else fail Refusal.loudest
    :softer => @volume = @volume.softer() else fail Refusal.softest
  }
}
