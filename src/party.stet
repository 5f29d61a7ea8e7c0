// One evening at the hall. This module knows nothing about the screen.
import ./evening { Tick, midnight }
import ./floor { Floor, Piece }
import ./grid { Direction }

// All that the host can do.
pub type Move = shift(Piece, Direction) | turn(Piece)

pub table Refusal | message: Str {
  no_room         | "There's no room for it there."
  too_late        | "The party is over."
}

pub type Party { pub readonly now: Tick = 0, pub readonly floor: Floor }

pub fn Party.new() -> Party { Party { floor: Floor.new() } }

pub fn Party.is_over(self) -> Bool { @now == midnight }

// Lets one tick go by.
pub fn Party.tick(edit self) {
  // The clock moves on until midnight, and after that nothing happens.
  claim if old @now < midnight { @now == old @now + 1 } else { identical(self, old self) }

  if @is_over() { return }
  @now += 1
}

pub fn Party.host(edit self, move: Move) fails Refusal {
  if @is_over() { fail Refusal.too_late }
  match move {
    :shift(piece, direction) => if not @floor.shift(piece, direction) { fail Refusal.no_room }
    :turn(piece) => if not @floor.turn(piece) { fail Refusal.no_room }
  }
}

test "the party ends at midnight" {
  var party = Party.new()
  for _ in 0..midnight - 1 { party.tick() }
  expect not party.is_over()
  party.tick()
  expect party.is_over()
  expect party.host(:turn(:sofa)) fails :too_late
}
