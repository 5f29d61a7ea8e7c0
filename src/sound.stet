// How noise spreads through the hall.
import ./floor { Area }
import ./grid { Cell }

pub table Volume | power: F64 {
  silent         | 0.0
  soft           | 35.0
  lively         | 110.0
  deafening      | 400.0
}

// These return none at the end of the dial.
pub fn Volume.louder(self) -> Volume? { Volume.all.get(Int(self) + 1) }
pub fn Volume.softer(self) -> Volume? { Volume.all.get(Int(self) - 1) }

pub data Source { cell: Cell, power: F64 }

// Everything that's making a noise at one moment. The band and the racket are kept apart from the
// groups, since they're noise wherever they are, even on the very cell that a group stands around.
pub data Soundscape { band: Source, racket: Source? = none, groups: List<Source>, screen: Area }

// The share of a sound that gets past the screen.
const through_screen = 0.25

// Returns the noise at a cell. It leaves out any group at `except`, since the conversation that a
// guest is listening to isn't noise to her.
pub fn Soundscape.noise_at(self, cell: Cell, except: Cell? = none) -> F64 {
  var total = @noise_from(@band, cell)
  if @racket is some(racket) { total += @noise_from(racket, cell) }
  for group in @groups {
    if group.cell != except { total += @noise_from(group, cell) }
  }

  total
}

fn Soundscape.noise_from(self, source: Source, cell: Cell) -> F64 {
  (dx, dy) = (source.cell.x - cell.x, source.cell.y - cell.y)
  heard = source.power / (1.0 + F64(dx * dx + dy * dy) / 8.0)
  if is_between(@screen, source.cell, cell) { heard * through_screen } else { heard }
}

fn is_between(screen: Area, a: Cell, b: Cell) -> Bool {
  if screen.top == screen.bottom {
    crosses((a.x, a.y), (b.x, b.y), screen.top, screen.left, screen.right)
  } else {
    crosses((a.y, a.x), (b.y, b.x), screen.left, screen.top, screen.bottom)
  }
}

// Whether the line from a to b passes through `level` in its second coordinate, at a point whose
// first coordinate is in one of the cells from `low` to `high`.
fn crosses(a: (Int, Int), b: (Int, Int), level: Int, low: Int, high: Int) -> Bool {
  if (a.1 - level) * (b.1 - level) >= 0 { return false }
  at = F64(a.0) + F64((b.0 - a.0) * (level - a.1)) / F64(b.1 - a.1)
  F64(low) - 0.5 <= at <= F64(high) + 0.5
}

// How loudly a group talks: the noise that it makes, and the most that it can be heard over.
pub table Voice | power: F64 | carries: F64 {
  murmuring     | 8.0        | 5.0
  chatting      | 16.0       | 12.0
  raised        | 32.0       | 22.0
  shouting      | 68.0       | 36.0
}

// Returns the voice that a group uses next. It moves a step at a time toward the softest that can
// be heard over the noise.
pub fn Voice.adjusted(self, noise: F64) -> Voice {
  if noise > @carries { return Voice.all.get(Int(self) + 1) else self }
  if Voice.all.get(Int(self) - 1) is some(softer) and noise <= softer.carries { return softer }
  self
}

pub type Hearing = easy | strained | drowned

// This goes by the voice that the noise calls for, so that a guest doesn't walk off in the moment
// before her group has spoken up.
pub fn hearing(noise: F64) -> Hearing {
  if noise <= Voice.chatting.carries { return :easy }
  if noise <= Voice.shouting.carries { :strained } else { :drowned }
}

// Whether a group at this spot could be heard over the rest of the room.
pub fn Soundscape.is_audible(self, spot: Cell) -> Bool {
  hearing(@noise_at(spot, except: spot)) != :drowned
}
