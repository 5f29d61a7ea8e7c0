// The party's clock, which runs from eight until midnight.

// The party moves in ticks of ten seconds. A guest takes one step in each.
pub const ticks_per_minute = 6
pub const midnight = 4 * 60 * ticks_per_minute

// The time, in ticks since eight o'clock.
pub type Tick = Int where 0 <= it <= midnight

pub fn minutes(count: Int) -> Int { count * ticks_per_minute }

// The same, for claims. A claim writes out the number of minutes that its rule gives, and shares no
// constant with the code, so that a slip in one fails the proof. Don't merge this with `minutes`.
pub spec fn spec_minutes(count: Int) -> Int { count * 6 }

// Which hour of the evening it is, counting from 0 for the one that starts at eight.
pub fn hour(time: Tick) -> Int {
  claim result * spec_minutes(60) <= time < (result + 1) * spec_minutes(60)

  time / minutes(60)
}

pub fn clock_face(time: Tick) -> Text {
  elapsed = time / ticks_per_minute
  "{8 + elapsed / 60}:{(elapsed % 60).zero_pad(2)}"
}

expect clock_face(0) == "8:00"
expect clock_face(midnight - 1) == "11:59"
expect clock_face(midnight) == "12:00"
