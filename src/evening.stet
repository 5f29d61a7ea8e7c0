// The party's clock, which runs from eight until midnight.

// The party moves in ticks of ten seconds. A guest takes one step in each.
pub const ticks_per_minute = 6
pub const midnight = 4 * 60 * ticks_per_minute

// The time, in ticks since eight o'clock.
pub type Tick = Int where 0 <= it <= midnight

pub fn minutes(count: Int) -> Int { count * ticks_per_minute }

// Which hour of the evening it is, counting from 0 for the one that starts at eight.
pub fn hour(time: Tick) -> Int {
  claim result * 360 <= time < (result + 1) * 360

  time / minutes(60)
}

pub fn clock_face(time: Tick) -> Text {
  elapsed = time / ticks_per_minute
  "{8 + elapsed / 60}:{(elapsed % 60).zero_pad(2)}"
}

expect clock_face(0) == "8:00"
expect clock_face(midnight - 1) == "11:59"
expect clock_face(midnight) == "12:00"
