// One evening at the hall. This module knows nothing about the screen.
import ./evening { Tick, midnight }

pub type Party { pub readonly now: Tick = 0 }

pub fn Party.new() -> Party { Party {} }

pub fn Party.is_over(self) -> Bool { @now == midnight }

// Lets one tick go by.
pub fn Party.tick(edit self) {
  // The clock moves on until midnight, and after that nothing happens.
  claim if old @now < midnight { @now == old @now + 1 } else { identical(self, old self) }

  if @is_over() { return }
  @now += 1
}

test "the party ends at midnight" {
  var party = Party.new()
  for _ in 0..midnight - 1 { party.tick() }
  expect not party.is_over()
  party.tick()
  expect party.is_over()
}
