// The rackets outside the hall: when they come, and at which windows.
import random { Rng }
import ./evening { Tick, minutes, spec_minutes }
import ./floor { Placement }
import ./windows { Window }

pub const count = 3
pub const minutes_of_warning = 10
pub const minutes_long = 40

// The news takes these to be plurals.
pub table Cause | words: Str {
  roadworks     | "roadworks"
  church_bells  | "church bells"
  fireworks     | "fireworks"
  car_alarms    | "car alarms"
  bagpipes      | "bagpipes"
}

pub data Racket { window: Window, cause: Cause, starts: Tick }

pub fn Racket.warned(self) -> Int { @starts - minutes(minutes_of_warning) }
pub fn Racket.ends(self) -> Int { @starts + minutes(minutes_long) }

// How things stand with a racket, from its warning to its end.
pub type Status = coming | coming_but_shut | heard | shut_out

pub fn Racket.status(self, now: Tick, screen: Placement) -> Status {
  is_shut = @window.is_shut_by(screen)
  if now < @starts {
    if is_shut { :coming_but_shut } else { :coming }
  } else {
    if is_shut { :shut_out } else { :heard }
  }
}

pub type Schedule { pub readonly rackets: [Racket; count] }
  // They start on a whole minute, in 8:40–8:55, 9:50–10:05 and 11:00–11:15.
  claim every racket in @rackets { racket.starts % spec_minutes(1) == 0 }
  claim spec_minutes(40) <= @rackets[0].starts <= spec_minutes(55)
  claim spec_minutes(110) <= @rackets[1].starts <= spec_minutes(125)
  claim spec_minutes(180) <= @rackets[2].starts <= spec_minutes(195)

  // They're at three different windows.
  claim every a in 0..count {
    every b in 0..a { @rackets[a].window != @rackets[b].window }
  }

// Picks a whole minute, up to a quarter of an hour after `earliest`, which is in minutes after
// eight.
fn start_time(edit rng: Rng, earliest: Int) -> Tick { minutes(earliest + rng.between(0, 15)) }

pub fn Schedule.new(seed: u32) -> Schedule {
  // This has a generator of its own, so that it takes no numbers from the guests'.
  var rng = random.stream(seed, 1)
  var places = copy Window.all, causes = copy Cause.all
  rng.shuffle(edit places)
  rng.shuffle(edit causes)
  Schedule {
    rackets: [
      Racket { window: places[0], cause: causes[0], starts: start_time(edit rng, 40) },
      Racket { window: places[1], cause: causes[1], starts: start_time(edit rng, 110) },
      Racket { window: places[2], cause: causes[2], starts: start_time(edit rng, 180) },
    ],
  }
}

// Returns the racket that has been warned of, and hasn't ended.
pub fn Schedule.current(self, now: Tick) -> Racket? {
  // That's from ten minutes before it starts, until forty after. There's never more than one, so
  // none is overlooked.
  claim every racket in @rackets {
    (result == racket)
      == (racket.starts - spec_minutes(10) <= now < racket.starts + spec_minutes(40))
  }

  claim if result is some(racket) { @rackets.has(racket) }

  @rackets.first_where(racket => racket.warned() <= now < racket.ends())
}

test "an evening has three rackets, at different windows and with different causes" (seed: u32) {
  rackets = Schedule.new(seed).rackets
  expect Set.of(rackets[..].map(racket => racket.window)).size == 3
  expect Set.of(rackets[..].map(racket => racket.cause)).size == 3
  expect rackets[2].ends() < evening.midnight
}

test "each racket can come at any window, and on any minute of its quarter of an hour" {
  (at, first, last) = each((0, "8:40", "8:55"), (1, "9:50", "10:05"), (2, "11:00", "11:15"))
  drawn = List.filled_by(300, seed => Schedule.new(u32(seed)).rackets[at])
  expect Set.of(drawn.map(racket => racket.window)).size == 6
  starts = Set.of(drawn.map(racket => racket.starts)).keys().sorted()
  expect starts.size == 16
  expect evening.clock_face(starts[0]) == first and evening.clock_face(starts[15]) == last
}
