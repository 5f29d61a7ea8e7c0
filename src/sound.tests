import ./floor { Piece, Placement }
import ./helpers/model

const middle = Cell { x: 10, y: 7 }

fn with_screen(screen: Area) -> Soundscape {
  band = Source { cell: grid.door, power: 0.0 }
  Soundscape { band, groups: [Source { cell: middle, power: 90.0 }], screen }
}

test "noise fades with distance" {
  scape = with_screen(Area { left: 1, right: 5, top: 1, bottom: 1 })
  expect scape.noise_at(middle) == 90.0
  expect scape.noise_at(Cell { x: 14, y: 7 }) == 30.0
  expect scape.noise_at(Cell { x: 18, y: 7 }) == 10.0
  expect scape.noise_at(Cell { x: 18, y: 7 }, except: middle) == 0.0
}

test "a guest who listens to a group still hears the band, even from the same cell" {
  band = Source { cell: middle, power: 30.0 }
  scape = Soundscape { ..with_screen(Area { left: 1, right: 5, top: 1, bottom: 1 }), band }
  expect scape.noise_at(Cell { x: 14, y: 7 }) == 40.0
  expect scape.noise_at(Cell { x: 14, y: 7 }, except: middle) == 10.0
}

test "the screen muffles what's behind it, whichever way it's turned" {
  upright = with_screen(Area { left: 12, right: 12, top: 5, bottom: 9 })
  expect upright.noise_at(Cell { x: 14, y: 7 }) == 7.5
  expect upright.noise_at(Cell { x: 6, y: 7 }) == 30.0

  across = with_screen(Area { left: 8, right: 12, top: 9, bottom: 9 })
  expect across.noise_at(Cell { x: 10, y: 11 }) == 7.5
  expect across.noise_at(Cell { x: 14, y: 7 }) == 30.0
}

test "sound passes by the end of the screen" {
  scape = with_screen(Area { left: 12, right: 12, top: 8, bottom: 12 })
  expect scape.noise_at(Cell { x: 14, y: 7 }) == 30.0
}

test "a sound carries as the model says, from every cell to every other" {
  screen = Placement { middle: Cell { x: 13, y: 7 }, is_upright: each(false, true) }
  for from in grid.cells {
    band = Source { cell: from, power: 90.0 }
    scape = Soundscape { band, groups: [], screen: Piece.screen.area(screen) }
    for to in grid.cells {
      expect scape.noise_at(to, except: from) == model.heard(90.0, from, to, screen)
    }
  }
}

test "a group raises its voice a step at a time, and lowers it when it can" {
  expect Voice.murmuring.adjusted(30.0) == :chatting
  expect Voice.raised.adjusted(30.0) == :shouting
  expect Voice.shouting.adjusted(each(30.0, 99.0)) == :shouting
  expect Voice.shouting.adjusted(0.0) == :raised
  expect Voice.murmuring.adjusted(0.0) == :murmuring
}

test "even shouting is drowned out by enough noise" {
  expect hearing(12.0) == :easy
  expect hearing(13.0) == :strained
  expect hearing(36.0) == :strained
  expect hearing(37.0) == :drowned
}
