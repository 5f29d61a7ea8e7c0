// A slow, plain account of who can hear, where they can walk and who is shaking hands, for tests to
// compare the game with. It reads where things are and how loud they are, and mustn't call the code
// that it checks.
import ../floor { Piece, Placement }
import ../grid { Cell }
import ../guests { GuestId }
import ../party { Party }
import ../sound { Hearing }
import ../windows { Window }

// Which side of the line from a to b the point is on, as -1, 0 or 1.
fn side(a: (Int, Int), b: (Int, Int), point: (Int, Int)) -> Int {
  ((b.0 - a.0) * (point.1 - a.1) - (b.1 - a.1) * (point.0 - a.0)).sign()
}

// The screen is a wall five cells long. This measures in half cells, so that its ends are whole.
pub fn is_screened(screen: Placement, from: Cell, to: Cell) -> Bool {
  (x, y) = (2 * screen.middle.x, 2 * screen.middle.y)
  start = if screen.is_upright { (x, y - 5) } else { (x - 5, y) }
  end = if screen.is_upright { (x, y + 5) } else { (x + 5, y) }
  a = (2 * from.x, 2 * from.y)
  b = (2 * to.x, 2 * to.y)
  side(start, end, a) * side(start, end, b) < 0 and side(a, b, start) * side(a, b, end) <= 0
}

// How much of a sound reaches a cell.
pub fn heard(power: F64, from: Cell, to: Cell, screen: Placement) -> F64 {
  in_the_open = 8.0 * power / F64(8 + (from.x - to.x).pow(2) + (from.y - to.y).pow(2))
  if is_screened(screen, from, to) { in_the_open / 4.0 } else { in_the_open }
}

pub table inside(window: Window) -> Cell {
  :top_left     => Cell { x: 8, y: 0 }
  :top_right    => Cell { x: 18, y: 0 }
  :bottom_left  => Cell { x: 8, y: 14 }
  :bottom_right => Cell { x: 18, y: 14 }
  :left         => Cell { x: 0, y: 5 }
  :right        => Cell { x: 26, y: 7 }
}

// The screen has to be parallel to the wall, one cell from it, and to reach across the window.
pub fn shuts(screen: Placement, window: Window) -> Bool {
  cell = inside(window)
  (dx, dy) = ((screen.middle.x - cell.x).abs(), (screen.middle.y - cell.y).abs())
  if cell.x is 0 | 26 {
    screen.is_upright and dx == 1 and dy <= 2
  } else {
    not screen.is_upright and dy == 1 and dx <= 2
  }
}

// The noise at a cell from the band, and from each racket that's on and isn't shut out. A racket
// is on for forty minutes, of six ticks each.
fn noise_without_talk(state: Party, cell: Cell) -> F64 {
  screen = state.floor.placement(:screen)
  var total = heard(state.volume.power, state.floor.placement(:band).middle, cell, screen)
  for racket in state.schedule.rackets {
    if 0 <= state.now - racket.starts < 40 * 6 and not shuts(screen, racket.window) {
      total += heard(110.0, inside(racket.window), cell, screen)
    }
  }

  total
}

// The same, with every group but the one at `spot`.
pub fn noise(state: Party, spot: Cell, cell: Cell) -> F64 {
  screen = state.floor.placement(:screen)
  var total = noise_without_talk(state, cell)
  for other, talk in state.conversations {
    if other != spot and state.minds.count(mind => mind.activity == :talking(other)) >= 2 {
      total += heard(talk.voice.power, other, cell, screen)
    }
  }

  total
}

// How well someone at `cell` can hear the group at `spot`, when it has this many members.
pub fn hearing(state: Party, spot: Cell, cell: Cell, members: Int) -> Hearing {
  asides = if members > 3 { 2.0 * F64(members - 3) } else { 0.0 }
  din = noise(state, spot, cell) + asides
  if din > 36.0 { :drowned } else if din > 12.0 { :strained } else { :easy }
}

// Whether the buffet is too noisy for anyone to go for cake. The band and the rackets count, and so
// does each group whose middle is more than two steps from the buffet's.
pub fn is_too_noisy_for_cake(state: Party) -> Bool {
  screen = state.floor.placement(:screen)
  buffet = state.floor.placement(:buffet).middle
  var total = noise_without_talk(state, buffet)
  for spot, talk in state.conversations {
    is_far = (spot.x - buffet.x).abs() > 2 or (spot.y - buffet.y).abs() > 2
    if is_far and state.minds.count(mind => mind.activity == :talking(spot)) >= 2 {
      total += heard(talk.voice.power, spot, buffet, screen)
    }
  }

  total > 36.0
}

// The dance floor is within two steps of one of the band's three cells, and clear of the doorway.
pub fn is_dance_floor(state: Party, cell: Cell) -> Bool {
  Placement { middle, is_upright } = state.floor.placement(:band)
  (across, down) = if is_upright { (2, 3) } else { (3, 2) }
  (cell.x - middle.x).abs() <= across
    and (cell.y - middle.y).abs() <= down
    and cell.steps_to(grid.door) > 2
}

// Returns every cell that someone could walk to from this one, with guests standing at `taken`.
pub fn walkable(state: Party, from: Cell, taken: [Cell]) -> List<Cell> {
  var is_closed = [[false; grid.width]; grid.height]
  for cell in taken + [from] { is_closed[cell.y][cell.x] = true }
  for (piece, reach) in [(Piece.buffet, 1), (:band, 1), (:screen, 2)] {
    Placement { middle, is_upright } = state.floor.placement(piece)
    for along in -reach..=reach {
      (dx, dy) = if is_upright { (0, along) } else { (along, 0) }
      is_closed[middle.y + dy][middle.x + dx] = true
    }
  }

  var found: List<Cell> = [from], done = 0
  while done < found.size {
    Cell { x: column, y: row } = found[done]
    done += 1
    for y in max(row - 1, 0)..min(row + 2, grid.height) {
      for x in max(column - 1, 0)..min(column + 2, grid.width) {
        if not replace(edit is_closed[y][x], true) { found.push(Cell { x, y }) }
      }
    }
  }

  found
}

// A handshake shows for a minute.
pub fn is_shaking_hands(state: Party, id: GuestId) -> Bool {
  state.known.handshakes.any(shake => {
    (shake.first == id or shake.second == id) and state.now - shake.time <= 6
  })
}
