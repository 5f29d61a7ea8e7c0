test "a piece moves a cell at a time, and stops short of the wall" {
  var floor = Floor.new()
  expect floor.shift(:band, :up)
  expect floor.placement(:band).middle == Cell { x: 21, y: 1 }
  expect not floor.shift(:band, :up)
  expect floor.placement(:band).middle == Cell { x: 21, y: 1 }
}

test "a piece is carried past another" {
  var floor = Floor.new()
  for _ in 0..3 { expect floor.shift(:band, :down) }
  expect floor.placement(:band).middle == Cell { x: 21, y: 8 }
}

test "a piece only turns where there's room" {
  var floor = Floor.new()
  expect not floor.turn(:screen)
  expect floor.turn(:sofa)
  expect floor.piece_at(Cell { x: 20, y: 7 }) == :sofa
  expect floor.piece_at(Cell { x: 21, y: 6 }) is none
}

// The claims about overlaps use Piece.area, Area.has and is_solid, so they rely on this.
test "each piece covers its own cells, and only the sofa can be stepped on" {
  floor = Floor.new()
  (piece, xs, y) = each(
    (Piece.sofa, (19, 21), 6),
    (Piece.buffet, (5, 7), 2),
    (Piece.band, (20, 22), 2),
    (Piece.screen, (20, 24), 13),
  )

  for cell in grid.cells {
    is_covered = xs.0 <= cell.x <= xs.1 and cell.y == y
    expect (floor.piece_at(cell) == piece) == is_covered
    if is_covered { expect floor.is_free(cell) == (piece == :sofa) }
  }
}

// Walks a guest from the door to a cell that's further east, with nothing in between.
fn Floor.lead(edit self, guest: GuestId, to: Cell) {
  expect @enter(guest)
  while @place_of(guest) is some(here) and here != to {
    step = here.offset((to.x - here.x).sign(), (to.y - here.y).sign())
    expect step is some(next) and @walk(guest, next)
  }
}

test "the sofa is moved from under a guest" {
  var floor = Floor.new()
  seat = Cell { x: 19, y: 6 }
  floor.lead(0, seat)
  expect floor.piece_at(seat) == :sofa and floor.shift(:sofa, :down)
  expect floor.place_of(0) == seat and floor.piece_at(seat) is none
}

test "pieces stop one cell short of each other and of every wall" {
  var floor = Floor.new()
  for direction in [Direction.down, :left] {
    while floor.shift(:buffet, direction) {}
  }

  expect floor.placement(:buffet).middle == Cell { x: 2, y: 13 }
  for direction in [Direction.right, :up] {
    while floor.shift(:band, direction) {}
  }

  expect floor.placement(:band).middle == Cell { x: 24, y: 1 }

  // The buffet can't get past the screen, since there's no room beyond it.
  while floor.shift(:buffet, :right) {}
  expect floor.placement(:buffet).middle == Cell { x: 17, y: 13 }
}

test "guests come through the door one at a time, and take single steps" {
  var floor = Floor.new()
  expect floor.enter(0) and not floor.enter(1)
  expect not floor.walk(0, Cell { x: 2, y: 11 })
  expect floor.walk(0, Cell { x: 1, y: 10 })
  expect not floor.enter(0) and floor.enter(1)
  expect not floor.walk(1, Cell { x: 1, y: 10 })
}

test "a piece is carried past a guest, who stays where she is" {
  var floor = Floor.new()
  expect floor.enter(0)
  for x in 1..=6 { expect floor.walk(0, Cell { x, y: 11 - x }) }
  for _ in 0..3 { expect floor.shift(:buffet, :down) }
  expect floor.placement(:buffet).middle == Cell { x: 6, y: 6 }
  expect floor.place_of(0) == Cell { x: 6, y: 5 }
}
