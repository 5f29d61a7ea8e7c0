import random { Rng }

test "a piece moves a cell at a time, and stops short of the wall" {
  var floor = Floor.new()
  expect floor.shift(:band, :up)
  expect floor.placement(:band).middle == Cell { x: 21, y: 1 }
  expect not floor.shift(:band, :up)
  expect floor.placement(:band).middle == Cell { x: 21, y: 1 }
}

test "a piece is carried past another" {
  var floor = Floor.new()
  for _ in 0..3 { expect floor.shift(:band, :down) }
  expect floor.placement(:band).middle == Cell { x: 21, y: 8 }
}

test "a piece only turns where there's room" {
  var floor = Floor.new()
  expect not floor.turn(:screen)
  expect floor.turn(:sofa)
  expect floor.piece_at(Cell { x: 20, y: 7 }) == :sofa
  expect floor.piece_at(Cell { x: 21, y: 6 }) is none
}

// The claims about overlaps use Piece.area, Area.has and is_solid, so they rely on this.
test "each piece covers its own cells, and only the sofa can be stepped on" {
  floor = Floor.new()
  (piece, xs, y) = each(
    (Piece.sofa, (19, 21), 6),
    (Piece.buffet, (5, 7), 2),
    (Piece.band, (20, 22), 2),
    (Piece.screen, (20, 24), 13),
  )

  for cell in grid.cells {
    is_covered = xs.0 <= cell.x <= xs.1 and cell.y == y
    expect (floor.piece_at(cell) == piece) == is_covered
    if is_covered { expect floor.is_free(cell) == (piece == :sofa) }
  }
}

// Walks a guest from the door to a cell that's further east, with nothing in between.
fn Floor.lead(edit self, guest: GuestId, to: Cell) {
  expect @enter(guest)
  while @place_of(guest) is some(here) and here != to {
    step = here.offset((to.x - here.x).sign(), (to.y - here.y).sign())
    expect step is some(next) and @walk(guest, next)
  }
}

test "the sofa is moved from under a guest" {
  var floor = Floor.new()
  seat = Cell { x: 19, y: 6 }
  floor.lead(0, seat)
  expect floor.piece_at(seat) == :sofa and floor.shift(:sofa, :down)
  expect floor.place_of(0) == seat and floor.piece_at(seat) is none
}

test "pieces stop one cell short of each other and of every wall" {
  var floor = Floor.new()
  for direction in [Direction.down, :left] {
    while floor.shift(:buffet, direction) {}
  }

  expect floor.placement(:buffet).middle == Cell { x: 2, y: 13 }
  for direction in [Direction.right, :up] {
    while floor.shift(:band, direction) {}
  }

  expect floor.placement(:band).middle == Cell { x: 24, y: 1 }

  // The buffet can't get past the screen, since there's no room beyond it.
  while floor.shift(:buffet, :right) {}
  expect floor.placement(:buffet).middle == Cell { x: 17, y: 13 }
}

test "guests come through the door one at a time, and take single steps" {
  var floor = Floor.new()
  expect floor.enter(0) and not floor.enter(1)
  expect not floor.walk(0, Cell { x: 2, y: 11 })
  expect floor.walk(0, Cell { x: 1, y: 10 })
  expect not floor.enter(0) and floor.enter(1)
  expect not floor.walk(1, Cell { x: 1, y: 10 })
}

test "a piece is carried past a guest, who stays where she is" {
  var floor = Floor.new()
  expect floor.enter(0)
  for x in 1..=6 { expect floor.walk(0, Cell { x, y: 11 - x }) }
  for _ in 0..3 { expect floor.shift(:buffet, :down) }
  expect floor.placement(:buffet).middle == Cell { x: 6, y: 6 }
  expect floor.place_of(0) == Cell { x: 6, y: 5 }
}

// Returns an empty hall, with the sofa, the buffet, the band and the screen lying across at these.
fn floor_with(middles: [(grid.Column, grid.Row); 4]) -> Floor {
  var floor = Floor.new()
  for at, (x, y) in middles {
    floor.layout.placements[at] = Placement { middle: Cell { x, y } }
  }

  floor
}

const usual = Floor.new().layout

test "pieces that have all changed places go back in one go" {
  var floor = floor_with([(6, 2), (21, 2), (22, 13), (20, 6)])
  expect floor.turn(:screen)
  floor.restore(usual)
  expect floor.layout == usual
}

test "a piece stays while a guest is on its marked place, and the others go back" {
  var floor = floor_with([(12, 13), (12, 11), (12, 9), (12, 1)])
  (piece, place) = each(
    (Piece.sofa, Cell { x: 19, y: 6 }),
    (Piece.buffet, Cell { x: 6, y: 2 }),
    (Piece.band, Cell { x: 22, y: 2 }),
  )

  floor.lead(0, place)
  before = copy floor
  floor.restore(usual)
  expect floor.places == before.places and floor.placement(piece) == before.placement(piece)
  expect Piece.all.filter(other => floor.placement(other) != usual.placement(other)) == [piece]
}

test "a piece that has to stay keeps others from their places, but not two that have swapped" {
  // The buffet is next to the sofa's place, and the sofa is on the band's.
  var chain = floor_with([(21, 2), (23, 7), (12, 9), (12, 13)])
  var swap = floor_with([(21, 2), (12, 9), (20, 6), (12, 13)])
  chain.lead(0, Cell { x: 6, y: 2 })
  chain.restore(usual)
  expect chain.layout == floor_with([(21, 2), (23, 7), (12, 9), (22, 13)]).layout
  swap.lead(0, Cell { x: 6, y: 2 })
  swap.restore(usual)
  expect swap.layout == floor_with([(20, 6), (12, 9), (21, 2), (22, 13)]).layout
}

test "a guest on a sofa that's already in its place holds nothing up" {
  var floor = floor_with([(20, 6), (12, 13), (18, 13), (12, 1)])
  floor.lead(0, Cell { x: 20, y: 6 })
  floor.restore(usual)
  expect floor.layout == usual
}

// Keeps the pieces to one corner, where they'll often be on each other's places.
fn Floor.jumble(edit self, edit rng: Rng) {
  for _ in 0..rng.between(1, 12) {
    middle = Cell { x: grid.Column(rng.between(2, 12)), y: grid.Row(rng.between(2, 8)) }
    _ = @place(Piece.all[rng.below(4)], Placement { middle, is_upright: rng.chance(0.5) })
  }
}

fn cells_of(piece: Piece, placement: Placement) -> List<Cell> {
  (dx, dy) = if placement.is_upright { (0, 1) } else { (1, 0) }
  along: List<Int> = if piece == :screen { [-2, -1, 0, 1, 2] } else { [-1, 0, 1] }
  along.filter_map(step => placement.middle.offset(step * dx, step * dy))
}

// A slow model, which tries every choice of pieces to send back and returns the largest that works.
fn most_that_can_go_back(floor: Floor, mark: Layout) -> List<Piece> {
  choices = List.filled_by(16, bits => Piece.all.filter(piece => (bits >> Int(piece)) % 2 == 1))
  possible = choices.filter(chosen => {
    cells = Piece.all.map(piece => {
      cells_of(
        piece,
        if chosen.has(piece) { mark.placement(piece) } else { floor.placement(piece) },
      )
    })

    Piece.all.all(piece => {
      is_moved = chosen.has(piece) and mark.placement(piece) != floor.placement(piece)
      others = Piece.all.filter(other => other != piece).flat_map(other => cells[Int(other)])
      cells[Int(piece)].all(cell => {
        not (is_moved and floor.places.has(cell)) and others.all(other => other.steps_to(cell) > 1)
      })
    })
  })

  possible.max_by(chosen => chosen.size) else panic("they can all stay")
}

test "as many pieces go back as can, wherever the pieces and the guests are" {
  var rng = random.new(1), counts = Set<Int>()
  for _ in 0..1000 {
    var floor = Floor.new()
    floor.jumble(edit rng)
    mark = floor.layout
    floor.jumble(edit rng)
    for guest in guests.ids.first_items(rng.between(0, guests.count)) {
      cell = Cell { x: grid.Column(rng.between(0, 13)), y: grid.Row(rng.between(0, 9)) }
      if floor.is_free(cell) { floor.places[guest] = cell }
    }

    before = copy floor
    back = most_that_can_go_back(floor, mark)
    counts.add(back.size)
    floor.restore(mark)
    expect floor.places == before.places
    for piece in Piece.all {
      expect floor.placement(piece)
        == if back.has(piece) { mark.placement(piece) } else { before.placement(piece) }
    }
  }

  expect counts.size == 5
}
