// Where everything and everyone in the hall is.
import ./grid { Cell, Direction }
import ./guests { GuestId }

// A piece is one cell thick, and reaches `reach` cells to each side of its middle.
pub table Piece | reach: Int | is_solid: Bool {
  sofa          | 1          | false
  buffet        | 1          | true
  band          | 1          | true
  screen        | 2          | true
}

// An upright piece runs up and down the picture.
pub data Placement { middle: Cell, is_upright: Bool = false }

// A rectangle of cells, including its edges.
pub data Area { left: Int, right: Int, top: Int, bottom: Int }

pub fn Piece.area(self, placement: Placement) -> Area {
  (across, down) = if placement.is_upright { (0, @reach) } else { (@reach, 0) }
  Cell { x, y } = placement.middle
  Area { left: x - across, right: x + across, top: y - down, bottom: y + down }
}

pub fn Area.has(self, cell: Cell) -> Bool {
  @left <= cell.x <= @right and @top <= cell.y <= @bottom
}

pub fn Area.widened(self, margin: Int) -> Area {
  Area {
    left: @left - margin,
    right: @right + margin,
    top: @top - margin,
    bottom: @bottom + margin,
  }
}

fn Area.is_clear_of_walls(self) -> Bool {
  // It covers no cell that's beside a wall.
  claim every cell: Cell {
    if result and @has(cell) { 0 < cell.x < grid.width - 1 and 0 < cell.y < grid.height - 1 }
  }

  @left > 0 and @right < grid.width - 1 and @top > 0 and @bottom < grid.height - 1
}

fn Area.is_clear_of(self, other: Area) -> Bool {
  // No cell of one touches a cell of the other, even at a corner.
  claim every a: Cell, b: Cell {
    if result and @has(a) and other.has(b) { a.steps_to(b) > 1 }
  }

  @right + 1 < other.left
    or other.right + 1 < @left
    or @bottom + 1 < other.top
    or other.bottom + 1 < @top
}

// Where each piece stands, and which way it's turned.
pub type Layout { placements: [Placement; 4] }
  // There's a gap all around each piece, though guests may be standing in it.
  claim every piece: Piece { piece.area(@placements[Int(piece)]).is_clear_of_walls() }
  claim every piece: Piece, other: Piece {
    piece == other
      or piece.area(@placements[Int(piece)]).is_clear_of(other.area(@placements[Int(other)]))
  }

pub fn Layout.placement(self, piece: Piece) -> Placement { @placements[Int(piece)] }

pub type Floor {
  pub readonly layout: Layout,
  // A guest has no place until she arrives.
  pub readonly places: [Cell?; guests.count] = [none; guests.count],
}
  // No two guests are in the same place.
  claim every a: GuestId, b: GuestId { a == b or @places[a] is none or @places[a] != @places[b] }

  // Nobody is inside anything solid. The sofa isn't, since it's there to be sat on.
  claim every guest: GuestId, piece: Piece {
    if piece.is_solid and @places[guest] is some(cell) {
      not piece.area(@layout.placement(piece)).has(cell)
    }
  }

// The hall as it was left by whoever hired it last, with the sofa right in front of the band.
pub fn Floor.new() -> Floor {
  Floor {
    layout: Layout {
      placements: [
        Placement { middle: Cell { x: 20, y: 6 } },
        Placement { middle: Cell { x: 6, y: 2 } },
        Placement { middle: Cell { x: 21, y: 2 } },
        Placement { middle: Cell { x: 22, y: 13 } },
      ],
    },
  }
}

pub fn Floor.placement(self, piece: Piece) -> Placement { @layout.placement(piece) }

pub fn Floor.area(self, piece: Piece) -> Area { piece.area(@placement(piece)) }

pub fn Floor.piece_at(self, cell: Cell) -> Piece? {
  Piece.all.first_where(piece => @area(piece).has(cell))
}

// The cells on each side of a piece's middle.
pub fn Floor.beside(self, piece: Piece) -> List<Cell> {
  Placement { middle, is_upright } = @placement(piece)
  [-1, 1].filter_map(side => if is_upright {
    middle.offset(side, 0)
  } else {
    middle.offset(0, side)
  })
}

pub fn Floor.is_near(self, piece: Piece, cell: Cell) -> Bool {
  @placement(piece).middle.steps_to(cell) <= 2
}

pub fn Floor.place_of(self, guest: GuestId) -> Cell? { @places[guest] }

// Whether a guest could step there.
pub fn Floor.is_free(self, cell: Cell) -> Bool {
  not @places.has(cell) and not Piece.all.any(piece => piece.is_solid and @area(piece).has(cell))
}

// Lets a guest in, unless she's already here or someone is in the doorway.
pub fn Floor.enter(edit self, guest: GuestId) -> Bool {
  if @places[guest] is not none or not @is_free(grid.door) { return false }
  @places[guest] = grid.door
  true
}

// Moves a guest by one step, if that cell is free.
pub fn Floor.walk(edit self, guest: GuestId, to: Cell) -> Bool {
  from = @places[guest] else return false
  if from.steps_to(to) != 1 or not @is_free(to) { return false }
  @places[guest] = to
  true
}

// Whether a piece could be put down there, with the others standing as in `placements`.
fn Floor.has_room(self, piece: Piece, placement: Placement, placements: [Placement; 4]) -> Bool {
  area = piece.area(placement)
  area.is_clear_of_walls()
    and Piece.all.all(
      other => other == piece or area.is_clear_of(other.area(placements[Int(other)]))
    )
    and not @places.any(place => place is some(cell) and area.has(cell))
}

// Puts the piece there if there's room, and returns whether there was.
fn Floor.place(edit self, piece: Piece, placement: Placement) -> Bool {
  if not @has_room(piece, placement, @layout.placements) { return false }
  @layout.placements[Int(piece)] = placement
  true
}

// Carries a piece to the next place in that direction that has room for it, past anything that's in
// the way. Returns false if there's none.
pub fn Floor.shift(edit self, piece: Piece, direction: Direction) -> Bool {
  var placement = @placement(piece)
  while placement.middle.offset(direction.dx, direction.dy) is some(next) {
    placement.middle = next
    if @place(piece, placement) { return true }
  }

  false
}

// Gives a piece a quarter turn. Returns false if there's no room.
pub fn Floor.turn(edit self, piece: Piece) -> Bool {
  placement = @placement(piece)
  @place(piece, Placement { ..placement, is_upright: not placement.is_upright })
}

// On the way back to `mark`, a piece may stay as it is, or go to its marked place if nobody is
// there.
spec fn Floor.allows(self, mark: Layout, piece: Piece, placement: Placement) -> Bool {
  placement == @placement(piece)
    or (placement == mark.placement(piece) and every place in @places {
      not (place is some(cell) and piece.area(placement).has(cell))
    })
}

pub spec fn Floor.allows_all(self, mark: Layout, layout: Layout) -> Bool {
  every piece: Piece { @allows(mark, piece, layout.placement(piece)) }
}

// Whether a layout is allowed, and has each piece at its mark that any allowed layout has there.
pub spec fn Floor.is_nearest(self, mark: Layout, layout: Layout) -> Bool {
  @allows_all(mark, layout) and every other: Layout, piece: Piece {
    if @allows_all(mark, other) and other.placement(piece) == mark.placement(piece) {
      layout.placement(piece) == mark.placement(piece)
    }
  }
}

// Takes the pieces to their places in `mark`, all at once. One that has no room there stays where
// it is, which may in turn leave no room for another.
pub fn Floor.restore(edit self, mark: Layout) {
  claim (old self).is_nearest(mark, @layout)

  var plan = mark.placements
  while @first_without_room(plan) is some(stuck) {
    invariant every piece: Piece {
      plan[Int(piece)] == mark.placement(piece) or plan[Int(piece)] == @placement(piece)
    }

    invariant every other: Layout, piece: Piece {
      if @allows_all(mark, other) and other.placement(piece) == mark.placement(piece) {
        plan[Int(piece)] == mark.placement(piece)
      }
    }

    plan[Int(stuck)] = @placement(stuck)
  }

  @layout = Layout { placements: plan }
}

// Returns a piece that the plan would move to where there's no room for it.
fn Floor.first_without_room(self, plan: [Placement; 4]) -> Piece? {
  Piece.all.first_where(piece => {
    plan[Int(piece)] != @placement(piece) and not @has_room(piece, plan[Int(piece)], plan)
  })
}
