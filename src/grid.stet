// The hall's floor, as a grid of cells that each have room for one guest.

pub const width = 27
pub const height = 15

pub type Column = Int where 0 <= it < width
pub type Row = Int where 0 <= it < height

pub data Cell { x: Column, y: Row }

// The cell just inside the door.
pub const door = Cell { x: 0, y: 11 }

pub const cells = every_cell()

fn every_cell() -> List<Cell> {
  var found = List<Cell>()
  for y in 0..height {
    for x in 0..width { found.push(Cell { x, y }) }
  }

  found
}

pub table Direction | dx: Int | dy: Int {
  left              | -1      | 0
  right             | 1       | 0
  up                | 0       | -1
  down              | 0       | 1
}

// Returns none if that would be outside the hall.
pub fn Cell.offset(self, dx: Int, dy: Int) -> Cell? {
  Cell { x: try Column.of(@x + dx), y: try Row.of(@y + dy) }
}

// The number of steps between two cells on an empty floor. A step may be diagonal.
pub fn Cell.steps_to(self, other: Cell) -> Int { max((@x - other.x).abs(), (@y - other.y).abs()) }
