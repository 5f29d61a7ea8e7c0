// How a guest finds her way around the furniture and the other guests.
import ./floor { Floor }
import ./grid { Cell }

// Returns the first step on a shortest way to a free cell that `is_goal` accepts, or none if every
// way is blocked.
pub fn first_step(floor: Floor, from: Cell, is_goal: fn(Cell) -> Bool) -> Cell? {
  var is_seen = [[false; grid.width]; grid.height]

  // Each entry is a cell that can be reached, and the first step toward it.
  var queue = Deque<(Cell, Cell?)>()
  queue.push_back((from, none))
  while queue.pop_front() is some((reached, step)) {
    for (dx, dy) in steps {
      next = reached.offset(dx, dy) else continue
      if is_seen[next.y][next.x] { continue }
      is_seen[next.y][next.x] = true
      if not floor.is_free(next) { continue }
      if is_goal(next) { return step else next }
      queue.push_back((next, step else next))
    }
  }

  none
}

// Whether a guest is at a cell that `is_goal` accepts, or could walk to one.
pub fn has_way(floor: Floor, from: Cell, is_goal: fn(Cell) -> Bool) -> Bool {
  is_goal(from) or first_step(floor, from, is_goal) is not none
}

// The same for the places around a spot.
pub fn has_way_in(floor: Floor, from: Cell, spot: Cell) -> Bool {
  has_way(floor, from, cell => cell.steps_to(spot) == 1)
}

// The straight steps come first, so that nobody zigzags without a reason.
const steps = [(1, 0), (-1, 0), (0, 1), (0, -1), (1, 1), (-1, 1), (1, -1), (-1, -1)]

test "a guest walks around the screen" {
  var floor = Floor.new(), steps_taken = 0
  goal = Cell { x: 22, y: 14 }
  expect floor.enter(0)
  while floor.place_of(0) is some(here) and here != goal {
    expect first_step(floor, here, cell => cell == goal) is some(next) and floor.walk(0, next)
    steps_taken += 1
  }

  expect steps_taken == 22
}

test "there's no way to a cell that's taken" {
  expect first_step(Floor.new(), grid.door, cell => cell == Cell { x: 21, y: 2 }) is none
}
