// Moves that the hosts in other tests make.
import ../floor { Floor, Piece, Placement }
import ../grid { Cell, Direction }
import ../party { Move, Party }

// Carries a piece across and then up or down, until its middle is at this cell.
pub fn carry(edit state: Party, piece: Piece, to: Cell) {
  while state.floor.placement(piece).middle.x < to.x { state.host(:shift(piece, :right)) }
  while state.floor.placement(piece).middle.x > to.x { state.host(:shift(piece, :left)) }
  while state.floor.placement(piece).middle.y < to.y { state.host(:shift(piece, :down)) }
  while state.floor.placement(piece).middle.y > to.y { state.host(:shift(piece, :up)) }
  expect state.floor.placement(piece).middle == to
}

// Returns the fewest moves that take the screen to a place that `is_goal` accepts. There are none
// if it's there already, or if there's no room for it there.
pub fn screen_moves(from: Floor, is_goal: fn(Placement) -> Bool) -> List<Move> {
  var seen = Set.of([from.placement(:screen)]), queue = Deque<(Floor, List<Move>)>()
  queue.push_back((from, []))
  while queue.pop_front() is some((reached, moves)) {
    if is_goal(reached.placement(:screen)) { return moves }
    for direction in [none, Direction.left, :right, :up, :down] {
      var next = copy reached
      move = if direction is some(way) { Move.shift(:screen, way) } else { :turn(:screen) }
      _ = if direction is some(way) { next.shift(:screen, way) } else { next.turn(:screen) }
      if seen.add(next.placement(:screen)) { queue.push_back((next, moves + [move])) }
    }
  }

  []
}
