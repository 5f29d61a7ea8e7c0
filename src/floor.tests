test "a piece moves a cell at a time, and stops short of the wall" {
  var floor = Floor.new()
  expect floor.shift(:band, :up)
  expect floor.placement(:band).middle == Cell { x: 21, y: 1 }
  expect not floor.shift(:band, :up)
  expect floor.placement(:band).middle == Cell { x: 21, y: 1 }
}

test "a piece is carried past another" {
  var floor = Floor.new()
  for _ in 0..3 { expect floor.shift(:band, :down) }
  expect floor.placement(:band).middle == Cell { x: 21, y: 8 }
}

test "a piece only turns where there's room" {
  var floor = Floor.new()
  expect not floor.turn(:screen)
  expect floor.turn(:sofa)
  expect floor.piece_at(Cell { x: 20, y: 7 }) == :sofa
  expect floor.piece_at(Cell { x: 21, y: 6 }) is none
}

test "guests come through the door one at a time, and take single steps" {
  var floor = Floor.new()
  expect floor.enter(0) and not floor.enter(1)
  expect not floor.walk(0, Cell { x: 2, y: 11 })
  expect floor.walk(0, Cell { x: 1, y: 10 })
  expect not floor.enter(0) and floor.enter(1)
  expect not floor.walk(1, Cell { x: 1, y: 10 })
}

test "a piece is carried past a guest, who stays where she is" {
  var floor = Floor.new()
  expect floor.enter(0)
  for x in 1..=6 { expect floor.walk(0, Cell { x, y: 11 - x }) }
  for _ in 0..3 { expect floor.shift(:buffet, :down) }
  expect floor.placement(:buffet).middle == Cell { x: 6, y: 6 }
  expect floor.place_of(0) == Cell { x: 6, y: 5 }
}
