test "a piece moves a cell at a time, and stops short of the wall" {
  var floor = Floor.new()
  expect floor.shift(:band, :up)
  expect floor.placement(:band).middle == Cell { x: 21, y: 1 }
  expect not floor.shift(:band, :up)
  expect floor.placement(:band).middle == Cell { x: 21, y: 1 }
}

test "a piece is carried past another" {
  var floor = Floor.new()
  for _ in 0..3 { expect floor.shift(:band, :down) }
  expect floor.placement(:band).middle == Cell { x: 21, y: 8 }
}

test "a piece only turns where there's room" {
  var floor = Floor.new()
  expect not floor.turn(:screen)
  expect floor.turn(:sofa)
  expect floor.piece_at(Cell { x: 20, y: 7 }) == :sofa
  expect floor.piece_at(Cell { x: 21, y: 6 }) is none
}
