// The hall's windows, and how the screen shuts them.
import ./floor { Piece, Placement }
import ./grid { Cell, Direction }

// A window is known by the cell just inside it. `outward` leads from there through its wall.
pub table Window | words: Str     | cell: Cell            | outward: Direction {
  top_left       | "top left"     | Cell { x: 8, y: 0 }   | :up
  top_right      | "top right"    | Cell { x: 18, y: 0 }  | :up
  bottom_left    | "bottom left"  | Cell { x: 8, y: 14 }  | :down
  bottom_right   | "bottom right" | Cell { x: 18, y: 14 } | :down
  left           | "left"         | Cell { x: 0, y: 5 }   | :left
  right          | "right"        | Cell { x: 26, y: 7 }  | :right
}

// Whether its wall runs up and down the picture.
pub fn Window.is_upright(self) -> Bool { @outward is :left | :right }

pub fn Window.is_shut_by(self, screen: Placement) -> Bool {
  // The screen is parallel to the wall, as near to it as pieces may go, and one of its five cells
  // is straight in front of the window.
  spec x = screen.middle.x
  spec y = screen.middle.y
  claim result == match self {
    :top_left => not screen.is_upright and y == 1 and 6 <= x <= 10
    :top_right => not screen.is_upright and y == 1 and 16 <= x <= 20
    :bottom_left => not screen.is_upright and y == 13 and 6 <= x <= 10
    :bottom_right => not screen.is_upright and y == 13 and 16 <= x <= 20
    :left => screen.is_upright and x == 1 and 3 <= y <= 7
    :right => screen.is_upright and x == 25 and 5 <= y <= 9
  }

  in_front =
    @cell.offset(-@outward.dx, -@outward.dy) else panic("the hall is more than a cell deep")
  screen.is_upright == @is_upright() and Piece.screen.area(screen).has(in_front)
}

test "the screen only shuts a window from right in front of it, and parallel to its wall" {
  (x, y, is_upright, shut) = each<(grid.Column, grid.Row, Bool, List<Window>)>(
    (1, 7, true, [:left]),
    (1, 8, true, []),
    (3, 5, false, []),
    (2, 5, true, []),
    (10, 1, false, [:top_left]),
    (8, 3, true, []),
    (21, 13, false, []),
    (20, 13, false, [:bottom_right]),
  )

  screen = Placement { middle: Cell { x, y }, is_upright }
  expect Window.all.filter(window => window.is_shut_by(screen)) == shut
}
