// What the game looks like on each kind of terminal.
import colors { ColorSupport }
import crc
import ./grid
import ./screens { Glyph, Screen }

// The checksums cover every character and its style. A change to the look has to renew them.
test "with full or 256 colors, the hall and the chart keep their look" {
  (support, checksums) = each<(ColorSupport, List<u32>)>(
    (:true_color, [3234906688, 3177406092, 1208016449, 2865016397]),
    (:ansi256, [902107152, 2949575910, 1603892151, 2932820620]),
  )

  var state = screens.opened(3), found = List<u32>()
  for time in ["8:00", "8:35", "9:35", "12:00"] {
    screens.run_to(edit state, time)
    found.push(crc.crc32(0, "{Screen.new(state, support).rows}"))
  }

  expect found == checksums
}

fn backgrounds(glyphs: [Glyph]) -> Set<Color> {
  Set.of(glyphs.map(glyph => glyph.style.background))
}

// Returns the backgrounds of the floor, from its quietest to its loudest.
fn floor_backgrounds(support: ColorSupport) -> Set<Color> {
  state = screens.opened(3)
  screen = Screen.new(state, support)
  bare = grid.cells.filter(cell => state.party.floor.piece_at(cell) is none)
  backgrounds(bare.flat_map(cell => screen.cell(cell.x, cell.y)))
}

test "with 16 colors, the floor's marks can be seen wherever it has them with no colors" {
  (state, size) = (screens.opened(3), each(screens.sizes))
  (screen, plain) = (Screen.new(state, :ansi16, size), Screen.new(state, :no_color, size))
  var marks = 0
  for cell in grid.cells.filter(cell => state.party.floor.piece_at(cell) is none) {
    drawn = screen.cell(cell.x, cell.y)
    expect screens.text(drawn) == screens.text(plain.cell(cell.x, cell.y))
    for glyph in drawn.filter(glyph => glyph.char != ' ') {
      expect glyph.style.color != glyph.style.background
      marks += 1
    }
  }

  expect marks == 188
}

test "with 16 colors, the screen and the band stand out from the floor, at any volume" {
  var state = screens.opened(3)
  for _ in 0..each(0..=2) { state.host(:softer) }
  screen = Screen.new(state, :ansi16, each(screens.sizes))
  (x, y) = each((20, 13), (21, 13), (22, 13), (23, 13), (24, 13), (20, 2), (21, 2), (22, 2))
  expect not backgrounds(screen.cell(x, y)).has_any(floor_backgrounds(:ansi16))
}

test "with 16 colors, a rug for films and both hobbyists stand out" {
  var state = screens.opened(3)
  screens.run_to(edit state, "8:41")
  screen = Screen.new(state, :ansi16, each(screens.sizes))
  (rug, kim, tom) = (screen.cell(7, 13), screen.cell(16, 7), screen.cell(9, 12))
  expect screens.text(kim).contains("K") and screens.text(tom).contains("T")
  expect not backgrounds(rug + kim + tom).has_any(floor_backgrounds(:ansi16))
  for id in guests.ids.filter(id => not state.party.invited.is_of_pair(id)) {
    place = state.party.place(id)
    expect not backgrounds(screen.cell(place.x, place.y)).has_any(backgrounds(kim + tom))
  }
}
