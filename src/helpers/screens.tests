// Reads the screen as a terminal shows it. This is the only place where tests do that.
import colors { ColorSupport }
import extra/tui { Frame, Style }
import ../grid { Cell }
import ../hall_view { Scale }
import ../windows { Window }
import ./model

// One terminal for each size of the hall.
pub const sizes = [(80, 24), (107, 24), (107, 39), (134, 39)]

// One character on the screen.
pub data Glyph { char: Char, style: Style }

pub fn text(shown: [Glyph]) -> Text {
  var found = ""
  for glyph in shown { found.push_char(glyph.char) }
  found
}

// Returns the words in each row, without the blanks around them.
pub fn trimmed(rows: [List<Glyph>]) -> List<Text> { rows.map(row => copy text(row).trim()) }

// Returns the words in some rows as one line, however they were wrapped.
pub fn unwrapped(rows: [List<Glyph>]) -> Text {
  trimmed(rows).filter(line => not line.is_empty()).join(" ")
}

pub type Screen { pub readonly rows: List<List<Glyph>>, columns: Int }

// Plays a frame on an emulator, so that tests see the colors that such a terminal is sent.
pub fn Screen.new(take frame: Frame, support: ColorSupport) -> Screen {
  columns = frame.columns
  var display = tui.Display.new(tui.Modes { palette: support })
  var pane = tui.Pane.new(columns, frame.rows, 0)
  _ = pane.push(display.draw(frame))
  Screen { rows: pane.frame(0).runs().map(runs => runs.flat_map(run => glyphs(run))), columns }
}

fn glyphs(run: tui.Run) -> List<Glyph> {
  run.text.char_list().map(char => Glyph { char, style: run.style })
}

pub fn Screen.lines(self) -> List<Text> { @rows.map(row => copy text(row).trim_end()) }

pub fn Screen.contains(self, words: Str) -> Bool { @rows.any(row => text(row).contains(words)) }

// Returns the first place where these words are shown.
pub fn Screen.find(self, words: Str) -> List<Glyph> {
  for row in @rows {
    if text(row).cut_text(words) is (before, some(_)) {
      return copy row[before.char_count()..][..words.char_count()]
    }
  }

  panic("the screen doesn't show {words}")
}

// The hall has all of the screen but 24 columns beside it, and 7 rows above and below.
pub fn Screen.scale(self) -> Scale {
  hall_view.scale_within(@columns - 24, @rows.size - 7) else panic("the hall fits")
}

// Returns what's drawn in one cell of the hall, row by row.
pub fn Screen.cell(self, cell: Cell) -> List<Glyph> {
  scale = @scale()
  @rows[2 + cell.y * scale.rows..][..scale.rows].flat_map(row => {
    copy row[1 + cell.x * scale.columns..][..scale.columns]
  })
}

pub fn Screen.text_at(self, cell: Cell) -> Text { text(@cell(cell)) }

// Returns the rows of the hall, with its walls.
pub fn Screen.hall(self) -> List<List<Glyph>> {
  scale = @scale()
  @rows[1..][..scale.hall_rows()].map(row => copy row[..scale.hall_columns()])
}

// Returns the hall's walls, with their windows.
pub fn Screen.walls(self) -> List<Glyph> {
  hall = @hall()
  hall[0] + hall[hall.size - 1] + hall.flat_map(row => [row[0], row[row.size - 1]])
}

// Returns what's drawn in the wall beside a window's cell.
pub fn Screen.window(self, window: Window) -> List<Glyph> {
  (hall, scale, cell) = (@hall(), @scale(), model.inside(window))
  if cell.x is 0 | 26 {
    column = if cell.x == 0 { 0 } else { scale.hall_columns() - 1 }
    return hall[1 + cell.y * scale.rows..][..scale.rows].map(row => row[column])
  }

  wall = hall[if cell.y == 0 { 0 } else { hall.size - 1 }]
  copy wall[1 + cell.x * scale.columns..][..scale.columns]
}

// Returns the rows of the column beside the hall.
pub fn Screen.side(self) -> List<List<Glyph>> {
  scale = @scale()
  @rows[1..][..scale.hall_rows()].map(row => copy row[scale.hall_columns()..])
}

// Returns the rows between the hall and the two lines of keys.
pub fn Screen.news(self) -> List<List<Glyph>> {
  copy @rows[1 + @scale().hall_rows()..@rows.size - 2]
}

pub fn Screen.bottom_line(self) -> Text { copy text(@rows[@rows.size - 1]).trim() }
