// Draws the hall from above.
import extra/tui { Color, Frame, Style }
import ./app { App }
import ./floor { Piece }
import ./grid { Cell }
import ./guests { GuestId }
import ./sound { Soundscape }

// How many of the terminal's columns and rows one cell of the floor takes up.
pub data Scale { columns: Int, rows: Int }

// Returns the largest scale at which the hall fits, or none if it doesn't.
pub fn scale_within(columns: Int, rows: Int) -> Scale? {
  for (across, down) in [(4, 2), (3, 2), (3, 1), (2, 1)] {
    scale = Scale { columns: across, rows: down }
    if scale.hall_columns() <= columns and scale.hall_rows() <= rows { return scale }
  }

  none
}

// These include the walls.
pub fn Scale.hall_columns(self) -> Int { grid.width * @columns + 2 }
pub fn Scale.hall_rows(self) -> Int { grid.height * @rows + 2 }

const wall_style = Style { color: :rgb(150, 130, 110) }

pub table piece_color(piece: Piece) -> Color {
  :sofa   => :rgb(70, 120, 90)
  :buffet => :rgb(140, 100, 60)
  :band   => :rgb(130, 70, 150)
  :screen => :rgb(80, 100, 130)
}

pub fn draw(edit frame: Frame, scale: Scale, app: App) {
  draw_walls(edit frame, scale)
  scape = app.party.soundscape()
  for cell in grid.cells { draw_floor(edit frame, scale, cell, din_at(scape, cell)) }
  for piece in Piece.all { draw_piece(edit frame, scale, app, piece) }
  for id in 0..guests.count { draw_guest(edit frame, scale, app, scape, id) }
}

// The floor glows where it's noisy. The marks show the same on a terminal with no colors.
table Din | below: F64     | mark: Str | background: Color | ink: Color {
  hushed  | 5.0            | ""        | :rgb(14, 20, 40)  | :usual
  quiet   | 10.0           | ""        | :rgb(28, 26, 50)  | :usual
  humming | 18.0           | "."       | :rgb(46, 30, 56)  | :rgb(76, 54, 86)
  noisy   | 30.0           | ":"       | :rgb(68, 34, 56)  | :rgb(100, 58, 82)
  loud    | 55.0           | "::"      | :rgb(94, 36, 50)  | :rgb(128, 60, 72)
  roaring | F64.infinity() | "##"      | :rgb(122, 40, 40) | :rgb(150, 62, 56)
}

fn din_at(scape: Soundscape, cell: Cell) -> Din {
  noise = scape.noise_at(cell)
  Din.all.first_where(din => noise < din.below) else panic("noise is finite")
}

fn draw_floor(edit frame: Frame, scale: Scale, cell: Cell, din: Din) {
  draw_cell(edit frame, scale, cell, din.mark, "", Style {
    color: din.ink,
    background: din.background,
  })
}

// The shyest guest and the one who shares her hobby stand out from the rest.
const pair_color = Color.rgb(255, 130, 190)

fn draw_guest(edit frame: Frame, scale: Scale, app: App, scape: Soundscape, id: GuestId) {
  cell = app.party.floor.place_of(id) else return
  is_of_pair = id == guests.shyest or id == app.party.invited.kindred
  is_seated = app.party.floor.area(:sofa).has(cell)
  background = if is_seated { piece_color(:sofa) } else { din_at(scape, cell).background }
  style = if is_of_pair {
    Style { color: :rgb(0, 0, 0), background: pair_color, bold: true }
  } else {
    Style { color: :rgb(235, 235, 235), background, bold: true }
  }

  name = app.party.guest(id).name
  draw_cell(edit frame, scale, cell, if scale.columns < 3 { name[..1] } else { name }, "", style)
}

// Draws a block of color with the piece's name spread along it, two letters to a cell.
fn draw_piece(edit frame: Frame, scale: Scale, app: App, piece: Piece) {
  is_held = piece == app.held
  color: Color = if is_held { :rgb(255, 255, 255) } else { :rgb(200, 200, 200) }
  style = Style { color, background: piece_color(piece), bold: is_held }
  name = if is_held { piece.name.upper_ascii() } else { copy piece.name }
  area = app.party.floor.area(piece)
  cells = grid.cells.filter(cell => area.has(cell))

  // A piece that lies across the picture has room for its name in one run.
  share = if app.party.floor.placement(piece).is_upright { 2 } else { scale.columns }
  label = centered(name, cells.size * share)
  for at, cell in cells {
    draw_cell(edit frame, scale, cell, label[at * share..(at + 1) * share], "", style)
  }
}

fn centered(word: Str, columns: Int) -> Text {
  word.pad_start((columns + word.size) / 2).pad_end(columns)
}

// Fills a cell. `lower` only shows if the scale gives a cell two rows.
fn draw_cell(edit frame: Frame, scale: Scale, cell: Cell, upper: Str, lower: Str, style: Style) {
  for row in 0..scale.rows {
    text = if row == 0 { upper } else { lower }
    column = 1 + cell.x * scale.columns
    frame.put(column, 1 + cell.y * scale.rows + row, text.pad_end(scale.columns), style)
  }
}

fn draw_walls(edit frame: Frame, scale: Scale) {
  right = scale.hall_columns() - 1
  bottom = scale.hall_rows() - 1
  beam = "─".repeat(right - 1)
  frame.put(0, 0, "╭{beam}╮", wall_style)
  frame.put(0, bottom, "╰{beam}╯", wall_style)
  for row in 1..bottom {
    is_doorway = (row - 1) / scale.rows == grid.door.y
    frame.put(0, row, if is_doorway { "»" } else { "│" }, wall_style)
    frame.put(right, row, "│", wall_style)
  }
}
