// Draws the hall from above.
import extra/tui { Color, Frame, Style }
import ./app { App }
import ./evening
import ./floor { Piece }
import ./grid { Cell }
import ./guests { GuestId }
import ./palette { Din, Figure, Ground, Look }
import ./party { Conversation, Party }
import ./rackets { Status }
import ./sound { Soundscape }
import ./windows { Window }

// How many of the terminal's columns and rows one cell of the floor takes up.
pub data Scale { columns: Int, rows: Int }

// Returns the largest scale at which the hall fits, or none if it doesn't.
pub fn scale_within(columns: Int, rows: Int) -> Scale? {
  for (across, down) in [(4, 2), (3, 2), (3, 1), (2, 1)] {
    scale = Scale { columns: across, rows: down }
    if scale.hall_columns() <= columns and scale.hall_rows() <= rows { return scale }
  }

  none
}

// These include the walls.
pub fn Scale.hall_columns(self) -> Int { grid.width * @columns + 2 }
pub fn Scale.hall_rows(self) -> Int { grid.height * @rows + 2 }

// The column and row at which a cell begins, counting from the hall's top left corner.
fn Scale.corner(self, cell: Cell) -> (Int, Int) { (1 + cell.x * @columns, 1 + cell.y * @rows) }

const wall_style = Style { color: :rgb(150, 130, 110) }
const glass_style = Style { color: :rgb(150, 190, 220) }

pub fn draw(edit frame: Frame, scale: Scale, look: Look, app: App) {
  draw_walls(edit frame, scale)
  for window in Window.all {
    draw_window(edit frame, scale, window, if window.is_upright() { "║" } else { "═" }, glass_style)
  }

  if app.party.racket() is some((racket, status)) {
    draw_racket(edit frame, scale, look, racket.window, status)
  }

  scape = app.party.soundscape()
  for cell in grid.cells {
    din = din_at(scape, cell)
    draw_cell(edit frame, scale, cell, din.mark, "", look.floor(din))
  }

  rugs = rugs_of(app.party)
  for rug in rugs { draw_rug(edit frame, scale, look, rug) }
  for piece in Piece.all { draw_piece(edit frame, scale, look, app, piece) }
  for id in guests.ids {
    cell = app.party.floor.place_of(id) else continue
    draw_guest(edit frame, scale, look, app, id, ground_at(app.party, scape, rugs, cell))
  }
}

fn din_at(scape: Soundscape, cell: Cell) -> Din {
  noise = scape.noise_at(cell)
  Din.all.first_where(din => noise < din.below) else panic("noise is finite")
}

// Each conversation that's under way has a rug, which covers its spot and the cells around it.
data Rug { spot: Cell, talk: Conversation }

fn rugs_of(party: Party) -> List<Rug> {
  party.conversations.filter_map((spot, talk) => {
    if party.is_under_way(spot) { Rug { spot, talk } } else { none }
  })
}

fn Rug.covers(self, cell: Cell) -> Bool { cell.steps_to(@spot) <= 1 }

// Draws a rug in the topic's color, with the group's loudness in the middle.
fn draw_rug(edit frame: Frame, scale: Scale, look: Look, rug: Rug) {
  style = Style { color: :rgb(255, 235, 190), background: look.rug_color(rug.talk.topic) }
  for cell in grid.cells {
    if not rug.covers(cell) { continue }
    mark = if cell == rug.spot { palette.voice_mark(rug.talk.voice) } else { "" }
    draw_cell(edit frame, scale, cell, mark, "", style)
  }
}

fn ground_at(party: Party, scape: Soundscape, rugs: [Rug], cell: Cell) -> Ground {
  if party.floor.area(:sofa).has(cell) { return :sofa }
  if rugs.first_where(rug => rug.covers(cell)) is some(rug) { return :rug(rug.talk.topic) }
  :floor(din_at(scape, cell))
}

// What a guest is seen to be doing. She has a figure in a tall cell, and only a sign in a low one.
table Pose      | figure: Str | sign: Str {
  standing      | " o"        | ""
  shaking_hands | "\\o/"      | "*"
  dancing_left  | "\\o♪"      | "♪"
  dancing_right | "♪o/"       | "♪"
  eating        | " o▴"       | "▴"
}

fn pose_of(party: Party, id: GuestId) -> Pose {
  if is_shaking_hands(party, id) { return :shaking_hands }
  if party.is_dancing(id) {
    return if (party.now + id) % 2 == 0 { :dancing_left } else { :dancing_right }
  }

  if party.is_eating(id) { :eating } else { :standing }
}

fn is_shaking_hands(party: Party, id: GuestId) -> Bool {
  party.known.handshakes.any(shake => {
    party.now - shake.time <= evening.minutes(1) and (shake.first == id or shake.second == id)
  })
}

fn draw_guest(edit frame: Frame, scale: Scale, look: Look, app: App, id: GuestId, ground: Ground) {
  pose = pose_of(app.party, id)
  guest = Figure {
    is_hobbyist: app.party.invited.is_of_pair(id),
    is_shaking_hands: pose == :shaking_hands,
    is_watched: id == app.watched,
    ground,
  }

  style = if guest.is_watched { palette.watched(look.guest(guest)) } else { look.guest(guest) }
  has_heart = look.has_hearts and guest.is_hobbyist
  (column, top) = scale.corner(app.party.place(id))
  if scale.rows > 1 {
    figure = pose.figure.replace("o", if has_heart { "♥" } else { "o" })
    frame.put(column, top, figure.pad_end(scale.columns), style)
  }

  // Only a hobbyist's name is reversed, so that the rest of her cell still says whether she's on
  // the sofa.
  signs = if scale.rows > 1 { "" } else { signs_beside_name(scale, pose, has_heart) }
  name = shortened(app.party.name(id), signs, scale)
  bottom = top + scale.rows - 1
  frame.put(column, bottom, name, if has_heart { Style { ..style, reverse: true } } else { style })
  frame.put(column + name.size, bottom, signs.pad_end(scale.columns - name.size), style)
}

// The heart is left out if there would be no room for her initial.
fn signs_beside_name(scale: Scale, pose: Pose, has_heart: Bool) -> Text {
  if has_heart and scale.columns > 1 + pose.sign.char_count() { "♥{pose.sign}" } else { pose.sign }
}

// Returns as much of a name as fits beside the signs. In the narrowest cell that's only the
// initial, even with a column to spare.
fn shortened(name: Str, signs: Str, scale: Scale) -> Str {
  name.first_bytes(if scale.columns < name.size { 1 } else { scale.columns - signs.char_count() })
}

// Draws a block of color with the piece's name spread along it.
fn draw_piece(edit frame: Frame, scale: Scale, look: Look, app: App, piece: Piece) {
  is_held = piece == app.held
  style = if is_held { look.piece(piece) } else { Style { ..look.piece(piece), bold: false } }
  slices = "{app.party.buffet.slices}".pad_start(2)
  word = if piece == :buffet and app.party.buffet.slices > 0 {
    "cake{slices}"
  } else {
    copy piece.name
  }

  name = if is_held { word.upper_ascii() } else { word }
  area = app.party.floor.area(piece)
  cells = grid.cells.filter(cell => area.has(cell))

  is_upright = app.party.floor.placement(piece).is_upright
  share = if is_upright { 2 } else { scale.columns }
  label = centered(name, cells.size * share)
  parts = List.filled_by(cells.size, at => copy label[at * share..(at + 1) * share])

  // The name is shown whole or not at all, and a guest who sits on a part of it hides that part.
  var is_whole = true
  for at, cell in cells {
    if app.party.floor.places.has(cell) and not parts[at].is_blank() { is_whole = false }
  }

  for at, cell in cells {
    letters = if is_whole { parts[at][..] } else { "  " }
    if is_upright and scale.rows == 2 {
      // There's a row for each letter.
      draw_cell(edit frame, scale, cell, " {letters[..1]}", " {letters[1..]}", style)
    } else {
      draw_cell(edit frame, scale, cell, letters, "", style)
    }
  }
}

fn centered(word: Str, columns: Int) -> Text {
  word.pad_start((columns + word.size) / 2).pad_end(columns)
}

// Fills a cell. `lower` is only shown if the scale gives it a second row.
fn draw_cell(edit frame: Frame, scale: Scale, cell: Cell, upper: Str, lower: Str, style: Style) {
  (column, top) = scale.corner(cell)
  for row in 0..scale.rows {
    text = if row == 0 { upper } else { lower }
    frame.put(column, top + row, text.pad_end(scale.columns), style)
  }
}

fn draw_walls(edit frame: Frame, scale: Scale) {
  right = scale.hall_columns() - 1
  bottom = scale.hall_rows() - 1
  beam = "─".repeat(right - 1)
  frame.put(0, 0, "╭{beam}╮", wall_style)
  frame.put(0, bottom, "╰{beam}╯", wall_style)
  for row in 1..bottom {
    is_doorway = (row - 1) / scale.rows == grid.door.y
    frame.put(0, row, if is_doorway { "»" } else { "│" }, wall_style)
    frame.put(right, row, "│", wall_style)
  }
}

// The column and row at which a window begins in its wall.
fn window_corner(scale: Scale, window: Window) -> (Int, Int) {
  (column, row) = scale.corner(window.cell)
  match window.outward {
    :left => (0, row)
    :right => (scale.hall_columns() - 1, row)
    :up => (column, 0)
    :down => (column, scale.hall_rows() - 1)
  }
}

// Fills the stretch of wall beside the window's cell with a mark.
fn draw_window(edit frame: Frame, scale: Scale, window: Window, mark: Str, style: Style) {
  (column, row) = window_corner(scale, window)
  if window.is_upright() {
    for down in 0..scale.rows { frame.put(column, row + down, mark, style) }
  } else {
    frame.put(column, row, mark.repeat(scale.columns), style)
  }
}

// A window can be as small as one character, so arrows point at it from both sides.
fn draw_racket(edit frame: Frame, scale: Scale, look: Look, window: Window, status: Status) {
  draw_window(edit frame, scale, window, palette.racket_mark(status), look.racket_banner(status))
  (column, row) = window_corner(scale, window)
  arrow = palette.racket_words(status)
  if window.is_upright() {
    frame.put(column, row - 1, "▼", arrow)
    frame.put(column, row + scale.rows, "▲", arrow)
  } else {
    frame.put(column - 1, row, "►", arrow)
    frame.put(column + scale.columns, row, "◄", arrow)
  }
}
