// What the screen shows, and what each key does.
import extra/term_ui as ui
import extra/tui { Key, Run, Style }
import ./app { App }
import ./bottom_line
import ./chart_view
import ./evening
import ./floor { Piece }
import ./grid { Direction }
import ./hall_view { Scale }
import ./help_view
import ./key_line
import ./news_view
import ./palette { Look }
import ./side_view

// The room that's kept beside the hall, and above and below it.
const side_columns = 24
const other_rows = 7

const piece_keys: List<(Char, Piece)> = [('1', :sofa), ('2', :buffet), ('3', :band), ('4', :screen)]

const direction_keys: List<(Key, Char, Direction)> = [
  (:left, 'h', :left),
  (:down, 'j', :down),
  (:up, 'k', :up),
  (:right, 'l', :right),
]

// This runs again after every key or timer, so change the state only inside a handler, such as
// `if ui.is_pressed(…)` or `if ui.every(…)`.
pub fn show(edit app: App, look: Look) {
  ui.with_size((columns, rows) => {
    match hall_view.scale_within(columns - side_columns, rows - other_rows) {
      some(_) if app.party.is_over() => show_chart(edit app, look, columns, rows)
      some(scale) => show_party(edit app, look, scale)
      none => ui.text("The party will wait until this window is at least 80 by 24. q quits.")
    }
  })

  if ui.is_pressed(:char('q')) { ui.quit() }
}

fn show_party(edit app: App, look: Look, scale: Scale) {
  run_clock(edit app)
  watching_keys(edit app)
  hosting_keys(edit app)

  heading(app)
  hall_and_side(app, look, scale)
  news_view.show(app.party, look)
  piece_line(app, look)
  bottom_line.show(edit app)
  if app.is_reading_help { help_dialog(edit app, look) }
}

fn run_clock(edit app: App) {
  if app.is_running() and ui.every("tick", app.tick_period()) { app.party.tick() }
}

fn watching_keys(edit app: App) {
  if ui.is_pressed(:char(' ')) { app.is_paused = not app.is_paused }
  if ui.is_pressed(:char('f')) { app.is_fast = not app.is_fast }
  if ui.is_pressed(:tab) { app.watch_next(1) }
  if ui.is_pressed(:tab, mods: :shift) { app.watch_next(-1) }
  if ui.is_pressed(:char('?')) { app.is_reading_help = true }
}

fn hosting_keys(edit app: App) {
  for (digit, piece) in piece_keys {
    if ui.is_pressed(:char(digit)) { app.held = piece }
  }

  if pressed_direction() is some(direction) { app.host(:shift(app.held, direction)) }
  if ui.is_pressed(:char('r')) { app.host(:turn(app.held)) }
  if ui.is_pressed(:char('m')) { app.mark_layout() }
  if ui.is_pressed(:char('b')) { app.bring_back() }
  if ui.is_pressed(:char('c')) { app.host(:cake) }
  if ui.is_pressed(:char('-')) { app.host(:softer) }

  // On many keyboards, = is + without the shift.
  if ui.is_pressed(:char('+')) or ui.is_pressed(:char('=')) { app.host(:louder) }
}

fn pressed_direction() -> Direction? {
  for (arrow, letter, direction) in direction_keys {
    if ui.is_pressed(arrow) or ui.is_pressed(:char(letter)) { return direction }
  }

  none
}

fn heading(app: App) {
  bar_columns = 12
  gone = app.party.now * bar_columns / evening.midnight
  pace = if app.is_paused { " paused" } else if app.is_fast { " fast" } else { "" }
  ui.styled_text([
    Run { text: " A Room Full of Strangers  ", style: palette.bold },
    Run { text: evening.clock_face(app.party.now).pad_start(5), style: palette.bold },
    Run { text: " " + "━".repeat(gone), style: Style { color: :yellow } },
    Run { text: "─".repeat(bar_columns - gone), style: palette.dim },
    Run { text: pace.pad_end(8), style: Style { color: :yellow, bold: true } },
    Run { text: "♪".repeat(Int(app.party.volume)).pad_start(3), style: Style { color: :magenta } },
    Run { text: " {app.party.volume.name.pad_end(9)}" },
  ])
}

fn hall_and_side(app: App, look: Look, scale: Scale) {
  ui.row(height: :fixed(scale.hall_rows()), () => {
    ui.canvas(
      :fixed(scale.hall_columns()),
      :fill,
      (edit frame) => hall_view.draw(edit frame, scale, look, app),
    )
    side_view.show(app, look, is_low: scale.rows == 1)
  })
}

// Lists the pieces, and marks the one that the arrows move.
fn piece_line(app: App, look: Look) {
  var runs = List<Run>()
  for (digit, piece) in piece_keys {
    style = if piece == app.held { look.piece(piece) } else { Style {} }
    runs.push(Run { text: " {digit} {piece.name} ", style })
  }

  ui.styled_text(
    runs + key_line.runs([("←↓↑→", "move"), ("r", "turn"), ("m", "mark"), ("b", "bring back")])
  )
}

fn help_dialog(edit app: App, look: Look) {
  ui.dialog("help", "You're the host", width: :fixed(68), gap: 1, () => {
    help_view.show(app.party, look)
    key_line.show([
      ("space", if app.party.now == 0 { "open the doors" } else { "back to the party" }),
      ("q", "quit"),
    ])
    for key in [Key.char(' '), :enter, :escape, :char('?')] {
      if ui.is_pressed(key) { app.is_reading_help = false }
    }

    if ui.is_pressed(:char('q')) { ui.quit() }
  })
}

fn show_chart(edit app: App, look: Look, columns: Int, rows: Int) {
  if pressed_direction() is some(direction) { app.move_cursor(direction) }

  // The chart and its key line go in the middle of any room that's to spare.
  width = min(columns, chart_view.columns)
  (left, top) = ((columns - width) / 2, (rows - chart_view.rows - 1) / 2)
  ui.column(width: :fixed(width + 2 * left), padding: (left, top), () => {
    chart_view.show(app, look)
    key_line.show([
      ("←↓↑→", "look around"),
      ("a", "same party again (--seed {app.seed})"),
      ("n", "next party"),
      ("q", "quit"),
    ])
  })

  if ui.is_pressed(:char('a')) { app.same_party() }
  if ui.is_pressed(:char('n')) { app.next_party() }
}
