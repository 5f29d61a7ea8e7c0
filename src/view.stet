// What the screen shows, and what each key does.
import extra/term_ui as ui
import extra/tui { Run, Style }
import ./app { App }
import ./evening
import ./hall_view { Scale }

// The room that's kept beside the hall, and above and below it.
const side_columns = 24
const other_rows = 7

// This runs again after every key or timer, so change the state only inside a handler, such as
// `if ui.is_pressed(…)` or `if ui.every(…)`.
pub fn show(edit app: App) {
  ui.with_size((columns, rows) => {
    match hall_view.scale_within(columns - side_columns, rows - other_rows) {
      some(scale) => show_party(edit app, scale)
      none => ui.text("The party will wait until this window is at least 80 by 24. q quits.")
    }
  })

  if ui.is_pressed(:char('q')) { ui.quit() }
}

fn show_party(edit app: App, scale: Scale) {
  if app.is_running() and ui.every("tick", app.tick_period()) { app.party.tick() }
  if ui.is_pressed(:char(' ')) { app.is_paused = not app.is_paused }
  if ui.is_pressed(:char('f')) { app.is_fast = not app.is_fast }

  heading(app)
  ui.canvas(:fixed(scale.hall_columns()), :fixed(scale.hall_rows()), (edit frame) => {
    hall_view.draw(edit frame, scale)
  })

  ui.spacer()
  key_line([("space", "pause"), ("f", "fast"), ("q", "quit")])
}

fn heading(app: App) {
  bar_columns = 16
  gone = app.party.now * bar_columns / evening.midnight
  pace = if app.is_paused { " paused" } else if app.is_fast { " fast" } else { "" }
  ui.styled_text([
    Run { text: " A Room Full of Strangers  ", style: Style { bold: true } },
    Run { text: evening.clock_face(app.party.now).pad_start(5), style: Style { bold: true } },
    Run { text: " " + "━".repeat(gone), style: Style { color: :yellow } },
    Run { text: "─".repeat(bar_columns - gone), style: Style { dim: true } },
    Run { text: pace.pad_end(8), style: Style { color: :yellow, bold: true } },
  ])
}

// Shows a row of keys, each with what it does.
fn key_line(keys: [(Str, Str)]) {
  var runs = List<Run>()
  for (key, effect) in keys {
    runs.push(Run { text: " {key}", style: Style { bold: true } })
    runs.push(Run { text: " {effect} ", style: Style { dim: true } })
  }

  ui.styled_text(runs)
}
