// Plays the view on a terminal emulator, so that tests see the colors that a terminal is sent.
import colors { ColorSupport }
import extra/term_ui as ui
import extra/tui { Style }
import ./app { App }
import ./evening
import ./hall_view
import ./view

// One character on the screen.
pub data Glyph { char: Char, style: Style }

pub type Screen { pub readonly rows: List<List<Glyph>>, size: (Int, Int) }

pub fn Screen.new(state: App, support: ColorSupport, size: (Int, Int) = (80, 24)) -> Screen {
  var shown = copy state, session = ui.Session.new(size)
  frame = session.render((edit provider) => with ui.View = edit provider { view.show(edit shown) })
  var display = tui.Display.new(tui.Modes { palette: support })
  var pane = tui.Pane.new(size.0, size.1, 0)
  _ = pane.push(display.draw(frame))
  Screen { rows: pane.frame(0).runs().map(runs => runs.flat_map(run => glyphs(run))), size }
}

fn glyphs(run: tui.Run) -> List<Glyph> {
  run.text.char_list().map(char => Glyph { char, style: run.style })
}

// The doors are open, and the party is paused at eight.
pub fn opened(seed: u32) -> App {
  var state = App.new(seed)
  state.is_reading_help = false
  state.is_paused = true
  state
}

// Plays on until the clock first shows this time.
pub fn run_to(edit state: App, time: Str) {
  while evening.clock_face(state.party.now) != time {
    expect not state.party.is_over()
    state.party.tick()
  }
}

fn Screen.scale(self) -> hall_view.Scale {
  hall_view.scale_within(@size.0 - 24, @size.1 - 7) else panic("the hall fits")
}

// Returns what's drawn in one cell of the hall, row by row.
pub fn Screen.cell(self, x: Int, y: Int) -> List<Glyph> {
  scale = @scale()
  @rows[2 + y * scale.rows..][..scale.rows].flat_map(row => {
    copy row[1 + x * scale.columns..][..scale.columns]
  })
}

pub fn text(shown: [Glyph]) -> Text { shown.map(glyph => "{glyph.char}").join("") }

// One terminal for each size of the hall.
pub const sizes = [(80, 24), (107, 24), (107, 39), (134, 39)]
