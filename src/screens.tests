// Plays the view on a terminal emulator, so that tests see the colors that a terminal is sent.
import colors { ColorSupport }
import extra/term_ui as ui
import extra/tui { Style }
import ./app { App }
import ./evening
import ./view

// One character on the screen.
pub data Glyph { char: Char, style: Style }

pub type Screen { pub readonly rows: List<List<Glyph>> }

pub fn Screen.new(state: App, support: ColorSupport, size: (Int, Int) = (80, 24)) -> Screen {
  var shown = copy state, session = ui.Session.new(size)
  frame = session.render((edit provider) => with ui.View = edit provider { view.show(edit shown) })
  var display = tui.Display.new(tui.Modes { palette: support })
  var pane = tui.Pane.new(size.0, size.1, 0)
  _ = pane.push(display.draw(frame))
  Screen { rows: pane.frame(0).runs().map(runs => runs.flat_map(run => glyphs(run))) }
}

fn glyphs(run: tui.Run) -> List<Glyph> {
  run.text.char_list().map(char => Glyph { char, style: run.style })
}

// The doors are open, and the party is paused at eight.
pub fn opened(seed: u32) -> App {
  var state = App.new(seed)
  state.is_reading_help = false
  state.is_paused = true
  state
}

// Plays on until the clock first shows this time.
pub fn run_to(edit state: App, time: Str) {
  while evening.clock_face(state.party.now) != time {
    expect not state.party.is_over()
    state.party.tick()
  }
}
