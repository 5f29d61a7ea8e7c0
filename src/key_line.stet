// A row of keys, each with what it does.
import extra/term_ui as ui
import extra/tui { Run }
import ./palette

pub fn show(keys: [(Str, Str)]) { ui.styled_text(runs(keys)) }

pub fn runs(keys: [(Str, Str)]) -> List<Run> {
  var found = List<Run>()
  for (key, effect) in keys {
    found.push(Run { text: " {key}", style: palette.bold })
    found.push(Run { text: " {effect} ", style: palette.dim })
  }

  found
}
