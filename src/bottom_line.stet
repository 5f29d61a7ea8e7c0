// The last line of the screen, which lists keys, or for a moment gives a notice.
import extra/term_ui as ui
import extra/tui { Style }
import ./app { App, Notice }
import ./key_line

const time_to_read = 2s

pub fn show(edit app: App) {
  notice = app.notice else return show_keys(app)
  color: tui.Color = if notice == :marked { :green } else { :red }
  ui.label(" {notice_words(notice)}", style: Style { color, bold: true })

  // The library knows a timer by its name, and starts it when it first sees that name. So each
  // announcement has a name of its own, and gets its full time even if it repeats the last.
  if ui.after("announcement {app.announcements}", time_to_read) { app.notice = none }
}

fn show_keys(app: App) {
  cake = "cake ({app.party.buffet.cakes} left)"
  key_line.show([
    ("-/+", "volume"),
    ("c", cake),
    ("tab", "watch"),
    ("space", "pause"),
    ("f", "fast"),
    ("?", "help"),
    ("q", "quit"),
  ])
}

fn notice_words(notice: Notice) -> Text {
  match notice {
    :refused(refusal) => refusal.message
    :marked => "Layout marked. b brings it back."
    :no_mark => "Press m to mark a layout first."
    :left_behind(pieces) => {
      names = pieces.map(piece => copy piece.name).join(", ")
      "Someone is in the way. Not back yet: {names}. Try b again."
    }
  }
}
