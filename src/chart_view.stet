// The chart at midnight: who met whom, and how the shyest guest got on.
import extra/term_ui as ui
import extra/tui { Color, Frame, Run, Style }
import ./acquaintances { Handshake }
import ./app { App }
import ./chart { Square }
import ./evening
import ./guests { GuestId }
import ./palette { Look }
import ./party { Party }
import ./rackets

// The width of the names down the left, and of the whole grid with its totals.
const name_columns = 5
const grid_columns = name_columns + 2 * guests.count + 3

// The widest that the words beside the grid get, and the size of the whole chart with them.
const word_columns = 44
pub const columns = grid_columns + word_columns
pub const rows = guests.count + 3

const cursor_style = Style { color: :cyan, bold: true }

// A meeting is colored by the hour that it happened in.
const hour_colors: [Color; 4] = [
  :rgb(80, 150, 255),
  :rgb(60, 200, 160),
  :rgb(230, 190, 60),
  :rgb(245, 110, 70),
]

pub fn show(app: App, look: Look) {
  ui.row(padding: (1, 0), () => {
    ui.label("Midnight: who met whom", style: palette.bold)
    ui.spacer()
    ui.label(racket_total(app.party))
  })

  ui.row(height: :fixed(guests.count + 1), () => {
    ui.canvas(:fixed(grid_columns), :fill, (edit frame) => draw_grid(edit frame, app, look))
    ui.column(width: :at_most(word_columns), gap: 1, padding: (2, 0), () => {
      verdict(app.party, look)
      ui.text(summary(app.party))
      legend()
    })
  })

  ui.label(" " + story(app.party, app.cursor.0, app.cursor.1), style: cursor_style)
}

fn draw_grid(edit frame: Frame, app: App, look: Look) {
  for id in guests.ids {
    name = app.party.name(id)
    style = if app.party.invited.is_of_pair(id) { look.pair } else { palette.bold }
    frame.put(name_columns + 2 * id, 0, name[..1], style)
    frame.put(1, 1 + id, name, style)
    total = "{chart.people_met(app.party.known, id)}"
    frame.put(grid_columns - 3, 1 + id, total.pad_start(3), palette.dim)
    for other in guests.ids {
      is_pair = app.party.invited.is_of_pair(id) and app.party.invited.is_of_pair(other)
      square = mark(chart.square(app.party.known, id, other), look, is_pair)
      frame.put_row(name_columns + 2 * other, 1 + id, [square])
    }
  }

  (row, column) = app.cursor
  frame.put(name_columns + 2 * column - 1, 1 + row, "[", cursor_style)
  frame.put(name_columns + 2 * column + 1, 1 + row, "]", cursor_style)
}

fn mark(square: Square, look: Look, is_pair: Bool) -> Run {
  match square {
    :oneself => Run { text: " " }
    :old_friends => Run { text: "=" }
    :met(_) if is_pair => Run { text: "♥", style: look.pair }
    :met(shake) => Run { text: "■", style: Style { color: hour_colors[evening.hour(shake.time)] } }
    :strangers => Run { text: "·", style: if is_pair { look.pair } else { palette.dim } }
  }
}

fn verdict(party: Party, look: Look) {
  ui.column(() => match chart.outcome(party.known, guests.shyest, party.invited.kindred) {
    :met(shake) => happy_ending(party, look, shake)
    :mutual_friend(friend) => near_miss(party, "{party.name(friend)} knew them both.")
    :apart(count) => near_miss(party, "They were still {count} introductions apart.")
  })
}

fn happy_ending(party: Party, look: Look, shake: Handshake) {
  kindred = party.guest(party.invited.kindred)
  ui.label(" ♥ {party.name(guests.shyest)} found {kindred.name}! ", style: look.pair, width: :fit)
  time = evening.clock_face(shake.time)
  ui.text(
    "At {time}, {party.name(shake.introducer)} introduced the shyest guest to the only other person here who loves {kindred.hobby}."
  )
}

fn near_miss(party: Party, how_near: Str) {
  kindred = party.guest(party.invited.kindred)
  ui.label("{party.name(guests.shyest)} never found {kindred.name}.", style: palette.bold)
  ui.text(
    "The shyest guest goes home without meeting the only other person here who loves {kindred.hobby}. {how_near}"
  )
}

fn summary(party: Party) -> Text {
  best = chart.matchmaker(party.known) else return "Nobody met anyone new."
  pairs = party.known.handshakes.size.with_noun("pair", "pairs")
  introductions = best.introductions.with_noun("introduction", "introductions")
  "{pairs} shook hands. {party.name(best.id)} made {introductions}."
}

fn racket_total(party: Party) -> Text {
  minutes = party.ticks_shut_out / evening.ticks_per_minute
  "You shut out the rackets for {minutes} of their {rackets.count * rackets.minutes_long} minutes."
}

fn legend() {
  var hours = List<Run>()
  for hour, color in hour_colors {
    hours += [
      Run { text: "■", style: Style { color } },
      Run { text: " {8 + hour}pm ", style: palette.dim },
    ]
  }

  ui.column(() => {
    ui.styled_text(hours, wraps: false)
    ui.label("= came as friends", style: palette.dim)
    ui.label("· still strangers", style: palette.dim)
    ui.text("Each row ends with how many new people that guest met.", style: palette.dim)
  })
}

fn story(party: Party, a: GuestId, b: GuestId) -> Text {
  both = "{party.name(a)} and {party.name(b)}"
  match chart.square(party.known, a, b) {
    :oneself => {
      people = chart.people_met(party.known, a).with_noun("new person", "new people")
      "{party.name(a)} loves {party.guest(a).hobby}, and met {people}."
    }
    :old_friends => "{both} came as friends."
    :met(shake) =>
      "{both} met at {evening.clock_face(shake.time)}, thanks to {party.name(shake.introducer)}."
    :strangers => "{both} never met."
  }
}
