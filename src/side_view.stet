// The column beside the hall.
import extra/term_ui as ui
import extra/tui { Run, Style }
import ./app { App }
import ./chart
import ./evening
import ./guests { GuestId }
import ./manners
import ./palette { Look }
import ./party { Party }
import ./rackets { Racket, Status }

pub fn show(app: App, look: Look, is_low: Bool) {
  // Beside a low hall, a racket's two rows take the place of the gaps, and not of conversations.
  current = app.party.racket()
  gap = if is_low and current is not none { 0 } else { 1 }
  ui.column(width: :fill, gap: gap, padding: (1, 0), () => {
    ui.column(() => pair_progress(app.party, look))
    if current is some((racket, status)) { ui.column(() => racket_notice(look, racket, status)) }
    ui.column(height: :fixed(4), () => watched_guest(app.party, app.watched))
    ui.column(() => conversation_list(app.party, look))
  })
}

// Shows the chain of acquaintances between the shyest guest and the one who shares her hobby.
fn pair_progress(party: Party, look: Look) {
  kindred = party.invited.kindred
  ui.styled_text([
    Run { text: party.name(guests.shyest), style: look.pair },
    Run { text: " & " },
    Run { text: party.name(kindred), style: look.pair },
    Run { text: ": {party.guest(kindred).hobby}" },
  ])

  links = chart.chain(party.known, guests.shyest, kindred)
  if links.size == 2 { return ui.label("♥ They've met!", style: palette.bold) }

  dash = Run { text: "-", style: palette.dim }
  ui.styled_text(links.flat_map(id => [dash, initial(party, look, id)])[1..], wraps: false)
}

fn racket_notice(look: Look, racket: Racket, status: Status) {
  style = look.racket_banner(status)
  ui.label("{palette.racket_mark(status)} {racket.window.words} window", style: style)
  (starts, ends) = (evening.clock_face(racket.starts), evening.clock_face(racket.ends()))
  words = match status {
    :coming => "Coming at {starts}, open"
    :coming_but_shut => "Coming at {starts}, shut"
    :heard => "Heard until {ends}"
    :shut_out => "Shut out until {ends}"
  }

  ui.label(words, style: palette.racket_words(status))
}

fn watched_guest(party: Party, id: GuestId) {
  guest = party.guest(id)
  known = guests.ids.count(other => party.known.know(id, other))
  ui.styled_text(
    [
      Run { text: guest.name, style: palette.watched(palette.bold) },
      Run { text: " {temperament(guest.shyness)}, knows {known}" },
    ],
    wraps: false,
  )
  ui.label("Loves {guest.hobby}", style: palette.dim)
  ui.text(doing(party, id), style: palette.dim)
}

table temperament(shyness: guests.Shyness) -> Str {
  0..=3 => "bold"
  4..=5 => "polite"
  6..=9 => "shy"
  10    => "shyest"
}

// The panel calls a guest bold just when the party's rules treat her as bold.
claim every guest: guests.Guest {
  (temperament(guest.shyness) == "bold") == manners.is_bold(guest)
}

fn doing(party: Party, id: GuestId) -> Text {
  match party.minds[id].activity {
    :expected => "Not here yet"
    :strolling(_) => "Wandering about"
    :joining(spot) if party.members(spot).is_empty() => "Finding a place to settle"
    :joining(spot) => "Going over to talk about {party.conversation(spot).topic}"
    :talking(spot) if party.members(spot).size == 1 => "Alone, and hoping for company"
    :talking(spot) => {
      topic = party.conversation(spot).topic
      match party.hearing_at(spot, party.place(id), party.soundscape()) {
        :easy => "Talking about {topic}"
        :strained => "Straining to hear about {topic}"
        :drowned => "Can't hear a word"
      }
    }
    :fetching_cake => "Going for cake"
    :out_to_dance if party.is_dancing(id) => "Dancing"
    :out_to_dance => "Going to dance"
  }
}

// Lists each conversation's topic, loudness and members, from the top of the hall down.
fn conversation_list(party: Party, look: Look) {
  for spot in party.conversations.keys().sorted_by(spot => (spot.y, spot.x)) {
    if not party.is_under_way(spot) { continue }
    members = party.members(spot)
    talk = party.conversation(spot)
    chip = Run {
      text: " {talk.topic.name.pad_end(9)}{palette.voice_mark(talk.voice).pad_end(2)} ",
      style: palette.white_on(look.rug_color(talk.topic)),
    }

    ui.styled_text(
      [chip, Run { text: " " }] + members.map(id => initial(party, look, id)),
      wraps: false,
    )
  }
}

fn initial(party: Party, look: Look, id: GuestId) -> Run {
  style = if party.invited.is_of_pair(id) { look.pair } else { palette.bold }
  Run { text: party.name(id)[..1], style }
}
