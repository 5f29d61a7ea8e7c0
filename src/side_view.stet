// The column beside the hall.
import extra/term_ui as ui
import extra/tui { Run }
import ./app { App }
import ./guests { GuestId }
import ./palette
import ./party { Party }

pub fn show(state: App) {
  ui.column(width: :fill, padding: (1, 0), () => conversation_list(state.party))
}

// Lists each conversation's topic, loudness and members, from the top of the hall down.
fn conversation_list(state: Party) {
  for spot in state.conversations.keys().sorted_by(spot => (spot.y, spot.x)) {
    members = state.members(spot)
    if members.size < 2 { continue }
    talk = state.conversation(spot)
    chip = Run {
      text: " {talk.topic.name.pad_end(9)}{palette.voice_mark(talk.voice).pad_end(2)} ",
      style: palette.white_on(palette.topic_color(talk.topic)),
    }

    ui.styled_text([chip, Run { text: " " }] + members.map(id => initial(state, id)), wraps: false)
  }
}

fn initial(state: Party, id: GuestId) -> Run {
  style = if state.invited.is_of_pair(id) { palette.pair } else { palette.bold }
  Run { text: state.name(id)[..1], style }
}
