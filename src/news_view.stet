// The latest news from the floor, below the hall.
import extra/term_ui as ui
import extra/tui { Frame, Run, Style }
import ./evening
import ./palette
import ./party { Event, Party }

pub fn show(state: Party) { ui.canvas((edit frame) => draw(edit frame, state)) }

fn draw(edit frame: Frame, state: Party) {
  worth_telling = state.news.filter(news => is_worth_telling(state, news.event))
  for row, news in worth_telling.last_items(frame.rows) {
    time = Run { text: evening.clock_face(news.time).pad_start(6) + " ", style: palette.dim }
    frame.put_row(0, row, [time, told(state, news.event)])
  }
}

// People drift between groups all the time, so that's only news if the host might act on it.
fn is_worth_telling(state: Party, event: Event) -> Bool {
  if event is not :left(id, complaint) { return true }
  complaint == :cannot_hear or state.invited.is_of_pair(id)
}

fn told(state: Party, event: Event) -> Run {
  match event {
    :arrived(id) => Run {
      text: "{state.name(id)} arrives, ready to talk about {state.guest(id).hobby}.",
    }
    :left(id, complaint) => Run {
      text: "{state.name(id)} {complaint.words}, and slips away.",
      style: Style { color: if complaint == :cannot_hear { :red } else { :usual } },
    }
    :split(id, topic) => Run {
      text: "A big group splits, as {state.name(id)} leads some off to talk about {topic}.",
    }
    :cake_served => Run {
      text: "You bring out a cake. Heads turn.",
      style: Style { color: :yellow },
    }
    :cake_finished(id) => Run { text: "{state.name(id)} takes the last slice." }
    :introduced(shake) => {
      text = "{state.name(shake.introducer)} introduces {state.name(shake.first)} to {state.name(shake.second)}."
      hobby = state.guest(shake.first).hobby
      if hobby != state.guest(shake.second).hobby { return Run { text } }
      style = if hobby.kind == :rare { palette.pair } else { Style { color: :green } }
      Run { text: "{text} They both love {hobby}!", style }
    }
  }
}
