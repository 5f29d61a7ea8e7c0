// The latest news from the floor, below the hall.
import extra/term_ui as ui
import extra/tui { Frame, Run, Style }
import ./evening
import ./guests { GuestId }
import ./palette { Look }
import ./party { Event, News, Party }

pub fn show(party: Party, look: Look) { ui.canvas((edit frame) => draw(edit frame, party, look)) }

fn draw(edit frame: Frame, party: Party, look: Look) {
  for row, line in lines(party).last_items(frame.rows) {
    time = Run { text: evening.clock_face(line.latest.time).pad_start(6) + " ", style: palette.dim }
    words = if line.drowned_out.size > 1 {
      Run {
        text: "{line.drowned_out.size} guests can't hear a word, and slip away.",
        style: Style { color: :red },
      }
    } else {
      told(party, look, line.latest.event)
    }

    frame.put_row(0, row, [time, words])
  }
}

// Guests who can't hear would flood the news, so those who leave one after another share a line.
// `drowned_out` has each of them once, and is empty on any other line.
data Line { latest: News, drowned_out: List<GuestId> = [] }

fn lines(party: Party) -> List<Line> {
  var found = List<Line>()
  for news in party.news.filter(news => is_worth_telling(party, news.event)) {
    if news.event is :left(id, :cannot_hear) and not party.invited.is_of_pair(id) {
      if edit found.last() is some(line) and not line.drowned_out.is_empty() {
        line.latest = news
        line.drowned_out.push_unique(id)
      } else {
        found.push(Line { latest: news, drowned_out: [id] })
      }
    } else {
      found.push(Line { latest: news })
    }
  }

  found
}

// People drift between groups all the time, so that's only news if the host might act on it.
fn is_worth_telling(party: Party, event: Event) -> Bool {
  if event is not :left(id, complaint) { return true }
  complaint == :cannot_hear or party.invited.is_of_pair(id)
}

fn told(party: Party, look: Look, event: Event) -> Run {
  match event {
    :arrived(id) => Run {
      text: "{party.name(id)} arrives, ready to talk about {party.guest(id).hobby}.",
    }
    :left(id, complaint) => Run {
      text: "{party.name(id)} {complaint.words}, and slips away.",
      style: Style { color: if complaint == :cannot_hear { :red } else { :usual } },
    }
    :split(id, topic) => Run {
      text: "A big group splits, as {party.name(id)} leads some off to talk about {topic}.",
    }
    :cake_served => Run {
      text: "You bring out a cake. Heads turn.",
      style: Style { color: :yellow },
    }
    :cake_finished(id) => Run { text: "{party.name(id)} takes the last slice." }
    :racket_coming(racket) => Run {
      text: "Warning: {racket.cause.words} at the {racket.window.words} window, from {evening.clock_face(racket.starts)}.",
      style: palette.racket_words(:coming),
    }
    :racket_started(racket) => Run {
      text: "The {racket.cause.words} start outside the {racket.window.words} window.",
      style: palette.bold,
    }
    :racket_ended(racket) => Run {
      text: "The {racket.cause.words} stop outside the {racket.window.words} window.",
    }
    :introduced(shake) => {
      text = "{party.name(shake.introducer)} introduces {party.name(shake.first)} to {party.name(shake.second)}."
      hobby = party.guest(shake.first).hobby
      if hobby != party.guest(shake.second).hobby { return Run { text } }
      style = if hobby.kind == :rare { look.pair } else { Style { color: :green } }
      Run { text: "{text} They both love {hobby}!", style }
    }
  }
}
