// Reads the news off the screen, for staged evenings and real ones.
import ./helpers/players { Player }
import ./helpers/screens
import ./party

const ada = 0
const ben = 1
const cat = 2
const dot = 3
const hal = 7

// Returns the four lines that the smallest screen has room for. Times are in minutes after nine.
fn shown(events: [(Int, Event)], kindred: GuestId = hal) -> List<Text> {
  news = events.map(((minute, event)) => News { time: evening.minutes(60 + minute), event })
  var player = Player.new()
  player.app.party = party.staged_news(news, kindred)
  screens.trimmed(player.screen().news()).filter(line => not line.is_empty())
}

fn cannot_hear(minute: Int, id: GuestId) -> (Int, Event) { (minute, :left(id, :cannot_hear)) }

test "guests who can't hear share a line, which counts each once and has the latest time" {
  expect shown([cannot_hear(1, ben), cannot_hear(2, cat), cannot_hear(4, ben)])
    == ["9:04 2 guests can't hear a word, and slip away."]
}

test "one guest who twice can't hear has her usual line, once" {
  expect shown([cannot_hear(1, ben), cannot_hear(4, ben)])
    == ["9:04 Ben can't hear a word, and slips away."]
}

test "the two hobbyists keep their own lines" {
  expect shown([cannot_hear(1, ben), cannot_hear(2, cat), cannot_hear(4, ben)], kindred: cat) == [
    "9:01 Ben can't hear a word, and slips away.",
    "9:02 Cat can't hear a word, and slips away.",
    "9:04 Ben can't hear a word, and slips away.",
  ]

  expect shown([cannot_hear(1, ada), cannot_hear(2, ada), cannot_hear(4, hal)]).size == 3
}

test "another line parts those who can't hear, but a walkout that isn't told doesn't" {
  expect shown([
    cannot_hear(1, ben),
    (2, :left(dot, :bored)),
    cannot_hear(3, cat),
    (4, :cake_served),
    cannot_hear(5, dot),
  ])
    == [
      "9:03 2 guests can't hear a word, and slip away.",
      "9:04 You bring out a cake. Heads turn.",
      "9:05 Dot can't hear a word, and slips away.",
    ]
}

test "a flood of guests who can't hear doesn't bury the line before it" {
  flood = List.filled_by(30, minute => cannot_hear(minute, 8 + minute % 12))
  expect shown([(0, Event.cake_served)] + flood) == [
    "9:00 You bring out a cake. Heads turn.",
    "9:29 12 guests can't hear a word, and slip away.",
  ]
}

test "an introduction makes the news" {
  var player = Player.new()
  screen = player.run_until(state => not state.known.handshakes.is_empty())
  state = player.app.party
  shake = state.known.handshakes[0]
  (first, second) = (state.name(shake.first), state.name(shake.second))
  expect screen.contains("{state.name(shake.introducer)} introduces {first} to {second}.")
}
