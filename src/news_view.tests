// Reads the news off the screen, for staged evenings and real ones.
import ./helpers/players { Player }
import ./helpers/screens { Screen }
import ./helpers/staging

const ada = 0
const ben = 1
const cat = 2
const dot = 3
const hal = 7

// Returns the four lines that the smallest screen has room for. Times are in minutes after nine.
fn shown(events: [(Int, Event)], kindred: GuestId = hal) -> List<Text> {
  news = events.map(((minute, event)) => News { time: evening.minutes(60 + minute), event })
  var player = Player.new()
  player.app.party = staging.staged(news: news, kindred: kindred, now: evening.minutes(120))
  screens.trimmed(player.screen().news()).filter(line => not line.is_empty())
}

fn cannot_hear(minute: Int, id: GuestId) -> (Int, Event) { (minute, :left(id, :cannot_hear)) }

test "guests who can't hear share a line, which counts each once and has the latest time" {
  expect shown([cannot_hear(1, ben), cannot_hear(2, cat), cannot_hear(4, ben)])
    == ["9:04 2 guests can't hear a word, and slip away."]
}

test "one guest who twice can't hear has her usual line, once" {
  expect shown([cannot_hear(1, ben), cannot_hear(4, ben)])
    == ["9:04 Ben can't hear a word, and slips away."]
}

test "the two hobbyists keep their own lines" {
  expect shown([cannot_hear(1, ben), cannot_hear(2, cat), cannot_hear(4, ben)], kindred: cat) == [
    "9:01 Ben can't hear a word, and slips away.",
    "9:02 Cat can't hear a word, and slips away.",
    "9:04 Ben can't hear a word, and slips away.",
  ]

  expect shown([cannot_hear(1, ada), cannot_hear(2, ada), cannot_hear(4, hal)]).size == 3
}

test "another line parts those who can't hear, but a walkout that isn't told doesn't" {
  expect shown([
    cannot_hear(1, ben),
    (2, :left(dot, :bored)),
    cannot_hear(3, cat),
    (4, :cake_served),
    cannot_hear(5, dot),
  ])
    == [
      "9:03 2 guests can't hear a word, and slip away.",
      "9:04 You bring out a cake. Heads turn.",
      "9:05 Dot can't hear a word, and slips away.",
    ]
}

test "a flood of guests who can't hear doesn't bury the line before it" {
  flood = List.filled_by(30, minute => cannot_hear(minute, 8 + minute % 12))
  expect shown([(0, Event.cake_served)] + flood) == [
    "9:00 You bring out a cake. Heads turn.",
    "9:29 12 guests can't hear a word, and slip away.",
  ]
}

test "an introduction makes the news" {
  var player = Player.new()
  screen = player.run_until(state => not state.known.handshakes.is_empty())
  state = player.app.party
  shake = state.known.handshakes[0]
  (first, second) = (state.name(shake.first), state.name(shake.second))
  expect screen.contains("{state.name(shake.introducer)} introduces {first} to {second}.")
}

fn expect_news(screen: Screen, line: Str) { expect screens.trimmed(screen.news()).has(line) }

test "the news tells of arrivals, walkouts, shared hobbies and splits" {
  var player = Player.paused(seed: 3)
  for (time, line) in [
    ("8:01", "8:00 Tom arrives, ready to talk about comets."),
    ("8:13", "8:12 Tom has heard enough, and slips away."),
    ("8:14", "8:13 Ray introduces Lou to Eve. They both love football!"),
    ("8:21", "8:20 A big group splits, as Ben leads some off to talk about cats."),
    ("8:29", "8:28 Tom is tired of the shouting, and slips away."),
  ] {
    expect_news(player.run_to(time), line)
  }
}

test "the news tells who takes the last slice, and of a hobbyist who feels out of place" {
  var player = Player.paused(seed: 3)
  _ = player.press("-c")
  expect_news(player.run_to("8:31"), "8:30 Kim takes the last slice.")
  expect_news(player.run_to("9:34"), "9:33 Kim feels out of place, and slips away.")
}

test "the news tells of the two hobbyists' meeting" {
  var player = Player.paused(seed: 9)
  _ = player.press("-")
  expect_news(player.run_to("11:41"), "11:40 Sid introduces Ada to Quy. They both love moths!")
}
