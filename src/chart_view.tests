// Reads the chart off the screen, at the smallest size, and compares it with what happened.
import ./helpers/players { Player }
import ./helpers/screens { Glyph, Screen }
import ./helpers/staging

// Returns the chart of a party that's over, with its cursor on a square.
fn chart_of(take ended: Party, row: GuestId = 0, column: GuestId = 0) -> Screen {
  var player = Player.new()
  player.app.party = ended
  player.press("h".repeat(guests.count) + "j".repeat(row) + "l".repeat(column))
}

fn Screen.words(self, row: Int, from: Int, to: Int = 80) -> Text {
  copy screens.text(@rows[row][from..to]).trim()
}

fn Screen.square(self, row: GuestId, column: GuestId) -> Glyph { @rows[2 + row][5 + 2 * column] }

// All that's written beside the grid, as one line.
fn Screen.beside(self) -> Text { screens.unwrapped(@rows[1..22].map(row => copy row[48..])) }

fn Screen.story(self) -> Text { @words(22, 0) }

fn shake(introducer: GuestId, first: GuestId, second: GuestId, time: Int) -> Handshake {
  Handshake { first, second, introducer, time }
}

// Ada is passed along the chain toward Hal, with a handshake on each side of 9, 10 and 11 o'clock.
// Her fourth introducer, Eve, also introduces two others.
const toward_hal = [
  shake(1, 0, 2, 359),
  shake(2, 3, 0, 360),
  shake(4, 3, 5, 719),
  shake(3, 0, 4, 720),
  shake(4, 0, 5, 1079),
  shake(5, 0, 6, 1080),
  shake(6, 7, 0, 1439),
]

test "the verdict says how far the shyest guest got, and who made the most introductions" {
  missed = "Ada never found Hal. The shyest guest goes home without meeting the only other person here who loves moths."
  (handshakes, words) = each(
    (0, "{missed} They were still 6 introductions apart. Nobody met anyone new."),
    (
      1,
      "{missed} They were still 5 introductions apart. 1 pair shook hands. Ben made 1 introduction.",
    ),
    (
      5,
      "{missed} They were still 2 introductions apart. 5 pairs shook hands. Eve made 2 introductions.",
    ),
    (6, "{missed} Gus knew them both. 6 pairs shook hands. Eve made 2 introductions."),
    (
      7,
      "♥ Ada found Hal! At 11:59, Gus introduced the shyest guest to the only other person here who loves moths. 7 pairs shook hands. Eve made 2 introductions.",
    ),
  )

  (before_legend, _) = chart_of(staging.staged(toward_hal[..handshakes])).beside().cut_text(" ■")
  expect before_legend == words
}

test "each square tells its own story" {
  (row, column, story) = each(
    (0, 0, "Ada loves moths, and met 6 new people."),
    (2, 2, "Cat loves cats, and met 1 new person."),
    (19, 19, "Tom loves cats, and met 0 new people."),
    (1, 2, "Ben and Cat came as friends."),
    (0, 2, "Ada and Cat met at 8:59, thanks to Ben."),
    (0, 3, "Ada and Dot met at 9:00, thanks to Cat."),
    (5, 3, "Fay and Dot met at 9:59, thanks to Eve."),
    (7, 0, "Hal and Ada met at 11:59, thanks to Gus."),
    (1, 3, "Ben and Dot never met."),
  )

  screen = chart_of(staging.staged(toward_hal), row, column)
  expect screen.story() == story
  expect screen.words(2 + row, 4 + 2 * column, 7 + 2 * column)
    == "[{screen.square(row, column).char}]"
}

test "a meeting has the color that the legend gives for its hour" {
  screen = chart_of(staging.staged(toward_hal))
  hours = ["8pm", "9pm", "10pm", "11pm"].map(hour => screen.find("■ {hour}")[0].style.color)
  expect hours.all(color => hours.count(other => other == color) == 1)
  for at, hour in [0, 1, 1, 2, 2, 3] {
    Handshake { first, second, .. } = toward_hal[at]
    square = screen.square(first, second)
    expect square.char == '■' and square.style.color == hours[hour]
    expect screen.square(second, first) == square
  }
}

// The news is a second record of the evening, which the chart doesn't read.
test "after a real evening, the grid agrees with the news" {
  var state = Party.new(u32(each(1..=3)))
  state.host(:softer)
  while not state.is_over() { state.tick() }
  shakes =
    state.news.filter_map(news => if news.event is :introduced(shake) { shake } else { none })
  screen = chart_of(state)
  for a in guests.ids {
    met = shakes.filter_map(shake => {
      if shake.first == a { shake.second } else if shake.second == a { shake.first } else { none }
    })

    expect screen.words(1, 5 + 2 * a, 6 + 2 * a) == state.name(a)[..1]
    expect screen.words(2 + a, 0, 4) == state.name(a)
    expect screen.words(2 + a, 45, 48) == "{met.size}"
    for b in guests.ids {
      is_pair = min(a, b) == guests.shyest and max(a, b) == state.invited.kindred
      expect screen.square(a, b).char == match (a - b).abs() {
        0 => ' '
        1 => '='
        _ if not met.has(b) => '·'
        _ if is_pair => '♥'
        else => '■'
      }
    }
  }
}

test "at midnight the chart shows every handshake, and whether the two found each other" {
  var player = Player.new(seed: u32(each(1..=6)))
  screen = player.run_until(state => state.is_over())
  state = player.app.party
  for a in guests.ids {
    for b in guests.ids {
      shook = state.known.handshakes.any(shake => shake.is_between(a, b))
      expect (screen.rows[2 + a][5 + 2 * b].char is '■' | '♥') == shook
      expect (screen.rows[2 + a][5 + 2 * b].char == '=') == ((a - b).abs() == 1)
    }
  }

  (her, other) = (state.name(guests.shyest), state.name(state.invited.kindred))
  has_found = state.known.know(guests.shyest, state.invited.kindred)
  expect screen.contains("{her} found {other}!") == has_found
  expect screen.contains("{her} never found {other}.") == not has_found
  expect screen.contains("{state.known.handshakes.size} pairs shook hands")
}

test "the chart's cursor starts on the two hobbyists' square" {
  var player = Player.new()
  row = player.run_until(state => state.is_over()).rows[2]
  at = 5 + 2 * player.app.party.invited.kindred
  expect row[at - 1].char == '[' and row[at + 1].char == ']'
}

test "the arrows tell each square's story, and n starts another party" {
  var player = Player.new()
  _ = player.run_until(state => state.is_over())
  (her, friend) = (copy player.app.party.name(0), copy player.app.party.name(1))
  expect player.press("k" + "h".repeat(20)).contains("{her} loves")
  expect player.press("j").contains("{friend} and {her} came as friends.")
  expect player.press("n").contains("8:00") and player.app.seed == 2
}

test "after the largest seed, n opens the party with seed 0" {
  var player = Player.paused(seed: 4294967295), first = Player.of(App.new(0))
  _ = player.run_to("12:00")
  help = player.press("n")
  expect help.contains("open the doors") and help == first.screen() and player.app.seed == 0
}

test "on the chart, a starts the same party again, and the key line says so" {
  seed: u32 = each(1, u32.max_value())
  var player = Player.new(seed: seed)
  expect player.press("-ca").contains("cake12")
  expect player.run_until(state => state.is_over()).bottom_line()
    == "←↓↑→ look around  a same party again (--seed {seed})  n next party  q quit"
  first = copy player.app.party
  expect player.press("a").contains("open the doors") and player.app.seed == seed

  // The same moves then give the same evening.
  expect player.press(" -c").contains("8:00")
  _ = player.run_until(state => state.is_over())
  expect player.app.party.invited == first.invited and player.app.party.news == first.news
}

test "the chart is centered in a big terminal" {
  var player = Player.new((92, 24))
  snug = player.run_until(state => state.is_over())
  (size, left, top) =
    each(((93, 25), 0, 0), ((92, 40), 0, 8), ((134, 39), 21, 7), ((200, 60), 54, 18))
  player.session.resize(size)
  moved = snug.lines().map(line => " ".repeat(left) + line).join("\n")
  expect player.screen().lines().join("\n").trim_end() == "\n".repeat(top) + moved
}
