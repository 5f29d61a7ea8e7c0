// What the news, the windows, the side column and midnight say of a racket.
import ./evening
import ./grid
import ./guests
import ./helpers/players { Player }
import ./helpers/screens { Screen }
import ./windows { Window }

// With this seed, the first racket starts at 8:47, at the bottom right window.
const racket_seed = 195

test "the news warns of a racket ten minutes ahead, and tells of its start and end, shut out or not" {
  var player = Player.new(each(screens.sizes), seed: racket_seed)
  _ = player.press(each("", "4hh"))
  cause = player.app.party.schedule.rackets[0].cause.words
  before = player.run_until(state => state.now == evening.minutes(37) - 1)
  expect not before.contains("window") and not before.contains(cause)
  expect player.run_to("8:37")
    .contains("8:37 Warning: {cause} at the bottom right window, from 8:47.")
  expect player.run_to("8:47").contains("8:47 The {cause} start outside the bottom right window.")
  expect player.run_to("9:27").contains("9:27 The {cause} stop outside the bottom right window.")
}

// Checks that this window is filled with a mark, or is plain if there's none, and that the rest
// are.
fn expect_window(screen: Screen, marked: Window, mark: Char?) {
  for window in Window.all {
    plain = if window is :left | :right { '║' } else { '═' }
    expected = if window == marked { mark else plain } else { plain }
    expect screen.window(window).all(glyph => glyph.char == expected)
  }

  expect screen.rows.sum(row => row.count(glyph => glyph.char is '►' | '◄' | '▼' | '▲'))
    == if mark is none { 0 } else { 2 }
}

test "a window looks like the others, but from its racket's warning to its end" {
  window = each(Window.all)
  var player = Player.before_racket(window, each(screens.sizes))
  starts = player.app.party.schedule.rackets[0].starts
  for (ticks, open, shut) in [
    (-61, none, none),
    (-60, some('?'), some('+')),
    (-1, '?', '+'),
    (0, '!', 'x'),
    (239, '!', 'x'),
    (240, none, none),
  ] {
    _ = player.run_until(state => state.now == starts + ticks)
    expect_window(player.set_shut(window, false), window, open)
    expect_window(player.set_shut(window, true), window, shut)
  }
}

// Returns the two lines that the side column has about a racket, if it has any.
fn notice(screen: Screen) -> Text? {
  side = screens.trimmed(screen.side())
  at = try side.find_where(line => line.contains("window"))
  "{side[at]} / {side[at + 1]}"
}

test "the side column follows a racket from its warning to its end, even during a pause" {
  var player = Player.new(each(screens.sizes), seed: racket_seed)
  expect player.press(" 4").contains("paused")
  expect notice(player.run_to("8:36")) is none
  expect notice(player.run_to("8:37")) == "? bottom right window / Coming at 8:47, open"
  expect player.app.party.soundscape().racket is none
  expect notice(player.set_shut(:bottom_right, true))
    == "+ bottom right window / Coming at 8:47, shut"
  expect notice(player.run_to("8:47")) == "x bottom right window / Shut out until 9:27"
  expect notice(player.set_shut(:bottom_right, false)) == "! bottom right window / Heard until 9:27"
  expect notice(player.run_to("9:26")) == "! bottom right window / Heard until 9:27"
  expect notice(player.run_to("9:27")) is none
  expect player.app.party.soundscape().racket is none
}

test "the side column has room for each window's name, and for a late time" {
  var player = Player.before_racket(each(Window.all))
  for racket in copy player.app.party.schedule.rackets {
    for (ticks, is_shut, words) in [
      (-1, false, "Coming at {evening.clock_face(racket.starts)}, open"),
      (0, true, "Shut out until {evening.clock_face(racket.starts + 240)}"),
    ] {
      _ = player.run_until(state => state.now == racket.starts + ticks)
      shown = notice(player.set_shut(racket.window, is_shut)) else panic("it's shown")
      expect shown[2..] == "{racket.window.name.replace("_", " ")} window / {words}"
    }
  }
}

test "a racket leaves the list of conversations all of its rows" {
  var player = Player.new(seed: racket_seed)
  for time in ["8:36", "8:37"] {
    side = screens.trimmed(player.run_to(time).side())
    expect side.find_where(line => guests.Topic.all.any(topic => line.starts_with(topic.name))) == 8
  }
}

test "the screen shuts a racket out at once during a pause, and midnight counts the minutes" {
  by_the_window = grid.Cell { x: 17, y: 14 }
  var player = Player.new(each(screens.sizes), seed: racket_seed)
  _ = player.press(" ")
  expect not player.run_to("8:46").text_at(by_the_window).contains("#")
  _ = player.run_to("8:57")
  heard = player.press("4h")
  expect heard.contains("Heard until 9:27") and heard.text_at(by_the_window).contains("##")
  shut = player.press("h")
  expect player.app.party.floor.area(:screen).left == 18
  expect shut.contains("Shut out until 9:27") and not shut.text_at(by_the_window).contains("#")
  expect player.run_to("12:00").contains("You shut out the rackets for 30 of their 120 minutes")

  // The same party has the same rackets, and its count starts again.
  first = player.app.party.schedule
  _ = player.press("a ")
  expect player.run_to("12:00").contains("You shut out the rackets for 0 of their 120 minutes")
  expect player.app.party.schedule == first
}

test "midnight rounds down the total, and not each racket's share" {
  var player = Player.before_racket(:left)
  (ticks, minutes) = each((1, 0), (3, 1), (5, 2), (239, 119), (240, 120))
  for racket in copy player.app.party.schedule.rackets {
    _ = player.set_shut(racket.window, true)
    _ = player.run_until(state => state.now == racket.starts + ticks)
    _ = player.set_shut(racket.window, false)
    _ = player.run_until(state => state.now == racket.ends())
  }

  expect player.run_to("12:00")
    .contains("You shut out the rackets for {minutes} of their 120 minutes.")
}
