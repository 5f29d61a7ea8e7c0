// Marking the layout with m, and bringing it back with b.
import ./evening
import ./floor { Piece, Placement }
import ./grid
import ./helpers/players { Player }
import ./helpers/staging

fn across(x: grid.Column, y: grid.Row) -> Placement { Placement { middle: grid.Cell { x, y } } }

fn upright(x: grid.Column, y: grid.Row) -> Placement {
  Placement { ..across(x, y), is_upright: true }
}

// Returns where the sofa, the buffet, the band and the screen are.
fn Player.pieces(self) -> List<Placement> {
  Piece.all.map(piece => @app.party.floor.placement(piece))
}

const marked_line = "Layout marked. b brings it back."
const no_mark_line = "Press m to mark a layout first."

// The keys that put the sofa in a nook behind the screen, and where that leaves the pieces.
const nook_keys = "1hhhhhhhhhhhhhhhk4hhhhhhhhhhhhhkkkkkrkkkk"
const nook = [across(5, 5), across(6, 2), across(21, 2), upright(9, 4)]

test "m marks the layout, and b brings back each piece that has moved, turned as it was" {
  var player = Player.paused()
  _ = player.press(nook_keys)
  expect player.press("m").bottom_line() == marked_line and player.pieces() == nook
  _ = player.press("jjjjrllllllllljjjjj3lllk")
  expect player.pieces() == [across(5, 5), across(6, 2), across(24, 1), across(18, 13)]
  back = player.press("b")
  expect player.pieces() == nook and back.bottom_line().contains("q quit")
  expect player.press("b") == back and player.pieces() == nook

  // The arrows still move the band.
  _ = player.press("h")
  expect player.pieces() == [across(5, 5), across(6, 2), across(20, 2), upright(9, 4)]
}

test "one b brings back two pieces that have changed places" {
  var player = Player.paused()
  _ = player.press("m2jj3" + "h".repeat(15) + "2" + "l".repeat(15) + "kk")
  expect player.pieces()[1..3] == [across(21, 2), across(6, 2)]
  _ = player.press("b")
  expect player.pieces()[1..3] == [across(6, 2), across(21, 2)]
}

test "a later m replaces the mark, and b can be used again" {
  var player = Player.paused()
  for (keys, screen) in [
    ("m4hmhh", across(19, 13)),
    ("b", across(21, 13)),
    ("k", across(21, 12)),
    ("b", across(21, 13)),
  ] {
    _ = player.press(keys)
    expect player.pieces()[3] == screen
  }
}

test "b leaves the volume, the cake and the news alone" {
  var player = Player.paused()
  screen = player.press("m-c2hb")
  expect player.pieces()[1] == across(6, 2)
  expect screen.contains("CAKE12") and screen.contains("soft") and screen.contains("cake (2 left)")
  expect player.app.party.news.map(news => news.event) == [:cake_served]
}

test "b shuts a racket out at once during a pause" {
  var player = Player.paused(seed: 4)
  _ = player.press("4hhm ")
  _ = player.run_to("8:45")
  shut = player.press(" ")
  expect shut.contains("Shut out until 9:21")
  heard = player.press("l")
  expect heard.contains("Heard until 9:21")
  back = player.press("b")
  expect player.pieces()[3] == across(20, 13) and back.contains("Shut out until 9:21")

  // The racket's glow has gone.
  by_the_window = grid.Cell { x: 17, y: 14 }
  expect heard.text_at(by_the_window) == "##"
  expect back.text_at(by_the_window) != "##" and back.lines()[..23] == shut.lines()[..23]
}

test "with no mark, b moves nothing, and says so for two seconds" {
  var player = Player.paused()
  keys = player.screen().bottom_line()
  expect player.press("4hb").bottom_line() == no_mark_line and player.pieces()[3] == across(21, 13)
  expect player.wait(1750ms).bottom_line() == no_mark_line
  expect player.wait(500ms).bottom_line() == keys
}

test "each m is announced for two seconds, even if a piece is carried or the last m is still showing" {
  var player = Player.new()
  keys = player.screen().bottom_line()
  _ = player.press(each("", "m", "b", "4r"))
  _ = player.wait(1500ms)
  _ = player.press(each("m", "mh"))
  expect player.wait(1750ms).bottom_line() == marked_line
  expect player.wait(500ms).bottom_line() == keys
}

test "b names the pieces that guests keep from going back" {
  var player = Player.paused()
  marks = player.pieces()
  _ = player.press("m1jjj2jjj3jjj4kk")
  moved = player.pieces()
  (blocked, names) =
    each<(List<Int>, Text)>(([3], "screen"), ([0, 1, 2, 3], "sofa, buffet, band, screen"))
  staging.stand_guests(edit player.app.party, blocked.map(at => marks[at].middle))
  places = player.app.party.floor.places
  expect player.press("b").bottom_line()
    == "Someone is in the way. Not back yet: {names}. Try b again."
  left = List.filled_by(4, at => if blocked.has(at) { moved[at] } else { marks[at] })
  expect player.pieces() == left and player.app.party.floor.places == places
  expect player.wait(2250ms).bottom_line().contains("q quit")
}

test "the sofa isn't put back on a guest, and waits for another b once she has gone" {
  var player = Player.new()
  seats = grid.cells.filter(cell => player.app.party.floor.piece_at(cell) == :sofa)
  _ = player.press("m1jjj")
  _ = player.run_until(state => seats.any(seat => state.floor.places.has(seat)))
  expect player.press("b").bottom_line().contains("Not back yet: sofa.")
  _ = player.run_until(state => not seats.any(seat => state.floor.places.has(seat)))
  expect player.pieces()[0] == across(20, 9)
  expect player.press("b").bottom_line().contains("q quit") and player.pieces()[0] == across(20, 6)
}

test "b works while the clock runs, but neither key does while the window is too small" {
  var player = Player.new()
  _ = player.press("m4h")
  player.session.resize((79, 24))
  _ = player.screen()
  _ = player.press(each("m", "b"))
  player.session.resize((80, 24))
  expect player.wait(1s).contains("8:00") and player.pieces()[3] == across(21, 13)
  expect not player.press("b").contains("paused") and player.pieces()[3] == across(22, 13)
}

test "pressing m makes no difference to an evening" {
  var plain = Player.new(), marking = Player.new()
  for keys in ["4hh", "-", "c", "1jr", "3h", "c", "2l", "+"] {
    _ = plain.press(keys)
    _ = marking.press("m{keys}m")
    later = plain.app.party.now + evening.minutes(30)
    expect plain.run_until(state => state.now == later).lines()[..23]
      == marking.run_until(state => state.now == later).lines()[..23]
  }

  expect marking.app.party.is_over() and marking.app.party.news == plain.app.party.news
}

test "the mark is kept for another party, and neither key works on the chart or over the help" {
  var player = Player.paused()
  usual = player.pieces()
  expect usual[0] == across(20, 6) and usual[3] == across(22, 13)

  // The sofa is moved off its mark, so that either key would show if it worked.
  _ = player.press("{nook_keys}m1l")
  at_midnight = player.pieces()
  midnight = player.run_to("12:00")
  expect player.press("m") == midnight and player.press("b") == midnight
  expect player.pieces() == at_midnight

  help = player.press(each("a", "n"))
  expect help.contains("open the doors") and player.press("b") == help and player.press("m") == help
  expect player.press("  ").contains("paused") and player.pieces() == usual
  _ = player.press("b")
  expect player.pieces() == nook
}
