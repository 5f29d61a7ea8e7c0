// The clock, the host's keys and the size of the window. Each part of the screen has its own tests.
import ./grid
import ./helpers/players { Player }

test "the first evening in README.md goes as it says" {
  var player = Player.of(App.new(3))
  expect player.screen().contains("She loves comets, and so does Tom")
  expect player.press(" ").contains("K-G-D-S-P-C-I-O-N-Q-T")
  for (time, words) in [
    ("8:01", "8:00 Tom arrives, ready to talk about comets."),
    ("8:14", "8:13 Ray introduces Lou to Eve. They both love football!"),
    ("8:40", "8:40 Warning: bagpipes at the top left window, from 8:50."),
    ("12:00", "Kim never found Tom."),
  ] {
    expect player.run_to(time).contains(words)
  }
}

test "the clock runs, except while it's paused" {
  var player = Player.new()
  expect player.screen().contains("8:00")
  expect player.wait(3s).contains("8:02")
  expect player.press(" ").contains("paused")
  expect player.wait(3s).contains("8:02")
  _ = player.press(" ")
  expect player.wait(3s).contains("8:04")
}

test "f speeds the clock up" {
  var player = Player.new()
  expect player.press("f").contains("fast")
  expect player.session.next_timeout() is some(wait) and wait <= 250ms
  expect player.app.tick_period() == 60ms
}

test "the party waits while the window is too small" {
  var player = Player.new(each((79, 24), (80, 23)))
  expect player.wait(3s).contains("at least 80 by 24")
  player.session.resize((80, 24))
  expect player.screen().contains("8:00")
}

test "a digit picks a piece up, and the arrows or hjkl move it" {
  var player = Player.new()
  expect player.screen().contains("SOFA")
  screen = player.press(each("2\x1b[B\x1b[C\x1b[C", "2jll"))
  expect screen.contains("BUFFET") and not screen.contains("SOFA")
  expect player.app.party.floor.placement(:buffet).middle == grid.Cell { x: 8, y: 3 }
}

test "- and + work the band's volume, and the floor shows the noise" {
  var player = Player.new()
  expect player.screen().contains("lively") and player.screen().contains("##")
  screen = player.press("--")
  expect screen.contains("silent") and not screen.contains("##")
  expect player.press("-").contains("already stopped")
  expect player.press("+=+").contains("deafening")
  expect player.press("+").contains("any louder")
}

test "c brings out a cake" {
  var player = Player.new()
  expect player.screen().contains("cake (3 left)")
  screen = player.press("c")
  expect screen.contains("cake12") and screen.contains("cake (2 left)")
}

test "nobody goes for cake beside a deafening band, until it's turned down" {
  var player = Player.new(seed: 1)
  expect player.press("3" + "h".repeat(10) + "+").contains("deafening")
  _ = player.run_until(state => state.now == evening.minutes(60))
  _ = player.press("c")
  screen = player.run_until(state => {
    expect state.minds.all(mind => mind.activity != :fetching_cake)
    state.now == evening.minutes(90)
  })

  expect screen.contains("9:30") and screen.contains("cake12")
  expect player.press("--").contains("soft")
  _ = player.run_until(state => state.now == evening.minutes(120))
  expect player.app.party.buffet.slices < 12
}

test "during a pause, no key moves or changes a guest, or moves the clock" {
  var player = Player.new()
  _ = player.press(" ")
  _ = player.run_until(state => state.now == evening.minutes(45))
  before = copy player.app.party

  // Try each piece with every key that the screen listens for, and undo any that leave the pause.
  for digit in ["1", "2", "3", "4"] {
    for event in player.session.active_events() {
      _ = player.press(digit)
      player.session.send_event(event)
      _ = player.screen()
      player.app.is_paused = true
      player.app.is_reading_help = false
      if player.session.has_quit() { player.session = ui.Session.new((80, 24)) }
      after = player.app.party
      expect after.now == before.now and after.invited == before.invited
      expect after.floor.places == before.floor.places and after.minds == before.minds
      expect after.known == before.known and after.conversations == before.conversations
    }
  }

  // The keys did reach the party.
  expect player.app.party.buffet.slices == 12
}

test "q quits from every screen" {
  var player = Player.new(each((80, 24), (20, 5)))
  if each(false, true) { _ = player.run_until(state => state.is_over()) }
  _ = player.press(each("q", "?q"))
  expect player.session.has_quit()
}

test "no keys or window size upset the screen" (choices: List<u8>, columns: u8, rows: u8) {
  var player = Player.new((columns, rows % 64))
  for choice in choices.first_items(12) {
    events = player.session.active_events()
    player.session.send_event(events[choice % events.size])
    player.session.advance(250ms)
    expect player.draw().text().lines().size <= rows % 64
  }
}
