import random
import ./chart
import ./floor { Placement }
import ./grid
import ./guests
import ./helpers/model
import ./helpers/players { Player }
import ./helpers/screens { Screen }
import ./party
import ./windows { Window }

test "the clock runs, except while it's paused" {
  var player = Player.new()
  expect player.screen().contains("8:00")
  expect player.wait(3s).contains("8:02")
  expect player.press(" ").contains("paused")
  expect player.wait(3s).contains("8:02")
  _ = player.press(" ")
  expect player.wait(3s).contains("8:04")
}

test "f speeds the clock up" {
  var player = Player.new()
  expect player.press("f").contains("fast")
  expect player.session.next_timeout() is some(wait) and wait <= 250ms
  expect player.app.tick_period() == 60ms
}

test "the party waits while the window is too small" {
  var player = Player.new(each((79, 24), (80, 23)))
  expect player.wait(3s).contains("at least 80 by 24")
  player.session.resize((80, 24))
  expect player.screen().contains("8:00")
}

test "the hall grows with the window" {
  var player = Player.new((140, 40))
  expect player.screen()
    .contains("╭" + [32, 36, 32].map(size => "─".repeat(size)).join("════") + "╮")
}

test "a digit picks a piece up, and the arrows or hjkl move it" {
  var player = Player.new()
  expect player.screen().contains("SOFA")
  screen = player.press(each("2\x1b[B\x1b[C\x1b[C", "2jll"))
  expect screen.contains("BUFFET") and not screen.contains("SOFA")
  expect player.app.party.floor.placement(:buffet).middle == grid.Cell { x: 8, y: 3 }
}

test "a move that's refused says why for a moment" {
  var player = Player.new()
  expect player.press("4r").contains("no room")
  expect not player.wait(3s).contains("no room")
}

test "guests are drawn by their initials, or their names if there's room" {
  var player = Player.new()
  _ = player.wait(1s)
  first = player.app.party.invited.guests.min_by(guest => guest.arrives) else panic("no guests")
  name = copy first.name
  expect player.screen().lines()[2..17].any(line => line.contains(name[..1] + " "))
  player.session.resize((140, 40))
  expect player.screen().contains(name)
}

test "- and + work the band's volume, and the floor shows the noise" {
  var player = Player.new()
  expect player.screen().contains("lively") and player.screen().contains("##")
  screen = player.press("--")
  expect screen.contains("silent") and not screen.contains("##")
  expect player.press("-").contains("already stopped")
  expect player.press("+=+").contains("deafening")
  expect player.press("+").contains("any louder")
}

test "each conversation is listed with its topic and its members" {
  var player = Player.new()
  screen = player.run_until(state => state.now == evening.minutes(40))
  state = player.app.party
  spots = state.conversations.keys().filter(spot => state.members(spot).size >= 2)
  expect spots.size >= 2
  for spot in spots {
    initials = state.members(spot).map(id => copy state.name(id)[..1]).join("")
    topic = state.conversation(spot).topic.name
    expect screen.lines().any(line => line.contains(topic) and line.trim_end().ends_with(initials))
  }
}

test "two who shake hands are marked in a wide, low window too" {
  var player = Player.new((120, 30))
  screen = player.run_until(state => not state.known.handshakes.is_empty())
  state = player.app.party
  shake = state.known.handshakes[0]
  for id in [shake.first, shake.second] { expect screen.contains("{state.name(id)[..2]}*") }
}

test "an introduction makes the news, and the two are marked in the hall" {
  var player = Player.new()
  screen = player.run_until(state => not state.known.handshakes.is_empty())
  state = player.app.party
  shake = state.known.handshakes[0]
  (first, second) = (state.name(shake.first), state.name(shake.second))
  expect screen.contains("{state.name(shake.introducer)} introduces {first} to {second}.")
  expect screen.contains("{first[..1]}*") and screen.contains("{second[..1]}*")
}

test "at every size, the hall shows each guest, and whether she's shaking hands, dancing or eating" {
  size = (each(80, 106, 107, 133, 134, 200), each(24, 38, 39, 60))
  var player = Player.new(size), seen = Set<Text>()
  _ = player.press("c")
  for minute in 20..60 {
    screen = player.run_until(state => state.now == evening.minutes(minute))
    state = player.app.party
    for id in guests.ids.filter(id => state.floor.place_of(id) is not none) {
      drawn = screen.text_at(state.place(id))
      is_shaking = model.is_shaking_hands(state, id)
      is_dancing = not is_shaking
        and state.minds[id].activity == :dancing
        and model.is_dance_floor(state, state.place(id))
      is_eating = not is_shaking and not is_dancing and state.is_eating(id)
      expect drawn.contains(state.name(id)[..1])
      for (mark, is_due) in [
        (if screen.scale().rows == 1 { "*" } else { "\\o/" }, is_shaking),
        ("♪", is_dancing),
        ("▴", is_eating),
      ] {
        expect drawn.contains(mark) == is_due
        if is_due { seen.add(mark) }
      }
    }
  }

  expect seen.size == 3
}

test "c brings out a cake" {
  var player = Player.new()
  expect player.screen().contains("cake (3 left)")
  screen = player.press("c")
  expect screen.contains("cake12") and screen.contains("cake (2 left)")
}

test "nobody goes for cake beside a deafening band, until it's turned down" {
  var player = Player.new(seed: 1)
  expect player.press("3" + "h".repeat(10) + "+").contains("deafening")
  _ = player.run_until(state => state.now == evening.minutes(60))
  _ = player.press("c")
  screen = player.run_until(state => {
    expect state.minds.all(mind => mind.activity != :fetching_cake)
    state.now == evening.minutes(90)
  })

  expect screen.contains("9:30") and screen.contains("cake12")
  expect player.press("--").contains("soft")
  _ = player.run_until(state => state.now == evening.minutes(120))
  expect player.app.party.buffet.slices < 12
}

test "at midnight the chart shows every handshake, and whether the two found each other" {
  var player = Player.new(seed: u32(each(1..=6)))
  screen = player.run_until(state => state.is_over())
  state = player.app.party
  for a in guests.ids {
    for b in guests.ids {
      shook = state.known.handshakes.any(shake => shake.is_between(a, b))
      expect (screen.rows[2 + a][5 + 2 * b].char is '■' | '♥') == shook
      expect (screen.rows[2 + a][5 + 2 * b].char == '=') == ((a - b).abs() == 1)
    }
  }

  (her, other) = (state.name(guests.shyest), state.name(state.invited.kindred))
  has_found = state.known.know(guests.shyest, state.invited.kindred)
  expect screen.contains("{her} found {other}!") == has_found
  expect screen.contains("{her} never found {other}.") == not has_found
  expect screen.contains("{state.known.handshakes.size} pairs shook hands")
}

test "the arrows tell each square's story, and n starts another party" {
  var player = Player.new()
  _ = player.run_until(state => state.is_over())
  (her, friend) = (copy player.app.party.name(0), copy player.app.party.name(1))
  expect player.press("k" + "h".repeat(20)).contains("{her} loves")
  expect player.press("j").contains("{friend} and {her} came as friends.")
  expect player.press("n").contains("8:00") and player.app.seed == 2
}

test "on the chart, a starts the same party again, and the key line says so" {
  seed: u32 = each(1, u32.max_value())
  var player = Player.new(seed: seed)
  expect player.press("-ca").contains("cake12")
  expect player.run_until(state => state.is_over()).bottom_line()
    == "←↓↑→ look around  a same party again (--seed {seed})  n next party  q quit"
  first = copy player.app.party
  expect player.press("a").contains("open the doors") and player.app.seed == seed

  // The same moves then give the same evening.
  expect player.press(" -c").contains("8:00")
  _ = player.run_until(state => state.is_over())
  expect player.app.party.invited == first.invited and player.app.party.news == first.news
}

test "the chart is centered in a big terminal" {
  var player = Player.new((92, 24))
  snug = player.run_until(state => state.is_over())
  (size, left, top) =
    each(((93, 25), 0, 0), ((92, 40), 0, 8), ((134, 39), 21, 7), ((200, 60), 54, 18))
  player.session.resize(size)
  moved = snug.lines().map(line => " ".repeat(left) + line).join("\n")
  expect player.screen().lines().join("\n").trim_end() == "\n".repeat(top) + moved
}

test "the side shows the chain between the two hobbyists" {
  var player = Player.new()
  screen = player.run_until(state => {
    chart.chain(state.known, guests.shyest, state.invited.kindred).size <= 6
  })

  state = player.app.party
  links = chart.chain(state.known, guests.shyest, state.invited.kindred)
  expect screen.contains(links.map(id => copy state.name(id)[..1]).join("-"))
}

test "Tab and Shift-Tab choose the guest to watch" {
  var player = Player.new()
  names = player.app.party.invited.guests.map(guest => guest.name)
  expect player.screen().contains("{names[0]} shyest, knows 1")
  expect player.press("\t").contains("knows 2") and player.app.watched == 1
  expect player.press("\x1b[Z\x1b[Z").contains("knows 1") and player.app.watched == 19
}

test "the party waits while the help is open" {
  var player = Player.new()
  expect player.press("?").contains("open the doors")
  expect player.wait(3s).contains("8:00")
  expect not player.press(each(" ", "\r", "?")).contains("You're the host")
  expect player.wait(3s).contains("8:02")
}

test "the help fits the smallest screen, and says how to shut a window and mark a layout" {
  var player = Player.new(seed: u32(each(0..20)))
  screen = player.press("?")
  for words in [
    "You're the host",
    "20 guests are coming",
    "To shut a window",
    "in front of the window.",
    "m b          Mark the layout of the pieces, bring it back.",
    "open the doors",
  ] {
    expect screen.contains(words)
  }

  // The box is closed below the key line.
  expect screen.contains("╰" + "─".repeat(66) + "╯") and not screen.contains("…")
}

test "the keys fit in two rows under the hall" {
  var player = Player.new()
  expect screens.trimmed(player.screen().rows[22..]) == [
    "1 sofa  2 buffet  3 band  4 screen  ←↓↑→ move  r turn  m mark  b bring back",
    "-/+ volume  c cake (3 left)  tab watch  space pause  f fast  ? help  q quit",
  ]
}

test "q quits from every screen" {
  var player = Player.new(each((80, 24), (20, 5)))
  if each(false, true) { _ = player.run_until(state => state.is_over()) }
  _ = player.press(each("q", "?q"))
  expect player.session.has_quit()
}

test "no keys or window size upset the screen" (choices: List<u8>, columns: u8, rows: u8) {
  var player = Player.new((columns, rows % 64))
  for choice in choices.first_items(12) {
    events = player.session.active_events()
    player.session.send_event(events[choice % events.size])
    player.session.advance(250ms)
    expect player.draw().text().lines().size <= rows % 64
  }
}

test "during a pause, no key moves or changes a guest, or moves the clock" {
  var player = Player.new()
  _ = player.press(" ")
  _ = player.run_until(state => state.now == evening.minutes(45))
  before = copy player.app.party

  // Try each piece with every key that the screen listens for, and undo any that leave the pause.
  for digit in ["1", "2", "3", "4"] {
    for event in player.session.active_events() {
      _ = player.press(digit)
      player.session.send_event(event)
      _ = player.screen()
      player.app.is_paused = true
      player.app.is_reading_help = false
      if player.session.has_quit() { player.session = ui.Session.new((80, 24)) }
      after = player.app.party
      expect after.now == before.now and after.invited == before.invited
      expect after.floor.places == before.floor.places and after.minds == before.minds
      expect after.known == before.known and after.conversations == before.conversations
    }
  }

  // The keys did reach the party.
  expect player.app.party.buffet.slices == 12
}

test "the chart's cursor starts on the two hobbyists' square" {
  var player = Player.new()
  row = player.run_until(state => state.is_over()).rows[2]
  at = 5 + 2 * player.app.party.invited.kindred
  expect row[at - 1].char == '[' and row[at + 1].char == ']'
}

test "an upright piece's name runs down it" {
  var player = Player.new((140, 40))
  expect screens.text(player.press("r").rows[13..17].map(row => row[82])) == "SOFA"
}

// Returns the names of the guests whom the panel calls this, in alphabetical order.
fn Player.guests_called(edit self, temperament: Str) -> List<Text> {
  var names = List<Text>()
  for id in guests.ids {
    name = copy @app.party.name(id)
    if @watch(id).contains("{name} {temperament}, knows") { names.push(name) }
  }

  names.sorted()
}

fn dancers(state: party.Party) -> List<guests.GuestId> {
  guests.ids.filter(id => state.minds[id].activity == :dancing)
}

// Plays on until midnight, and returns the names of all who danced.
fn Player.dancers_until_midnight(edit self) -> Set<Text> {
  var names = Set<Text>()
  _ = @run_until(state => {
    for id in dancers(state) { names.add(state.name(id)) }
    state.is_over()
  })

  names
}

test "the polite, the shy and the shyest don't dance to a lively band" {
  var player = Player.new(seed: 3)
  expect player.guests_called("shyest") == ["Kim"]
  expect player.guests_called("shy").has("Eve")
  expect Set.of(player.guests_called("polite")).has_all(Set.of<Text>(["Ada", "Oda", "Ray"]))
  bold = Set.of(player.guests_called("bold"))
  danced = player.dancers_until_midnight()
  expect not danced.is_empty() and danced.difference(bold).keys() == []
}

test "only the bold dance to a deafening band" {
  var player = Player.new(seed: 12)
  expect player.press("+").contains("deafening")
  expect player.guests_called("shyest") == ["Eve"]
  bold = Set.of(player.guests_called("bold"))
  expect bold.size == 11
  danced = player.dancers_until_midnight()
  expect not danced.is_empty() and danced.difference(bold).keys() == []
}

test "the dancing stops within a minute of the band going soft, and doesn't start again" {
  var player = Player.new(seed: 15)
  _ = player.run_until(state => not dancers(state).is_empty())
  id = dancers(player.app.party)[0]
  doing = each("Going to dance", "Dancing")
  if doing == "Dancing" { _ = player.run_until(state => state.is_dancing(id)) }
  screen = player.watch(id)
  expect screen.contains("bold, knows") and screen.contains(doing)
  expect player.press("-").contains("soft")
  a_minute_later = player.app.party.now + evening.minutes(1)
  later = player.run_until(state => state.now == a_minute_later)
  expect not later.contains("Dancing") and not later.contains("Going to dance")
  expect player.dancers_until_midnight().is_empty()
}

test "the sofa's name is whole or not there, wherever guests sit on it" {
  var player = Player.new(each(screens.sizes))
  empty = player.press(each("1", "2", "r"))
  seats = grid.cells.filter(cell => player.app.party.floor.piece_at(cell) == :sofa)
  name = seats.map(seat => empty.text_at(seat)).join("").replace(" ", "")
  expect name.lower_ascii() == "sofa"

  taken = each([0], [1], [2], [0, 1], [0, 2], [1, 2]).map(at => seats[at])
  party.stand_guests(edit player.app.party, taken)
  screen = player.screen()
  left = seats.filter(seat => not taken.has(seat)).map(seat => screen.text_at(seat))
  is_covered = taken.any(seat => not empty.text_at(seat).is_blank())
  expect left.join("").replace(" ", "") == if is_covered { "" } else { name }
}

// With this seed, the first racket starts at 8:47, at the bottom right window.
const racket_seed = 195

test "the news warns of a racket ten minutes ahead, and tells of its start and end, shut out or not" {
  var player = Player.new(each(screens.sizes), seed: racket_seed)
  _ = player.press(each("", "4hh"))
  cause = player.app.party.schedule.rackets[0].cause.words
  before = player.run_until(state => state.now == evening.minutes(37) - 1)
  expect not before.contains("window") and not before.contains(cause)
  expect player.run_to("8:37")
    .contains("8:37 Warning: {cause} at the bottom right window, from 8:47.")
  expect player.run_to("8:47").contains("8:47 The {cause} start outside the bottom right window.")
  expect player.run_to("9:27").contains("9:27 The {cause} stop outside the bottom right window.")
}

// Checks that this window is filled with a mark, or is plain if there's none, and that the rest
// are.
fn expect_window(screen: Screen, marked: Window, mark: Char?) {
  for window in Window.all {
    plain = if window is :left | :right { '║' } else { '═' }
    expected = if window == marked { mark else plain } else { plain }
    expect screen.window(window).all(glyph => glyph.char == expected)
  }

  expect screen.rows.sum(row => row.count(glyph => glyph.char is '►' | '◄' | '▼' | '▲'))
    == if mark is none { 0 } else { 2 }
}

test "a window looks like the others, but from its racket's warning to its end" {
  window = each(Window.all)
  var player = Player.before_racket(window, each(screens.sizes))
  starts = player.app.party.schedule.rackets[0].starts
  for (ticks, open, shut) in [
    (-61, none, none),
    (-60, some('?'), some('+')),
    (-1, '?', '+'),
    (0, '!', 'x'),
    (239, '!', 'x'),
    (240, none, none),
  ] {
    _ = player.run_until(state => state.now == starts + ticks)
    expect_window(player.set_shut(window, false), window, open)
    expect_window(player.set_shut(window, true), window, shut)
  }
}

// Returns the two lines that the side column has about a racket, if it has any.
fn notice(screen: Screen) -> Text? {
  side = screens.trimmed(screen.side())
  at = try side.find_where(line => line.contains("window"))
  "{side[at]} / {side[at + 1]}"
}

test "the side column follows a racket from its warning to its end, even during a pause" {
  var player = Player.new(each(screens.sizes), seed: racket_seed)
  expect player.press(" 4").contains("paused")
  expect notice(player.run_to("8:36")) is none
  expect notice(player.run_to("8:37")) == "? bottom right window / Coming at 8:47, open"
  expect player.app.party.soundscape().racket is none
  expect notice(player.set_shut(:bottom_right, true))
    == "+ bottom right window / Coming at 8:47, shut"
  expect notice(player.run_to("8:47")) == "x bottom right window / Shut out until 9:27"
  expect notice(player.set_shut(:bottom_right, false)) == "! bottom right window / Heard until 9:27"
  expect notice(player.run_to("9:26")) == "! bottom right window / Heard until 9:27"
  expect notice(player.run_to("9:27")) is none
  expect player.app.party.soundscape().racket is none
}

test "the side column has room for each window's name, and for a late time" {
  var player = Player.before_racket(each(Window.all))
  for racket in copy player.app.party.schedule.rackets {
    for (ticks, is_shut, words) in [
      (-1, false, "Coming at {evening.clock_face(racket.starts)}, open"),
      (0, true, "Shut out until {evening.clock_face(racket.starts + 240)}"),
    ] {
      _ = player.run_until(state => state.now == racket.starts + ticks)
      shown = notice(player.set_shut(racket.window, is_shut)) else panic("it's shown")
      expect shown[2..] == "{racket.window.name.replace("_", " ")} window / {words}"
    }
  }
}

test "a racket leaves the list of conversations all of its rows" {
  var player = Player.new(seed: racket_seed)
  for time in ["8:36", "8:37"] {
    side = screens.trimmed(player.run_to(time).side())
    expect side.find_where(line => guests.Topic.all.any(topic => line.starts_with(topic.name))) == 8
  }
}

test "the screen shuts a racket out at once during a pause, and midnight counts the minutes" {
  by_the_window = grid.Cell { x: 17, y: 14 }
  var player = Player.new(each(screens.sizes), seed: racket_seed)
  _ = player.press(" ")
  expect not player.run_to("8:46").text_at(by_the_window).contains("#")
  _ = player.run_to("8:57")
  heard = player.press("4h")
  expect heard.contains("Heard until 9:27") and heard.text_at(by_the_window).contains("##")
  shut = player.press("h")
  expect player.app.party.floor.area(:screen).left == 18
  expect shut.contains("Shut out until 9:27") and not shut.text_at(by_the_window).contains("#")
  expect player.run_to("12:00").contains("You shut out the rackets for 30 of their 120 minutes")

  // The same party has the same rackets, and its count starts again.
  first = player.app.party.schedule
  _ = player.press("a ")
  expect player.run_to("12:00").contains("You shut out the rackets for 0 of their 120 minutes")
  expect player.app.party.schedule == first
}

test "midnight rounds down the total, and not each racket's share" {
  var player = Player.before_racket(:left)
  (ticks, minutes) = each((1, 0), (3, 1), (5, 2), (239, 119), (240, 120))
  for racket in copy player.app.party.schedule.rackets {
    _ = player.set_shut(racket.window, true)
    _ = player.run_until(state => state.now == racket.starts + ticks)
    _ = player.set_shut(racket.window, false)
    _ = player.run_until(state => state.now == racket.ends())
  }

  expect player.run_to("12:00")
    .contains("You shut out the rackets for {minutes} of their 120 minutes.")
}

// With seed 4, Mae is the first to arrive, and heads for the band. This watches her come in.
fn player_watching_mae(size: (Int, Int)) -> Player {
  var player = Player.new(size, seed: 4)
  player.app.party.tick()
  mae = guests.ids.first_where(id => player.app.party.name(id) == "Mae") else panic("she's invited")
  _ = player.watch(mae)
  player
}

// Checks that the panel and the hall both show the watched guest dancing, or both on her way.
fn Player.expect_dancing(edit self, is_dancing: Bool) {
  screen = @screen()
  drawn = screen.text_at(@app.party.place(@app.watched))
  expect screen.contains("Dancing") == is_dancing
  expect screen.contains("Going to dance") == not is_dancing
  expect drawn.contains("♪") == is_dancing
  if not is_dancing {
    scale = screen.scale()
    walker = if scale.rows == 2 { "oMae" } else if scale.columns == 3 { "Mae" } else { "M" }
    expect drawn.replace(" ", "") == walker
  }
}

test "a guest is going to dance, with no ♪, until she reaches the dance floor" {
  var player = player_watching_mae(each(screens.sizes))
  mae = player.app.watched
  expect player.screen().contains("8:00") and player.app.party.place(mae) == grid.door
  while not model.is_dance_floor(player.app.party, player.app.party.place(mae)) {
    player.expect_dancing(false)
    player.app.party.tick()
  }

  player.expect_dancing(true)
}

test "a guest in the doorway is only going to dance, even if the band is beside her" {
  var player = player_watching_mae((80, 24))
  _ = player.press("3" + "h".repeat(10) + "j".repeat(9) + "h".repeat(9))
  expect player.app.party.floor.is_near(:band, player.app.party.place(player.app.watched))
  player.expect_dancing(false)
}

test "a dancer is at once going to dance if the band is carried off during a pause" {
  var player = player_watching_mae(each(screens.sizes))
  mae = player.app.watched
  _ = player.run_until(state => state.is_dancing(mae))
  expect player.press(" ").contains("paused")
  player.expect_dancing(true)
  before = copy player.app.party
  _ = player.press("3" + "h".repeat(20))
  player.expect_dancing(false)
  expect player.app.party.place(mae) == before.place(mae) and player.app.party.now == before.now
}

// Returns a shy guest who has just left a group that she couldn't hear, and isn't off to another.
fn shy_guest_at_a_loss(state: party.Party) -> guests.GuestId? {
  :left(id, :cannot_hear) = (try state.news.last()).event else return none
  if state.guest(id).shyness >= 6 and state.minds[id].activity.spot() is none { id } else { none }
}

test "the panel shows a shy guest wandering in a din, and settling once the band is soft" {
  var player = Player.new(seed: 12)
  _ = player.press("+")
  _ = player.run_until(state => shy_guest_at_a_loss(state) is not none)
  id = shy_guest_at_a_loss(player.app.party) else panic("she was just found")
  expect player.watch(id).contains("Wandering about")
  expect player.press("--").contains("soft")
  turned_down = player.app.party.now
  screen = player.run_until(state => state.minds[id].activity is not :strolling(_))
  expect screen.contains("Going over to talk") or screen.contains("Finding a place")
  expect player.app.party.now - turned_down <= evening.minutes(10)
}

fn across(x: grid.Column, y: grid.Row) -> Placement { Placement { middle: grid.Cell { x, y } } }

fn upright(x: grid.Column, y: grid.Row) -> Placement {
  Placement { ..across(x, y), is_upright: true }
}

// Returns where the sofa, the buffet, the band and the screen are.
fn Player.pieces(self) -> List<Placement> {
  Piece.all.map(piece => @app.party.floor.placement(piece))
}

const marked_line = "Layout marked. b brings it back."
const no_mark_line = "Press m to mark a layout first."

// The keys that put the sofa in a nook behind the screen, and where that leaves the pieces.
const nook_keys = "1hhhhhhhhhhhhhhhk4hhhhhhhhhhhhhkkkkkrkkkk"
const nook = [across(5, 5), across(6, 2), across(21, 2), upright(9, 4)]

test "m marks the layout, and b brings back each piece that has moved, turned as it was" {
  var player = Player.paused()
  _ = player.press(nook_keys)
  expect player.press("m").bottom_line() == marked_line and player.pieces() == nook
  _ = player.press("jjjjrllllllllljjjjj3lllk")
  expect player.pieces() == [across(5, 5), across(6, 2), across(24, 1), across(18, 13)]
  back = player.press("b")
  expect player.pieces() == nook and back.bottom_line().contains("q quit")
  expect player.press("b") == back and player.pieces() == nook

  // The arrows still move the band.
  _ = player.press("h")
  expect player.pieces() == [across(5, 5), across(6, 2), across(20, 2), upright(9, 4)]
}

test "one b brings back two pieces that have changed places" {
  var player = Player.paused()
  _ = player.press("m2jj3" + "h".repeat(15) + "2" + "l".repeat(15) + "kk")
  expect player.pieces()[1..3] == [across(21, 2), across(6, 2)]
  _ = player.press("b")
  expect player.pieces()[1..3] == [across(6, 2), across(21, 2)]
}

test "with no mark, b moves nothing, and says so for two seconds" {
  var player = Player.paused()
  keys = player.screen().bottom_line()
  expect player.press("4hb").bottom_line() == no_mark_line and player.pieces()[3] == across(21, 13)
  expect player.wait(1750ms).bottom_line() == no_mark_line
  expect player.wait(500ms).bottom_line() == keys
}

test "each m is announced for two seconds, even if a piece is carried or the last m is still showing" {
  var player = Player.new()
  keys = player.screen().bottom_line()
  _ = player.press(each("", "m", "b", "4r"))
  _ = player.wait(1500ms)
  _ = player.press(each("m", "mh"))
  expect player.wait(1750ms).bottom_line() == marked_line
  expect player.wait(500ms).bottom_line() == keys
}

test "a later m replaces the mark, and b can be used again" {
  var player = Player.paused()
  for (keys, screen) in [
    ("m4hmhh", across(19, 13)),
    ("b", across(21, 13)),
    ("k", across(21, 12)),
    ("b", across(21, 13)),
  ] {
    _ = player.press(keys)
    expect player.pieces()[3] == screen
  }
}

test "b leaves the volume, the cake and the news alone" {
  var player = Player.paused()
  screen = player.press("m-c2hb")
  expect player.pieces()[1] == across(6, 2)
  expect screen.contains("CAKE12") and screen.contains("soft") and screen.contains("cake (2 left)")
  expect player.app.party.news.map(news => news.event) == [:cake_served]
}

test "b shuts a racket out at once during a pause" {
  var player = Player.paused(seed: 4)
  _ = player.press("4hhm ")
  _ = player.run_to("8:45")
  shut = player.press(" ")
  expect shut.contains("Shut out until 9:21")
  heard = player.press("l")
  expect heard.contains("Heard until 9:21")
  back = player.press("b")
  expect player.pieces()[3] == across(20, 13) and back.contains("Shut out until 9:21")

  // The racket's glow has gone.
  by_the_window = grid.Cell { x: 17, y: 14 }
  expect heard.text_at(by_the_window) == "##"
  expect back.text_at(by_the_window) != "##" and back.lines()[..23] == shut.lines()[..23]
}

test "a dancer is at once dancing again when b brings the band back" {
  var player = player_watching_mae((80, 24))
  mae = player.app.watched
  _ = player.run_until(state => state.is_dancing(mae))
  _ = player.press(" m3" + "h".repeat(20))
  player.expect_dancing(false)
  _ = player.press("b")
  player.expect_dancing(true)
}

test "b names the pieces that guests keep from going back" {
  var player = Player.paused()
  marks = player.pieces()
  _ = player.press("m1jjj2jjj3jjj4kk")
  moved = player.pieces()
  (blocked, names) =
    each<(List<Int>, Text)>(([3], "screen"), ([0, 1, 2, 3], "sofa, buffet, band, screen"))
  party.stand_guests(edit player.app.party, blocked.map(at => marks[at].middle))
  places = player.app.party.floor.places
  expect player.press("b").bottom_line()
    == "Someone is in the way. Not back yet: {names}. Try b again."
  left = List.filled_by(4, at => if blocked.has(at) { moved[at] } else { marks[at] })
  expect player.pieces() == left and player.app.party.floor.places == places
  expect player.wait(2250ms).bottom_line().contains("q quit")
}

test "the sofa isn't put back on a guest, and waits for another b once she has gone" {
  var player = Player.new()
  seats = grid.cells.filter(cell => player.app.party.floor.piece_at(cell) == :sofa)
  _ = player.press("m1jjj")
  _ = player.run_until(state => seats.any(seat => state.floor.places.has(seat)))
  expect player.press("b").bottom_line().contains("Not back yet: sofa.")
  _ = player.run_until(state => not seats.any(seat => state.floor.places.has(seat)))
  expect player.pieces()[0] == across(20, 9)
  expect player.press("b").bottom_line().contains("q quit") and player.pieces()[0] == across(20, 6)
}

test "b works while the clock runs, but neither key does while the window is too small" {
  var player = Player.new()
  _ = player.press("m4h")
  player.session.resize((79, 24))
  _ = player.screen()
  _ = player.press(each("m", "b"))
  player.session.resize((80, 24))
  expect player.wait(1s).contains("8:00") and player.pieces()[3] == across(21, 13)
  expect not player.press("b").contains("paused") and player.pieces()[3] == across(22, 13)
}

test "pressing m makes no difference to an evening" {
  var plain = Player.new(), marking = Player.new()
  for keys in ["4hh", "-", "c", "1jr", "3h", "c", "2l", "+"] {
    _ = plain.press(keys)
    _ = marking.press("m{keys}m")
    later = plain.app.party.now + evening.minutes(30)
    expect plain.run_until(state => state.now == later).lines()[..23]
      == marking.run_until(state => state.now == later).lines()[..23]
  }

  expect marking.app.party.is_over() and marking.app.party.news == plain.app.party.news
}

test "the mark is kept for another party, and neither key works on the chart or over the help" {
  var player = Player.paused()
  usual = player.pieces()
  expect usual[0] == across(20, 6) and usual[3] == across(22, 13)

  // The sofa is moved off its mark, so that either key would show if it worked.
  _ = player.press("{nook_keys}m1l")
  at_midnight = player.pieces()
  midnight = player.run_to("12:00")
  expect player.press("m") == midnight and player.press("b") == midnight
  expect player.pieces() == at_midnight

  help = player.press(each("a", "n"))
  expect help.contains("open the doors") and player.press("b") == help and player.press("m") == help
  expect player.press("  ").contains("paused") and player.pieces() == usual
  _ = player.press("b")
  expect player.pieces() == nook
}

test "a refusal that's repeated stays for two seconds from the last press" {
  (key, reason) =
    each(("c", "There's still cake on the buffet."), ("+", "The band can't play any louder."))
  var player = Player.paused()
  expect player.press(key + key).bottom_line() == reason
  player.session.advance(1700ms)
  expect player.screen().bottom_line() == reason and player.press(key).bottom_line() == reason
  expect player.wait(1750ms).bottom_line() == reason
  expect player.wait(250ms).bottom_line().contains("q quit")
}

// Keys that soon run into each of the refusals, and some that make no move.
const busy_keys: List<(Text, party.Move?)> = [
  ("c", :cake),
  ("+", :louder),
  ("-", :softer),
  ("r", :turn(:screen)),
  ("j", :shift(:screen, :down)),
  ("h", :shift(:screen, :left)),
  ("4", none),
  ("\t", none),
]

test "a refused key shows its reason for two seconds from that press, or until the next move" (
  seed: u32,
) {
  var player = Player.paused(), rng = random.new(seed)
  _ = player.press("4")
  var reason: Text? = none, time_left = 0ms
  for _ in 0..8 {
    (key, move) = busy_keys[rng.below(busy_keys.size)]
    for _ in 0..rng.between(1, 4) {
      if move is some(made) {
        var trial = copy player.app.party
        (reason, time_left) = (none, 2s)
        trial.host(made) catch refusal { reason = refusal.message }
      }

      _ = player.press(key)
      pause = 100ms * rng.below(25)
      player.session.advance(pause)
      time_left -= pause
      line = player.screen().bottom_line()
      expect if time_left > 0ms and reason is some(words) {
        line == words
      } else {
        line.contains("q quit")
      }
    }
  }
}
