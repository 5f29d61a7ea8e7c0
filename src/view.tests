import random
import ./chart
import ./grid
import ./guests
import ./helpers/model
import ./helpers/players { Player }
import ./helpers/screens { Screen }
import ./party

test "the clock runs, except while it's paused" {
  var player = Player.new()
  expect player.screen().contains("8:00")
  expect player.wait(3s).contains("8:02")
  expect player.press(" ").contains("paused")
  expect player.wait(3s).contains("8:02")
  _ = player.press(" ")
  expect player.wait(3s).contains("8:04")
}

test "f speeds the clock up" {
  var player = Player.new()
  expect player.press("f").contains("fast")
  expect player.session.next_timeout() is some(wait) and wait <= 250ms
  expect player.app.tick_period() == 60ms
}

test "the party waits while the window is too small" {
  var player = Player.new(each((79, 24), (80, 23)))
  expect player.wait(3s).contains("at least 80 by 24")
  player.session.resize((80, 24))
  expect player.screen().contains("8:00")
}

test "the hall grows with the window" {
  var player = Player.new((140, 40))
  expect player.screen()
    .contains("╭" + [32, 36, 32].map(size => "─".repeat(size)).join("════") + "╮")
}

test "a digit picks a piece up, and the arrows or hjkl move it" {
  var player = Player.new()
  expect player.screen().contains("SOFA")
  screen = player.press(each("2\x1b[B\x1b[C\x1b[C", "2jll"))
  expect screen.contains("BUFFET") and not screen.contains("SOFA")
  expect player.app.party.floor.placement(:buffet).middle == grid.Cell { x: 8, y: 3 }
}

test "a move that's refused says why for a moment" {
  var player = Player.new()
  expect player.press("4r").contains("no room")
  expect not player.wait(3s).contains("no room")
}

test "guests are drawn by their initials, or their names if there's room" {
  var player = Player.new()
  _ = player.wait(1s)
  first = player.app.party.invited.guests.min_by(guest => guest.arrives) else panic("no guests")
  name = copy first.name
  expect player.screen().lines()[2..17].any(line => line.contains(name[..1] + " "))
  player.session.resize((140, 40))
  expect player.screen().contains(name)
}

test "- and + work the band's volume, and the floor shows the noise" {
  var player = Player.new()
  expect player.screen().contains("lively") and player.screen().contains("##")
  screen = player.press("--")
  expect screen.contains("silent") and not screen.contains("##")
  expect player.press("-").contains("already stopped")
  expect player.press("+=+").contains("deafening")
  expect player.press("+").contains("any louder")
}

test "each conversation is listed with its topic and its members" {
  var player = Player.new()
  screen = player.run_until(state => state.now == evening.minutes(40))
  state = player.app.party
  spots = state.conversations.keys().filter(spot => state.members(spot).size >= 2)
  expect spots.size >= 2
  for spot in spots {
    initials = state.members(spot).map(id => copy state.name(id)[..1]).join("")
    topic = state.conversation(spot).topic.name
    expect screen.lines().any(line => line.contains(topic) and line.trim_end().ends_with(initials))
  }
}

test "two who shake hands are marked in a wide, low window too" {
  var player = Player.new((120, 30))
  screen = player.run_until(state => not state.known.handshakes.is_empty())
  state = player.app.party
  shake = state.known.handshakes[0]
  for id in [shake.first, shake.second] { expect screen.contains("{state.name(id)[..2]}*") }
}

test "an introduction makes the news, and the two are marked in the hall" {
  var player = Player.new()
  screen = player.run_until(state => not state.known.handshakes.is_empty())
  state = player.app.party
  shake = state.known.handshakes[0]
  (first, second) = (state.name(shake.first), state.name(shake.second))
  expect screen.contains("{state.name(shake.introducer)} introduces {first} to {second}.")
  expect screen.contains("{first[..1]}*") and screen.contains("{second[..1]}*")
}

test "at every size, the hall shows each guest, and whether she's shaking hands, dancing or eating" {
  size = (each(80, 106, 107, 133, 134, 200), each(24, 38, 39, 60))
  var player = Player.new(size), seen = Set<Text>()
  _ = player.press("c")
  for minute in 20..60 {
    screen = player.run_until(state => state.now == evening.minutes(minute))
    state = player.app.party
    for id in guests.ids.filter(id => state.floor.place_of(id) is not none) {
      drawn = screen.text_at(state.place(id))
      is_shaking = model.is_shaking_hands(state, id)
      is_dancing = not is_shaking
        and state.minds[id].activity == :dancing
        and model.is_dance_floor(state, state.place(id))
      is_eating = not is_shaking and not is_dancing and state.is_eating(id)
      expect drawn.contains(state.name(id)[..1])
      for (mark, is_due) in [
        (if screen.scale().rows == 1 { "*" } else { "\\o/" }, is_shaking),
        ("♪", is_dancing),
        ("▴", is_eating),
      ] {
        expect drawn.contains(mark) == is_due
        if is_due { seen.add(mark) }
      }
    }
  }

  expect seen.size == 3
}

test "c brings out a cake" {
  var player = Player.new()
  expect player.screen().contains("cake (3 left)")
  screen = player.press("c")
  expect screen.contains("cake12") and screen.contains("cake (2 left)")
}

test "nobody goes for cake beside a deafening band, until it's turned down" {
  var player = Player.new(seed: 1)
  expect player.press("3" + "h".repeat(10) + "+").contains("deafening")
  _ = player.run_until(state => state.now == evening.minutes(60))
  _ = player.press("c")
  screen = player.run_until(state => {
    expect state.minds.all(mind => mind.activity != :fetching_cake)
    state.now == evening.minutes(90)
  })

  expect screen.contains("9:30") and screen.contains("cake12")
  expect player.press("--").contains("soft")
  _ = player.run_until(state => state.now == evening.minutes(120))
  expect player.app.party.buffet.slices < 12
}

test "at midnight the chart shows every handshake, and whether the two found each other" {
  var player = Player.new(seed: u32(each(1..=6)))
  screen = player.run_until(state => state.is_over())
  state = player.app.party
  for a in guests.ids {
    for b in guests.ids {
      shook = state.known.handshakes.any(shake => shake.is_between(a, b))
      expect (screen.rows[2 + a][5 + 2 * b].char is '■' | '♥') == shook
      expect (screen.rows[2 + a][5 + 2 * b].char == '=') == ((a - b).abs() == 1)
    }
  }

  (her, other) = (state.name(guests.shyest), state.name(state.invited.kindred))
  has_found = state.known.know(guests.shyest, state.invited.kindred)
  expect screen.contains("{her} found {other}!") == has_found
  expect screen.contains("{her} never found {other}.") == not has_found
  expect screen.contains("{state.known.handshakes.size} pairs shook hands")
}

test "the arrows tell each square's story, and n starts another party" {
  var player = Player.new()
  _ = player.run_until(state => state.is_over())
  (her, friend) = (copy player.app.party.name(0), copy player.app.party.name(1))
  expect player.press("k" + "h".repeat(20)).contains("{her} loves")
  expect player.press("j").contains("{friend} and {her} came as friends.")
  expect player.press("n").contains("8:00") and player.app.seed == 2
}

test "on the chart, a starts the same party again, and the key line says so" {
  seed: u32 = each(1, u32.max_value())
  var player = Player.new(seed: seed)
  expect player.press("-ca").contains("cake12")
  expect player.run_until(state => state.is_over()).bottom_line()
    == "←↓↑→ look around  a same party again (--seed {seed})  n next party  q quit"
  first = copy player.app.party
  expect player.press("a").contains("open the doors") and player.app.seed == seed

  // The same moves then give the same evening.
  expect player.press(" -c").contains("8:00")
  _ = player.run_until(state => state.is_over())
  expect player.app.party.invited == first.invited and player.app.party.news == first.news
}

test "the chart is centered in a big terminal" {
  var player = Player.new((92, 24))
  snug = player.run_until(state => state.is_over())
  (size, left, top) =
    each(((93, 25), 0, 0), ((92, 40), 0, 8), ((134, 39), 21, 7), ((200, 60), 54, 18))
  player.session.resize(size)
  moved = snug.lines().map(line => " ".repeat(left) + line).join("\n")
  expect player.screen().lines().join("\n").trim_end() == "\n".repeat(top) + moved
}

test "the side shows the chain between the two hobbyists" {
  var player = Player.new()
  screen = player.run_until(state => {
    chart.chain(state.known, guests.shyest, state.invited.kindred).size <= 6
  })

  state = player.app.party
  links = chart.chain(state.known, guests.shyest, state.invited.kindred)
  expect screen.contains(links.map(id => copy state.name(id)[..1]).join("-"))
}

test "Tab and Shift-Tab choose the guest to watch" {
  var player = Player.new()
  names = player.app.party.invited.guests.map(guest => guest.name)
  expect player.screen().contains("{names[0]} shyest, knows 1")
  expect player.press("\t").contains("knows 2") and player.app.watched == 1
  expect player.press("\x1b[Z\x1b[Z").contains("knows 1") and player.app.watched == 19
}

test "the party waits while the help is open" {
  var player = Player.new()
  expect player.press("?").contains("open the doors")
  expect player.wait(3s).contains("8:00")
  expect not player.press(each(" ", "\r", "?")).contains("You're the host")
  expect player.wait(3s).contains("8:02")
}

test "the help fits the smallest screen, and says how to shut a window and mark a layout" {
  var player = Player.new(seed: u32(each(0..20)))
  screen = player.press("?")
  for words in [
    "You're the host",
    "20 guests are coming",
    "To shut a window",
    "in front of the window.",
    "m b          Mark the layout of the pieces, bring it back.",
    "open the doors",
  ] {
    expect screen.contains(words)
  }

  // The box is closed below the key line.
  expect screen.contains("╰" + "─".repeat(66) + "╯") and not screen.contains("…")
}

test "the keys fit in two rows under the hall" {
  var player = Player.new()
  expect screens.trimmed(player.screen().rows[22..]) == [
    "1 sofa  2 buffet  3 band  4 screen  ←↓↑→ move  r turn  m mark  b bring back",
    "-/+ volume  c cake (3 left)  tab watch  space pause  f fast  ? help  q quit",
  ]
}

test "q quits from every screen" {
  var player = Player.new(each((80, 24), (20, 5)))
  if each(false, true) { _ = player.run_until(state => state.is_over()) }
  _ = player.press(each("q", "?q"))
  expect player.session.has_quit()
}

test "no keys or window size upset the screen" (choices: List<u8>, columns: u8, rows: u8) {
  var player = Player.new((columns, rows % 64))
  for choice in choices.first_items(12) {
    events = player.session.active_events()
    player.session.send_event(events[choice % events.size])
    player.session.advance(250ms)
    expect player.draw().text().lines().size <= rows % 64
  }
}

test "during a pause, no key moves or changes a guest, or moves the clock" {
  var player = Player.new()
  _ = player.press(" ")
  _ = player.run_until(state => state.now == evening.minutes(45))
  before = copy player.app.party

  // Try each piece with every key that the screen listens for, and undo any that leave the pause.
  for digit in ["1", "2", "3", "4"] {
    for event in player.session.active_events() {
      _ = player.press(digit)
      player.session.send_event(event)
      _ = player.screen()
      player.app.is_paused = true
      player.app.is_reading_help = false
      if player.session.has_quit() { player.session = ui.Session.new((80, 24)) }
      after = player.app.party
      expect after.now == before.now and after.invited == before.invited
      expect after.floor.places == before.floor.places and after.minds == before.minds
      expect after.known == before.known and after.conversations == before.conversations
    }
  }

  // The keys did reach the party.
  expect player.app.party.buffet.slices == 12
}

test "the chart's cursor starts on the two hobbyists' square" {
  var player = Player.new()
  row = player.run_until(state => state.is_over()).rows[2]
  at = 5 + 2 * player.app.party.invited.kindred
  expect row[at - 1].char == '[' and row[at + 1].char == ']'
}

test "an upright piece's name runs down it" {
  var player = Player.new((140, 40))
  expect screens.text(player.press("r").rows[13..17].map(row => row[82])) == "SOFA"
}

test "the sofa's name is whole or not there, wherever guests sit on it" {
  var player = Player.new(each(screens.sizes))
  empty = player.press(each("1", "2", "r"))
  seats = grid.cells.filter(cell => player.app.party.floor.piece_at(cell) == :sofa)
  name = seats.map(seat => empty.text_at(seat)).join("").replace(" ", "")
  expect name.lower_ascii() == "sofa"

  taken = each([0], [1], [2], [0, 1], [0, 2], [1, 2]).map(at => seats[at])
  party.stand_guests(edit player.app.party, taken)
  screen = player.screen()
  left = seats.filter(seat => not taken.has(seat)).map(seat => screen.text_at(seat))
  is_covered = taken.any(seat => not empty.text_at(seat).is_blank())
  expect left.join("").replace(" ", "") == if is_covered { "" } else { name }
}

// Returns a shy guest who has just left a group that she couldn't hear, and isn't off to another.
fn shy_guest_at_a_loss(state: party.Party) -> guests.GuestId? {
  :left(id, :cannot_hear) = (try state.news.last()).event else return none
  if state.guest(id).shyness >= 6 and state.minds[id].activity.spot() is none { id } else { none }
}

test "the panel shows a shy guest wandering in a din, and settling once the band is soft" {
  var player = Player.new(seed: 12)
  _ = player.press("+")
  _ = player.run_until(state => shy_guest_at_a_loss(state) is not none)
  id = shy_guest_at_a_loss(player.app.party) else panic("she was just found")
  expect player.watch(id).contains("Wandering about")
  expect player.press("--").contains("soft")
  turned_down = player.app.party.now
  screen = player.run_until(state => state.minds[id].activity is not :strolling(_))
  expect screen.contains("Going over to talk") or screen.contains("Finding a place")
  expect player.app.party.now - turned_down <= evening.minutes(10)
}

test "a refusal that's repeated stays for two seconds from the last press" {
  (key, reason) =
    each(("c", "There's still cake on the buffet."), ("+", "The band can't play any louder."))
  var player = Player.paused()
  expect player.press(key + key).bottom_line() == reason
  player.session.advance(1700ms)
  expect player.screen().bottom_line() == reason and player.press(key).bottom_line() == reason
  expect player.wait(1750ms).bottom_line() == reason
  expect player.wait(250ms).bottom_line().contains("q quit")
}

// Keys that soon run into each of the refusals, and some that make no move.
const busy_keys: List<(Text, party.Move?)> = [
  ("c", :cake),
  ("+", :louder),
  ("-", :softer),
  ("r", :turn(:screen)),
  ("j", :shift(:screen, :down)),
  ("h", :shift(:screen, :left)),
  ("4", none),
  ("\t", none),
]

test "a refused key shows its reason for two seconds from that press, or until the next move" (
  seed: u32,
) {
  var player = Player.paused(), rng = random.new(seed)
  _ = player.press("4")
  var reason: Text? = none, time_left = 0ms
  for _ in 0..8 {
    (key, move) = busy_keys[rng.below(busy_keys.size)]
    for _ in 0..rng.between(1, 4) {
      if move is some(made) {
        var trial = copy player.app.party
        (reason, time_left) = (none, 2s)
        trial.host(made) catch refusal { reason = refusal.message }
      }

      _ = player.press(key)
      pause = 100ms * rng.below(25)
      player.session.advance(pause)
      time_left -= pause
      line = player.screen().bottom_line()
      expect if time_left > 0ms and reason is some(words) {
        line == words
      } else {
        line.contains("q quit")
      }
    }
  }
}
