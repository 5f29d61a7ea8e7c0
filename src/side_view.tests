// Reads the chain, the watched guest's panel and the conversations off the side column.
import ./helpers/players { Player }
import ./helpers/screens

test "the side shows the chain between the two hobbyists" {
  var player = Player.new()
  screen = player.run_until(state => {
    chart.chain(state.known, guests.shyest, state.invited.kindred).size <= 6
  })

  state = player.app.party
  links = chart.chain(state.known, guests.shyest, state.invited.kindred)
  expect screen.contains(links.map(id => copy state.name(id)[..1]).join("-"))
}

test "the longest chain that there can be fits, with its dashes" {
  var player = Player.paused(seed: 3)
  expect screens.trimmed(player.screen().side())[1] == "K-G-D-S-P-C-I-O-N-Q-T"
}

test "once the two hobbyists have met, the side says so in place of the chain" {
  var player = Player.paused(seed: 9)
  _ = player.press("-")
  side = screens.trimmed(player.run_to("11:41").side())
  expect side[..2] == ["Ada & Quy: moths", "♥ They've met!"]
}

test "the panel says what the watched guest loves, and what she's doing" {
  (keys, time, doing) = each(
    ("", "8:00", "Not here yet"),
    ("", "8:25", "Alone, and hoping for company"),
    ("", "8:26", "Straining to hear about traffic"),
    ("", "8:38", "Can't hear a word"),
    ("", "9:40", "Talking about weather"),
    ("-c", "8:29", "Going for cake"),
  )

  var player = Player.paused(seed: 3)
  _ = player.press(keys)
  side = screens.unwrapped(player.run_to(time).side())
  expect side.contains("Kim shyest") and side.contains("Loves comets {doing}")
}

test "Tab and Shift-Tab choose the guest to watch" {
  var player = Player.new()
  names = player.app.party.invited.guests.map(guest => guest.name)
  expect player.screen().contains("{names[0]} shyest, knows 1")
  expect player.press("\t").contains("knows 2") and player.app.watched == 1
  expect player.press("\x1b[Z\x1b[Z").contains("knows 1") and player.app.watched == 19
}

// Returns a shy guest who has just left a group that she couldn't hear, and isn't off to another.
fn shy_guest_at_a_loss(state: Party) -> GuestId? {
  :left(id, :cannot_hear) = (try state.news.last()).event else return none
  if state.guest(id).shyness >= 6 and state.minds[id].activity.spot() is none { id } else { none }
}

test "the panel shows a shy guest wandering in a din, and settling once the band is soft" {
  var player = Player.new(seed: 12)
  _ = player.press("+")
  _ = player.run_until(state => shy_guest_at_a_loss(state) is not none)
  id = shy_guest_at_a_loss(player.app.party) else panic("she was just found")
  expect player.watch(id).contains("Wandering about")
  expect player.press("--").contains("soft")
  turned_down = player.app.party.now
  screen = player.run_until(state => state.minds[id].activity is not :strolling(_))
  expect screen.contains("Going over to talk") or screen.contains("Finding a place")
  expect player.app.party.now - turned_down <= evening.minutes(10)
}

test "each conversation is listed with its topic and its members" {
  var player = Player.new()
  screen = player.run_until(state => state.now == evening.minutes(40))
  state = player.app.party
  spots = state.conversations.keys().filter(spot => state.members(spot).size >= 2)
  expect spots.size >= 2
  for spot in spots {
    initials = state.members(spot).map(id => copy state.name(id)[..1]).join("")
    topic = state.conversation(spot).topic.name
    expect screen.lines().any(line => line.contains(topic) and line.trim_end().ends_with(initials))
  }
}
