// The keys under the hall, and the refusals that take their place. The notices of m and b are in
// marking.tests.
import random
import ./helpers/players { Player }
import ./helpers/screens
import ./party

test "the keys fit in two rows under the hall" {
  var player = Player.new()
  expect screens.trimmed(player.screen().rows[22..]) == [
    "1 sofa  2 buffet  3 band  4 screen  ←↓↑→ move  r turn  m mark  b bring back",
    "-/+ volume  c cake (3 left)  tab watch  space pause  f fast  ? help  q quit",
  ]
}

test "the bottom line counts the cakes down, and says when there are no more" {
  var player = Player.paused(seed: 3)
  _ = player.press("-c")
  _ = player.run_to("9:00")
  expect player.press("c").bottom_line().contains("cake (1 left)")
  _ = player.run_to("10:30")
  expect player.press("c").bottom_line().contains("cake (0 left)")
  _ = player.run_to("11:45")
  expect player.press("c").bottom_line() == "That was the last of the cake."
}

test "a refusal that's repeated stays for two seconds from the last press" {
  (key, reason) = each(
    ("c", "There's still cake on the buffet."),
    ("+", "The band can't play any louder."),
    ("r", "There's no room for it there."),
  )

  var player = if each(false, true) { Player.paused() } else { Player.new() }
  expect player.press("4{key}{key}").bottom_line() == reason
  player.session.advance(1700ms)
  expect player.screen().bottom_line() == reason and player.press(key).bottom_line() == reason
  expect player.wait(1750ms).bottom_line() == reason
  expect player.wait(250ms).bottom_line().contains("q quit")
}

// Keys that soon run into each of the refusals, and some that make no move.
const busy_keys: List<(Text, party.Move?)> = [
  ("c", :cake),
  ("+", :louder),
  ("-", :softer),
  ("r", :turn(:screen)),
  ("j", :shift(:screen, :down)),
  ("h", :shift(:screen, :left)),
  ("4", none),
  ("\t", none),
]

test "a refused key shows its reason for two seconds from that press, or until the next move" (
  seed: u32,
) {
  var player = Player.paused(), rng = random.new(seed)
  _ = player.press("4")
  var reason: Text? = none, time_left = 0ms
  for _ in 0..8 {
    (key, move) = busy_keys[rng.below(busy_keys.size)]
    for _ in 0..rng.between(1, 4) {
      if move is some(made) {
        var trial = copy player.app.party
        (reason, time_left) = (none, 2s)
        trial.host(made) catch refusal { reason = refusal.message }
      }

      _ = player.press(key)
      pause = 100ms * rng.below(25)
      player.session.advance(pause)
      time_left -= pause
      line = player.screen().bottom_line()
      expect if time_left > 0ms and reason is some(words) {
        line == words
      } else {
        line.contains("q quit")
      }
    }
  }
}
