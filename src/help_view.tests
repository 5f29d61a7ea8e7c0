import ./helpers/players { Player }

test "the help fits the smallest screen, and says how to shut a window and mark a layout" {
  var player = Player.new(seed: u32(each(0..20)))
  screen = player.press("?")
  for words in [
    "You're the host",
    "20 guests are coming",
    "To shut a window",
    "in front of the window.",
    "m b          Mark the layout of the pieces, bring it back.",
    "open the doors",
  ] {
    expect screen.contains(words)
  }

  // The box is closed below the key line.
  expect screen.contains("╰" + "─".repeat(66) + "╯") and not screen.contains("…")
}

test "the party waits while the help is open" {
  var player = Player.new()
  expect player.press("?").contains("open the doors")
  expect player.wait(3s).contains("8:00")
  expect not player.press(each(" ", "\r", "?")).contains("You're the host")
  expect player.wait(3s).contains("8:02")
}

test "once the party has begun, the help leads back to it, and Esc leaves it paused" {
  var player = Player.paused(seed: 3)
  _ = player.run_to("8:05")
  expect player.press("?").contains("space back to the party")
  expect not player.press("\x1b").contains("You're the host")
  heading = player.wait(3s).lines()[0]
  expect heading.contains("8:05") and heading.contains("paused")
}
