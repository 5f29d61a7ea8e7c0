// Reads the guests and the pieces off the hall.
import ./helpers/model
import ./helpers/players { Player }
import ./helpers/screens
import ./helpers/staging

test "the hall grows with the window" {
  var player = Player.new((140, 40))
  expect player.screen()
    .contains("╭" + [32, 36, 32].map(size => "─".repeat(size)).join("════") + "╮")
}

test "at every size, the hall shows each guest, and whether she's shaking hands, dancing or eating" {
  size = (each(80, 106, 107, 133, 134, 200), each(24, 38, 39, 60))
  var player = Player.new(size), seen = Set<Text>()
  _ = player.press("c")
  for minute in 20..60 {
    screen = player.run_until(state => state.now == evening.minutes(minute))
    state = player.app.party
    for id in guests.ids.filter(id => state.floor.place_of(id) is not none) {
      drawn = screen.text_at(state.place(id))
      is_shaking = model.is_shaking_hands(state, id)
      is_dancing = not is_shaking
        and state.minds[id].activity == :out_to_dance
        and model.is_dance_floor(state, state.place(id))
      is_eating = not is_shaking and not is_dancing and state.is_eating(id)
      expect drawn.contains(state.name(id)[..1])
      for (mark, is_due) in [
        (if screen.scale().rows == 1 { "*" } else { "\\o/" }, is_shaking),
        ("♪", is_dancing),
        ("▴", is_eating),
      ] {
        expect drawn.contains(mark) == is_due
        if is_due { seen.add(mark) }
      }
    }
  }

  expect seen.size == 3
}

test "two who shake hands are marked, beside as much of their names as fits" {
  (size, letters) = each(((80, 24), 1), ((120, 30), 2))
  var player = Player.new(size)
  screen = player.run_until(state => not state.known.handshakes.is_empty())
  state = player.app.party
  shake = state.known.handshakes[0]
  for id in [shake.first, shake.second] {
    expect screen.text_at(state.place(id)) == "{state.name(id)[..letters]}*"
  }
}

test "an upright piece's name runs down it" {
  var player = Player.new((140, 40))
  expect screens.text(player.press("r").rows[13..17].map(row => row[82])) == "SOFA"
}

test "the sofa's name is whole or not there, wherever guests sit on it" {
  var player = Player.new(each(screens.sizes))
  empty = player.press(each("1", "2", "r"))
  seats = grid.cells.filter(cell => player.app.party.floor.piece_at(cell) == :sofa)
  name = seats.map(seat => empty.text_at(seat)).join("").replace(" ", "")
  expect name.lower_ascii() == "sofa"

  taken = each([0], [1], [2], [0, 1], [0, 2], [1, 2]).map(at => seats[at])
  staging.stand_guests(edit player.app.party, taken)
  screen = player.screen()
  left = seats.filter(seat => not taken.has(seat)).map(seat => screen.text_at(seat))
  is_covered = taken.any(seat => not empty.text_at(seat).is_blank())
  expect left.join("").replace(" ", "") == if is_covered { "" } else { name }
}
