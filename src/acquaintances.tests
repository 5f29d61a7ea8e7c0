fn shake(introducer: GuestId, first: GuestId, second: GuestId) -> Handshake {
  Handshake { first, second, introducer, time: 0 }
}

test "a friend of both can introduce two strangers, but only once" {
  var known = Acquaintances.new()
  expect not known.know(0, 2)
  expect known.introduce(shake(1, 0, 2))
  expect known.know(0, 2) and known.know(2, 0)
  expect not known.introduce(each(shake(1, 0, 2), shake(1, 2, 0)))
  expect known.handshakes.size == 1
}

test "an introduction has to wait until the introducer knows both" {
  var known = Acquaintances.new()
  expect not known.introduce(shake(2, 0, 3))
  expect known.introduce(shake(1, 0, 2))
  expect known.introduce(shake(2, 0, 3))
}

test "nobody introduces herself, or is introduced to herself or to an old friend" {
  var known = Acquaintances.new()
  expect known.introduce(shake(1, 0, 2))
  expect not known.introduce(each(shake(0, 0, 5), shake(1, 0, 0), shake(0, 1, 2)))
}

test "everyone could meet everyone" {
  var known = Acquaintances.new()
  for gap in 2..guests.count {
    for first in 0..guests.count - gap {
      expect known.introduce(shake(first + 1, first, first + gap))
    }
  }

  expect known.handshakes.size == 171
}
