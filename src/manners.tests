fn guest_with(shyness: guests.Shyness) -> Guest {
  Guest { name: "Ada", hobby: :cats, shyness, arrives: 0 }
}

const two_friends = Impression { acquaintances: 2, strangers: 0, topic: :weather, hearing: :easy }

test "a familiar face makes a group more appealing" {
  guest = guest_with(each(0..=3))
  unknown = Impression { ..two_friends, acquaintances: 0, strangers: 2 }
  mixed = Impression { ..two_friends, acquaintances: 1, strangers: 1 }
  expect appeal(guest, unknown) is some(less) and appeal(guest, mixed) is some(more) and more > less
}

test "strangers attract the bold and put off the shy" {
  crowd = Impression { ..two_friends, strangers: 2 }
  expect appeal(guest_with(each(0, 10)), two_friends) == 14
  expect appeal(guest_with(0), crowd) == 21
  expect appeal(guest_with(10), crowd) == 8
}

test "a guest stays longer for her hobby" {
  guest = guest_with(5)
  expect complaint(guest, two_friends, 10) is none
  expect complaint(guest, two_friends, 20) == :bored
  expect complaint(guest, Impression { ..two_friends, topic: :cats }, 20) is none
}

test "a guest leaves sooner if there's shouting, and at once if she can't hear" {
  guest = guest_with(5)
  expect complaint(guest, Impression { ..two_friends, hearing: :strained }, 10) == :too_loud
  expect complaint(guest, Impression { ..two_friends, hearing: :drowned }, 0) == :cannot_hear
}

test "a shy guest leaves when the last person she knows has gone" {
  strangers = Impression { ..two_friends, acquaintances: 0, strangers: 2 }
  expect complaint(guest_with(5), strangers, 0) == :knows_nobody
}
