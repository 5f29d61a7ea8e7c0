// What the chart at midnight says.
import ./acquaintances { Acquaintances, Handshake }
import ./guests { GuestId }

// One square of the chart.
pub type Square = oneself | old_friends | met(Handshake) | strangers

pub fn square(known: Acquaintances, a: GuestId, b: GuestId) -> Square {
  // It shows a meeting exactly where there was a handshake, and gives that handshake.
  claim (result is :met(_)) == known.handshakes.any(shake => shake.is_between(a, b))
  claim if result is :met(shake) { known.handshakes.has(shake) and shake.is_between(a, b) }
  claim (result is :strangers) == (a != b and not acquaintances.acquainted(known.handshakes, a, b))

  if known.handshakes.first_where(shake => shake.is_between(a, b)) is some(shake) {
    return :met(shake)
  }

  if a == b { :oneself } else if guests.are_old_friends(a, b) { :old_friends } else { :strangers }
}

// Returns the guests along a shortest chain of acquaintances from one guest to another, including
// both. There always is one, since their friendships join them all up.
pub fn chain(known: Acquaintances, from: GuestId, to: GuestId) -> List<GuestId> {
  var is_reached = [false; guests.count], chains = Deque<List<GuestId>>()
  is_reached[from] = true
  chains.push_back([from])
  while chains.pop_front() is some(links) {
    last = links[links.size - 1]
    if last == to { return links }
    for next in guests.ids {
      if is_reached[next] or not known.know(last, next) { continue }
      is_reached[next] = true
      chains.push_back(links + [next])
    }
  }

  panic("the guests' friendships form one chain")
}

test "an introduction fills two squares, and shortens the chain" {
  var known = Acquaintances.new()
  expect chain(known, 0, 4) == [0, 1, 2, 3, 4]
  shake = Handshake { first: 1, second: 3, introducer: 2, time: 7 }
  expect known.introduce(shake)
  expect square(known, 1, 3) == :met(shake) and square(known, 3, 1) == :met(shake)
  expect square(known, 1, 1) == :oneself
  expect square(known, 1, 2) == :old_friends
  expect square(known, 1, 4) == :strangers
  expect chain(known, 0, 4) == [0, 1, 3, 4]
}
