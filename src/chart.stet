// What the chart at midnight says.
import ./acquaintances { Acquaintances, Handshake, acquainted }
import ./guests { GuestId }

// One square of the chart.
pub type Square = oneself | old_friends | met(Handshake) | strangers

pub fn square(known: Acquaintances, a: GuestId, b: GuestId) -> Square {
  // It shows a meeting exactly where there was a handshake, and gives that handshake.
  claim (result is :met(_)) == known.handshakes.any(shake => shake.is_between(a, b))
  claim if result is :met(shake) { known.handshakes.has(shake) and shake.is_between(a, b) }
  claim (result is :strangers) == (a != b and not acquainted(known.handshakes, a, b))
  claim (result is :old_friends) == guests.are_old_friends(a, b)

  if known.handshakes.first_where(shake => shake.is_between(a, b)) is some(shake) {
    return :met(shake)
  }

  if a == b { :oneself } else if guests.are_old_friends(a, b) { :old_friends } else { :strangers }
}

// The total at the end of a guest's row.
pub fn people_met(known: Acquaintances, id: GuestId) -> Int {
  claim result == range_list(0, guests.count)
    .count(other => { known.handshakes.any(shake => shake.is_between(id, other)) })

  var total = 0
  for other in 0..guests.count {
    if square(known, id, other) is :met(_) { total += 1 }
  }

  total
}

pub data Matchmaker { id: GuestId, introductions: Int }

// Returns a guest who made the most introductions, or none if there weren't any.
pub fn matchmaker(known: Acquaintances) -> Matchmaker? {
  claim (result is none) == known.handshakes.is_empty()
  claim if result is some(best) {
    best.introductions == known.handshakes.count(shake => shake.introducer == best.id)
      and every id: GuestId {
        known.handshakes.count(shake => shake.introducer == id) <= best.introductions
      }
  }

  if known.handshakes.is_empty() { return none }
  made = List.filled_by(guests.count, id => known.handshakes.count(shake => shake.introducer == id))
  id = made.find_max_by(count => count) else panic("there are guests")
  Matchmaker { id, introductions: made[id] }
}

// How the evening ended for two guests who came as strangers.
pub type Outcome =
  | met(Handshake)
  | mutual_friend(GuestId)
  | apart(Int)  // by this many introductions

pub fn outcome(known: Acquaintances, a: GuestId, b: GuestId) -> Outcome {
  require (a - b).abs() > 1
  claim (result is :met(_)) == known.handshakes.any(shake => shake.is_between(a, b))
  claim match result {
    :met(shake) => known.handshakes.has(shake) and shake.is_between(a, b)
    :mutual_friend(id) =>
      acquainted(known.handshakes, a, id) and acquainted(known.handshakes, id, b)

    // It takes one introduction for each guest who stands between them.
    :apart(introductions) => introductions >= 2 and introductions == chain(known, a, b).size - 2
  }

  if square(known, a, b) is :met(shake) { return :met(shake) }
  links = chain(known, a, b)
  if links is [_, friend, _] { :mutual_friend(friend) } else { :apart(links.size - 2) }
}

// Whether these guests lead from one to another, with each knowing the next.
pub spec fn is_chain(known: Acquaintances, links: [GuestId], from: GuestId, to: GuestId) -> Bool {
  links.size > 0
    and links[0] == from
    and links[links.size - 1] == to
    and every at in 1..links.size { acquainted(known.handshakes, links[at - 1], links[at]) }
}

// Returns the guests along a shortest chain of acquaintances from one guest to another, including
// both. There always is one, since their friendships join them all up.
pub fn chain(known: Acquaintances, from: GuestId, to: GuestId) -> List<GuestId> {
  claim is_chain(known, result, from, to)
  claim every other: List<GuestId> {
    if is_chain(known, other, from, to) { result.size <= other.size }
  }

  steps = steps_to(known, to)
  var links: List<GuestId> = [from], last = from
  while last != to {
    invariant is_chain(known, links, from, last)
    invariant links.size + steps[last] <= steps[from] + 1

    next = guests.ids.first_where(id => known.know(last, id) and steps[id] < steps[last])
      else panic("the guests' friendships form one chain")
    links.push(next)
    last = next
  }

  prove every other: List<GuestId> {
    if is_chain(known, other, from, to) { steps[from] < other.size }
  } by {
    no_shortcut(known, steps, other, from, to)
  }

  links
}

type Steps = [Size; guests.count]

// Whether nobody is more than one step further away than anyone she knows.
spec fn is_gradual(known: Acquaintances, steps: Steps) -> Bool {
  every a in 0..guests.count { is_in_step(known, steps, a, guests.count) }
}

// The same for one guest, and her acquaintances among the first few.
spec fn is_in_step(known: Acquaintances, steps: Steps, a: GuestId, few: Int) -> Bool {
  every b: GuestId {
    if b < few and acquainted(known.handshakes, a, b) { steps[a] <= steps[b] + 1 }
  }
}

// Returns how many acquaintances each guest is away from this one.
fn steps_to(known: Acquaintances, to: GuestId) -> Steps {
  claim result[to] == 0 and is_gradual(known, result)

  var steps: Steps = [guests.count; guests.count]
  steps[to] = 0
  while shorten(known, edit steps) {}

  steps
}

// Lowers each guest's count to one more than an acquaintance's. Returns whether any changed.
fn shorten(known: Acquaintances, edit steps: Steps) -> Bool {
  claim every id: GuestId { steps[id] <= (old steps)[id] }
  claim result or is_gradual(known, steps)

  var has_changed = false
  for a in 0..guests.count {
    for b in 0..guests.count {
      invariant has_changed or every done in 0..a { is_in_step(known, steps, done, guests.count) }
      invariant has_changed or is_in_step(known, steps, a, b)

      if steps[a] > steps[b] + 1 and known.know(a, b) {
        steps[a] = steps[b] + 1
        has_changed = true
      }
    }
  }

  has_changed
}

proof fn no_shortcut(
  known: Acquaintances,
  steps: Steps,
  links: [GuestId],
  from: GuestId,
  to: GuestId,
) {
  claim if is_gradual(known, steps) and is_chain(known, links, from, to) {
    steps[from] < steps[to] + links.size
  }

  if links.size > 1 { no_shortcut(known, steps, links[1..], links[1], to) }
}

test "an introduction fills two squares, and shortens the chain" {
  var known = Acquaintances.new()
  expect chain(known, 0, 4) == [0, 1, 2, 3, 4]
  shake = Handshake { first: 1, second: 3, introducer: 2, time: 7 }
  expect known.introduce(shake)
  expect square(known, 1, 3) == :met(shake) and square(known, 3, 1) == :met(shake)
  expect square(known, 1, 1) == :oneself
  expect square(known, 1, 2) == :old_friends
  expect square(known, 1, 4) == :strangers
  expect chain(known, 0, 4) == [0, 1, 3, 4]
}

test "the chain doubles back if that's shorter" {
  var known = Acquaintances.new()
  for second in 2..=9 {
    expect known.introduce(Handshake { first: 0, second, introducer: second - 1, time: 0 })
  }

  expect chain(known, 1, 11) == [1, 0, 9, 10, 11]
  expect chain(known, 19, 19) == [19]
}

test "there's always a chain" (tries: List<Handshake>, from: GuestId, to: GuestId) {
  var known = Acquaintances.new()
  for shake in tries { _ = known.introduce(shake) }
  expect chain(known, from, to).size <= (from - to).abs() + 1
}
