// Who knows whom. The only way to add to it is an introduction.
import ./evening { Tick }
import ./guests { GuestId, are_old_friends }

pub data Handshake { first: GuestId, second: GuestId, introducer: GuestId, time: Tick }

pub fn Handshake.is_between(self, a: GuestId, b: GuestId) -> Bool {
  claim result == (min(@first, @second) == min(a, b) and max(@first, @second) == max(a, b))

  (@first == a and @second == b) or (@first == b and @second == a)
}

// Whether two guests know each other once these handshakes have happened.
pub spec fn acquainted(handshakes: [Handshake], a: GuestId, b: GuestId) -> Bool {
  are_old_friends(a, b) or handshakes.any(handshake => handshake.is_between(a, b))
}

// Whether this is a proper introduction, given the handshakes that came before it.
pub spec fn is_proper(earlier: [Handshake], handshake: Handshake) -> Bool {
  handshake.first != handshake.second
    and not acquainted(earlier, handshake.first, handshake.second)
    and acquainted(earlier, handshake.introducer, handshake.first)
    and acquainted(earlier, handshake.introducer, handshake.second)
}

pub type Acquaintances {
  // In the order that they happened.
  pub readonly handshakes: List<Handshake> = [],
  have_shaken: [[Bool; guests.count]; guests.count] = [[false; guests.count]; guests.count],
}
  // Each pair shakes hands at most once.
  claim every a: GuestId, b: GuestId { @handshakes.count(shake => shake.is_between(a, b)) <= 1 }

  // Every handshake was between strangers, introduced by someone who already knew them both.
  claim every at, handshake in @handshakes { is_proper(@handshakes[..at], handshake) }

  // The table is only a quick way to search the list.
  claim every a: GuestId, b: GuestId {
    @have_shaken[a][b] == @handshakes.any(shake => shake.is_between(a, b))
  }

pub fn Acquaintances.new() -> Acquaintances {
  claim result.handshakes.is_empty()

  Acquaintances {}
}

pub fn Acquaintances.know(self, a: GuestId, b: GuestId) -> Bool {
  claim result == acquainted(@handshakes, a, b)

  are_old_friends(a, b) or @have_shaken[a][b]
}

pub fn Acquaintances.can_introduce(self, introducer: GuestId, a: GuestId, b: GuestId) -> Bool {
  a != b and not @know(a, b) and @know(introducer, a) and @know(introducer, b)
}

// Records the handshake if it's a proper introduction, and returns whether it was.
pub fn Acquaintances.introduce(edit self, handshake: Handshake) -> Bool {
  claim result == is_proper(old @handshakes, handshake)
  claim @handshakes == if result { old @handshakes + [handshake] } else { old @handshakes }

  Handshake { first, second, introducer, .. } = handshake
  if not @can_introduce(introducer, first, second) { return false }
  @handshakes.push(handshake)
  @have_shaken[first][second] = true
  @have_shaken[second][first] = true
  true
}
