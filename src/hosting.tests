// Whole evenings with different hosts, to check that what the host does makes a difference.
import ./evening
import ./floor { Piece }
import ./grid { Cell }
import ./guests
import ./party { Party }

type Host = idle | deafening | hushing | softening | baking | attentive

fn carry(edit state: Party, piece: Piece, to: Cell) {
  while state.floor.placement(piece).middle.x < to.x { state.host(:shift(piece, :right)) }
  while state.floor.placement(piece).middle.x > to.x { state.host(:shift(piece, :left)) }
  while state.floor.placement(piece).middle.y < to.y { state.host(:shift(piece, :down)) }
  while state.floor.placement(piece).middle.y > to.y { state.host(:shift(piece, :up)) }
}

fn evening_with(host: Host, seed: u32) -> Party {
  var state = Party.new(seed)
  match host {
    :idle | :baking => {}
    :deafening => state.host(:louder)
    :softening => state.host(:softer)
    :hushing => for _ in 0..2 { state.host(:softer) }
    :attentive => {
      state.host(:softer)
      carry(edit state, :band, Cell { x: 24, y: 1 })
      carry(edit state, :sofa, Cell { x: 5, y: 5 })
      carry(edit state, :screen, Cell { x: 9, y: 8 })
      state.host(:turn(:screen))
      carry(edit state, :screen, Cell { x: 9, y: 4 })
    }
  }

  while not state.is_over() {
    if host is :attentive | :baking and state.now > 0 and state.now % evening.minutes(70) == 0 {
      state.host(:cake) catch :cake_already_out {}
    }

    state.tick()
  }

  state
}

// Returns the number of handshakes over several evenings, and how many times the two hobbyists met.
fn record_of(host: Host, evenings: u32) -> (Int, Int) {
  var handshakes = 0, found = 0
  for seed in 0..evenings {
    state = evening_with(host, seed)
    handshakes += state.known.handshakes.size
    if state.known.know(guests.shyest, state.invited.kindred) { found += 1 }
  }

  (handshakes, found)
}

// Over 1,000 evenings, an attentive host brought them together in 79% and an idle one in 17%. A
// much smaller sample than these would fail by chance after any change to the tuning.
test "an attentive host usually brings the two hobbyists together" {
  set_time_limit(120s)
  expect record_of(:attentive, 48).1 >= 28
}

test "an idle host seldom does" {
  set_time_limit(300s)
  expect record_of(:idle, 144).1 <= 144 / 4
}

test "soft music is better for introductions than none, or than loud music" {
  set_time_limit(120s)
  (soft, _) = record_of(:softening, 4)
  for host in [Host.hushing, :idle, :deafening] { expect record_of(host, 4).0 < soft }
}

test "cake leads to more introductions" {
  set_time_limit(120s)
  expect record_of(:baking, 12).0 > record_of(:idle, 12).0
}

test "the same seed and the same moves give the same evening" {
  expect evening_with(:attentive, 7).news == evening_with(:attentive, 7).news
}
