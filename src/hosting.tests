// Whole evenings with different hosts, to check that what the host does makes a difference.
import ./evening
import ./floor { Piece, Placement }
import ./grid { Cell }
import ./guests
import ./helpers/hosts
import ./helpers/model
import ./party { Party }

// The attentive host ignores the windows. The shutting one does all that she does, and shuts them
// too.
type Host = idle | deafening | hushing | softening | baking | attentive | shutting

// Keeps a racket's window shut from five minutes before it starts, and otherwise keeps the screen
// by the sofa. If guests are in the way, that has to wait.
fn mind_the_windows(edit state: Party, nook: Placement) {
  due = state.schedule.rackets.first_where(racket => {
    evening.minutes(-5) <= state.now - racket.starts < evening.minutes(40)
  })

  moves = hosts.screen_moves(state.floor, screen => {
    if due is some(racket) { model.shuts(screen, racket.window) } else { screen == nook }
  })

  for move in moves { state.host(move) }
}

fn evening_with(host: Host, seed: u32) -> Party {
  var state = Party.new(seed)
  match host {
    :idle | :baking => {}
    :deafening => state.host(:louder)
    :softening => state.host(:softer)
    :hushing => for _ in 0..2 { state.host(:softer) }
    :attentive | :shutting => {
      state.host(:softer)
      hosts.carry(edit state, :band, Cell { x: 24, y: 1 })
      hosts.carry(edit state, :sofa, Cell { x: 5, y: 5 })
      hosts.carry(edit state, :screen, Cell { x: 9, y: 8 })
      state.host(:turn(:screen))
      hosts.carry(edit state, :screen, Cell { x: 9, y: 4 })
    }
  }

  if host == :shutting { state.host(:shift(:buffet, :left)) }
  nook = state.floor.placement(:screen)
  while not state.is_over() {
    if host == :shutting { mind_the_windows(edit state, nook) }
    if host is :attentive | :shutting | :baking
        and state.now > 0
        and state.now % evening.minutes(70) == 0 {
      state.host(:cake) catch :cake_already_out {}
    }

    state.tick()
  }

  state
}

// Returns the number of handshakes over several evenings, and how many times the two hobbyists met.
fn record_of(host: Host, evenings: u32) -> (Int, Int) {
  var handshakes = 0, found = 0
  for seed in 0..evenings {
    state = evening_with(host, seed)
    handshakes += state.known.handshakes.size
    if state.known.know(guests.shyest, state.invited.kindred) { found += 1 }
  }

  (handshakes, found)
}

// Over 1,000 evenings, a host who shut the windows brought them together in 73%, one who ignored
// them in 46% and an idle one in 4%. A much smaller sample than this would fail by chance after
// any change to the tuning.
const sample: u32 = 200

test "a host who shuts the windows usually brings the two hobbyists together, and one who ignores them does clearly worse" {
  set_time_limit(900s)
  (_, with_shutting) = record_of(:shutting, sample)
  (_, without) = record_of(:attentive, sample)
  expect 100 * with_shutting >= 60 * sample
  expect 100 * (with_shutting - without) >= 15 * sample
}

test "an idle host seldom does" {
  set_time_limit(450s)
  expect record_of(:idle, sample).1 <= sample / 4
}

test "soft music is better for introductions than none, or than loud music" {
  set_time_limit(120s)
  (soft, _) = record_of(:softening, 4)
  for host in [Host.hushing, :idle, :deafening] { expect record_of(host, 4).0 < soft }
}

test "cake leads to more introductions" {
  set_time_limit(120s)
  expect record_of(:baking, 12).0 > record_of(:idle, 12).0
}

test "the same seed and the same moves give the same evening" {
  expect evening_with(:attentive, 7).news == evening_with(:attentive, 7).news
}
