import ./helpers/hosts
import ./helpers/model

test "there are three cakes, and only one is out at a time" {
  var party = empty_party()
  for _ in 0..3 {
    party.host(:cake)
    expect party.host(:cake) fails :cake_already_out
    for _ in 0..12 { expect party.buffet.take_slice() }
    expect not party.buffet.take_slice()
  }

  expect party.host(:cake) fails :no_more_cake
}

test "cake draws guests to the buffet, and each takes one slice" {
  var party = Party.new(u32(each(1..=3)))
  party.host(:softer)
  party.run_until(evening.minutes(40))
  party.host(:cake)
  party.run_until(evening.minutes(59))
  eating = guests.ids.count(id => party.is_eating(id))
  expect eating >= 6 and eating + party.buffet.slices == 12
}

test "a slice lasts twenty minutes" {
  var party = empty_party()
  party.minds[3].served = 100
  party.now = 100 + evening.minutes(20) - 1
  expect party.is_eating(3)
  party.tick()
  expect not party.is_eating(3)
}

test "a guest with a plate joins the group by the buffet, rather than a nearer one" {
  var party = empty_party()
  party.rng = random.new(u32(each(0..8)))
  by_the_buffet = Cell { x: 6, y: 4 }
  party.gather([3, 4], by_the_buffet)
  party.gather([6, 7], south)
  party.minds[5].served = 0
  expect party.welcome(5) == by_the_buffet
}

fn Party.gather_shouting(edit self, ids: [GuestId], spot: Cell) {
  @gather(ids, spot)
  @conversations[spot] = Conversation { ..@conversation(spot), voice: :shouting }
}

// Whether a guest would ever go for cake, if she kept thinking about it with the hall as it is.
fn Party.can_be_tempted(self, id: GuestId) -> Bool {
  spot = @minds[id].activity.spot() else panic("she's in a conversation")
  for seed in 0..100 {
    var trial = Party { ..self, rng: random.new(u32(seed)) }
    trial.reconsider(id, spot, @soundscape())
    if trial.minds[id].activity == :fetching_cake { return true }
  }

  false
}

test "a group that's shouting at the buffet keeps nobody from the cake" {
  var party = empty_party(:soft)
  party.gather_shouting([3, 4, 5], at_the_buffet)
  party.gather([9], south)
  party.host(:cake)
  expect party.can_be_tempted(each(3, 4, 5, 9))

  // It's still noise to any other group there.
  middle = party.floor.placement(:buffet).middle
  expect party.hearing_at(middle, middle, party.soundscape()) == :drowned
}

test "two groups that are shouting three steps from the buffet keep everyone from the cake" {
  var party = empty_party()
  steps = each(2, 3)
  party.gather_shouting([3, 4], Cell { x: 6 - steps, y: 2 })
  party.gather_shouting([6, 7], Cell { x: 6 + steps, y: 2 })
  party.gather([9], south)
  party.host(:cake)
  expect party.can_be_tempted(each(3, 4, 6, 7, 9)) == (steps == 2)
}

test "the band keeps guests from the cake, even from the middle of a group at the buffet" {
  volume: Volume = each(:soft, :lively)
  var party = empty_party(volume)
  spot = Cell { x: 6, y: 4 }
  hosts.carry(edit party, :band, Cell { x: 21, y: spot.y })
  hosts.carry(edit party, :band, spot)
  party.gather_shouting([3, 4], spot)
  party.host(:cake)
  expect party.can_be_tempted(3) == (volume == :soft)
}

test "a racket keeps guests from the cake, until the buffet makes way for the screen" {
  var party = party_with_racket(:top_left)
  party.gather([9], south)
  party.host(:cake)
  expect not party.can_be_tempted(9)
  expect hosts.screen_moves(party.floor, screen => model.shuts(screen, :top_left)).is_empty()
  party.host(:shift(:buffet, :left))
  party.put_screen(10, 1, false)
  expect party.can_be_tempted(9)
}

test "the noise that puts guests off cake is as the model says, wherever a group is shouting" {
  var party = empty_party(each(Volume.all))
  party.gather_shouting([3, 4], Cell { x: 3, y: 3 })
  party.gather_shouting([6, 7], south)
  talk = party.conversation(south)
  for spot in grid.cells.filter(cell => cell != Cell { x: 3, y: 3 }) {
    var trial = copy party
    trial.conversations[spot] = talk
    for id in [6, 7] { trial.minds[id].activity = :talking(spot) }
    expect (trial.hearing_at_buffet(trial.soundscape()) == :drowned)
      == model.is_too_noisy_for_cake(trial)
  }
}
