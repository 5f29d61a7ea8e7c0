// Plays whole evenings, and checks after every tick that the guests kept the rules in it. What they
// could hear is worked out by model.tests.
import random { Rng }
import ./acquaintances { Handshake }
import ./evening
import ./floor { Piece }
import ./grid { Cell, Direction }
import ./guests { GuestId }
import ./helpers/hosts
import ./manners { Impression }
import ./helpers/model
import ./party { Activity, Event, Move, News, Party }
import ./rackets { Schedule }

data Walkout { id: GuestId, spot: Cell, time: evening.Tick }

// The party on each side of one tick. In a tick the guests take their turns in order, and then each
// conversation may have an introduction, and then split.
data Step {
  before: read Party,
  after: read Party,
  events: List<Event>,
  settled: List<Activity>,  // what each guest was doing once all had had their turns
  walkouts: List<Walkout>,  // those of the last two minutes, going by the news
}

fn Step.new(before: Party, after: Party, earlier: [Walkout]) -> Step {
  events = after.news[before.news.size..].map(news => news.event)
  var settled = after.minds[..].map(mind => mind.activity)
  for event in events {
    :split(leader, _) = event else continue

    // Those who split off haven't moved yet.
    for id in guests.ids.filter(id => after.minds[id].activity == after.minds[leader].activity) {
      spot = after.conversations.keys().first_where(spot => spot.steps_to(after.place(id)) == 1)
      settled[id] = :talking(spot else panic("she split off from a group"))
    }
  }

  var walkouts = earlier.filter(walkout => before.now - walkout.time < evening.minutes(2))
  for event in events {
    :left(id, _) = event else continue
    :talking(spot) = before.minds[id].activity else panic("she was in no conversation")
    walkouts.push(Walkout { id, spot, time: before.now })
  }

  Step { before, after, events, settled, walkouts }
}

fn Step.has_just_left(self, id: GuestId, spot: Cell) -> Bool {
  @walkouts.any(walkout => walkout.id == id and walkout.spot == spot)
}

// What each guest was doing when it came to this one's turn.
fn Step.seen_by(self, id: GuestId) -> List<Activity> {
  guests.ids.map(other => if other < id { @settled[other] } else { @before.minds[other].activity })
}

fn talkers(activities: [Activity], spot: Cell) -> Int {
  activities.count(activity => activity == :talking(spot))
}

// How a group should have looked to a guest at her turn, if she listened from `cell`.
fn Step.impression(self, id: GuestId, spot: Cell, cell: Cell) -> Impression {
  seen = @seen_by(id)
  var acquaintances = 0, strangers = 0
  for other, activity in seen {
    if other == id or (activity != :talking(spot) and activity != :joining(spot)) { continue }
    has_met = @before.known.handshakes.any(shake => shake.is_between(id, other))
    if has_met or (id - other).abs() == 1 { acquaintances += 1 } else { strangers += 1 }
  }

  // A group that began in this tick is still on its first topic at the end of it.
  talk = @before.conversations.get(spot) else @after.conversation(spot)
  hearing = model.hearing(@before, spot, cell, talkers(seen, spot))
  Impression { acquaintances, strangers, topic: talk.topic, hearing }
}

// Whether a guest at this cell has got to where an activity takes her. A wanderer has no such
// place.
fn Step.is_place_for(self, activity: Activity, cell: Cell) -> Bool {
  match activity {
    :joining(spot) | :talking(spot) => cell.steps_to(spot) == 1
    :fetching_cake => @before.floor.area(:buffet).widened(1).has(cell)
    :out_to_dance => @before.floor.area(:band).widened(2).has(cell) and cell.steps_to(grid.door) > 2
    :strolling(_) | :expected => true
  }
}

// Whether a guest could walk to such a place, from where she stood at the end of her turn.
fn Step.has_way_to(self, id: GuestId, activity: Activity) -> Bool {
  taken = guests.ids.filter_map(other => if other <= id {
    @after.floor.place_of(other)
  } else {
    @before.floor.place_of(other)
  })

  model.walkable(@before, @after.place(id), taken).any(cell => @is_place_for(activity, cell))
}

fn Step.check_walking(self, id: GuestId) {
  here = @after.floor.place_of(id) else {
    // She's only absent until she's due, or just after if the doorway is busy.
    expect @before.floor.place_of(id) is none and @after.now < evening.minutes(30)
    return
  }

  // She takes one step at most, and doesn't change places with anyone.
  expect (@before.floor.place_of(id) else grid.door).steps_to(here) <= 1
  expect not @before.floor.places[id + 1..].has(here)
  mind = @after.minds[id]
  if mind.activity is :talking(spot) {
    expect here.steps_to(spot) == 1
  } else {
    // Nobody spends the evening stuck on the way somewhere.
    expect @after.now - mind.since < evening.minutes(15)
  }
}

// This is about a guest's own turn. Those who set off later, in a split, are left to check_split.
fn Step.check_setting_off(self, id: GuestId) {
  :joining(spot) = @settled[id] else return
  if @before.minds[id].activity == :joining(spot) { return }
  group = @impression(id, spot, spot)
  expect group.hearing != :drowned
  expect group.acquaintances + group.strangers < 8
  if group.strangers > 0 and group.acquaintances == 0 { expect @before.guest(id).shyness <= 3 }
}

// Whatever a guest sets off for, she has a way there. She then keeps moving until she's there.
fn Step.check_way(self, id: GuestId) {
  here = @after.floor.place_of(id) else return
  activity = @settled[id]
  if @is_place_for(activity, here) { return }
  if activity != @before.minds[id].activity {
    expect @has_way_to(id, activity)
  } else {
    expect here != @before.place(id)
  }
}

// Whatever takes her there, she doesn't go back to where she has just walked out.
fn Step.check_staying_away(self, id: GuestId) {
  if @after.minds[id].activity.spot() is some(spot) { expect not @has_just_left(id, spot) }
}

// A guest only wanders off if she has a reason to pass over every group in the hall.
fn Step.check_wandering(self, id: GuestId) {
  mind = @after.minds[id]
  if mind.activity is not :strolling(_) or mind.since != @before.now { return }
  for spot, _ in @before.conversations {
    group = @impression(id, spot, spot)
    expect group.hearing == :drowned
      or not 1 <= group.acquaintances + group.strangers < 8
      or (group.acquaintances == 0 and @before.guest(id).shyness > 3)
      or @before.minds[id].activity.spot() == spot
      or @has_just_left(id, spot)
      or not @has_way_to(id, :joining(spot))
  }
}

// Whether one of these guests got to a group in this tick, and found just one guest there.
fn Step.ends_wait(self, comers: [GuestId], spot: Cell) -> Bool {
  comers.any(id => {
    @before.minds[id].activity == :joining(spot)
      and @settled[id] == :talking(spot)
      and talkers(@seen_by(id), spot) == 1
  })
}

// While a guest stays in a group, her minutes start afresh just when somebody finds her alone.
fn Step.check_minutes(self, id: GuestId) {
  (mind, later) = (@before.minds[id], @after.minds[id])
  :talking(spot) = mind.activity else return
  if later.activity != mind.activity { return }
  expect later.since == if @ends_wait(guests.ids, spot) { @before.now } else { mind.since }
  if @before.now < mind.rethinks { expect later.rethinks == mind.rethinks }
}

// A guest only leaves when she thinks about it, and then for cake or as the rule for leaving says.
fn Step.check_leaving(self, id: GuestId) {
  mind = @before.minds[id]
  :talking(spot) = mind.activity else return
  has_stayed = @settled[id] == :talking(spot)
  if @before.now < mind.rethinks {
    expect has_stayed
    return
  }

  expect evening.minutes(1) <= @after.minds[id].rethinks - @before.now <= evening.minutes(2)
  if @settled[id] == :fetching_cake {
    expect @before.buffet.slices > 0 and not model.is_too_noisy_for_cake(@before)
    return
  }

  group = @impression(id, spot, @before.place(id))
  since = if @ends_wait(guests.ids[..id], spot) { @before.now } else { mind.since }
  minutes = (@before.now - since) / evening.ticks_per_minute
  if group.hearing == :drowned {
    expect not has_stayed and @events.has(:left(id, :cannot_hear))
  } else if talkers(@seen_by(id), spot) == 1 {
    // She's alone. She waits for anyone she knows, and otherwise for two to five minutes.
    if group.acquaintances > 0 {
      expect has_stayed
    } else {
      expect if has_stayed { minutes < 5 } else { minutes >= 2 }
    }

    expect not @events.any(event => event is :left(leaver, _) and leaver == id)
  } else {
    is_seated = @before.floor.piece_at(@before.place(id)) == :sofa
    complaint = manners.complaint(@before.guest(id), group, minutes / if is_seated { 2 } else { 1 })
    expect has_stayed == (complaint is none)
    if complaint is some(reason) { expect @events.has(:left(id, reason)) }
  }
}

fn Step.check_dancing(self, id: GuestId) {
  if @after.minds[id].activity != :out_to_dance { return }
  expect @after.guest(id).shyness <= 3 and @after.volume is :lively | :deafening
}

fn Step.check_introduction(self, shake: Handshake) {
  expect shake.time == @before.now and @events.has(:introduced(shake))
  :talking(spot) = @settled[shake.introducer] else panic("the introducer was in no conversation")
  for id in [shake.first, shake.second, shake.introducer] {
    expect @settled[id] == :talking(spot)
    hearing = model.hearing(@before, spot, @after.place(id), talkers(@settled, spot))
    expect hearing != :drowned

    // Whatever the sums say, nobody could catch a name right in front of a deafening band.
    expect @before.volume != :deafening or not @before.floor.is_near(:band, @after.place(id))
    if id == guests.shyest and hearing == :strained {
      expect @after.minds[id].served is some(time) and @before.now - time < evening.minutes(20)
    }
  }
}

// A group of six or more loses its leader and some who know her, but never more than half.
fn Step.check_split(self, leader: GuestId) {
  :talking(spot) = @settled[leader] else panic("the leader was in no conversation")
  members = guests.ids.filter(id => @settled[id] == :talking(spot))
  leavers = members.filter(id => @after.minds[id].activity != :talking(spot))
  expect members.size >= 6 and 2 <= leavers.size <= members.size / 2

  :joining(new_spot) = @after.minds[leader].activity else panic("the leader has nowhere to go")
  expect new_spot != spot and @after.conversation(new_spot).topic == @after.guest(leader).hobby
  expect @settled.all(activity => activity != :talking(new_spot) and activity != :joining(new_spot))
  expect model.hearing(@before, new_spot, new_spot, 0) != :drowned
  for id in leavers {
    expect @after.minds[id].activity == :joining(new_spot)
    expect id == leader or @after.known.know(id, leader)
    taken = @after.floor.places[..].filter_map(place => place)
    expect model.walkable(@after, @after.place(id), taken).any(cell => cell.steps_to(new_spot) == 1)
  }
}

fn check_hearing(state: Party) {
  scape = state.soundscape()
  for id in guests.ids {
    :talking(spot) = state.minds[id].activity else continue
    members = state.minds.count(mind => mind.activity == :talking(spot))
    expect state.hearing_at(spot, state.place(id), scape)
      == model.hearing(state, spot, state.place(id), members)
  }
}

// Whatever the host did, the news told of the seed's three rackets, each three times and on time.
fn check_rackets(state: Party, seed: u32) {
  var due = List<News>()
  for racket in Schedule.new(seed).rackets {
    due.push(News { time: racket.starts - evening.minutes(10), event: :racket_coming(racket) })
    due.push(News { time: racket.starts, event: :racket_started(racket) })
    due.push(News { time: racket.starts + evening.minutes(40), event: :racket_ended(racket) })
  }

  expect due == state.news.filter(
    news => news.event is :racket_coming(_) | :racket_started(_) | :racket_ended(_)
  )
}

fn checked_tick(edit state: Party, edit walkouts: List<Walkout>) {
  before = copy state
  state.tick()
  step = Step.new(before, state, walkouts)
  walkouts = step.walkouts
  for id in guests.ids {
    step.check_walking(id)
    step.check_setting_off(id)
    step.check_way(id)
    step.check_staying_away(id)
    step.check_wandering(id)
    step.check_minutes(id)
    step.check_leaving(id)
    step.check_dancing(id)
  }

  for shake in state.known.handshakes[before.known.handshakes.size..] {
    step.check_introduction(shake)
  }

  for event in step.events {
    if event is :split(leader, _) { step.check_split(leader) }
  }

  expect state.ticks_shut_out - before.ticks_shut_out == before.schedule.rackets.count(racket => {
    0 <= before.now - racket.starts < evening.minutes(40)
      and model.shuts(before.floor.placement(:screen), racket.window)
  })

  if state.now % evening.ticks_per_minute == 0 { check_hearing(state) }
}

// Plays an evening. Before each tick, the host tries the moves that `meddle` returns.
fn play(seed: u32, meddle: fn(Party) -> List<Move>) -> Party {
  var state = Party.new(seed), walkouts = List<Walkout>()
  while not state.is_over() {
    // A refused move is part of the meddling.
    for move in meddle(state) {
      state.host(move) catch _ {}
    }

    checked_tick(edit state, edit walkouts)
  }

  expect not state.floor.places.has(none)
  check_rackets(state, seed)
  state
}

test "guests behave all evening if they're left alone" {
  set_time_limit(120s)
  state = play(u32(each(0, 1, 2, 15)), _ => [])
  expect not state.known.handshakes.is_empty()
}

test "groups grow, raise their voices and split, even with no band" {
  set_time_limit(120s)
  var largest = 0, has_raised_voices = false
  state = play(u32(each(0..3)), state => {
    for spot, talk in state.conversations {
      largest = max(largest, state.members(spot).size)
      if talk.voice is :raised | :shouting { has_raised_voices = true }
    }

    [:softer]
  })

  expect 6 <= largest <= 8 and has_raised_voices
  expect state.news.any(news => news.event is :split(_, _))
}

fn random_moves(edit rng: Rng) -> List<Move> {
  var moves = List<Move>()
  for _ in 0..rng.between(1, 60) {
    piece = Piece.all[rng.below(Piece.all.size)]
    shift = Move.shift(piece, Direction.all[rng.below(Direction.all.size)])
    moves += List.filled(rng.below(12), shift)
    moves.push([Move.turn(piece), :louder, :softer, :cake][rng.below(4)])
  }

  moves
}

// With 419, the band goes beside the door, where its dancers once kept the last guests out.
const meddling_seeds = [0, 1, 2, 3, 4, 5, 6, 7, 8, 9, 10, 11, 419]

test "guests behave all evening, however much the host meddles" {
  set_time_limit(120s)
  seed = u32(each(meddling_seeds))
  var rng = random.new(seed)
  moves = random_moves(edit rng)
  _ = play(seed, state => [moves[state.now % moves.size]])
}

test "guests behave all evening while the host keeps bringing back earlier layouts" {
  set_time_limit(120s)
  seed = u32(each(0..3))
  var rng = random.new(seed), layouts = List<floor.Layout>()
  moves = random_moves(edit rng)
  _ = play(seed, state => {
    layouts.push(state.floor.layout)
    if state.now % 10 != 0 { return [moves[state.now % moves.size]] }
    [:restore(layouts[rng.below(layouts.size)])]
  })
}

// Returns moves that carry a piece toward the middle of a group, and now and then turn it.
fn chase(state: Party, piece: Piece) -> List<Move> {
  middle = state.floor.placement(piece).middle
  groups = state.conversations.keys().filter(spot => state.members(spot).size >= 2)
  spot = groups.min_by(spot => spot.steps_to(middle)) else return []
  var moves = List<Move>()
  if spot.x != middle.x {
    moves.push(:shift(piece, if spot.x < middle.x { :left } else { :right }))
  }

  if spot.y != middle.y {
    moves.push(:shift(piece, if spot.y < middle.y { :up } else { :down }))
  }

  if spot != middle and state.now % 5 == 0 { moves.push(:turn(piece)) }
  moves
}

test "guests behave all evening while the host puts the band or the screen in their midst" {
  set_time_limit(120s)
  piece = each(Piece.band, :screen)
  dial: List<Move> = each([:softer], [], [:louder])
  var ticks_in_midst = 0
  _ = play(1, state => {
    if state.members(state.floor.placement(piece).middle).size >= 2 { ticks_in_midst += 1 }
    if state.now == 0 { dial } else { chase(state, piece) }
  })

  expect ticks_in_midst > 0
}

test "guests behave all evening while the host shuts and opens the windows" {
  set_time_limit(120s)
  ended = play(u32(each(0..3)), state => {
    racket = state.schedule.current(state.now) else return [:softer]
    is_shut = model.shuts(state.floor.placement(:screen), racket.window)
    if state.now % 20 != 0 { return [] }
    hosts.screen_moves(state.floor, screen => model.shuts(screen, racket.window) != is_shut)
  })

  expect evening.minutes(30) < ended.ticks_shut_out < evening.minutes(90)
}

// The screen swings from one side of a group to the other, which once kept a guest from reaching
// it.
test "a guest gives up on a way that keeps changing" {
  set_time_limit(120s)
  _ = play(2, state => if state.now == 0 { [:softer] } else { chase(state, :screen) })
}
