// How each guest spends her evening.
part of party

// Gives a guest her turn in this tick.
fn Party.live(edit self, id: GuestId, scape: Soundscape) {
  // When the time comes to think about it, she leaves a group that she can't hear.
  claim if (old @minds[id].activity) is :talking(spot) and old @now >= old @minds[id].rethinks {
    if (old self).hearing_at(spot, (old self).place(id), scape) == :drowned {
      @minds[id].activity != :talking(spot)
    }
  }

  // If she's alone and someone she knows is on the way, only noise or cake can take her away.
  claim if (old @minds[id].activity) is :talking(spot) and (old self).is_alone_at(id, spot) {
    if (old self).familiar_faces(id, spot) > 0 and @minds[id].activity != :talking(spot) {
      @minds[id].activity == :fetching_cake
        or (old self).hearing_at(spot, (old self).place(id), scape) == :drowned
    }
  }

  // She only wanders off if there's no group that's open to her.
  claim before Party.begin(party, guest, activity) {
    if activity is :strolling(_) {
      every spot: Cell { not party.is_open_to(guest, spot, scape) }
    }
  }

  // She doesn't dance without the music for it.
  claim if @volume is :silent | :soft { @minds[id].activity != :dancing }

  // If she gets to a guest who is alone, that guest's minutes start afresh. Her turn changes
  // nothing else in anyone else's mind.
  claim every other: GuestId {
    other == id
      or @minds[other]
        == if @minds[id].activity is :talking(spot) and (old self).is_alone_at(other, spot) {
          Mind { ..(old @minds[other]), since: @now }
        } else {
          old @minds[other]
        }
  }

  // She doesn't squeeze past anyone, since nobody else moves to let her by.
  claim every other: GuestId {
    other == id or @floor.places[other] == old @floor.places[other]
  }

  is_rethinking = @now >= @minds[id].rethinks
  match @minds[id].activity {
    :expected => if @now >= @guest(id).arrives and @floor.enter(id) {
      @report(:arrived(id))
      @choose(id, scape)
    }
    :strolling(to) => if @head_for(id, cell => cell == to) is not :on_the_way { @choose(id, scape) }
    :joining(spot) => match @approach(id, spot) {
      :there => @take_place(id, spot)
      :on_the_way => {}
      :blocked => @choose(id, scape)
    }
    :talking(spot) => if is_rethinking { @reconsider(id, spot, scape) }
    :fetching_cake => @fetch_cake(id, scape)
    :dancing => @dance(id, scape)
  }
}

fn Party.begin(edit self, id: GuestId, activity: Activity) {
  proved require if activity == :dancing { manners.is_bold(@guest(id)) }

  @minds[id].activity = activity
  @minds[id].since = @now
  @think_later(id)
}

// A guest has got to her group. If someone was alone there, the wait doesn't count toward her
// having had enough.
fn Party.take_place(edit self, id: GuestId, spot: Cell) {
  if @members(spot) is [waiting] { @minds[waiting].since = @now }
  @begin(id, :talking(spot))
}

fn Party.think_later(edit self, id: GuestId) { @minds[id].rethinks = @now + @rng.between(6, 12) }

fn Party.minutes_at_it(self, id: GuestId) -> Int {
  (@now - @minds[id].since) / evening.ticks_per_minute
}

// A guest is alone until somebody else has got to her group.
spec fn Party.is_alone_at(self, id: GuestId, spot: Cell) -> Bool {
  every other: GuestId { (@minds[other].activity == :talking(spot)) == (other == id) }
}

// Everyone else who is in a conversation, or on the way to it.
spec fn Party.is_company(self, id: GuestId, other: GuestId, spot: Cell) -> Bool {
  other != id
    and (@minds[other].activity == :talking(spot) or @minds[other].activity == :joining(spot))
}

// How many of those a guest knows, and how many she doesn't.
spec fn Party.familiar_faces(self, id: GuestId, spot: Cell) -> Int {
  range_list(0, guests.count).count(other => {
    @is_company(id, other, spot) and acquaintances.acquainted(@known.handshakes, id, other)
  })
}

spec fn Party.new_faces(self, id: GuestId, spot: Cell) -> Int {
  range_list(0, guests.count).count(other => {
    @is_company(id, other, spot) and not acquaintances.acquainted(@known.handshakes, id, other)
  })
}

// How a conversation looks to a guest who would be listening from `cell`.
fn Party.impression(self, id: GuestId, spot: Cell, cell: Cell, scape: Soundscape) -> Impression {
  // She sees who is really there, what they're discussing, and how well she'd hear.
  claim result.acquaintances == @familiar_faces(id, spot)
  claim result.strangers == @new_faces(id, spot)
  claim @conversations.get(spot) is some(talk) and result.topic == talk.topic
  claim result.hearing == @hearing_at(spot, cell, scape)

  var familiar = 0, strangers = 0
  for other in 0..guests.count {
    if other == id or @minds[other].activity.spot() != spot { continue }
    if @known.know(id, other) { familiar += 1 } else { strangers += 1 }
  }

  Impression {
    acquaintances: familiar,
    strangers,
    topic: @conversation(spot).topic,
    hearing: @hearing_at(spot, cell, scape),
  }
}

// Decides whether a guest stays in her conversation.
fn Party.reconsider(edit self, id: GuestId, spot: Cell, scape: Soundscape) {
  proved require @minds[id].activity == :talking(spot)
  spec seen = old @impression(id, spot, @place(id), scape)
  spec was_alone = old @is_alone_at(id, spot)
  spec waited = old @minutes_at_it(id)
  spec felt_minutes = waited / if old @is_seated(id) { 2 } else { 1 }

  // She never stays where she can't hear.
  claim if (old @hearing_at(spot, @place(id), scape)) == :drowned {
    @minds[id].activity != :talking(spot)
  }

  // If she has company, and cake doesn't tempt her, she stays just when she has no complaint.
  claim if not was_alone and @minds[id].activity != :fetching_cake {
    (@minds[id].activity == :talking(spot))
      == (manners.complaint(old @guest(id), seen, felt_minutes) is none)
  }

  // If she's alone and can hear, she waits for anyone she knows who is on the way. Otherwise she
  // waits two to five minutes, by her shyness, whether or not strangers are coming.
  claim if was_alone and seen.hearing != :drowned and @minds[id].activity != :fetching_cake {
    (@minds[id].activity == :talking(spot))
      == (seen.acquaintances > 0 or waited < 2 + (old @guest(id)).shyness / 3)
  }

  // Moving on from there is no walkout, and makes no news.
  claim if was_alone and seen.hearing != :drowned {
    @news == old @news and identical(@walkouts, old @walkouts)
  }

  group = @impression(id, spot, @place(id), scape)
  @think_later(id)
  if @is_tempted(id, scape) { return @begin(id, :fetching_cake) }
  if @members(spot).size == 1 and group.hearing != :drowned {
    // She's alone. She waits for anyone she knows who is on the way, or else for a few minutes.
    if group.acquaintances > 0 { return }
    if @minutes_at_it(id) >= 2 + @guest(id).shyness / 3 { @choose(id, scape) }
    return
  }

  // A seat makes the time pass more slowly.
  minutes = if @is_seated(id) { @minutes_at_it(id) / 2 } else { @minutes_at_it(id) }
  complaint = manners.complaint(@guest(id), group, minutes) else return
  @report(:left(id, complaint))
  @walkouts[(id, spot)] = @now
  @choose(id, scape)
}

type Plan = join(Cell) | start(Cell) | dance

// Whether a guest may set off for this spot. It has to have a place that she can get to, and she
// mustn't have just left it. If it has a group, she has to be able to hear it, and unless she's
// bold she has to know someone in it.
spec fn Party.may_set_off(self, id: GuestId, spot: Cell, scape: Soundscape) -> Bool {
  if not scape.is_audible(spot) or @has_just_left(id, spot) { return false }
  if not routes.has_way_in(@floor, @place(id), spot) { return false }
  if not @conversations.has(spot) { return true }
  @hearing_at(spot, spot, scape) != :drowned
    and @familiar_faces(id, spot) + @new_faces(id, spot) < 8
    and (@familiar_faces(id, spot) > 0 or @guest(id).shyness <= 3)
}

// Whether there's a group at this spot that a guest has no reason to pass over. She never picks the
// one that she's in or has given up on reaching.
spec fn Party.is_open_to(self, id: GuestId, spot: Cell, scape: Soundscape) -> Bool {
  @conversations.has(spot)
    and @familiar_faces(id, spot) + @new_faces(id, spot) > 0
    and @may_set_off(id, spot, scape)
    and @minds[id].activity.spot() != spot
}

// Whether a guest walked out of a group at this spot in the last two minutes.
spec fn Party.has_just_left(self, id: GuestId, spot: Cell) -> Bool {
  @walkouts.get((id, spot)) is some(time) and @now - time < 12
}

spec fn offers(plans: [(Plan, Int)], spot: Cell) -> Bool {
  plans.any(((plan, _)) => plan == :join(spot))
}

// Lists what a guest could do next, and how much she'd like to. `anywhere` has a few cells where
// she might start a group.
fn Party.plans(self, id: GuestId, anywhere: [Cell], scape: Soundscape) -> List<(Plan, Int)> {
  claim every (plan, _) in result {
    if plan is :join(spot) | :start(spot) { @may_set_off(id, spot, scape) }
  }

  // She considers every group that's open to her.
  claim every spot: Cell {
    if @is_open_to(id, spot, scape) { offers(result, spot) }
  }

  claim every (plan, _) in result {
    if plan == :dance {
      manners.is_bold(@guest(id)) and @volume is :lively | :deafening and @has_way_to_dance(id)
    }
  }

  guest = @guest(id)
  here = @place(id)
  var plans = List<(Plan, Int)>()
  for spot, _ in @conversations {
    invariant every done: Cell {
      if @is_open_to(id, done, scape) and not _rest.has(done) { offers(plans, done) }
    }

    group = @impression(id, spot, spot, scape)
    others = group.acquaintances + group.strangers
    if @minds[id].activity.spot() == spot or not 1 <= others < max_members { continue }
    liking = manners.appeal(guest, group) else continue
    if not @would_walk_to(id, spot) { continue }
    plans.push((:join(spot), liking + @comfort(id, spot) - here.steps_to(spot) / 8))
  }

  // She can also find somewhere to stand or sit, and wait for company.
  for spots in [anywhere, @floor.beside(:sofa), @floor.beside(:buffet)] {
    invariant every done: Cell {
      if @is_open_to(id, done, scape) { offers(plans, done) }
    }

    spot = @best_spot(id, spots, here, scape) else continue
    din = (scape.noise_at(spot) / 3.0).to_int() else panic("noise is finite")
    plans.push((:start(spot), 5 + @comfort(id, spot) - din))
  }

  if @minds[id].activity != :dancing
      and @urge_to_dance(id) is some(urge)
      and @has_way_to_dance(id) {
    plans.push((:dance, urge))
  }

  plans
}

const minutes_to_stay_away = 2

// A guest needs a way to a spot, and doesn't go straight back to one where she has walked out.
fn Party.would_walk_to(self, id: GuestId, spot: Cell) -> Bool {
  if @walkouts.get((id, spot)) is some(time) {
    if @now - time < evening.minutes(minutes_to_stay_away) { return false }
  }

  routes.has_way_in(@floor, @place(id), spot)
}

// The shyer a guest is, the more she likes to be by the sofa. Anyone with a plate likes to stay by
// the buffet.
fn Party.comfort(self, id: GuestId, spot: Cell) -> Int {
  seat = if @floor.is_near(:sofa, spot) { @guest(id).shyness } else { 0 }
  if @is_eating(id) and @floor.is_near(:buffet, spot) { seat + 10 } else { seat }
}

// Sets a guest off on whatever she likes best, give or take a whim.
fn Party.choose(edit self, id: GuestId, scape: Soundscape) {
  // She always moves on, and only to a group that the rule for joining allows.
  claim @minds[id].activity is :joining(_) | :strolling(_) | :dancing
  claim if @minds[id].activity is :joining(spot) { (old self).may_set_off(id, spot, scape) }

  // Choosing moves nobody.
  claim identical(@floor, old @floor)

  anywhere = List.filled_by(4, _ => any_cell(edit @rng))
  var plans = @plans(id, anywhere, scape)
  for edit plan in plans { plan.1 += @rng.below(6) }
  (best, _) = plans.max_by(((_, liking)) => liking) else return @stroll(id)
  match best {
    :join(spot) => @begin(id, :joining(spot))
    :dance => @begin(id, :dancing)
    :start(spot) => {
      @start_conversation(spot, @opening_topic(id))
      @begin(id, :joining(spot))
    }
  }
}

fn Party.opening_topic(edit self, id: GuestId) -> Topic {
  if manners.is_bold(@guest(id)) { return @guest(id).hobby }
  guests.any_topic(edit @rng, :small_talk)
}

fn any_cell(edit rng: Rng) -> Cell { grid.cells[rng.below(grid.cells.size)] }

fn Party.stroll(edit self, id: GuestId) { @begin(id, :strolling(any_cell(edit @rng))) }

type Progress = there | on_the_way | blocked

// Takes a step toward a place in a conversation, and a seat if it has one free.
fn Party.approach(edit self, id: GuestId, spot: Cell) -> Progress {
  if @floor.is_near(:sofa, spot) {
    sofa = @floor.area(:sofa)
    progress = @head_for(id, cell => cell.steps_to(spot) == 1 and sofa.has(cell))
    if progress != :blocked { return progress }
  }

  @head_for(id, cell => cell.steps_to(spot) == 1)
}

// Crossing the hall takes about five minutes. But a host who swings a piece to and fro can change
// the shortest way at every step, and so keep a guest dithering for good.
const minutes_to_give_up = 10

// Takes a step toward the nearest cell that `is_goal` accepts.
fn Party.head_for(edit self, id: GuestId, is_goal: fn(Cell) -> Bool) -> Progress {
  claim every other: GuestId {
    other == id or @floor.places[other] == old @floor.places[other]
  }

  if is_goal(@place(id)) { return :there }
  if @minutes_at_it(id) >= minutes_to_give_up { return :blocked }
  next = routes.first_step(@floor, @place(id), is_goal) else return :blocked
  if not @floor.walk(id, next) { panic("a route starts with a step to a free cell") }
  :on_the_way
}
