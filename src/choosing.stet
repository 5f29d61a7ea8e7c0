// How a guest chooses what to do next.
part of party

type Plan = join(Cell) | start(Cell) | dance

// A guest's liking for a plan is in the same points as a group's appeal, in manners.stet.
const liking_for_settling = 5
const liking_for_buffet_with_plate = 10
const steps_per_point_lost = 8
const noise_per_point_lost = 3.0

// Each plan gets a whim of fewer points than this.
const whim = 6

// How many cells she considers settling at, besides those by the sofa and the buffet.
const cells_to_consider = 4

// Whether a guest may set off for this spot. It has to have a place that she can get to, and she
// mustn't have just left it. If it has a group, she has to be able to hear it, and unless she's
// bold she has to know someone in it. The group's limit of eight, and the shyness of the bold, are
// written out so that they check the code's constants.
spec fn Party.may_set_off(self, id: GuestId, spot: Cell, scape: Soundscape) -> Bool {
  if not scape.is_audible(spot) or @has_just_left(id, spot) { return false }
  if not routes.has_way_in(@floor, @place(id), spot) { return false }
  if not @conversations.has(spot) { return true }
  @hearing_at(spot, spot, scape) != :drowned
    and @familiar_faces(id, spot) + @new_faces(id, spot) < 8
    and (@familiar_faces(id, spot) > 0 or @guest(id).shyness <= 3)
}

// Whether there's a group at this spot that a guest has no reason to pass over. She never picks the
// one that she's in or has given up on reaching.
spec fn Party.is_open_to(self, id: GuestId, spot: Cell, scape: Soundscape) -> Bool {
  @conversations.has(spot)
    and @familiar_faces(id, spot) + @new_faces(id, spot) > 0
    and @may_set_off(id, spot, scape)
    and @minds[id].activity.spot() != spot
}

// Whether a guest walked out of a group at this spot in the last two minutes.
spec fn Party.has_just_left(self, id: GuestId, spot: Cell) -> Bool {
  @walkouts.get((id, spot)) is some(time) and @now - time < spec_minutes(2)
}

spec fn offers(plans: [(Plan, Int)], spot: Cell) -> Bool {
  plans.any(((plan, _)) => plan == :join(spot))
}

// Lists what a guest could do next, and how much she'd like to. `anywhere` has a few cells where
// she might start a group.
fn Party.plans(self, id: GuestId, anywhere: [Cell], scape: Soundscape) -> List<(Plan, Int)> {
  claim every (plan, _) in result {
    if plan is :join(spot) | :start(spot) { @may_set_off(id, spot, scape) }
  }

  // She considers every group that's open to her.
  claim every spot: Cell {
    if @is_open_to(id, spot, scape) { offers(result, spot) }
  }

  claim every (plan, _) in result {
    if plan == :dance {
      manners.is_bold(@guest(id)) and @volume is :lively | :deafening and @has_way_to_dance(id)
    }
  }

  guest = @guest(id)
  here = @place(id)
  var plans = List<(Plan, Int)>()
  for spot, _ in @conversations {
    invariant every done: Cell {
      if @is_open_to(id, done, scape) and not _rest.has(done) { offers(plans, done) }
    }

    group = @impression(id, spot, spot, scape)
    others = group.acquaintances + group.strangers
    if @minds[id].activity.spot() == spot or not 1 <= others < max_members { continue }
    liking = manners.appeal(guest, group) else continue
    if not @would_walk_to(id, spot) { continue }
    trek = here.steps_to(spot) / steps_per_point_lost
    plans.push((:join(spot), liking + @comfort(id, spot) - trek))
  }

  // She can also find somewhere to stand or sit, and wait for company.
  for spots in [anywhere, @floor.beside(:sofa), @floor.beside(:buffet)] {
    invariant every done: Cell {
      if @is_open_to(id, done, scape) { offers(plans, done) }
    }

    spot = @best_spot(id, spots, here, scape) else continue
    din = (scape.noise_at(spot) / noise_per_point_lost).to_int() else panic("noise is finite")
    plans.push((:start(spot), liking_for_settling + @comfort(id, spot) - din))
  }

  if @minds[id].activity != :out_to_dance
      and @urge_to_dance(id) is some(urge)
      and @has_way_to_dance(id) {
    plans.push((:dance, urge))
  }

  plans
}

const minutes_to_stay_away = 2

// A guest needs a way to a spot, and doesn't go straight back to one where she has walked out.
fn Party.would_walk_to(self, id: GuestId, spot: Cell) -> Bool {
  if @walkouts.get((id, spot)) is some(time) {
    if @now - time < evening.minutes(minutes_to_stay_away) { return false }
  }

  routes.has_way_in(@floor, @place(id), spot)
}

// The shyer a guest is, the more she likes to be by the sofa. Anyone with a plate likes to stay by
// the buffet.
fn Party.comfort(self, id: GuestId, spot: Cell) -> Int {
  seat = if @floor.is_near(:sofa, spot) { @guest(id).shyness } else { 0 }
  if @is_eating(id) and @floor.is_near(:buffet, spot) {
    seat + liking_for_buffet_with_plate
  } else {
    seat
  }
}

// Sets a guest off on whatever she likes best, give or take a whim.
fn Party.choose(edit self, id: GuestId, scape: Soundscape) {
  // She always moves on, and only to a group that the rule for joining allows.
  claim @minds[id].activity is :joining(_) | :strolling(_) | :out_to_dance
  claim if @minds[id].activity is :joining(spot) { (old self).may_set_off(id, spot, scape) }

  // Choosing moves nobody.
  claim identical(@floor, old @floor)

  anywhere = List.filled_by(cells_to_consider, _ => any_cell(edit @rng))
  var plans = @plans(id, anywhere, scape)
  for edit plan in plans { plan.1 += @rng.below(whim) }
  (best, _) = plans.max_by(((_, liking)) => liking) else return @stroll(id)
  match best {
    :join(spot) => @begin(id, :joining(spot))
    :dance => @begin(id, :out_to_dance)
    :start(spot) => {
      @start_conversation(spot, @opening_topic(id))
      @begin(id, :joining(spot))
    }
  }
}

fn Party.opening_topic(edit self, id: GuestId) -> Topic {
  if manners.is_bold(@guest(id)) { return @guest(id).hobby }
  guests.any_topic(edit @rng, :small_talk)
}

fn any_cell(edit rng: Rng) -> Cell { grid.cells[rng.below(grid.cells.size)] }

fn Party.stroll(edit self, id: GuestId) { @begin(id, :strolling(any_cell(edit @rng))) }
