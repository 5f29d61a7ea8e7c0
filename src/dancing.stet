// The dancing, which draws the bold away from their conversations.
part of party

// A bold guest's liking for a dance, in the same points as her other plans.
const liking_for_lively_beat = 16
const liking_for_deafening_beat = 26
const points_lost_per_shyness = 3

// This includes the time that it takes her to get to the dance floor.
const minutes_to_dance = 8

// Returns how much a guest would like to dance, or none if she wouldn't.
fn Party.urge_to_dance(self, id: GuestId) -> Int? {
  if not manners.is_bold(@guest(id)) { return none }
  beat = match @volume {
    :silent | :soft => return none
    :lively => liking_for_lively_beat
    :deafening => liking_for_deafening_beat
  }

  beat - points_lost_per_shyness * @guest(id).shyness
}

// People dance around the band, but not where they'd keep latecomers out.
fn is_dance_floor(band: Area, cell: Cell) -> Bool {
  band.widened(2).has(cell) and cell.steps_to(grid.door) > 2
}

// A guest who is out to dance is only dancing while she's on the dance floor.
pub fn Party.is_dancing(self, id: GuestId) -> Bool {
  @minds[id].activity == :out_to_dance and is_dance_floor(@floor.area(:band), @place(id))
}

fn Party.has_way_to_dance(self, id: GuestId) -> Bool {
  routes.has_way(@floor, @place(id), cell => is_dance_floor(@floor.area(:band), cell))
}

// She makes for the band, and then shuffles about in front of it for a few numbers.
fn Party.dance(edit self, id: GuestId, scape: Soundscape) {
  if @urge_to_dance(id) is none or @minutes_at_it(id) >= minutes_to_dance {
    return @choose(id, scape)
  }

  band = @floor.area(:band)
  match @head_for(id, cell => is_dance_floor(band, cell)) {
    :on_the_way => {}
    :blocked => @choose(id, scape)
    :there => @shuffle_about(id, band)
  }
}

fn Party.shuffle_about(edit self, id: GuestId, band: Area) {
  next = @place(id).offset(@rng.between(-1, 1), @rng.between(-1, 1)) else return

  // If someone is in the way, she dances on the spot.
  if is_dance_floor(band, next) { _ = @floor.walk(id, next) }
}
