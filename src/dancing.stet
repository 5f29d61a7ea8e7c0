// The dancing, which draws the bold away from their conversations.
part of party

// Returns how much a guest would like to dance, or none if she wouldn't.
fn Party.urge_to_dance(self, id: GuestId) -> Int? {
  if not manners.is_bold(@guest(id)) { return none }
  beat = match @volume {
    :silent | :soft => return none
    :lively => 16
    :deafening => 26
  }

  beat - 3 * @guest(id).shyness
}

// People dance around the band, but not where they'd keep latecomers out.
fn is_dance_floor(band: Area, cell: Cell) -> Bool {
  band.widened(2).has(cell) and cell.steps_to(grid.door) > 2
}

// A guest who has set off to dance is only dancing while she's on the dance floor.
pub fn Party.is_dancing(self, id: GuestId) -> Bool {
  @minds[id].activity == :dancing and is_dance_floor(@floor.area(:band), @place(id))
}

fn Party.has_way_to_dance(self, id: GuestId) -> Bool {
  routes.has_way(@floor, @place(id), cell => is_dance_floor(@floor.area(:band), cell))
}

// She makes for the band, and then shuffles about in front of it for a few numbers.
fn Party.dance(edit self, id: GuestId, scape: Soundscape) {
  if @urge_to_dance(id) is none or @minutes_at_it(id) >= 8 { return @choose(id, scape) }
  band = @floor.area(:band)
  match @head_for(id, cell => is_dance_floor(band, cell)) {
    :on_the_way => {}
    :blocked => @choose(id, scape)
    :there => @shuffle_about(id, band)
  }
}

fn Party.shuffle_about(edit self, id: GuestId, band: Area) {
  next = @place(id).offset(@rng.between(-1, 1), @rng.between(-1, 1)) else return

  // If someone is in the way, she dances on the spot.
  if is_dance_floor(band, next) { _ = @floor.walk(id, next) }
}
