// The cake, which draws guests away from their conversations.
part of party

const cakes_in_kitchen = 3
const slices_per_cake = 12

// How long a guest takes over a slice.
const minutes_to_eat = 20

// The chance that cake tempts a guest, each time that she thinks about leaving her group.
const usual_temptation = 0.12
const hobbyist_temptation = 0.5

pub type Buffet { pub readonly cakes: Size = cakes_in_kitchen, pub readonly slices: Size = 0 }

fn Buffet.bring_out_cake(edit self) fails Refusal {
  if @slices > 0 { fail Refusal.cake_already_out }
  if @cakes == 0 { fail Refusal.no_more_cake }
  @cakes -= 1
  @slices = slices_per_cake
}

// Returns false if the cake has all gone.
fn Buffet.take_slice(edit self) -> Bool {
  if @slices == 0 { return false }
  @slices -= 1
  true
}

pub fn Party.is_eating(self, id: GuestId) -> Bool {
  @minds[id].served is some(time) and @now - time < evening.minutes(minutes_to_eat)
}

fn is_at_table(buffet: Area, cell: Cell) -> Bool { buffet.widened(1).has(cell) }

fn Party.has_way_to_cake(self, id: GuestId) -> Bool {
  routes.has_way(@floor, @place(id), cell => is_at_table(@floor.area(:buffet), cell))
}

// How well a guest who went for cake would hear at the buffet. She doesn't mind the talk of the
// groups beside it, since it's the cake that gathers them.
fn Party.hearing_at_buffet(self, scape: Soundscape) -> Hearing {
  groups = scape.groups.filter(group => not @floor.is_near(:buffet, group.cell))
  sound.hearing(Soundscape { ..scape, groups }.noise_at(@floor.placement(:buffet).middle))
}

// Anyone may be tempted by cake, but nobody will brave a deafening noise for it.
fn Party.is_tempted(edit self, id: GuestId, scape: Soundscape) -> Bool {
  @buffet.slices > 0
    and not @is_eating(id)
    and @hearing_at_buffet(scape) != :drowned
    and @rng.chance(if @invited.is_of_pair(id) { hobbyist_temptation } else { usual_temptation })
    and @has_way_to_cake(id)
}

fn Party.fetch_cake(edit self, id: GuestId, scape: Soundscape) {
  buffet = @floor.area(:buffet)
  if @buffet.slices == 0 { return @choose(id, scape) }
  match @head_for(id, cell => is_at_table(buffet, cell)) {
    :on_the_way => {}
    :blocked => @choose(id, scape)
    :there => {
      if not @buffet.take_slice() { panic("there was a slice a moment ago") }
      @minds[id].served = @now
      if @buffet.slices == 0 { @report(:cake_finished(id)) }
      @choose(id, scape)
    }
  }
}
