// How each guest spends her evening.
part of party

// Gives a guest her turn in this tick.
fn Party.live(edit self, id: GuestId) {
  here = @floor.place_of(id) else {
    if @now >= @guest(id).arrives and @floor.enter(id) { @stroll(id) }
    return
  }

  match @minds[id].activity {
    :strolling(to) => if @head_for(id, here, cell => cell == to) is not :on_the_way {
      @begin(id, :standing)
    }
    :standing => if @now >= @minds[id].rethinks { @stroll(id) }
    :expected => panic("a guest in the hall has arrived")
  }
}

fn Party.begin(edit self, id: GuestId, activity: Activity) {
  @minds[id] = Mind { activity, since: @now, rethinks: @now + @rng.between(6, 18) }
}

fn Party.stroll(edit self, id: GuestId) {
  to = Cell { x: @rng.between(2, grid.width - 2), y: @rng.between(1, grid.height - 2) }
  @begin(id, :strolling(to))
}

type Progress = there | on_the_way | blocked

// Takes a step toward the nearest cell that `is_goal` accepts.
fn Party.head_for(edit self, id: GuestId, here: Cell, is_goal: fn(Cell) -> Bool) -> Progress {
  if is_goal(here) { return :there }
  next = routes.first_step(@floor, here, is_goal) else return :blocked
  if not @floor.walk(id, next) { panic("a route starts with a step to a free cell") }
  :on_the_way
}
