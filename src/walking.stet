// How a guest gets to what she has chosen, a step at a time.
part of party

type Progress = there | on_the_way | blocked

// Takes a step toward a place in a conversation, and a seat if it has one free.
fn Party.approach(edit self, id: GuestId, spot: Cell) -> Progress {
  if @floor.is_near(:sofa, spot) {
    sofa = @floor.area(:sofa)
    progress = @head_for(id, cell => cell.steps_to(spot) == 1 and sofa.has(cell))
    if progress != :blocked { return progress }
  }

  @head_for(id, cell => cell.steps_to(spot) == 1)
}

// Crossing the hall takes about five minutes. But a host who swings a piece to and fro can change
// the shortest way at every step, and so keep a guest dithering for good.
const minutes_to_give_up = 10

// Takes a step toward the nearest cell that `is_goal` accepts.
fn Party.head_for(edit self, id: GuestId, is_goal: fn(Cell) -> Bool) -> Progress {
  claim every other: GuestId {
    other == id or @floor.places[other] == old @floor.places[other]
  }

  if is_goal(@place(id)) { return :there }
  if @minutes_at_it(id) >= minutes_to_give_up { return :blocked }
  next = routes.first_step(@floor, @place(id), is_goal) else return :blocked
  if not @floor.walk(id, next) { panic("a route starts with a step to a free cell") }
  :on_the_way
}
