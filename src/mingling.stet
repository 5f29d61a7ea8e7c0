// A guest's turn, and how a group looks to her.
part of party

// Gives a guest her turn in this tick.
fn Party.live(edit self, id: GuestId, scape: Soundscape) {
  // When the time comes to think about it, she leaves a group that she can't hear.
  claim if (old @minds[id].activity) is :talking(spot) and old @now >= old @minds[id].rethinks {
    if (old self).hearing_at(spot, (old self).place(id), scape) == :drowned {
      @minds[id].activity != :talking(spot)
    }
  }

  // If she's alone and someone she knows is on the way, only noise or cake can take her away.
  claim if (old @minds[id].activity) is :talking(spot) and (old self).is_alone_at(id, spot) {
    if (old self).familiar_faces(id, spot) > 0 and @minds[id].activity != :talking(spot) {
      @minds[id].activity == :fetching_cake
        or (old self).hearing_at(spot, (old self).place(id), scape) == :drowned
    }
  }

  // She only wanders off if there's no group that's open to her.
  claim before Party.begin(party, guest, activity) {
    if activity is :strolling(_) {
      every spot: Cell { not party.is_open_to(guest, spot, scape) }
    }
  }

  // She doesn't dance without the music for it.
  claim if @volume is :silent | :soft { @minds[id].activity != :out_to_dance }

  // If she gets to a guest who is alone, that guest's minutes start afresh. Her turn changes
  // nothing else in anyone else's mind.
  claim every other: GuestId {
    other == id
      or @minds[other]
        == if @minds[id].activity is :talking(spot) and (old self).is_alone_at(other, spot) {
          Mind { ..(old @minds[other]), since: @now }
        } else {
          old @minds[other]
        }
  }

  // She doesn't squeeze past anyone, since nobody else moves to let her by.
  claim every other: GuestId {
    other == id or @floor.places[other] == old @floor.places[other]
  }

  is_rethinking = @now >= @minds[id].rethinks
  match @minds[id].activity {
    :expected => if @now >= @guest(id).arrives and @floor.enter(id) {
      @report(:arrived(id))
      @choose(id, scape)
    }
    :strolling(to) => if @head_for(id, cell => cell == to) is not :on_the_way { @choose(id, scape) }
    :joining(spot) => match @approach(id, spot) {
      :there => @take_place(id, spot)
      :on_the_way => {}
      :blocked => @choose(id, scape)
    }
    :talking(spot) => if is_rethinking { @reconsider(id, spot, scape) }
    :fetching_cake => @fetch_cake(id, scape)
    :out_to_dance => @dance(id, scape)
  }
}

fn Party.begin(edit self, id: GuestId, activity: Activity) {
  proved require if activity == :out_to_dance { manners.is_bold(@guest(id)) }

  @minds[id].activity = activity
  @minds[id].since = @now
  @think_later(id)
}

// A guest has got to her group. If someone was alone there, the wait doesn't count toward her
// having had enough.
fn Party.take_place(edit self, id: GuestId, spot: Cell) {
  if @members(spot) is [waiting] { @minds[waiting].since = @now }
  @begin(id, :talking(spot))
}

// A guest thinks about doing something else every minute or two.
const min_ticks_to_rethink = evening.minutes(1)
const max_ticks_to_rethink = evening.minutes(2)

fn Party.think_later(edit self, id: GuestId) {
  @minds[id].rethinks = @now + @rng.between(min_ticks_to_rethink, max_ticks_to_rethink)
}

fn Party.minutes_at_it(self, id: GuestId) -> Int {
  (@now - @minds[id].since) / evening.ticks_per_minute
}

// A guest is alone until somebody else has got to her group.
spec fn Party.is_alone_at(self, id: GuestId, spot: Cell) -> Bool {
  every other: GuestId { (@minds[other].activity == :talking(spot)) == (other == id) }
}

// Everyone else who is in a conversation, or on the way to it.
spec fn Party.is_company(self, id: GuestId, other: GuestId, spot: Cell) -> Bool {
  other != id
    and (@minds[other].activity == :talking(spot) or @minds[other].activity == :joining(spot))
}

// How many of those a guest knows, and how many she doesn't.
spec fn Party.familiar_faces(self, id: GuestId, spot: Cell) -> Int {
  range_list(0, guests.count).count(other => {
    @is_company(id, other, spot) and acquaintances.acquainted(@known.handshakes, id, other)
  })
}

spec fn Party.new_faces(self, id: GuestId, spot: Cell) -> Int {
  range_list(0, guests.count).count(other => {
    @is_company(id, other, spot) and not acquaintances.acquainted(@known.handshakes, id, other)
  })
}

// How a conversation looks to a guest who would be listening from `cell`.
fn Party.impression(self, id: GuestId, spot: Cell, cell: Cell, scape: Soundscape) -> Impression {
  // She sees who is really there, what they're discussing, and how well she'd hear.
  claim result.acquaintances == @familiar_faces(id, spot)
  claim result.strangers == @new_faces(id, spot)
  claim @conversations.get(spot) is some(talk) and result.topic == talk.topic
  claim result.hearing == @hearing_at(spot, cell, scape)

  var familiar = 0, strangers = 0
  for other in 0..guests.count {
    if other == id or @minds[other].activity.spot() != spot { continue }
    if @known.know(id, other) { familiar += 1 } else { strangers += 1 }
  }

  Impression {
    acquaintances: familiar,
    strangers,
    topic: @conversation(spot).topic,
    hearing: @hearing_at(spot, cell, scape),
  }
}
