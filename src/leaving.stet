// When a guest leaves her conversation.
part of party

// How long a guest who is alone waits for company: from two minutes for the boldest, to five.
fn minutes_to_wait(guest: Guest) -> Int { 2 + guest.shyness / 3 }

// Decides whether a guest stays in her conversation.
fn Party.reconsider(edit self, id: GuestId, spot: Cell, scape: Soundscape) {
  proved require @minds[id].activity == :talking(spot)
  spec seen = old @impression(id, spot, @place(id), scape)
  spec was_alone = old @is_alone_at(id, spot)
  spec waited = old @minutes_at_it(id)
  spec felt_minutes = waited / if old @is_seated(id) { 2 } else { 1 }

  // She never stays where she can't hear.
  claim if (old @hearing_at(spot, @place(id), scape)) == :drowned {
    @minds[id].activity != :talking(spot)
  }

  // If she has company, and cake doesn't tempt her, she stays just when she has no complaint.
  claim if not was_alone and @minds[id].activity != :fetching_cake {
    (@minds[id].activity == :talking(spot))
      == (manners.complaint(old @guest(id), seen, felt_minutes) is none)
  }

  // If she's alone and can hear, she waits for anyone she knows who is on the way. Otherwise she
  // waits two to five minutes, by her shyness, whether or not strangers are coming.
  claim if was_alone and seen.hearing != :drowned and @minds[id].activity != :fetching_cake {
    (@minds[id].activity == :talking(spot))
      == (seen.acquaintances > 0 or waited < 2 + (old @guest(id)).shyness / 3)
  }

  // Moving on from there is no walkout, and makes no news.
  claim if was_alone and seen.hearing != :drowned {
    @news == old @news and identical(@walkouts, old @walkouts)
  }

  group = @impression(id, spot, @place(id), scape)
  @think_later(id)
  if @is_tempted(id, scape) { return @begin(id, :fetching_cake) }
  if @members(spot).size == 1 and group.hearing != :drowned {
    // She's alone. She waits for anyone she knows who is on the way, or else for a few minutes.
    if group.acquaintances > 0 { return }
    if @minutes_at_it(id) >= minutes_to_wait(@guest(id)) { @choose(id, scape) }
    return
  }

  // A seat makes the time pass more slowly.
  minutes = if @is_seated(id) { @minutes_at_it(id) / 2 } else { @minutes_at_it(id) }
  complaint = manners.complaint(@guest(id), group, minutes) else return
  @report(:left(id, complaint))
  @walkouts[(id, spot)] = @now
  @choose(id, scape)
}
