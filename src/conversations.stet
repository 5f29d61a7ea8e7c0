// How conversations start, get louder, change the subject, split and lead to introductions.
part of party

// A conversation is known by its *spot*, the cell that its members stand around.
pub data Conversation { topic: Topic, topic_since: Tick, voice: Voice = :murmuring }

// The number of cells around a spot.
const max_members = 8

// A group of this size may split, and those who leave it go no further than this.
const unwieldy = 6
const max_steps_to_split_off = 5

// How often a group adjusts its voice, and how long it keeps a topic at the least.
const ticks_to_adjust_voice = 3
const min_minutes_on_topic = 8

// The chances in each tick, once a group may do these at all.
const new_topic_chance = 0.05
const split_chance = 0.025

// The chance that a new topic is small talk, and not a member's hobby.
const small_talk_chance = 0.2

// The guests who are in the conversation now.
pub fn Party.members(self, spot: Cell) -> List<GuestId> {
  claim every id: GuestId {
    if @is_alone_at(id, spot) { result.size == 1 and result[0] == id }
  }

  claim if result.size == 1 { @is_alone_at(result[0], spot) }

  guests.ids.filter(id => @minds[id].activity == :talking(spot))
}

// It takes two to hold a conversation. With fewer it makes no noise, keeps its topic, and isn't
// shown.
pub fn Party.is_under_way(self, spot: Cell) -> Bool {
  @minds.count(mind => mind.activity == :talking(spot)) >= 2
}

// Its members, and those who are on their way to it.
fn Party.takers(self, spot: Cell) -> List<GuestId> {
  guests.ids.filter(id => @minds[id].activity.spot() == spot)
}

pub fn Party.conversation(self, spot: Cell) -> read Conversation {
  @conversations.get(spot) else panic("a conversation lasts while anyone is in it or on the way")
}

fn Party.start_conversation(edit self, spot: Cell, topic: Topic) {
  @conversations[spot] = Conversation { topic, topic_since: @now }
}

// Whether a new group would fit around this cell, clear of the door and of other groups.
fn Party.is_vacant(self, spot: Cell) -> Bool {
  2 <= spot.x < grid.width - 1
    and 1 <= spot.y < grid.height - 1
    and @floor.piece_at(spot) is none
    and @conversations.all((other, _) => other.steps_to(spot) >= 3)
}

// Returns the vacant one of these spots that best combines being quiet with being near `here`.
// It's never one where people couldn't hear, or that this guest wouldn't walk to.
fn Party.best_spot(self, id: GuestId, spots: [Cell], here: Cell, scape: Soundscape) -> Cell? {
  claim if result is some(spot) {
    not @conversations.has(spot) and @may_set_off(id, spot, scape)
  }

  spots
    .filter(spot => @is_vacant(spot) and scape.is_audible(spot))
    .sorted_by(spot => scape.noise_at(spot) + F64(here.steps_to(spot)) / 2.0)
    .first_where(spot => @would_walk_to(id, spot))
}

// The noise that someone at `cell` has to hear a conversation over. In a large group, that includes
// its own asides.
fn Party.noise_for(self, spot: Cell, cell: Cell, scape: Soundscape) -> F64 {
  scape.noise_at(cell, except: spot) + 2.0 * F64(max(@members(spot).size - 3, 0))
}

pub fn Party.hearing_at(self, spot: Cell, cell: Cell, scape: Soundscape) -> Hearing {
  // A group's own asides never make it easier to hear.
  claim if result != :drowned {
    sound.hearing(scape.noise_at(cell, except: spot)) != :drowned
  }

  sound.hearing(@noise_for(spot, cell, scape))
}

// Gives a conversation its turn in this tick.
fn Party.converse(edit self, spot: Cell, scape: Soundscape) {
  // It sets nobody dancing.
  claim every id: GuestId {
    if @minds[id].activity == :out_to_dance { (old @minds[id].activity) == :out_to_dance }
  }

  // It takes away nobody who is alone.
  claim every id: GuestId, at: Cell {
    if (old self).is_alone_at(id, at) { @minds[id] == old @minds[id] }
  }

  members = @members(spot)
  var talk = @conversation(spot)

  // People speak up for whoever is nearest the noise.
  if @now % ticks_to_adjust_voice == 0 {
    noises = members.map(id => @noise_for(spot, @place(id), scape))
    talk.voice = talk.voice.adjusted(noises.max() else scape.noise_at(spot))
  }

  is_stale = @now - talk.topic_since >= evening.minutes(min_minutes_on_topic)
  if is_stale and @is_under_way(spot) and @rng.chance(new_topic_chance) {
    talk.topic = @next_topic(members, talk.voice)
    talk.topic_since = @now
  }

  @conversations[spot] = talk
  if @rng.chance(@introduction_chance(members, talk.voice)) { @make_introduction(spot, scape) }
  if members.size >= unwieldy and @rng.chance(split_chance) { @split(spot, scape) }
}

// The boldest member who would rather talk about something else leads up to half of the group a
// few steps away.
fn Party.split(edit self, spot: Cell, scape: Soundscape) {
  // It takes away only members of this group, and sets none of them dancing.
  claim every id: GuestId {
    @minds[id] == old @minds[id]
      or ((old @minds[id].activity) == :talking(spot) and @minds[id].activity is :joining(_))
  }

  members = @members(spot)
  restless = members.filter(id => @guest(id).hobby != @conversation(spot).topic)
  leader = restless.min_by(id => @guest(id).shyness) else return
  topic = @guest(leader).hobby
  nearby = grid.cells.filter(cell => cell.steps_to(spot) <= max_steps_to_split_off)
  new_spot = @best_spot(leader, nearby, spot, scape) else return
  followers = members
    .filter(id => id != leader and @known.know(leader, id) and @would_walk_to(id, new_spot))
    .sorted_by(id => @guest(id).hobby != topic)
  if followers.is_empty() { return }
  prove every id in followers { @minds[id].activity == :talking(spot) }

  @start_conversation(new_spot, topic)
  @begin(leader, :joining(new_spot))
  for id in followers.first_items(members.size / 2 - 1) {
    invariant every other: GuestId {
      @minds[other] == old @minds[other]
        or ((old @minds[other].activity) == :talking(spot)
          and @minds[other].activity is :joining(_))
    }

    @begin(id, :joining(new_spot))
  }

  @report(:split(leader, topic))
}

// The chance in each tick that someone thinks of making an introduction. With no music at all,
// people feel overheard, and cake breaks the ice.
fn Party.introduction_chance(self, members: [GuestId], voice: Voice) -> F64 {
  var ease = if @volume == :silent { 0.4 } else { 1.0 }
  if members.any(id => @is_eating(id)) { ease *= 2.0 }
  ease * match voice {
    :murmuring | :chatting => 0.07
    :raised => 0.02
    :shouting => 0.01
  }
}

// Whether a guest could catch a name. The shyest won't shout hers, unless cake has given her
// courage.
fn Party.is_ready_to_meet(self, id: GuestId, spot: Cell, scape: Soundscape) -> Bool {
  match @hearing_at(spot, @place(id), scape) {
    :easy => true
    :strained => id != guests.shyest or @is_eating(id)
    :drowned => false
  }
}

// Whether a guest is in this conversation, and can hear it.
spec fn Party.is_listening(self, id: GuestId, spot: Cell, scape: Soundscape) -> Bool {
  @minds[id].activity == :talking(spot)
    and @floor.places[id] is some(cell)
    and @hearing_at(spot, cell, scape) != :drowned
}

// Whether this introduction is happening now, in this conversation, among three who can all hear.
spec fn Party.is_in_earshot(self, shake: Handshake, spot: Cell, scape: Soundscape) -> Bool {
  shake.time == @now
    and @is_listening(shake.first, spot, scape)
    and @is_listening(shake.second, spot, scape)
    and @is_listening(shake.introducer, spot, scape)
}

fn Party.possible_introductions(self, spot: Cell, scape: Soundscape) -> List<Handshake> {
  claim every shake in result { @is_in_earshot(shake, spot, scape) }

  ready = @members(spot).filter(id => @is_ready_to_meet(id, spot, scape))
  prove every id in ready { @is_listening(id, spot, scape) }
  var possible = List<Handshake>()
  for at, first in ready {
    invariant every shake in possible { @is_in_earshot(shake, spot, scape) }

    for second in ready[at + 1..] {
      for introducer in ready.filter(id => @known.can_introduce(id, first, second)) {
        possible.push(Handshake { first, second, introducer, time: @now })
      }
    }
  }

  possible
}

// Has a member introduce two others, if any of them can.
fn Party.make_introduction(edit self, spot: Cell, scape: Soundscape) {
  claim before Acquaintances.introduce(_, shake) { (old self).is_in_earshot(shake, spot, scape) }

  // "You two must meet!" comes before anything else, if they have the same hobby.
  var possible = @possible_introductions(spot, scape)
  if possible.any(shake => @is_match(shake)) { possible.retain(shake => @is_match(shake)) }
  urges = possible.map(shake => urge_to_introduce(shake))
  handshake = possible[@rng.weighted(urges) else return]
  if not @known.introduce(handshake) { panic("only proper introductions were considered") }
  @report(:introduced(handshake))

  // Two who find that they have the same hobby can talk of nothing else.
  if @is_match(handshake) {
    hobby = @guest(handshake.first).hobby
    @conversations[spot] = Conversation { ..@conversation(spot), topic: hobby, topic_since: @now }
  }
}

// The bolder a member is, the likelier she is to get the group onto her hobby.
fn Party.next_topic(edit self, members: [GuestId], voice: Voice) -> Topic {
  if voice == :shouting or @rng.chance(small_talk_chance) {
    return guests.any_topic(edit @rng, :small_talk)
  }

  boldness = members.map(id => F64(11 - @guest(id).shyness))
  speaker = @rng.weighted(boldness) else panic("everyone has some boldness")
  @guest(members[speaker]).hobby
}

fn Party.is_match(self, shake: Handshake) -> Bool {
  @guest(shake.first).hobby == @guest(shake.second).hobby
}

// People look out for the shyest guest.
fn urge_to_introduce(shake: Handshake) -> F64 {
  if shake.first == guests.shyest or shake.second == guests.shyest { 4.0 } else { 1.0 }
}
