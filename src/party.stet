// One evening at the hall. This module knows nothing about the screen.
part cake, choosing, conversations, dancing, leaving, mingling, noise, walking

import random { Rng }
import ./acquaintances { Acquaintances, Handshake }
import ./evening { Tick, midnight, spec_minutes }
import ./floor { Area, Floor, Layout, Piece }
import ./grid { Cell, Direction }
import ./guests { Guest, GuestId, GuestList, Topic }
import ./manners { Complaint, Impression }
import ./rackets { Racket, Schedule, Status }
import ./routes
import ./sound { Hearing, Soundscape, Source, Voice, Volume }

// All that the host can do.
pub type Move = shift(Piece, Direction) | turn(Piece) | restore(Layout) | louder | softer | cake

pub table Refusal  | message: Str {
  no_room          | "There's no room for it there."
  loudest          | "The band can't play any louder."
  softest          | "The band has already stopped."
  cake_already_out | "There's still cake on the buffet."
  no_more_cake     | "That was the last of the cake."
  too_late         | "The party is over."
}

pub type Activity =
  | expected
  | strolling(Cell)
  | joining(Cell)
  | talking(Cell)
  | fetching_cake
  | out_to_dance  // on her way to the dance floor, or on it

// The spot of the conversation that she's in, or on her way to.
pub fn Activity.spot(self) -> Cell? {
  if self is :joining(spot) | :talking(spot) { spot } else { none }
}

// What a guest is up to.
pub data Mind {
  activity: Activity = :expected,
  since: Tick = 0,
  // The tick at which she'll next think about doing something else.
  rethinks: Int = 0,
  // When she last took a slice of cake.
  served: Tick? = none,
}

pub type Event =
  | arrived(GuestId)
  | left(GuestId, Complaint)
  | introduced(Handshake)
  | split(GuestId, Topic)
  | cake_served
  | cake_finished(GuestId)
  | racket_coming(Racket)
  | racket_started(Racket)
  | racket_ended(Racket)

pub data News { time: Tick, event: Event }

pub type Party {
  pub readonly now: Tick = 0,
  pub readonly floor: Floor,
  pub readonly volume: Volume = :lively,
  pub readonly buffet: Buffet = Buffet {},
  pub readonly invited: GuestList,
  pub readonly schedule: Schedule,
  pub readonly minds: [Mind; guests.count] = [Mind {}; guests.count],
  pub readonly conversations: Map<Cell, Conversation> = Map(),
  pub readonly known: Acquaintances,
  pub readonly news: List<News> = [],
  // How many ticks have gone by with a racket on, and its window shut.
  pub readonly ticks_shut_out: Size = 0,
  // When each guest last walked out of a group at each spot.
  walkouts: Map<(GuestId, Cell), Tick> = Map(),
  rng: Rng,
}
  // Nobody shakes hands before she has arrived, so she arrives knowing only her old friends.
  claim every shake in @known.handshakes {
    @floor.places[shake.first] is not none and @floor.places[shake.second] is not none
  }

  // Only the bold ever dance.
  claim every id: GuestId {
    if @minds[id].activity == :out_to_dance { manners.is_bold(@invited.guests[id]) }
  }

  // From ten minutes before a racket, the news has the warning that it gave then.
  claim every racket in @schedule.rackets {
    if @now >= racket.starts - spec_minutes(10) {
      @news.any(
        news => news.event == :racket_coming(racket)
          and news.time == racket.starts - spec_minutes(10)
      )
    }
  }

// The same seed and the same moves give the same evening.
pub fn Party.new(seed: u32) -> Party {
  // The evening starts at eight, and nobody knows anyone but her old friends.
  claim result.now == 0 and result.known.handshakes.is_empty()

  var rng = random.new(seed)
  invited = guests.invite(edit rng)
  Party {
    floor: Floor.new(),
    invited,
    schedule: Schedule.new(seed),
    known: Acquaintances.new(),
    rng,
  }
}

pub fn Party.guest(self, id: GuestId) -> read Guest { @invited.guests[id] }

pub fn Party.name(self, id: GuestId) -> Str { @invited.guests[id].name }

pub fn Party.place(self, id: GuestId) -> Cell { @floor.place_of(id) else panic("she has arrived") }

pub fn Party.is_seated(self, id: GuestId) -> Bool {
  @floor.place_of(id) is some(cell) and @floor.area(:sofa).has(cell)
}

fn Party.report(edit self, event: Event) { @news.push(News { time: @now, event }) }

pub fn Party.is_over(self) -> Bool { @now == midnight }

// Lets one tick go by.
pub fn Party.tick(edit self) {
  // The clock moves on until midnight, and after that nothing happens.
  claim if old @now < midnight { @now == old @now + 1 } else { identical(self, old self) }

  // No handshake is ever forgotten, so none can be repeated later in the evening.
  claim @known.handshakes.first_items((old @known.handshakes).size) == old @known.handshakes

  // Each handshake is recorded with the time at which it happened.
  claim before Acquaintances.introduce(_, shake) { shake.time == old @now }

  // Every handshake comes of an introduction in a conversation, judged by the hall's real noise.
  claim never uses Acquaintances.introduce except [Party.make_introduction]
  claim before Party.make_introduction(_, _, heard) { identical(heard, (old self).soundscape()) }

  // Guests judge groups by that noise too.
  claim before Party.live(_, _, heard) { identical(heard, (old self).soundscape()) }

  // Nobody's name, hobby or shyness changes.
  claim identical(@invited, old @invited)

  // Nor does when or where a racket comes.
  claim @schedule == old @schedule

  // A tick counts as shut out just if a racket was on, and wasn't heard.
  claim @ticks_shut_out - (old @ticks_shut_out) == if (old self).is_shutting_out() { 1 } else { 0 }

  // Nobody sets off for a group that she couldn't hear, whether by herself or in a split.
  claim before Party.begin(_, _, activity) {
    if activity is :joining(spot) { (old self).soundscape().is_audible(spot) }
  }

  // Nobody sets off for cake while the noise at the buffet would drown out talk.
  claim before Party.begin(party, _, activity) {
    if activity == :fetching_cake { party.hearing_at_buffet((old self).soundscape()) != :drowned }
  }

  // Nor does anyone set off for a place where she has just walked out of a group.
  claim before Party.begin(party, guest, activity) {
    if activity is :joining(spot) { not party.has_just_left(guest, spot) }
  }

  // Unless she's only wandering, she has a way to whatever she sets off for.
  claim before Party.begin(party, guest, activity) {
    match activity {
      :joining(spot) => routes.has_way_in(party.floor, party.place(guest), spot)
      :fetching_cake => party.has_way_to_cake(guest)
      :out_to_dance => party.has_way_to_dance(guest)
      :strolling(_) | :talking(_) | :expected => true
    }
  }

  // Once a tick has gone by, nobody is dancing unless the band is lively or louder.
  claim if old @now < midnight and @volume is :silent | :soft {
    every id: GuestId { @minds[id].activity != :out_to_dance }
  }

  if @is_over() { return }
  if @racket() is some((_, :shut_out)) { @ticks_shut_out += 1 }
  scape = @soundscape()
  for id in 0..guests.count {
    invariant if @volume is :silent | :soft {
      every earlier in 0..id { @minds[earlier].activity != :out_to_dance }
    }

    @live(id, scape)
  }

  for spot in @conversations.keys() {
    if @takers(spot).is_empty() {
      _ = @conversations.swap_remove(spot)
    } else {
      @converse(spot, scape)
    }
  }

  @advance_clock()
}

// The news tells of a racket as soon as the clock shows its time, and not a tick later.
fn Party.advance_clock(edit self) {
  @now += 1
  for racket in @schedule.rackets {
    event = if @now == racket.warned() {
      Event.racket_coming(racket)
    } else if @now == racket.starts {
      :racket_started(racket)
    } else if @now == racket.ends() {
      :racket_ended(racket)
    } else {
      continue
    }

    @news.push(News { time: @now, event })
  }
}

pub fn Party.host(edit self, move: Move) fails Refusal {
  // The host can't direct anyone. This lists what may change, so that it covers any new field.
  claim identical(self, Party {
    ..old self,
    floor: @floor,
    volume: @volume,
    buffet: @buffet,
    news: @news,
  })

  claim @floor.places == old @floor.places

  // A move that's refused changes nothing, and after midnight they all are.
  claim if fails { identical(self, old self) }
  claim if old @now == midnight { fails }

  // Until then, the volume and the cake are only refused for a reason, and a layout never is.
  claim if old @now < midnight {
    match move {
      :louder => fails == (old @volume == :deafening)
      :softer => fails == (old @volume == :silent)
      :cake => fails == (old @buffet.slices > 0 or old @buffet.cakes == 0)
      :restore(_) => succeeds
      :shift(_, _) | :turn(_) => true
    }
  }

  // Each move changes only what it's about. A piece that's brought back goes nowhere but to its
  // mark.
  claim every piece: Piece {
    if @floor.placement(piece) != old @floor.placement(piece) {
      match move {
        :shift(moved, _) | :turn(moved) => moved == piece
        :restore(mark) => @floor.placement(piece) == mark.placement(piece)
        :louder | :softer | :cake => false
      }
    }
  }

  claim Int(@volume) - Int(old @volume) == match move {
    :louder if succeeds => 1
    :softer if succeeds => -1
    else => 0
  }

  // A cake has twelve slices. That's written out so that it checks `slices_per_cake`.
  claim if move == :cake and succeeds {
    @buffet.slices == 12
      and @buffet.cakes == (old @buffet.cakes) - 1
      and @news == old @news + [News { time: @now, event: :cake_served }]
  } else {
    @buffet == old @buffet and @news == old @news
  }

  if @is_over() { fail Refusal.too_late }
  match move {
    :shift(piece, direction) => if not @floor.shift(piece, direction) { fail Refusal.no_room }
    :turn(piece) => if not @floor.turn(piece) { fail Refusal.no_room }
    :restore(mark) => @floor.restore(mark)
    :louder => @volume = @volume.louder() else fail Refusal.loudest
    :softer => @volume = @volume.softer() else fail Refusal.softest
    :cake => {
      @buffet.bring_out_cake()
      @report(:cake_served)
    }
  }
}
