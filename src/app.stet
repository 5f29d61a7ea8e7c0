// The state of the interface: the party, and how the host is watching it.
import ./floor { Layout, Piece }
import ./grid { Direction }
import ./guests { GuestId }
import ./party { Move, Party, Refusal }

// What the bottom line says for a moment, in place of the keys.
pub type Notice =
  | refused(Refusal)  // why the host's last move came to nothing
  | marked
  | no_mark
  | left_behind(List<Piece>)  // those that had no room at their marked places

pub type App {
  pub readonly seed: u32,
  pub party: Party,
  pub readonly cursor: (GuestId, GuestId),  // a row and a column of the chart
  pub held: Piece = :sofa,                  // the piece that the arrows move
  pub readonly mark: Layout? = none,
  pub notice: Notice? = none,
  pub readonly announcements: Size = 0,  // how many notices there have been
  pub readonly watched: GuestId = guests.shyest,
  pub is_reading_help: Bool = true,
  pub is_paused: Bool = false,
  pub is_fast: Bool = false,
}

pub fn App.new(seed: u32) -> App {
  party = Party.new(seed)
  App { seed, cursor: (guests.shyest, party.invited.kindred), party }
}

pub fn App.next_party(edit self) { @start_party(@seed +% 1) }

pub fn App.same_party(edit self) { @start_party(@seed) }

// Only the mark is kept from one party to another.
fn App.start_party(edit self, seed: u32) { self = App { ..App.new(seed), mark: @mark } }

// Watches the next guest, or with -1 the one before.
pub fn App.watch_next(edit self, step: Int) { @watched = (@watched + step).floor_mod(guests.count) }

// The cursor stops at the edges of the chart.
pub fn App.move_cursor(edit self, direction: Direction) {
  row = GuestId.of(@cursor.0 + direction.dy) else return
  column = GuestId.of(@cursor.1 + direction.dx) else return
  @cursor = (row, column)
}

pub fn App.is_running(self) -> Bool {
  not @is_reading_help and not @is_paused and not @party.is_over()
}

// The real time between ticks. An evening takes six minutes, or a minute and a half if it's fast.
pub fn App.tick_period(self) -> Duration {
  if @is_fast { 60ms } else { 250ms }
}

pub fn App.host(edit self, move: Move) {
  // A move may make these untrue.
  if @notice is some(:refused(_) | :left_behind(_)) { @notice = none }
  @party.host(move) catch refusal { @announce(:refused(refusal)) }
}

fn App.announce(edit self, take notice: Notice) {
  @notice = notice
  @announcements += 1
}

pub fn App.mark_layout(edit self) {
  // It remembers the layout and says so, and changes nothing else.
  claim @mark == old @party.floor.layout
  claim identical(self, App {
    ..old self,
    mark: @mark,
    notice: @notice,
    announcements: @announcements,
  })

  @mark = @party.floor.layout
  @announce(:marked)
}

pub fn App.bring_back(edit self) {
  // A piece goes nowhere but to its marked place, so with no mark nothing moves.
  claim every piece: Piece {
    @party.floor.placement(piece) == (old @party.floor.placement(piece))
      or (@mark is some(mark) and @party.floor.placement(piece) == mark.placement(piece))
  }

  // Until midnight they all get there, unless a guest is on the place of one that's away.
  claim if @mark is some(mark)
      and not @party.is_over()
      and (old @party.floor).allows_all(mark, mark) {
    every piece: Piece { @party.floor.placement(piece) == mark.placement(piece) }
  }

  // Even then, as many get there as can, and none is put down on a guest.
  claim if @mark is some(mark) and not @party.is_over() {
    (old @party.floor).is_nearest(mark, @party.floor.layout)
  }

  claim @party.volume == old @party.volume and @party.buffet == old @party.buffet
  claim @party.news == old @party.news and @held == old @held and @mark == old @mark

  mark = @mark else return @announce(:no_mark)
  @notice = none
  @party.host(:restore(mark)) catch refusal { return @announce(:refused(refusal)) }
  away = Piece.all.filter(piece => @party.floor.placement(piece) != mark.placement(piece))
  if not away.is_empty() { @announce(:left_behind(away)) }
}
