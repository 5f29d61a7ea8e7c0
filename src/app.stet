// The state of the interface: the party, and how the host is watching it.
import ./floor { Piece }
import ./party { Move, Party, Refusal }

pub type App {
  pub party: Party,
  pub held: Piece = :sofa,       // the piece that the arrows move
  pub refusal: Refusal? = none,  // why the host's last move came to nothing
  pub is_paused: Bool = false,
  pub is_fast: Bool = false,
}

pub fn App.new(seed: u32) -> App { App { party: Party.new(seed) } }

pub fn App.is_running(self) -> Bool { not @is_paused and not @party.is_over() }

// The real time between ticks. An evening takes six minutes, or a minute and a half if it's fast.
pub fn App.tick_period(self) -> Duration {
  if @is_fast { 60ms } else { 250ms }
}

pub fn App.host(edit self, move: Move) {
  @refusal = none
  @party.host(move) catch refusal { @refusal = refusal }
}
