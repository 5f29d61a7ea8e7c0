// The state of the interface: the party, and how the host is watching it.
import ./party { Party }

pub type App { pub party: Party, pub is_paused: Bool = false, pub is_fast: Bool = false }

pub fn App.new() -> App { App { party: Party.new() } }

pub fn App.is_running(self) -> Bool { not @is_paused and not @party.is_over() }

// The real time between ticks. An evening takes six minutes, or a minute and a half if it's fast.
pub fn App.tick_period(self) -> Duration {
  if @is_fast { 60ms } else { 250ms }
}
