// Plays the game with no terminal.
import colors { ColorSupport }
import extra/term_ui as ui
import extra/tui { Frame }
import ../app { App }
import ../evening
import ../guests { GuestId }
import ../palette
import ../party { Party }
import ../view
import ../windows { Window }
import ./hosts
import ./model
import ./screens { Screen }

pub type Player { pub app: App, pub session: ui.Session }

// The doors are open, and the clock is about to start.
pub fn Player.new(size: (Int, Int) = (80, 24), seed: u32 = 1) -> Player {
  var app = App.new(seed)
  app.is_reading_help = false
  Player.of(app, size)
}

// The party is paused at eight, before anyone has come.
pub fn Player.paused(size: (Int, Int) = (80, 24), seed: u32 = 1) -> Player {
  var player = Player.new(size, seed)
  _ = player.press(" ")
  expect player.app.is_paused
  player
}

// The first racket will be at this window. No guests will get in the screen's way, and the buffet
// has been moved out of it.
pub fn Player.before_racket(window: Window, size: (Int, Int) = (80, 24)) -> Player {
  var player = Player.new(size)
  player.app.party = party.party_before_racket(window)
  _ = player.press("2h")
  player
}

// Takes up a game from this state.
pub fn Player.of(take app: App, size: (Int, Int) = (80, 24)) -> Player {
  var player = Player { app, session: ui.Session.new(size) }
  _ = player.draw()
  player
}

// Runs the view, which handles any keys and timers that are waiting.
pub fn Player.draw(edit self, support: ColorSupport = :true_color) -> Frame {
  @session.render((edit provider) => with ui.View = edit provider {
    view.show(edit @app, palette.look_for(support))
  })
}

pub fn Player.screen(edit self, support: ColorSupport = :true_color) -> Screen {
  Screen.new(@draw(support), support)
}

// Returns the screen after these keys are typed.
pub fn Player.press(edit self, keys: Str) -> Screen {
  @session.send_keys(keys)
  @screen()
}

// Returns the screen after this much real time.
pub fn Player.wait(edit self, time: Duration) -> Screen {
  for _ in 0..time.ms() / 250 {
    @session.advance(250ms)
    _ = @draw()
  }

  @screen()
}

// Tabs to a guest, and returns the screen with her in the panel.
pub fn Player.watch(edit self, id: GuestId) -> Screen {
  while @app.watched != id { _ = @press("\t") }
  @screen()
}

// Lets the party run, without drawing it and even during a pause, until the condition holds.
pub fn Player.run_until(edit self, is_done: fn(Party) -> Bool) -> Screen {
  while not is_done(@app.party) {
    expect not @app.party.is_over()
    @app.party.tick()
  }

  @screen()
}

// The same, until the clock first shows this time.
pub fn Player.run_to(edit self, time: Str) -> Screen {
  @run_until(party => evening.clock_face(party.now) == time)
}

// Carries the screen to shut a window, or to open it.
pub fn Player.set_shut(edit self, window: Window, is_shut: Bool) -> Screen {
  moves = hosts.screen_moves(@app.party.floor, screen => model.shuts(screen, window) == is_shut)
  for move in moves { @app.host(move) }
  expect model.shuts(@app.party.floor.placement(:screen), window) == is_shut
  @screen()
}
