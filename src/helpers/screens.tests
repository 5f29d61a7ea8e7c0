// Plays the view on a terminal emulator, so that tests see the colors that a terminal is sent.
import colors { ColorSupport }
import random
import extra/term_ui as ui
import extra/tui { Color, Style }
import ../app { App }
import ../evening
import ../floor { Piece }
import ../grid { Direction }
import ../guests
import ../hall_view
import ../palette
import ../view

// One character on the screen.
pub data Glyph { char: Char, style: Style }

pub type Screen { pub readonly rows: List<List<Glyph>>, size: (Int, Int) }

pub fn Screen.new(state: App, support: ColorSupport, size: (Int, Int) = (80, 24)) -> Screen {
  var shown = copy state, session = ui.Session.new(size)
  frame = session.render((edit provider) => with ui.View = edit provider {
    view.show(edit shown, palette.look_for(support))
  })

  var display = tui.Display.new(tui.Modes { palette: support })
  var pane = tui.Pane.new(size.0, size.1, 0)
  _ = pane.push(display.draw(frame))
  Screen { rows: pane.frame(0).runs().map(runs => runs.flat_map(run => glyphs(run))), size }
}

fn glyphs(run: tui.Run) -> List<Glyph> {
  run.text.char_list().map(char => Glyph { char, style: run.style })
}

// The doors are open, and the party is paused at eight.
pub fn opened(seed: u32) -> App {
  var state = App.new(seed)
  state.is_reading_help = false
  state.is_paused = true
  state
}

// Plays on until the clock first shows this time.
pub fn run_to(edit state: App, time: Str) {
  while evening.clock_face(state.party.now) != time {
    expect not state.party.is_over()
    state.party.tick()
  }
}

fn Screen.scale(self) -> hall_view.Scale {
  hall_view.scale_within(@size.0 - 24, @size.1 - 7) else panic("the hall fits")
}

// Returns what's drawn in one cell of the hall, row by row.
pub fn Screen.cell(self, x: Int, y: Int) -> List<Glyph> {
  scale = @scale()
  @rows[2 + y * scale.rows..][..scale.rows].flat_map(row => {
    copy row[1 + x * scale.columns..][..scale.columns]
  })
}

// Returns the first place where these words are shown.
pub fn Screen.find(self, words: Str) -> List<Glyph> {
  for row in @rows {
    if text(row).cut_text(words) is (before, some(_)) {
      return copy row[before.char_count()..][..words.char_count()]
    }
  }

  panic("the screen doesn't show {words}")
}

// Returns the hall's walls, with their windows.
pub fn Screen.walls(self) -> List<Glyph> {
  width = @scale().hall_columns()
  hall = @rows[1..][..@scale().hall_rows()].map(row => copy row[..width])
  hall[0] + hall[hall.size - 1] + hall.flat_map(row => [row[0], row[width - 1]])
}

// Returns the rows of the column beside the hall.
pub fn Screen.side(self) -> List<List<Glyph>> {
  @rows[1..][..@scale().hall_rows()].map(row => copy row[@scale().hall_columns()..])
}

pub fn text(shown: [Glyph]) -> Text { shown.map(glyph => "{glyph.char}").join("") }

// One terminal for each size of the hall.
pub const sizes = [(80, 24), (107, 24), (107, 39), (134, 39)]

// Returns moments from an evening whose host meddles: one in every quarter of an hour, one at each
// of the hobbyists' handshakes, and the help and the chart.
pub fn moments(seed: u32) -> List<App> {
  var state = opened(seed), rng = random.new(seed), found: List<App> = [App.new(seed)]
  state.host(:softer)
  while not state.party.is_over() {
    state.party.tick()
    if rng.below(10) == 0 {
      state.held = Piece.all[rng.below(4)]
      state.host(match rng.below(12) {
        0 => :louder
        1 | 2 => :softer
        3 => :cake
        4 => :turn(state.held)
        else => :shift(state.held, Direction.all[rng.below(4)])
      })
    }

    is_shaking = [guests.shyest, state.party.invited.kindred].any(id => is_shaking_hands(state, id))
    if state.party.now % evening.minutes(15) == 0 or (is_shaking and state.party.now % 6 == 0) {
      state.watch_next(rng.below(guests.count))
      found.push(state)
    }
  }

  found
}

pub fn is_shaking_hands(state: App, id: guests.GuestId) -> Bool {
  state.party.known.handshakes.any(shake => {
    (shake.first == id or shake.second == id) and state.party.now - shake.time <= 6
  })
}

// Real terminals, which differ in their own two colors and in how they show the first 16.
pub type Monitor = white_on_black | black_on_white | linux_console

const xterm_colors = [
  0x000000, 0xcd0000, 0x00cd00, 0xcdcd00, 0x0000ee, 0xcd00cd, 0x00cdcd, 0xe5e5e5,
  0x7f7f7f, 0xff0000, 0x00ff00, 0xffff00, 0x5c5cff, 0xff00ff, 0x00ffff, 0xffffff,
]

const console_colors = [
  0x000000, 0xaa0000, 0x00aa00, 0xaa5500, 0x0000aa, 0xaa00aa, 0x00aaaa, 0xaaaaaa,
  0x555555, 0xff5555, 0x55ff55, 0xffff55, 0x5555ff, 0xff55ff, 0x55ffff, 0xffffff,
]

// Returns the colors in which a character and its background appear, each as 0xrrggbb. Bold
// brightens the first eight colors, and the Linux console has no bright backgrounds.
pub fn Monitor.shades(self, style: Style) -> (Int, Int) {
  (usual_ink, usual_paper): (Color, Color) = match self {
    :white_on_black => (:numbered(15), :numbered(16))
    :black_on_white => (:numbered(16), :numbered(15))
    :linux_console => (:white, :black)
  }

  color = if style.color == :usual { usual_ink } else { style.color }
  background = if style.background == :usual { usual_paper } else { style.background }
  var (ink, paper) = if style.reverse { (background, color) } else { (color, background) }
  if style.bold and number(ink) is some(n) and n < 8 { ink = :numbered(n + 8) }
  if self == :linux_console and number(paper) is some(n) and n < 16 { paper = :numbered(n % 8) }
  (@shade(ink), @shade(paper))
}

table number(color: Color) -> u8? {
  :black                  => 0
  :red                    => 1
  :green                  => 2
  :yellow                 => 3
  :blue                   => 4
  :magenta                => 5
  :cyan                   => 6
  :white                  => 7
  :numbered(n)            => n
  :usual or :rgb(_, _, _) => none
}

fn Monitor.shade(self, color: Color) -> Int {
  if color is :rgb(red, green, blue) { return Int(red) * 0x10000 + Int(green) * 0x100 + blue }
  n = Int(number(color) else panic("the usual colors have been replaced"))
  if n < 16 {
    return if self == :linux_console { console_colors[n] } else { xterm_colors[n] }
  }

  if n >= 232 { return (8 + 10 * (n - 232)) * 0x010101 }
  levels = [0, 95, 135, 175, 215, 255]
  levels[(n - 16) / 36] * 0x10000 + levels[(n - 16) / 6 % 6] * 0x100 + levels[(n - 16) % 6]
}

// The contrast of a character with its background, by the WCAG measure, which goes from 1 to 21.
pub fn Monitor.contrast(self, style: Style) -> F64 {
  (ink, paper) = @shades(style)
  (a, b) = (luminance(ink) + 0.05, luminance(paper) + 0.05)
  if a > b { a / b } else { b / a }
}

fn luminance(shade: Int) -> F64 {
  light = [16, 8, 0].map(shift => colors.srgb_to_linear(F64((shade >> shift) & 255) / 255.0))
  0.2126 * light[0] + 0.7152 * light[1] + 0.0722 * light[2]
}

expect Monitor.black_on_white.contrast(Style {}).to_fixed(1) == "21.0"
expect Monitor.black_on_white.contrast(Style { color: :rgb(255, 215, 90) }).to_fixed(1) == "1.4"
