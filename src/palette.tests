// What the game looks like on each kind of terminal.
import colors { ColorSupport }
import crc
import random
import ./app { App }
import ./evening
import ./grid { Cell, Direction }
import ./helpers/model
import ./helpers/monitors { Monitor }
import ./helpers/players { Player }
import ./helpers/screens { Glyph, Screen }
import ./helpers/staging
import ./windows { Window }

// The checksums cover every character and its style. A change to the look has to renew them.
test "with full or 256 colors, the hall and the chart keep their look" {
  (support, checksums) = each<(ColorSupport, List<u32>)>(
    (:true_color, [3234906688, 3177406092, 1208016449, 2865016397]),
    (:ansi256, [902107152, 2949575910, 1603892151, 2932820620]),
  )

  var player = Player.paused(seed: 3), found = List<u32>()
  for time in ["8:00", "8:35", "9:35", "12:00"] {
    _ = player.run_to(time)
    found.push(crc.crc32(0, "{player.screen(support).rows}"))
  }

  expect found == checksums
}

fn backgrounds(glyphs: [Glyph]) -> Set<Color> {
  Set.of(glyphs.map(glyph => glyph.style.background))
}

// Returns the backgrounds of the floor, from its quietest to its loudest.
fn floor_backgrounds(support: ColorSupport) -> Set<Color> {
  var player = Player.paused(seed: 3)
  screen = player.screen(support)
  bare = grid.cells.filter(cell => player.app.party.floor.piece_at(cell) is none)
  backgrounds(bare.flat_map(cell => screen.cell(cell)))
}

test "with 16 colors, the floor's marks can be seen wherever it has them with no colors" {
  var player = Player.paused(each(screens.sizes), seed: 3), marks = 0
  screen = player.screen(:ansi16)
  plain = player.screen(:no_color)
  for cell in grid.cells.filter(cell => player.app.party.floor.piece_at(cell) is none) {
    drawn = screen.cell(cell)
    expect screens.text(drawn) == plain.text_at(cell)
    for glyph in drawn.filter(glyph => glyph.char != ' ') {
      expect glyph.style.color != glyph.style.background
      marks += 1
    }
  }

  expect marks == 188
}

test "with 16 colors, the screen and the band stand out from the floor, at any volume" {
  var player = Player.paused(each(screens.sizes), seed: 3)
  _ = player.press("-".repeat(each(0..=2)))
  screen = player.screen(:ansi16)
  (x, y) = each((20, 13), (21, 13), (22, 13), (23, 13), (24, 13), (20, 2), (21, 2), (22, 2))
  expect not backgrounds(screen.cell(Cell { x, y })).has_any(floor_backgrounds(:ansi16))
}

// Where the two hobbyists are at 8:41, with seed 3.
const kims_place = Cell { x: 16, y: 7 }
const toms_place = Cell { x: 9, y: 12 }

test "with 16 colors, a rug for films and both hobbyists stand out" {
  var player = Player.paused(each(screens.sizes), seed: 3)
  _ = player.run_to("8:41")
  screen = player.screen(:ansi16)
  rug = screen.cell(Cell { x: 7, y: 13 })
  (kim, tom) = (screen.cell(kims_place), screen.cell(toms_place))
  expect screens.text(kim).contains("K") and screens.text(tom).contains("T")
  expect not backgrounds(rug + kim + tom).has_any(floor_backgrounds(:ansi16))
  for id in guests.ids.filter(id => not player.app.party.invited.is_of_pair(id)) {
    place = player.app.party.place(id)
    expect not backgrounds(screen.cell(place)).has_any(backgrounds(kim + tom))
  }
}

// Returns the styles of the characters that aren't blank, each once.
fn inked(glyphs: [Glyph]) -> List<Style> {
  var styles = List<Style>()
  for glyph in glyphs.filter(glyph => glyph.char != ' ') { styles.push_unique(glyph.style) }
  styles
}

// A seed for each size of the hall.
const evenings: List<(u32, (Int, Int))> = List.filled_by(4, at => (u32(at + 1), screens.sizes[at]))

// Returns moments from an evening whose host meddles: one in every quarter of an hour, one at each
// of the hobbyists' handshakes, and the help and the chart.
fn moments(seed: u32) -> List<App> {
  var app = Player.paused(seed: seed).app
  var rng = random.new(seed)
  var found: List<App> = [App.new(seed)]
  app.host(:softer)
  while not app.party.is_over() {
    app.party.tick()
    if rng.below(10) == 0 {
      app.held = Piece.all[rng.below(4)]
      app.host(match rng.below(12) {
        0 => :louder
        1 | 2 => :softer
        3 => :cake
        4 => :turn(app.held)
        else => :shift(app.held, Direction.all[rng.below(4)])
      })
    }

    is_shaking =
      [guests.shyest, app.party.invited.kindred].any(id => model.is_shaking_hands(app.party, id))
    if app.party.now % evening.minutes(15) == 0 or (is_shaking and app.party.now % 6 == 0) {
      app.watch_next(rng.below(guests.count))
      found.push(app)
    }
  }

  found
}

test "no character is drawn in the color of its own background, on any terminal" {
  (seed, size) = each(evenings)
  for app in moments(seed) {
    var player = Player.of(app, size)
    for support in ColorSupport.all {
      for style in inked(player.screen(support).rows.flat_map(row => row)) {
        for monitor in Monitor.all { expect monitor.contrast(style) > 1.0 }
      }
    }
  }
}

fn is_showing_hall(app: App) -> Bool { not app.is_reading_help and not app.party.is_over() }

type Thing = floor | rug | piece | hobbyist | watched_guest | handshaker

// Returns what a cell's background should tell of. Any other guest shows what she's on.
fn thing_at(app: App, cell: Cell) -> Thing {
  party = app.party
  if party.floor.places.find(cell) is some(id) {
    if party.invited.is_of_pair(id) { return :hobbyist }
    if model.is_shaking_hands(party, id) { return :handshaker }
    if id == app.watched { return :watched_guest }
  }

  if party.floor.piece_at(cell) is not none { return :piece }
  is_rug =
    party.conversations.any((spot, _) => spot.steps_to(cell) <= 1 and party.members(spot).size >= 2)
  if is_rug { :rug } else { :floor }
}

test "with 16 colors, all of the hall can be read, and no two kinds of thing share a background" {
  (seed, size) = each(evenings)
  var seen = Map<(Monitor, Int), Set<Thing>>()
  for app in moments(seed).filter(app => is_showing_hall(app)) {
    var player = Player.of(app, size)
    screen = player.screen(:ansi16)
    for cell in grid.cells {
      (thing, drawn) = (thing_at(app, cell), screen.cell(cell))
      for monitor in Monitor.all {
        for style in inked(drawn) { expect monitor.contrast(style) >= 3.0 }
        for glyph in drawn {
          seen.get_or_insert((monitor, monitor.shades(glyph.style).1), Set()).add(thing)
        }
      }
    }
  }

  // A handshake is over in a minute, and has a mark of its own.
  for _, things in seen {
    expect things.size == 1 or things == Set.of([Thing.piece, :handshaker])
  }

  expect Thing.all.all(thing => seen.any((_, things) => things.has(thing)))
}

fn expect_easy_to_read(screen: Screen, phrases: [Str]) {
  for style in inked(phrases.flat_map(words => screen.find(words))) {
    for monitor in [Monitor.black_on_white, :white_on_black] {
      expect monitor.contrast(style) >= 4.5
    }
  }
}

test "a racket that's coming or heard is easy to read, on white and on black" {
  support = each(ColorSupport.true_color, :ansi256, :ansi16)
  var player = Player.paused(seed: 3)
  _ = player.run_to("8:41")
  expect_easy_to_read(player.screen(support), [
    "►??◄",
    "? top left window",
    "Coming at 8:50, open",
    "Warning: bagpipes at the top left window, from 8:50.",
  ])

  _ = player.run_to("8:51")
  expect_easy_to_read(player.screen(support), ["►!!◄", "! top left window", "Heard until 9:30"])
}

test "a racket whose window is shut is easy to read, on white and on black" {
  support = each(ColorSupport.true_color, :ansi256, :ansi16)
  var player = Player.paused(seed: 4)
  _ = player.press("4hh")
  _ = player.run_to("8:35")
  expect_easy_to_read(player.screen(support), [
    "►++◄",
    "+ bottom right window",
    "Coming at 8:41, shut",
  ])
  _ = player.run_to("8:45")
  expect_easy_to_read(player.screen(support), [
    "►xx◄",
    "x bottom right window",
    "Shut out until 9:21",
  ])
}

// Returns all that tells of a racket: whatever in the walls isn't wall, its two rows in the side
// column, and every line of news about it, without the time.
fn racket_signs(screen: Screen) -> List<Glyph> {
  in_wall = screen.walls().filter(glyph => not "╭╮╰╯─│»═║".char_list().has(glyph.char))
  side = screen.side()
  at = side.find_where(row => screens.text(row).contains("window")) else panic("it's shown")
  news = screen.news().filter(row => screens.text(row).contains("window"))
  expect in_wall.size >= 3 and screens.text(news[0]).contains("Warning")
  in_wall + side[at] + side[at + 1] + news.flat_map(row => copy row[7..])
}

test "all that tells of a racket is easy to read, in each state, at any window, in any colors" {
  (window, size, is_shut) = (each(Window.all), each(screens.sizes), each(false, true))
  var player = Player.before_racket(window, size)
  _ = player.set_shut(window, is_shut)
  racket = player.app.party.schedule.rackets[0]
  for (time, open, shut) in [
    (racket.warned(), Status.coming, Status.coming_but_shut),
    (racket.starts, Status.heard, Status.shut_out),
  ] {
    _ = player.run_until(party => party.now == time)
    expect player.app.party.racket() == (racket, if is_shut { shut } else { open })
    for support in [ColorSupport.true_color, :ansi256, :ansi16] {
      for style in inked(racket_signs(player.screen(support))) {
        for monitor in Monitor.all {
          // The console's only yellow background is brown, on which black comes to 4.0.
          expect monitor.contrast(style) >= if monitor == :linux_console { 4.0 } else { 4.5 }
        }
      }
    }
  }
}

// With no colors, a piece is a reversed block.
fn is_block(glyphs: [Glyph]) -> Bool { glyphs.all(glyph => glyph.style.reverse) }

test "with no colors, all of the sofa shows under its sitters, and so does all of the screen" {
  var player = Player.paused(each(screens.sizes), seed: 3)
  _ = player.press("-")
  _ = player.run_to("8:10")
  screen = player.screen(:no_color)
  seats = [19, 20, 21].map(x => screen.text_at(Cell { x, y: 6 }))
  expect seats[0].contains("D") and seats[1].contains("S")
  expect seats[2].bytes.all(byte => not byte.is_letter())
  for x in 19..=21 { expect is_block(screen.cell(Cell { x, y: 6 })) }
  for x in 20..=24 { expect is_block(screen.cell(Cell { x, y: 13 })) }
  for (x, y) in [(18, 6), (22, 6), (19, 13), (25, 13)] {
    expect not is_block(screen.cell(Cell { x, y }))
  }
}

test "with no colors, both hobbyists stand out, and another guest who is watched doesn't look like one" {
  var player = Player.paused(each(screens.sizes), seed: 3)
  _ = player.run_to("8:41")
  player.app.watch_next(each(0, 1))
  screen = player.screen(:no_color)
  (kim, tom) = (screen.cell(kims_place), screen.cell(toms_place))
  (fay, gus) = (screen.cell(Cell { x: 8, y: 12 }), screen.cell(player.app.party.place(1)))
  for (drawn, initial, is_hobbyist) in [
    (kim, "K", true),
    (tom, "T", true),
    (fay, "F", false),
    (gus, "G", false),
  ] {
    letter = drawn.first_where(glyph => "{glyph.char}" == initial) else panic("she's there")
    expect letter.style.reverse == is_hobbyist and screens.text(drawn).contains("♥") == is_hobbyist
  }
}

// Checks that the pieces, the hobbyists and the watched guest can each be read off the hall, and
// that nothing else passes for them.
fn expect_clear_with_no_colors(app: App, screen: Screen) {
  party = app.party
  for cell in grid.cells {
    expect is_block(screen.cell(cell)) == (party.floor.piece_at(cell) is not none)
  }

  for id in guests.ids {
    place = party.floor.place_of(id) else continue
    drawn = screen.cell(place)
    initial =
      drawn.first_where(glyph => glyph.char == Char(party.name(id)[0])) else panic("she's shown")
    is_hobbyist = party.invited.is_of_pair(id)
    expect (initial.style.reverse and initial.style.bold) == is_hobbyist
    expect initial.style.italic == is_hobbyist
    expect initial.style.underline == (id == app.watched)

    // The smallest hall has room for only one sign, and the heart gives way.
    text = screens.text(drawn)
    is_shaking = model.is_shaking_hands(party, id)
    is_dancing = not is_shaking and party.is_dancing(id)
    is_eating = not is_shaking and not is_dancing and party.is_eating(id)
    expect (text.contains("*") or (text.contains("\\") and text.contains("/"))) == is_shaking
    expect text.contains("♪") == is_dancing and text.contains("▴") == is_eating
    is_full = drawn.size == 2 and (is_shaking or is_dancing or is_eating)
    expect text.contains("♥") == (is_hobbyist and not is_full)
  }
}

test "with no colors, the pieces and the hobbyists can be made out all evening" {
  ((seed, size), support) = (each(evenings), each(ColorSupport.no_color, :plain))
  for app in moments(seed).filter(app => is_showing_hall(app)) {
    var player = Player.of(app, size)
    expect_clear_with_no_colors(app, player.screen(support))
  }
}

test "with no colors, the sofa and the hobbyists can be made out, whoever sits and whoever is watched" {
  var player = Player.paused(each(screens.sizes), seed: 3)
  _ = player.press(each("", "r"))
  seats = grid.cells.filter(cell => player.app.party.floor.piece_at(cell) == :sofa)

  // The first of these is the shyest guest.
  taken = each([0], [1], [2], [0, 2], [1, 0], [2, 0, 1]).map(at => seats[at])
  staging.stand_guests(edit player.app.party, taken)
  player.app.watch_next(each(0, 1))
  screen = player.screen(:no_color)
  expect_clear_with_no_colors(player.app, screen)
}
