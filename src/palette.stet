// The colors and marks that the hall and the text around it share.
import colors { ColorSupport }
import extra/tui { Color, Style }
import ./floor { Piece }
import ./guests { Topic }
import ./looks/many_colors
import ./looks/no_color
import ./looks/sixteen_colors
import ./rackets { Status }
import ./sound { Voice }

// All that's drawn differently on different kinds of terminal. Each look has a file in looks/.
pub data Look {
  // The shyest guest and the one who shares her hobby, wherever they're named.
  pair: Style,
  floor: fn(Din) -> Style,
  rug_color: fn(Topic) -> Color,
  piece: fn(Piece) -> Style,
  guest: fn(Figure) -> Style,
  // Whether a hobbyist in the hall has a heart, and her name reversed.
  has_hearts: Bool = false,
  racket_banner: fn(Status) -> Style,
}

pub table look_for(support: ColorSupport) -> Look {
  :true_color or :ansi256 => many_colors.look
  :ansi16                 => sixteen_colors.look
  :no_color or :plain     => no_color.look
}

// How noisy a cell of the floor is. The marks are the same in every look.
pub table Din | below: F64     | mark: Str {
  hushed      | 5.0            | ""
  quiet       | 10.0           | ""
  humming     | 18.0           | "."
  noisy       | 30.0           | ":"
  loud        | 55.0           | "::"
  roaring     | F64.infinity() | "##"
}

// What a guest is on.
pub type Ground = sofa | rug(Topic) | floor(Din)

// All that the style of a guest in the hall depends on.
pub data Figure { is_hobbyist: Bool, is_shaking_hands: Bool, is_watched: Bool, ground: Ground }

pub const white = Color.rgb(255, 255, 255)
pub const black = Color.rgb(0, 0, 0)

pub const bold = Style { bold: true }
pub const dim = Style { dim: true }

pub fn watched(style: Style) -> Style { Style { ..style, underline: true } }

pub fn white_on(background: Color) -> Style { Style { color: white, background, bold: true } }

pub table voice_mark(voice: Voice) -> Str {
  :murmuring => ".."
  :chatting  => "~~"
  :raised    => "!"
  :shouting  => "!!"
}

pub table racket_mark(status: Status) -> Str {
  :coming          => "?"
  :coming_but_shut => "+"
  :heard           => "!"
  :shut_out        => "x"
}

pub table racket_color(status: Status) -> Color {
  :coming          => :rgb(255, 215, 90)
  :coming_but_shut => :rgb(130, 200, 255)
  :heard           => :rgb(255, 100, 90)
  :shut_out        => :rgb(110, 220, 140)
}

// These bring their own background, since the terminal's may be light or dark.
pub fn racket_words(status: Status) -> Style {
  Style { color: racket_color(status), background: black, bold: true }
}
