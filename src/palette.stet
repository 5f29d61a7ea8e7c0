// The colors and marks that the hall and the text around it share.
import colors { ColorSupport }
import extra/tui { Color, Style }
import ./floor { Piece }
import ./guests { Topic }
import ./rackets { Status }
import ./sound { Voice }

// How the game is drawn on a kind of terminal.
//
// The nearest of 16 colors is the same for many shades, so such a terminal has colors of its own.
// It can't count on more than eight backgrounds, which is all that the Linux console has. Its black
// mustn't be bold, since many such terminals show that as gray.
//
// With no colors, the library leaves them out and keeps the rest of a style, such as `reverse`.
pub type Look = full_color | sixteen_colors | no_color

pub table look_for(support: ColorSupport) -> Look {
  :true_color or :ansi256 => :full_color
  :ansi16                 => :sixteen_colors
  :no_color or :plain     => :no_color
}

const white = Color.rgb(255, 255, 255)
const black = Color.rgb(0, 0, 0)

pub const bold = Style { bold: true }
pub const dim = Style { dim: true }

pub fn watched(style: Style) -> Style { Style { ..style, underline: true } }

pub fn white_on(background: Color) -> Style { Style { color: white, background, bold: true } }

fn Look.black_on(self, shade: Color, of_sixteen: Color) -> Style {
  if self == :sixteen_colors { return Style { color: black, background: of_sixteen } }
  Style { color: black, background: shade, bold: true }
}

// The shyest guest and the one who shares her hobby stand out from the rest.
pub fn Look.pair(self) -> Style {
  if self == :sixteen_colors { return white_on(:magenta) }
  Style { color: black, background: :rgb(255, 140, 195), bold: true }
}

pub fn Look.handshake(self) -> Style { @black_on(:rgb(255, 215, 90), :numbered(11)) }

pub fn Look.watched_guest(self) -> Style { @black_on(white, :white) }

// A sitter is reversed like the sofa, so that all of it shows. There, only a hobbyist is bold.
pub fn colorless_guest(is_hobbyist: Bool, is_seated: Bool) -> Style {
  Style { reverse: is_seated, bold: is_hobbyist or not is_seated, italic: is_hobbyist }
}

pub fn Look.piece(self, piece: Piece) -> Style {
  if self == :no_color { return Style { reverse: true, bold: true } }
  if self == :full_color { return white_on(piece_color(piece)) }
  match piece {
    :sofa => Style { color: black, background: :green }
    :buffet => Style { color: black, background: :yellow }
    :band => white_on(:red)
    :screen => Style { color: black, background: :cyan }
  }
}

pub fn Look.rug_color(self, topic: Topic) -> Color {
  if self == :sixteen_colors { :blue } else { topic_color(topic) }
}

table piece_color(piece: Piece) -> Color {
  :sofa   => :rgb(60, 135, 95)
  :buffet => :rgb(150, 105, 55)
  :band   => :rgb(135, 70, 165)
  :screen => :rgb(105, 115, 135)
}

table topic_color(topic: Topic) -> Color {
  :weather or :traffic => :rgb(66, 70, 80)
  :football            => :rgb(44, 92, 40)
  :cooking             => :rgb(130, 72, 24)
  :films               => :rgb(44, 66, 140)
  :gardens             => :rgb(92, 98, 24)
  :travel              => :rgb(18, 96, 108)
  :cats                => :rgb(92, 60, 136)
  :moths or :fossils or :comets or :origami or :lichens => :rgb(160, 56, 112)
}

pub table voice_mark(voice: Voice) -> Str {
  :murmuring => ".."
  :chatting  => "~~"
  :raised    => "!"
  :shouting  => "!!"
}

pub table racket_mark(status: Status) -> Str {
  :coming          => "?"
  :coming_but_shut => "+"
  :heard           => "!"
  :shut_out        => "x"
}

// These bring their own background, since the terminal's may be light or dark.
pub fn racket_words(status: Status) -> Style {
  color: Color = match status {
    :coming => :rgb(255, 215, 90)
    :coming_but_shut => :rgb(130, 200, 255)
    :heard => :rgb(255, 100, 90)
    :shut_out => :rgb(110, 220, 140)
  }

  Style { color, background: black, bold: true }
}

pub fn Look.racket_banner(self, status: Status) -> Style {
  // This is reversed, so that it stands out on a terminal with no colors too.
  if self != :sixteen_colors { return Style { ..racket_words(status), reverse: true } }
  if status == :heard { return white_on(:red) }
  Style { color: black, background: racket_words(status).color }
}
