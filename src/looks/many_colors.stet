// The look on a terminal with full color, or with 256 colors, where the library picks the nearest.
import extra/tui { Color, Style }
import ../floor { Piece }
import ../guests { Topic }
import ../palette { Din, Figure, Look, black, white, white_on }
import ../rackets { Status }

pub const look = Look {
  pair,
  floor: floor_style,
  rug_color,
  piece: piece_style,
  guest: guest_style,
  racket_banner,
}

fn black_on(background: Color) -> Style { Style { color: black, background, bold: true } }

const pair = black_on(:rgb(255, 140, 195))
const handshake = black_on(:rgb(255, 215, 90))

// The floor glows where it's noisy.
table floor_style(din: Din) -> Style {
  :hushed  => Style { background: :rgb(14, 20, 40) }
  :quiet   => Style { background: :rgb(28, 26, 50) }
  :humming => Style { background: :rgb(46, 30, 56), color: :rgb(76, 54, 86) }
  :noisy   => Style { background: :rgb(68, 34, 56), color: :rgb(100, 58, 82) }
  :loud    => Style { background: :rgb(94, 36, 50), color: :rgb(128, 60, 72) }
  :roaring => Style { background: :rgb(122, 40, 40), color: :rgb(150, 62, 56) }
}

table rug_color(topic: Topic) -> Color {
  :weather or :traffic => :rgb(66, 70, 80)
  :football            => :rgb(44, 92, 40)
  :cooking             => :rgb(130, 72, 24)
  :films               => :rgb(44, 66, 140)
  :gardens             => :rgb(92, 98, 24)
  :travel              => :rgb(18, 96, 108)
  :cats                => :rgb(92, 60, 136)
  :moths or :fossils or :comets or :origami or :lichens => :rgb(160, 56, 112)
}

table piece_style(piece: Piece) -> Style {
  :sofa   => white_on(:rgb(60, 135, 95))
  :buffet => white_on(:rgb(150, 105, 55))
  :band   => white_on(:rgb(135, 70, 165))
  :screen => white_on(:rgb(105, 115, 135))
}

fn guest_style(guest: Figure) -> Style {
  if guest.is_shaking_hands { return handshake }
  if guest.is_hobbyist { return pair }
  if guest.is_watched { return black_on(white) }
  match guest.ground {
    :sofa => piece_style(:sofa)
    :rug(topic) => white_on(rug_color(topic))
    :floor(din) => white_on(floor_style(din).background)
  }
}

// This is reversed, so that it stands out on a terminal with no colors too.
fn racket_banner(status: Status) -> Style {
  Style { ..palette.racket_words(status), reverse: true }
}
