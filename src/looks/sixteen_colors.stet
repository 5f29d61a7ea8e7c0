// The look on a terminal with 16 colors. The nearest of those is the same for many shades, so it
// has colors of its own. It can't count on more than eight backgrounds, which is all that the Linux
// console has.
import extra/tui { Color, Style }
import ../floor { Piece }
import ../guests { Topic }
import ../palette { Din, Figure, Look, black, white_on }
import ../rackets { Status }

pub const look = Look {
  pair,
  floor: floor_style,
  rug_color,
  piece: piece_style,
  guest: guest_style,
  racket_banner,
}

const bright_red = Color.numbered(9)
const bright_yellow = Color.numbered(11)

// This isn't bold, since many such terminals show bold black as gray.
fn black_on(background: Color) -> Style { Style { color: black, background } }

const pair = white_on(:magenta)
const handshake = black_on(bright_yellow)

// The rugs, pieces and guests need all the other backgrounds, so only the floor's marks glow.
table floor_style(din: Din) -> Style {
  :hushed or :quiet => Style { color: :white, background: :black }
  :humming          => Style { color: :green, background: :black }
  :noisy            => Style { color: :yellow, background: :black }
  :loud or :roaring => Style { color: bright_red, background: :black }
}

fn rug_color(_topic: Topic) -> Color { :blue }

table piece_style(piece: Piece) -> Style {
  :sofa   => black_on(:green)
  :buffet => black_on(:yellow)
  :band   => white_on(:red)
  :screen => black_on(:cyan)
}

fn guest_style(guest: Figure) -> Style {
  // A hobbyist who took the handshake's color could be lost against the buffet.
  if guest.is_hobbyist { return pair }
  if guest.is_shaking_hands { return handshake }
  if guest.is_watched { return black_on(:white) }
  match guest.ground {
    :sofa => piece_style(:sofa)
    :rug(topic) => white_on(rug_color(topic))
    :floor(din) => white_on(floor_style(din).background)
  }
}

fn racket_banner(status: Status) -> Style {
  if status == :heard { white_on(:red) } else { black_on(palette.racket_color(status)) }
}
