// The look on a terminal with no colors. The library leaves them out and keeps the rest of a style,
// such as `bold` and `reverse`, so this only replaces what would be lost without them.
import extra/tui { Style }
import ../floor { Piece }
import ../palette { Figure, Look }
import ./many_colors

pub const look = Look {
  ..many_colors.look,
  piece: piece_style,
  guest: guest_style,
  has_hearts: true,
}

fn piece_style(_piece: Piece) -> Style { Style { reverse: true, bold: true } }

// A sitter is reversed like the sofa, so that all of it shows. There, only a hobbyist is bold.
fn guest_style(guest: Figure) -> Style {
  is_seated = guest.ground == :sofa
  Style { reverse: is_seated, bold: guest.is_hobbyist or not is_seated, italic: guest.is_hobbyist }
}
