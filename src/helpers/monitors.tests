// How a style appears on a real terminal, and how easy it is to read there.
import colors
import extra/tui { Color, Style }

// Real terminals, which differ in their own two colors and in how they show the first 16.
pub type Monitor = white_on_black | black_on_white | linux_console

const xterm_colors = [
  0x000000, 0xcd0000, 0x00cd00, 0xcdcd00, 0x0000ee, 0xcd00cd, 0x00cdcd, 0xe5e5e5,
  0x7f7f7f, 0xff0000, 0x00ff00, 0xffff00, 0x5c5cff, 0xff00ff, 0x00ffff, 0xffffff,
]

const console_colors = [
  0x000000, 0xaa0000, 0x00aa00, 0xaa5500, 0x0000aa, 0xaa00aa, 0x00aaaa, 0xaaaaaa,
  0x555555, 0xff5555, 0x55ff55, 0xffff55, 0x5555ff, 0xff55ff, 0x55ffff, 0xffffff,
]

// Returns the colors in which a character and its background appear, each as 0xrrggbb. Bold
// brightens the first eight colors, and the Linux console has no bright backgrounds.
pub fn Monitor.shades(self, style: Style) -> (Int, Int) {
  (usual_ink, usual_paper): (Color, Color) = match self {
    :white_on_black => (:numbered(15), :numbered(16))
    :black_on_white => (:numbered(16), :numbered(15))
    :linux_console => (:white, :black)
  }

  color = if style.color == :usual { usual_ink } else { style.color }
  background = if style.background == :usual { usual_paper } else { style.background }
  var (ink, paper) = if style.reverse { (background, color) } else { (color, background) }
  if style.bold and number(ink) is some(n) and n < 8 { ink = :numbered(n + 8) }
  if self == :linux_console and number(paper) is some(n) and n < 16 { paper = :numbered(n % 8) }
  (@shade(ink), @shade(paper))
}

table number(color: Color) -> u8? {
  :black                  => 0
  :red                    => 1
  :green                  => 2
  :yellow                 => 3
  :blue                   => 4
  :magenta                => 5
  :cyan                   => 6
  :white                  => 7
  :numbered(n)            => n
  :usual or :rgb(_, _, _) => none
}

fn Monitor.shade(self, color: Color) -> Int {
  if color is :rgb(red, green, blue) { return Int(red) * 0x10000 + Int(green) * 0x100 + blue }
  n = Int(number(color) else panic("the usual colors have been replaced"))
  if n < 16 {
    return if self == :linux_console { console_colors[n] } else { xterm_colors[n] }
  }

  if n >= 232 { return (8 + 10 * (n - 232)) * 0x010101 }
  levels = [0, 95, 135, 175, 215, 255]
  levels[(n - 16) / 36] * 0x10000 + levels[(n - 16) / 6 % 6] * 0x100 + levels[(n - 16) % 6]
}

// The contrast of a character with its background, by the WCAG measure, which goes from 1 to 21.
pub fn Monitor.contrast(self, style: Style) -> F64 {
  (ink, paper) = @shades(style)
  (a, b) = (luminance(ink) + 0.05, luminance(paper) + 0.05)
  if a > b { a / b } else { b / a }
}

fn luminance(shade: Int) -> F64 {
  light = [16, 8, 0].map(shift => colors.srgb_to_linear(F64((shade >> shift) & 255) / 255.0))
  0.2126 * light[0] + 0.7152 * light[1] + 0.0722 * light[2]
}

expect Monitor.black_on_white.contrast(Style {}).to_fixed(1) == "21.0"
expect Monitor.black_on_white.contrast(Style { color: :rgb(255, 215, 90) }).to_fixed(1) == "1.4"
