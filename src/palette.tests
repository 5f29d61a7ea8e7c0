// What the game looks like on each kind of terminal.
import colors { ColorSupport }
import crc
import ./screens { Screen }

// The checksums cover every character and its style. A change to the look has to renew them.
test "with full or 256 colors, the hall and the chart keep their look" {
  (support, checksums) = each<(ColorSupport, List<u32>)>(
    (:true_color, [3234906688, 3177406092, 1208016449, 2865016397]),
    (:ansi256, [902107152, 2949575910, 1603892151, 2932820620]),
  )

  var state = screens.opened(3), found = List<u32>()
  for time in ["8:00", "8:35", "9:35", "12:00"] {
    screens.run_to(edit state, time)
    found.push(crc.crc32(0, "{Screen.new(state, support).rows}"))
  }

  expect found == checksums
}
