import test_tabs { TestColor, css, wait }
import ../playing { start_night }

with test_tabs

fn gap(color: TestColor, other: Int) -> Int {
  (color.r - (other >> 16)).abs()
    + (color.g - ((other >> 8) & 0xff)).abs()
    + (color.b - (other & 0xff)).abs()
}

test "each night is painted with its own floor and carpet, unlike the stink or any beetle" {
  set_time_limit(120s)

  // The carpet's first bend is toward the viewer on odd nights, and away on even ones.
  heights = each([222.0, 460.0], [460.0, 222.0])
  tab = start_night(:sixth)
  var seen = List<Int>()
  for night in Night.all {
    tab.click("Pause")
    tab.click("All nights")
    tab.click(css("nav > :nth-child({night.number()}) .night"))
    wait(300ms)
    color = tab.color_at(css("canvas"), 600.0, heights[night.number() % 2])
    expect seen.all(earlier => gap(color, earlier) > 35) and gap(color, 0x98d02c) > 130
    expect [0xff8a1e, 0x3b3350, 0x3f7fe0, 0xd04fc0, 0x9a938f].all(shell => gap(color, shell) > 80)
    seen.push((color.r << 16) + (color.g << 8) + color.b)
  }
}
