import test_tabs { BrowserTab, css, wait }
import ../playing { lay_straight, number_in, player_place, start_night }
import ../rules/vector { Vector, xy }

with test_tabs

fn mapped_route(tab: BrowserTab) -> List<Vector> {
  points = tab.attribute(css("polyline"), "points") else panic("the map has no line")
  points.split(' ').list().map(point => {
    numbers = point.split(',').list().filter_map(number => number.to_float())
    xy(numbers[0], numbers[1])
  })
}

test "the map keeps every swerve, and the rivals line up ahead of the player on it" {
  set_time_limit(180s)
  tab = start_night(:second)
  tab.key_down("right")
  wait(3s)
  var corners = List<Vector>()
  for key in ["up", "down", "down", "up"] {
    tab.key_down(key)
    wait(1500ms)
    corners.push(player_place(tab))
    tab.key_up(key)
  }

  tab.key_up("right")
  expect corners[0].y < -100.0 and corners[2].y > 100.0
  lay_straight(tab)

  // The map has a point every 32 cm.
  route = mapped_route(tab)
  expect corners.all(corner => route.any(point => point.distance_to(corner) < 18.0))
  expect route.last() == player_place(tab) and tab.count(css(".rival")) == 4
  for nth in 1..=4 {
    selector = ":nth-child({nth} of .rival)"
    rival = xy(number_in(tab, selector, "cx"), number_in(tab, selector, "cy"))
    expect rival.x < player_place(tab).x - 40.0
    expect route.any(point => point.distance_to(rival) < 30.0)
  }
}

test "on the map, the fallen differ from every beetle in shape, and are smaller" {
  set_time_limit(180s)
  tab = start_night(:first)
  lay_straight(tab)
  wait(4s)
  crosses = tab.bounding_boxes(css("path.fallen"))
  discs = tab.bounding_boxes(css("circle:is(.rival, .player)"))
  expect crosses.size == 7 and discs.size == 5
  expect crosses.all(cross => discs.all(disc => 3.0 < cross.width < 0.7 * disc.width))
}
