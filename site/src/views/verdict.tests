import test_tabs { BrowserTab, becomes_true, css, role, wait }
import ../playing {
  await_card, check_card_fits, dash_home, gauges, lay_straight, player_place, score,
  shows_whole_card, start_night,
}

with test_tabs

fn is_stink(tab: BrowserTab, x: F64, y: F64) -> Bool {
  color = tab.color_at(css("canvas"), x, y)
  color.g > color.r + 25 and color.g > color.b + 70
}

test "a straight night is raced on its own trail, won, added up and remembered" {
  set_time_limit(180s)
  tab = start_night(:first)
  lay_straight(tab)

  // In this window the road's middle is 276 pixels down, and 83 cm is 55 pixels.
  expect [240.0, 254.0, 298.0, 312.0].map(y => is_stink(tab, 275.0, y))
    == [false, true, true, false]
  tab.key_down("left")
  laid = tab.attribute(css(".hud polyline"), "points")
  await_card(tab)
  expect laid is not none and tab.attribute(css("dialog polyline"), "points") == laid

  // Seven of the lump's 54 pinches are gone, which leaves 96 × 47 / 54 cm over the bare 40 m.
  expect tab.is_visible("You laid 40 m of stink, 83 cm wide.")
  expect tab.is_visible("You raced it in 9.94 s.")
  expect tab.texts(css(".tally div")) == [
    "7 of 18 fainted 700",
    "Longest chain: 4 200",
    "1st beetle home 1,500",
    "27 s to spare 540",
    "Score best 2,940 2,940",
  ]

  expect tab.texts(css(".prizes li")) == ["Get home", "Come first", "Floor 10 (missed)"]
  tab.click("Next night")
  expect gauges(tab) == ["60 s", "96 cm", "0 goal 15"]
  tab.reload()
  expect tab.texts(css(".night:enabled")) == ["1. Members’ Preview 2,940", "2. Word Gets Round"]
  expect tab.is_visible(role(:img, "2 of 3 rosettes")) and tab.is_visible("Start night 2")
}

test "the places between first and last each have their points, and no rosette" {
  set_time_limit(180s)
  (trot, line) =
    each((5s, "2nd beetle home 900"), (6s, "3rd beetle home 500"), (8s, "4th beetle home 250"))

  tab = start_night(:first)
  lay_straight(tab)
  wait(1s + trot)
  dash_home(tab)
  expect tab.is_visible("Pollinated!") and tab.texts(css(".tally div")).has(line)
  expect tab.texts(css(".prizes li")).has("Come first (missed)")
}

test "the last night's winner has a greeting of their own" {
  set_time_limit(180s)
  tab = start_night(:sixth)
  lay_straight(tab)
  dash_home(tab)
  expect tab.is_visible("The stink of the century!")
  expect tab.is_visible("You raced it in 23.50 s.") and score(tab) == "3,960"
}

test "on a phone that's held sideways, all of a winner's card is in view" {
  set_time_limit(180s)
  (width, height) = each((844, 390), (667, 375))
  tab = start_night(:first, window: (width, height))
  lay_straight(tab)
  tab.key_down("left")
  await_card(tab)
  expect tab.is_visible("First to the feast!")
  expect tab.is_visible("You laid 40 m of stink, 83 cm wide.")
  expect tab.texts(css(".tally dd")) == ["700", "200", "1,500", "540", "2,940"]
  expect tab.count(css(".prizes li")) == 3
  expect tab.texts(css("dialog button"))
    == ["Next night", "Try again", "Race it again", "All nights"]
  expect tab.is_visible(css("dialog .route")) and shows_whole_card(tab)
}

test "a night that's lost opens nothing, and can be tried again" {
  set_time_limit(180s)
  tab = start_night(:first)
  tab.key_down("left")
  wait(45s)
  expect tab.has_text(role(:status), "Make for the beetles!")
  await_card(tab)

  // This card ignores the shortcuts.
  tab.press("p")
  tab.press("r")
  expect tab.is_visible("The bloom collapsed.")
  expect tab.texts(css("dialog button")) == ["Try again", "All nights"]
  check_card_fits(tab)

  // Keys that go down or up on the card count in the new night.
  tab.key_up("left")
  tab.key_down("up")
  tab.key_down("right")
  tab.press("enter")
  expect gauges(tab) == ["55 s", "96 cm", "0 goal 10"] and tab.stored(:local, "album") is none
  wait(4s)
  expect player_place(tab).x > 250.0 and player_place(tab).y < -200.0
}

test "a stink that turns back from the far end is told that it snapped" {
  set_time_limit(180s)
  tab = start_night(:first)
  tab.key_down("right")
  expect becomes_true(30s, () => player_place(tab).x > 3750.0)
  tab.key_up("right")
  tab.key_down("left")
  await_card(tab)
  expect tab.is_visible("Spread too thin!")
  check_card_fits(tab)
}
