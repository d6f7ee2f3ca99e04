import test_tabs { css, role, wait }
import ./playing {
  await_card, check_card_fits, choices, dash_home, gauges, ghost_place, lay_late, player_place,
  score, standings, start_night, straight_trot, trot_standings,
}

with test_tabs

test "a restart gives a fresh lump and stands everyone up" {
  set_time_limit(120s)
  tab = start_night(:first)
  wait(6s)
  expect tab.count(css(".fallen")) == 1
  tab.press("r")
  expect gauges(tab) == ["55 s", "96 cm", "0 goal 10"] and tab.count(css(".standing")) == 18
}

test "a restart stays on a later night, and an earlier one can be chosen again" {
  set_time_limit(120s)
  tab = start_night(:third)
  tab.press("r")
  expect tab.is_visible("Night 3: Some Fresh Air") and tab.count(css(".standing")) == 30
  tab.press("p")
  tab.click("Restart")
  expect tab.is_visible("Night 3: Some Fresh Air")
  tab.click("Pause")
  tab.click("All nights")
  tab.click(css("nav > :nth-child(2) .night"))
  expect tab.is_visible("Night 2: Word Gets Round") and tab.count(css(".standing")) == 24
}

test "a rematch starts at the countdown, restarts there, and earns nothing" {
  set_time_limit(240s)
  tab = straight_trot(:first)
  album = tab.stored(:local, "album")
  tab.tap("Race it again")
  for keys in ["r", "p r", "p tab enter"] {
    wait(6s)
    expect gauges(tab)[0] == "34 s"
    for key in keys.split(' ') { tab.press(key) }
    expect tab.is_visible("You’re a beetle! 3") and tab.count(css(".fallen")) == 7
    expect gauges(tab)[..3] == ["37 s", "83 cm", "5th of 5"]
  }

  dash_home(tab)
  expect tab.is_visible("New record!") and tab.count(css(".tally, .prizes")) == 0
  expect tab.is_visible("A rematch earns no score or rosette, and opens no night.")
  expect album is not none and tab.stored(:local, "album") == album
  expect choices(tab) == ["Race it again", "Lay a new course", "All nights"]
  expect tab.is_focused("Race it again")
  check_card_fits(tab)
  tab.click("Lay a new course")
  expect gauges(tab) == ["55 s", "96 cm", "0 goal 10"]
}

test "a rematch is timed without its pauses, and only a lower time is a new record" {
  set_time_limit(240s)
  tab = straight_trot(:first)
  expect tab.is_visible("You raced it in 21.77 s.") and gauges(tab).size == 3
  expect tab.texts(css(".tally div"))[2] == "5th beetle home 100"
  expect score(tab) == "1,300"

  tab.click("Race it again")
  expect gauges(tab) == ["37 s", "83 cm", "5th of 5", "0.00 s", "21.77 s"]
  wait(7s)
  tab.press("p")
  wait(5s)
  expect gauges(tab)[3..] == ["4.00 s", "21.77 s"]
  tab.press("p")
  await_card(tab)
  expect standings(tab) == trot_standings and not tab.is_visible("New record!")
  expect tab.is_visible("This course’s record is 21.77 s.")

  tab.press("enter")
  dash_home(tab)
  expect tab.is_visible("New record!") and tab.is_visible("This course’s record is 9.94 s.")
  expect standings(tab) == [
    "You 9.94 s",
    "Sexton 8 m behind",
    "Mortimer 10 m behind",
    "Rancida 11 m behind",
    "Old Giblet 12 m behind",
  ]

  for row, shell in [
    "255, 138, 30", "59, 51, 80", "63, 127, 224", "208, 79, 192", "154, 147, 143",
  ] {
    expect tab.attribute(css(".standings li:nth-child({row + 1}) i"), "style")
      == "background-color: rgb({shell});"
  }

  tab.click("All nights")
  expect tab.texts(css(".night:enabled")) == ["1. Members’ Preview 1,300", "2. Word Gets Round"]
  expect tab.is_visible(role(:img, "1 of 3 rosettes"))
}

test "the ghost repeats the record, on the map and on the road, and takes no place" {
  set_time_limit(240s)
  tab = straight_trot(:first)
  tab.set_reduced_motion(true)
  tab.click("Race it again")
  for second in 0..24 {
    if second == 9 or second == 14 { tab.press("p") }
    wait(1s)
    expect ghost_place(tab) == player_place(tab)
  }

  await_card(tab)
  tab.click("Race it again")
  tab.key_down("left")
  wait(4250ms)

  // Behind the player, the ghost is redder than the road, but far from a solid shell's 255,
  // 138, 30.
  color = tab.color_at(css("canvas"), 539.0, 271.0)
  expect 220 > color.r > color.g and color.b > 80
  wait(8s)
  expect ghost_place(tab).x > player_place(tab).x + 1500.0
  await_card(tab)
  tab.key_up("left")

  tab.click("Race it again")
  wait(12750ms)
  expect gauges(tab)[2..] == ["5th of 5", "9.75 s", "9.94 s"] and ghost_place(tab).x > 50.0
  wait(250ms)
  expect ghost_place(tab).x == 0.0
}

test "a lost course can be raced again, and is kept once it has a record, but wins nothing" {
  set_time_limit(240s)
  tab = start_night(:first)
  lay_late(tab)

  // That's five falls.
  tab.key_down("up")
  wait(9s)
  tab.key_up("up")
  await_card(tab)
  expect tab.is_visible("You were 2 m from home. Dash when the hint says so.")
  expect choices(tab) == ["Try again", "Race it again", "All nights"]
    and tab.stored_keys(:local) == []

  tab.click("Race it again")
  expect gauges(tab) == ["38 s", "64 cm", "5th of 5", "0.00 s"] and tab.count(css(".ghost")) == 0
  await_card(tab)
  expect tab.is_visible("New record!") and standings(tab)[4] == "You 33.30 s"
  tab.reload()
  expect tab.texts(css("nav button:enabled")) == ["1. Members’ Preview", "Rematch Record 33.30 s"]
}
