import test_tabs { BrowserTab, css, wait }
import ../playing { await_card, lay_straight, small_tab }
import ../rules/packing { pack }
import ../rules/players { homeward, laid, raced, straight }

with test_tabs

const offer = "Keeping this one replaces night 1’s course, and its record of 9.94 s."

fn keeping(tab: BrowserTab) -> Text { tab.texts(css(".keeping p")).join("") }

fn keep_dashed_course(tab: BrowserTab) {
  var dashed = raced(laid(:first, straight, id: "dashed"), homeward)
  dashed.enter_time()
  tab.store(:local, "course/first", pack(dashed.course))
}

fn touch_keep(tab: BrowserTab) { tab.finger_down("Keep this course", 40.0, 20.0) }

test "a stray tap in the card's first second doesn't replace a kept course" {
  set_time_limit(240s)
  tab = small_tab()
  keep_dashed_course(tab)
  tab.click("Start night 1")
  lay_straight(tab)
  await_card(tab)
  for (held, rest) in [(0ms, 500ms), (0ms, 250ms), (750ms, 500ms)] {
    touch_keep(tab)
    wait(held)
    tab.finger_up()
    expect keeping(tab) == offer
    wait(rest)
  }

  tab.tap("Keep this course")
  expect keeping(tab) == "This course is kept."
  tab.click("All nights")
  expect tab.texts(css(".rematch")) == ["Rematch Record 21.77 s"]
}
