// What the page tests share.
import test_tabs { BoundingBox, BrowserTab, becomes_true, css, open_blank_tab, open_tab, wait }
import ./rules/night { Night }
import ./rules/packing { pack }
import ./rules/players { hands_off, laid, raced, straight }
import ./rules/vector { Vector, xy }

// Four frames a second is the fewest at which the game runs at full speed.
pub fn start_first_night() -> BrowserTab {
  tab = open_tab("/")
  tab.set_frame_rate(4)
  tab.click("Start night 1")
  tab
}

// Starts a night in a small window, for a player who has scored 1,000 on each night before it.
pub fn start_later_night(night: Night) -> BrowserTab {
  bests = Night.all[..Int(night)].map(it => "\"{it.name}\":" + `{"score":1000,"got_home":true}`)
  tab = open_blank_tab()
  tab.store(:local, "album", `{"nights":{` + bests.join(",") + "}}")
  tab.visit("/")
  tab.resize(700, 500)
  tab.set_frame_rate(4)
  tab.click("Start night {night.number()}")
  tab
}

// The title screen, in a small window.
pub fn small_tab() -> BrowserTab {
  tab = open_tab("/")
  tab.resize(700, 500)
  tab.set_frame_rate(4)
  tab
}

// Holds right until the countdown's last second.
pub fn lay_straight(tab: BrowserTab) {
  tab.key_down("right")
  wait(15s)
  expect becomes_true(40s, () => tab.is_visible("You’re a beetle! 1"))
  tab.key_up("right")
}

// Holds right until the first frame of the countdown.
pub fn reach_countdown(tab: BrowserTab) {
  tab.key_down("right")
  wait(15s)
  while not tab.is_visible("You’re a beetle! 3") { wait(250ms) }
  tab.key_up("right")
}

// The title screen of a browser that keeps the straight course, with a trot for its record.
pub fn tab_with_course() -> BrowserTab {
  var trotted = raced(laid(:first, straight), hands_off)
  trotted.enter_time()
  tab = small_tab()
  tab.store(:local, "course/first", pack(trotted.course))
  tab
}

// Each step is a key that goes down (+) or up (-), milliseconds to wait, or a key to press.
pub fn follow(tab: BrowserTab, steps: Str) {
  for step in steps.split(' ') {
    if step.strip_prefix("+") is some(key) {
      tab.key_down(key)
    } else if step.strip_prefix("-") is some(key) {
      tab.key_up(key)
    } else if step.to_int() is some(ms) {
      wait(Duration.from_ms(ms))
    } else {
      tab.press(step)
    }
  }
}

pub fn big_words(tab: BrowserTab) -> Text { tab.texts(css(".headline")).join("") }

// Holds left for the first 12 seconds of the way out, and then right.
pub fn lay_late(tab: BrowserTab) {
  tab.key_down("left")
  wait(14s)
  tab.key_up("left")
  lay_straight(tab)
}

pub fn await_card(tab: BrowserTab) {
  expect becomes_true(150s, () => tab.is_visible(css(".verdict")))
}

pub fn dash_home(tab: BrowserTab) {
  tab.key_down("left")
  await_card(tab)
  tab.key_up("left")
}

pub fn choices(tab: BrowserTab) -> List<Text> { tab.texts(css("dialog button")) }

// The card after a trot home on the straight course, in an empty browser.
pub fn straight_trot() -> BrowserTab {
  tab = small_tab()
  tab.click("Start night 1")
  lay_straight(tab)
  await_card(tab)
  tab
}

pub fn standings(tab: BrowserTab) -> List<Text> { tab.texts(css(".standings li")) }

pub const trot_standings: List<Text> = [
  "Sexton 12.20 s", "Mortimer 12.95 s", "Rancida 13.69 s", "Old Giblet 14.70 s", "You 21.77 s",
]

pub fn number_in(tab: BrowserTab, selector: Str, attribute: Str) -> F64 {
  tab.attribute(css(selector), attribute)?.to_float() else panic("that attribute isn't a number")
}

// Where the map shows the player.
pub fn player_place(tab: BrowserTab) -> Vector {
  xy(number_in(tab, ".hud .player", "cx"), number_in(tab, ".hud .player", "cy"))
}

// Where the map shows the only visitor who has fainted.
pub fn victim_place(tab: BrowserTab) -> Vector { mark_place(tab, ".hud .fallen") }

pub fn ghost_place(tab: BrowserTab) -> Vector { mark_place(tab, ".hud .ghost") }

fn mark_place(tab: BrowserTab, selector: Str) -> Vector {
  shift = tab.attribute(css(selector), "transform") else panic("the mark has no place")
  numbers = shift
    .replace("translate(", "")
    .replace(")", "")
    .split(' ')
    .list()
    .filter_map(it => it.to_float())
  xy(numbers[0], numbers[1])
}

pub fn gauges(tab: BrowserTab) -> List<Text> { tab.texts(css(".gauges dd")) }

pub fn is_inside(inner: BoundingBox, outer: BoundingBox) -> Bool {
  outer.x <= inner.x <= outer.x + outer.width - inner.width
    and outer.y <= inner.y <= outer.y + outer.height - inner.height
}

// Whether all of the open card is in view, with nothing that has to be scrolled to.
pub fn shows_whole_card(tab: BrowserTab) -> Bool {
  card = tab.bounding_box(css("dialog"))
  parts = tab.bounding_boxes(css("dialog :is(h2, p, .route, dt, dd, li, button)"))
  is_inside(card, tab.bounding_box(css("main"))) and parts.all(part => is_inside(part, card))
}

// Tries the open card in windows of every shape, and ends in the tests' usual small one.
pub fn check_card_fits(tab: BrowserTab) {
  for (width, height) in [
    (844, 390), (667, 375), (932, 430), (360, 700), (1024, 560), (1024, 561), (1024, 700),
    (1024, 701), (700, 500),
  ] {
    tab.resize(width, height)
    expect shows_whole_card(tab)

    // Even the small print's lines are 14 pixels high.
    expect tab.bounding_boxes(css("dialog :is(p, dt, dd, small)")).all(box => box.height >= 14.0)
  }
}
