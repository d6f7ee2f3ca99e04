// What the page tests share.
import test_tabs { BoundingBox, BrowserTab, becomes_true, css, open_blank_tab, role, wait }
import ./rules/course { Course }
import ./rules/night { Night }
import ./rules/packing { pack }
import ./rules/players { hands_off, straight_course }
import ./rules/vector { Vector, xy }

// An album whose first `nights` each have that score, and the rosette for getting home or all
// three. It's spelled out, so that the tests notice if a saved album stops opening.
pub fn album_of(nights: Int, points: Int, has_all_rosettes: Bool = false) -> Text {
  others = if has_all_rosettes { `,"won":true,"met_quota":true` } else { "" }
  honors = `{"score":` + "{points}" + `,"got_home":true` + others + "}"
  `{"nights":{` + Night.all[..nights].map(it => "\"{it.name}\":{honors}").join(",") + "}}"
}

// Keeps a course for its night, as another tab would.
pub fn store_course(tab: BrowserTab, course: Course) {
  tab.store(:local, "course/{course.night.name}", pack(course))
}

// A small window is painted sooner. A test takes the large one if it names pixels in it.
const small_window = (700, 500)
pub const large_window = (1280, 800)

// Opens the title screen, after saving `album` if that's given.
pub fn open_title(album: Text? = none, window: (Int, Int) = small_window) -> BrowserTab {
  tab = open_blank_tab()
  if album is some(text) { tab.store(:local, "album", text) }
  tab.visit("/")
  tab.resize(window.0, window.1)

  // Four frames a second is the fewest at which the game runs at full speed.
  tab.set_frame_rate(4)
  tab
}

// Starts a night, for a player who has scored 1,000 on each night before it.
pub fn start_night(night: Night, window: (Int, Int) = small_window) -> BrowserTab {
  album = if night == :first { none } else { some(album_of(Int(night), 1000)) }
  tab = open_title(album: album, window: window)
  tab.click("Start night {night.number()}")
  tab
}

// The countdown's beginning, in a rematch of night 1's straight course. Its record is a trot.
pub fn start_rematch() -> BrowserTab {
  tab = open_title()
  store_course(tab, straight_course(:first, hands_off))
  tab.click(css(".rematch"))
  tab
}

// Holds right until the frame in which the countdown first shows that number.
pub fn lay_straight(tab: BrowserTab, until_number: Int = 1) {
  tab.key_down("right")

  // No way out is shorter than this, and it's slow to look after every frame.
  wait(15s)
  expect becomes_true(40s, () => tab.is_visible("You’re a beetle! {until_number}"))
  tab.key_up("right")
}

// Holds left for the first 12 seconds of the way out, and then right.
pub fn lay_late(tab: BrowserTab) {
  tab.key_down("left")
  wait(14s)
  tab.key_up("left")
  lay_straight(tab)
}

// Waits for the end card. A beetle that isn't steered trots home meanwhile.
pub fn await_card(tab: BrowserTab) {
  what = if tab.is_visible(css(".clock")) { "rematch" } else { "night" }
  expect becomes_true(60s, () => tab.is_visible(role(:dialog, "The end of the {what}")))
}

pub fn dash_home(tab: BrowserTab) {
  tab.key_down("left")
  await_card(tab)
  tab.key_up("left")
}

// The card after a night that's laid straight, and a trot home.
pub fn straight_trot(night: Night) -> BrowserTab {
  tab = start_night(night)
  lay_straight(tab)
  await_card(tab)
  tab
}

// Each step is a key that goes down (+) or up (-), milliseconds to wait, or a key to press.
pub fn follow(tab: BrowserTab, steps: Str) {
  for step in steps.split(' ') {
    if step.strip_prefix("+") is some(key) {
      tab.key_down(key)
    } else if step.strip_prefix("-") is some(key) {
      tab.key_up(key)
    } else if step.to_int() is some(ms) {
      wait(Duration.from_ms(ms))
    } else {
      tab.press(step)
    }
  }
}

pub fn big_words(tab: BrowserTab) -> Text { tab.texts(css(".headline")).join("") }

pub fn choices(tab: BrowserTab) -> List<Text> { tab.texts(css("dialog button")) }

// The score on a night's card.
pub fn score(tab: BrowserTab) -> Text {
  line = tab.texts(css(".tally dt")).find_where(it => it.starts_with("Score "))
  tab.texts(css(".tally dd"))[line else panic("the card has no score")]
}

// What the card says about keeping its course.
pub fn keeping(tab: BrowserTab) -> Text { tab.texts(css(".keeping p")).join("") }

pub fn standings(tab: BrowserTab) -> List<Text> { tab.texts(css(".standings li")) }

pub const trot_standings: List<Text> = [
  "Sexton 12.20 s", "Mortimer 12.95 s", "Rancida 13.69 s", "Old Giblet 14.70 s", "You 21.77 s",
]

pub fn number_in(tab: BrowserTab, selector: Str, attribute: Str) -> F64 {
  tab.attribute(css(selector), attribute)?.to_float() else panic("that attribute isn't a number")
}

// Where the map shows the player.
pub fn player_place(tab: BrowserTab) -> Vector {
  xy(number_in(tab, ".hud .player", "cx"), number_in(tab, ".hud .player", "cy"))
}

// Where the map shows the only visitor who has fainted.
pub fn victim_place(tab: BrowserTab) -> Vector { mark_place(tab, ".hud .fallen") }

pub fn ghost_place(tab: BrowserTab) -> Vector { mark_place(tab, ".hud .ghost") }

fn mark_place(tab: BrowserTab, selector: Str) -> Vector {
  shift = tab.attribute(css(selector), "transform") else panic("the mark has no place")
  numbers = shift
    .replace("translate(", "")
    .replace(")", "")
    .split(' ')
    .list()
    .filter_map(it => it.to_float())
  xy(numbers[0], numbers[1])
}

pub fn gauges(tab: BrowserTab) -> List<Text> { tab.texts(css(".gauges dd")) }

pub fn is_inside(inner: BoundingBox, outer: BoundingBox) -> Bool {
  outer.x <= inner.x <= outer.x + outer.width - inner.width
    and outer.y <= inner.y <= outer.y + outer.height - inner.height
}

// Whether all of the open card is in view, with nothing that has to be scrolled to.
pub fn shows_whole_card(tab: BrowserTab) -> Bool {
  card = tab.bounding_box(css("dialog"))
  parts = tab.bounding_boxes(css("dialog :is(h2, p, .route, dt, dd, li, button)"))
  is_inside(card, tab.bounding_box(css("main"))) and parts.all(part => is_inside(part, card))
}

// Tries the open card in windows of every shape, and ends in the tests' usual small one.
pub fn check_card_fits(tab: BrowserTab) {
  for (width, height) in [
    (844, 390), (667, 375), (932, 430), (360, 700), (1024, 560), (1024, 561), (1024, 700),
    (1024, 701), small_window,
  ] {
    tab.resize(width, height)
    expect shows_whole_card(tab)

    // Even the small print's lines are 14 pixels high.
    expect tab.bounding_boxes(css("dialog :is(p, dt, dd, small)")).all(box => box.height >= 14.0)
  }
}
