// What the page tests share.
import test_tabs { BrowserTab, css, open_blank_tab, open_tab }
import ./rules/night { Night }
import ./rules/vector { Vector, xy }

// Four frames a second is the fewest at which the game runs at full speed.
pub fn start_first_night() -> BrowserTab {
  tab = open_tab("/")
  tab.set_frame_rate(4)
  tab.click("Start night 1")
  tab
}

// Starts a night in a small window, for a player who has scored 1,000 on each night before it.
pub fn start_later_night(night: Night) -> BrowserTab {
  bests = Night.all[..Int(night)].map(it => "\"{it.name}\":" + `{"score":1000,"got_home":true}`)
  tab = open_blank_tab()
  tab.store(:local, "album", `{"nights":{` + bests.join(",") + "}}")
  tab.visit("/")
  tab.resize(700, 500)
  tab.set_frame_rate(4)
  tab.click("Start night {night.number()}")
  tab
}

pub fn number_in(tab: BrowserTab, selector: Str, attribute: Str) -> F64 {
  tab.attribute(css(selector), attribute)?.to_float() else panic("that attribute isn't a number")
}

// Where the map shows the player.
pub fn player_place(tab: BrowserTab) -> Vector {
  xy(number_in(tab, ".hud .player", "cx"), number_in(tab, ".hud .player", "cy"))
}

pub fn gauges(tab: BrowserTab) -> List<Text> { tab.texts(css(".gauges dd")) }
