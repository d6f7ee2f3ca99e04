import test_tabs { css, open_blank_tab }
import ../playing { open_title }

with test_tabs

test "only the first night is open to a newcomer, or if the saved album is damaged" {
  set_time_limit(120s)
  tab = open_blank_tab()
  tab.store(:local, "album", each<Str?>(none, "\{oops"))
  tab.visit("/")
  expect tab.texts(css(".night:enabled")) == ["1. Members’ Preview"]
  tab.press("enter")
  expect tab.is_visible("Night 1: Members’ Preview")
}

test "a newcomer's title screen fits a phone" {
  set_time_limit(120s)
  tab = open_title(window: (360, 700))
  expect not tab.overflows_horizontally(css(".title"))
}
