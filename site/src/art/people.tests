import test_tabs { becomes_true, css, wait }
import ../playing { start_first_night }

test "as a visitor starts to topple, their shadow is still at their feet" with test_tabs {
  set_time_limit(120s)
  tab = start_first_night()
  tab.set_reduced_motion(true)
  wait(4500ms)
  tab.set_frame_rate(20)
  expect becomes_true(3s, () => tab.count(css(".fallen")) == 1)
  wait(600ms)
  expect tab.color_at(css("canvas"), 440.0, 560.0).b > 180  // Lady Ptarmigan's coat.
  expect tab.color_at(css("canvas"), 370.0, 458.0).g > 180  // The stink, where she'll land.
  expect tab.color_at(css("canvas"), 443.0, 586.0).r < 100  // The red carpet between her feet.
}
