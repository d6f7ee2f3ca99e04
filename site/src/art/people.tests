import test_tabs { becomes_true, css, wait }
import ../playing { large_window, start_night }
import ../rules/vector { toward }
import ../rules/visitor { Who }

test "as a visitor starts to topple, their shadow is still at their feet" with test_tabs {
  set_time_limit(120s)
  tab = start_night(:first, window: large_window)
  tab.set_reduced_motion(true)
  wait(4500ms)
  tab.set_frame_rate(20)
  expect becomes_true(3s, () => tab.count(css(".fallen")) == 1)
  wait(600ms)
  expect tab.color_at(css("canvas"), 440.0, 560.0).b > 180  // Lady Ptarmigan's coat.
  expect tab.color_at(css("canvas"), 370.0, 458.0).g > 180  // The stink, where she'll land.
  expect tab.color_at(css("canvas"), 443.0, 586.0).r < 100  // The red carpet between her feet.
}

test "whoever topples, and whichever way, their shadow stays just beneath them" (
  who: Who,
  way: u8,
) {
  visitor = Visitor { ticket: 0, who, place: xy(700, 100) }
  belly = visitor.nose() + toward(F64(way)) * 59.0
  body = Fallen { visitor, belly, headward: xy(0, 1), tick: 0 }
  for tenths in 0..=10 {
    (place, shadow) = topple(body, F64(tenths) / 10.0)
    expect (shadow.x - place.x).abs() < 10.0 and 0.0 < shadow.y - place.y < 70.0
  }
}
