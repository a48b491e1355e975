// Choosing an earlier moment, and what the page shows and allows while she looks at it.
import shading { vec2 }
import test_tabs { BrowserTab, css, wait }
import ./helpers/pixels { color, picture, runs_down }
import ./helpers/pointing { along_strip, point, point_in_close_up, slide, touch }
import ./helpers/reading {
  buttons_on, figure, figures, is_looking_back, is_on, last_try, moment_count, seconds_on_clock,
  tally,
}
import ./helpers/visitor { look_back_at, open_cafe, run_to, times_of_next, warmth_stays_at, watch }

with test_tabs

fn drag_through_the_drink(tab: BrowserTab) {
  point(tab, -15, -115)
  tab.pointer_down()
  for k in 0..8 {
    point(tab, -15, F32(k) * 13 - 115)
    wait(100ms)
  }
}

test "a moment is shown just as it was, and nothing moves while she looks at it" {
  set_time_limit(15m)
  tab = open_cafe()
  run_to(tab, 12, 10)
  expect moment_count(tab) == 25 and tab.value("Look back") == "25"
  look_back_at(tab, 3, 0)
  watch(tab, 200ms)
  seventh: List<Text> = ["4", "41.0 °C", "3:02", "3 births", "0 mergers"]
  expect figures(tab) == seventh and runs_down(tab, 42, seen => seen.is_white()).size == 3
  expect is_looking_back(tab) and ["Pour", "Ice", "Warm hand"].all(label => tab.is_disabled(label))

  before = picture(tab)
  tab.set_gpu_drawing(false)
  wait(1m)
  drag_through_the_drink(tab)
  watch(tab, 200ms)
  expect figures(tab) == seventh and picture(tab) == before
  tab.pointer_up()

  tab.type("Look back", "0")
  watch(tab, 200ms)
  expect figures(tab) == ["0", "40.0 °C", "0:00", "0 births", "0 mergers"]
  expect color(tab, -20, -95).is_milk() and color(tab, -20, -130).is_wall()
  expect color(tab, 31, -188).is_coffee()
}

test "Look back works by keyboard, and its right end is the present" {
  set_time_limit(15m)
  tab = open_cafe()
  tab.set_gpu_drawing(false)
  tab.click("Fresh glass")
  run_to(tab, 0, 40)
  present = figures(tab)
  expect not is_looking_back(tab) and not tab.is_visible("Back to now")
  for (key, spoken) in [("left", "0:30"), ("left", "0:00"), ("right", "0:30")] {
    tab.press_in("Look back", key)
    wait(300ms)
    expect figures(tab)[2] == spoken and tab.attribute("Look back", "aria-valuetext") == spoken
  }

  tab.press("right")
  expect figures(tab) == present and not is_looking_back(tab)
  tab.press("left")
  tab.click("Back to now")
  expect figures(tab) == present and tab.is_focused("Look back") and tab.value("Look back") == "2"
}

// The middles of the dark lines that cross the milk near the strip's foot.
fn cursor_edges(tab: BrowserTab, to: F32) -> List<F32> {
  (left, right) = (along_strip(tab, 0), along_strip(tab, to))
  List
    .filled_by(((right - left) * 3).to_int_clamped(0, 999), k => left + 1 + F32(k) / 3)
    .filter(x => color(tab, x, -3).r < 170)
}

test "pressing or dragging on the strip chooses the nearest moment, and a cursor marks it" {
  set_time_limit(15m)
  tab = open_cafe()
  run_to(tab, 1, 35)
  watch(tab, 200ms)
  expect cursor_edges(tab, 0.8).is_empty()

  // The strip has room for a hundred surveys, and its moments are 0, 64, 78 and 92 surveys along.
  (left, right) = (along_strip(tab, 0), along_strip(tab, 1))
  point(tab, left + (right - left) * 0.99, -60)
  tab.pointer_down()
  for (share, moment) in [
    (0.99, 3), (0.86, 3), (0.84, 2), (0.33, 1), (0.31, 0), (0.72, 2), (0.7, 1),
  ] {
    point_in_close_up(tab, left + (right - left) * F32(share), -60)
    wait(200ms)
    expect tab.value("Look back") == "{moment}" and is_looking_back(tab)
  }

  tab.pointer_up()
  point(tab, right, -60)
  watch(tab, 200ms)
  edges = cursor_edges(tab, 0.8)
  expect tab.value("Look back") == "1" and not edges.is_empty()
  expect edges.all(x => (x - along_strip(tab, 0.64)).abs() < 1.5)
}

test "looking back lets go of whatever fingers and keys hold, and nothing can be taken again" {
  set_time_limit(15m)
  tab = open_cafe()
  tab.set_gpu_drawing(false)
  tab.click("Fresh glass")
  touch(tab, 1, vec2(0, -167))
  touch(tab, 2, vec2(55, -40))
  tab.press_in(css("canvas"), "space")
  wait(300ms)
  expect tab.is_visible("Stop") and tab.count(css(".ring.holding")) == 1

  touch(tab, 5, vec2(120, -40))
  expect tab.count(css(".ring.holding")) == 0 and not is_on(tab, "Ice")
  tab.press_in(css("canvas"), "space")
  touch(tab, 3, vec2(-55, -40))
  touch(tab, 4, vec2(0, -190))
  tab.press_in("Look back", "right")
  slide(tab, 1, vec2(0, -177))
  slide(tab, 2, vec2(55, 8))
  slide(tab, 5, vec2(100, -40))
  expect not is_looking_back(tab) and tab.is_visible("Pour") and tab.value("Height") == "10"
  expect buttons_on(tab) == ["Ice", "Latte"]
  expect tab.count(css(".ring.holding")) == 0
}

test "looking back in each view leaves the glass alone" {
  set_time_limit(15m)
  tab = open_cafe()
  run_to(tab, 5, 0)
  point(tab, along_strip(tab, 0.7), -60)
  tab.pointer_down()
  tab.pointer_up()
  for lens in ["Heat", "Currents", "Latte"] {
    tab.click(lens)
    watch(tab, 300ms)
    expect is_looking_back(tab) and color(tab, 0, -5).is_milk() == (lens == "Latte")
  }

  tab.click("Back to now")
  expect times_of_next(tab, ".mergers", 2) == ["8:19", "8:43"]
  run_to(tab, 10, 1)
  expect figures(tab) == ["6", "37.9 °C", "10:01", "7 births", "2 mergers"]
}

test "Keep warm and the present's Warmth are as she left them, after she has looked back" {
  set_time_limit(15m)
  tab = open_cafe()
  tab.click("Fresh glass")
  run_to(tab, 1, 0)
  reading = figure(tab, ".degrees")
  tab.click("Keep warm")
  look_back_at(tab, 0, 0)
  wait(1s)
  expect not is_on(tab, "Keep warm")
  tab.click("Back to now")
  expect is_on(tab, "Keep warm") and reading < 39.8 and warmth_stays_at(tab, reading, 2)
}

test "moments slide off with the strip, and she can go on from the oldest that's left" {
  set_time_limit(30m)
  tab = open_cafe()
  tab.click("Hurry")
  run_to(tab, 50, 0)
  tab.type("Look back", "0")
  wait(200ms)

  // The strip holds 1,200 surveys, which are 2.16 seconds apart.
  tab.press_in("Look back", "end")
  left_edge = seconds_on_clock(tab) - 2592
  tab.press("home")
  earliest = seconds_on_clock(tab)
  expect 0 <= earliest - left_edge <= 30 and earliest % 30 < 3
  expect moment_count(tab) == 101 - earliest / 30

  tab.click("Go on from here")
  run_to(tab, 0, earliest + 120)
  expect moment_count(tab) == 5 and last_try(tab) == figure(tab, ".layers")
}

test "a pour waits while she looks back, and then goes on as if she hadn't" {
  set_time_limit(15m)
  tab = open_cafe()
  tab.set_gpu_drawing(false)
  wait(2s)
  look_back_at(tab, 0, 0)
  wait(5s)
  expect tab.texts(css(".pour")) == ["Pour"]
  tab.click("Back to now")
  expect tab.texts(css(".pour, .degrees")) == ["40.5 °C", "Stop"]
  run_to(tab, 10, 0)
  expect tally(tab) == ["6", "37.9 °C", "7 births", "2 mergers"]
}
