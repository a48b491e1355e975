// The numbered cases are those of the ticket "Let me go back, and try the same glass another way".
import shading { vec2 }
import test_tabs { BrowserTab, css, wait }
import ./page_tests/helpers/first_glass { first_births, first_mergers, surveys_by, x_of }
import ./page_tests/helpers/pixels { bars_at, color, picture, runs_down, strip_picture }
import ./page_tests/helpers/pointing { along_strip, point, point_in_close_up, slide, touch }
import ./page_tests/helpers/reading {
  buttons_on, figure, figures, is_looking_back, is_on, last_try, moment_count, says,
  seconds_on_clock,
}
import ./page_tests/helpers/visitor {
  go_on_from, look_back_at, open_cafe, run_to, times_of_next, watch,
}

with test_tabs

fn drag_through_the_drink(tab: BrowserTab) {
  point(tab, -15, -115)
  tab.pointer_down()
  for k in 0..8 {
    point(tab, -15, F32(k) * 13 - 115)
    wait(100ms)
  }
}

test "case 1: a moment is shown just as it was, and nothing moves while she looks at it" {
  set_time_limit(15m)
  tab = open_cafe()
  run_to(tab, 12, 10)
  expect moment_count(tab) == 25 and tab.value("Look back") == "25"
  tab.type("Look back", "6")
  watch(tab, 200ms)
  seventh: List<Text> = ["4", "41.0 °C", "3:02", "3 births", "0 mergers"]
  expect figures(tab) == seventh and runs_down(tab, 42, seen => seen.is_white()).size == 3
  expect is_looking_back(tab) and ["Pour", "Ice", "Warm hand"].all(label => tab.is_disabled(label))

  before = picture(tab)
  tab.set_gpu_drawing(false)
  wait(1m)
  drag_through_the_drink(tab)
  watch(tab, 200ms)
  expect figures(tab) == seventh and picture(tab) == before
  tab.pointer_up()

  tab.type("Look back", "0")
  watch(tab, 200ms)
  expect figures(tab) == ["0", "40.0 °C", "0:00", "0 births", "0 mergers"]
  expect color(tab, -20, -95).is_milk() and color(tab, -20, -130).is_wall()
  expect color(tab, 31, -188).is_coffee()
}

test "Look back works by keyboard, and its right end is the present" {
  set_time_limit(15m)
  tab = open_cafe()
  tab.set_gpu_drawing(false)
  tab.click("Fresh glass")
  run_to(tab, 0, 40)
  present = figures(tab)
  expect not is_looking_back(tab) and not tab.is_visible("Back to now")
  for (key, spoken) in [("left", "0:30"), ("left", "0:00"), ("right", "0:30")] {
    tab.press_in("Look back", key)
    wait(300ms)
    expect figures(tab)[2] == spoken and tab.attribute("Look back", "aria-valuetext") == spoken
  }

  tab.press("right")
  expect figures(tab) == present and not is_looking_back(tab)
  tab.press("left")
  tab.click("Back to now")
  expect figures(tab) == present and tab.is_focused("Look back") and tab.value("Look back") == "2"
}

test "looking back lets go of whatever fingers and keys hold, and nothing can be taken again" {
  set_time_limit(15m)
  tab = open_cafe()
  tab.set_gpu_drawing(false)
  tab.click("Fresh glass")
  touch(tab, 1, vec2(0, -167))
  touch(tab, 2, vec2(55, -40))
  tab.press_in(css("canvas"), "space")
  wait(300ms)
  expect tab.is_visible("Stop") and tab.count(css(".ring.holding")) == 1

  touch(tab, 5, vec2(120, -40))
  expect tab.count(css(".ring.holding")) == 0 and not is_on(tab, "Ice")
  tab.press_in(css("canvas"), "space")
  touch(tab, 3, vec2(-55, -40))
  touch(tab, 4, vec2(0, -190))
  tab.press_in("Look back", "right")
  slide(tab, 1, vec2(0, -177))
  slide(tab, 2, vec2(55, 8))
  slide(tab, 5, vec2(100, -40))
  expect not is_looking_back(tab) and tab.is_visible("Pour") and tab.value("Height") == "10"
  expect buttons_on(tab) == ["Ice", "Latte"]
  expect tab.count(css(".ring.holding")) == 0
}

// The middles of the dark lines that cross the milk near the strip's foot.
fn cursor_edges(tab: BrowserTab, to: F32) -> List<F32> {
  (left, right) = (along_strip(tab, 0), along_strip(tab, to))
  List
    .filled_by(((right - left) * 3).to_int_clamped(0, 999), k => left + 1 + F32(k) / 3)
    .filter(x => color(tab, x, -3).r < 170)
}

test "pressing or dragging on the strip chooses the nearest moment, and a cursor marks it" {
  set_time_limit(15m)
  tab = open_cafe()
  run_to(tab, 1, 35)
  watch(tab, 200ms)
  expect cursor_edges(tab, 0.8).is_empty()

  // The strip has room for a hundred surveys, and its moments are 0, 64, 78 and 92 surveys along.
  (left, right) = (along_strip(tab, 0), along_strip(tab, 1))
  point(tab, left + (right - left) * 0.99, -60)
  tab.pointer_down()
  for (share, moment) in [
    (0.99, 3), (0.86, 3), (0.84, 2), (0.33, 1), (0.31, 0), (0.72, 2), (0.7, 1),
  ] {
    point_in_close_up(tab, left + (right - left) * F32(share), -60)
    wait(200ms)
    expect tab.value("Look back") == "{moment}" and is_looking_back(tab)
  }

  tab.pointer_up()
  point(tab, right, -60)
  watch(tab, 200ms)
  edges = cursor_edges(tab, 0.8)
  expect tab.value("Look back") == "1" and not edges.is_empty()
  expect edges.all(x => (x - along_strip(tab, 0.64)).abs() < 1.5)
}

test "looking back in each view leaves the glass alone" {
  set_time_limit(15m)
  tab = open_cafe()
  run_to(tab, 5, 0)
  point(tab, along_strip(tab, 0.7), -60)
  tab.pointer_down()
  tab.pointer_up()
  for lens in ["Heat", "Currents", "Latte"] {
    tab.click(lens)
    watch(tab, 300ms)
    expect is_looking_back(tab) and color(tab, 0, -5).is_milk() == (lens == "Latte")
  }

  tab.click("Back to now")
  expect times_of_next(tab, ".mergers", 2) == ["8:19", "8:43"]
  run_to(tab, 10, 1)
  expect figures(tab) == ["6", "37.9 °C", "10:01", "7 births", "2 mergers"]
}

// The heights of the dashed lines within half a dash or so of a place on the strip.
fn dashes_near(tab: BrowserTab, x: F32) -> List<F32> {
  newest = along_strip(tab, 1) - 1.3
  runs_down(tab, newest - 5 * ((newest - x) / 5).round(), seen => seen.is_pink())
}

test "case 3: left alone again, a glass has the same births and mergers at the same times" {
  set_time_limit(15m)
  tab = open_cafe()
  run_to(tab, 12, 10)
  ended = seconds_on_clock(tab)
  go_on_from(tab, 2, 0)
  wait(100ms)
  expect figures(tab) == ["0", "0", "41.5 °C", "2:01", "0 births", "0 mergers"]
    and moment_count(tab) == 5

  var births = List<Int>(), mergers = List<Int>()
  while seconds_on_clock(tab) < 12 * 60 + 30 {
    wait(200ms)
    births.grow_to(figure(tab, ".births").to_int_clamped(), seconds_on_clock(tab))
    mergers.grow_to(figure(tab, ".mergers").to_int_clamped(), seconds_on_clock(tab))
    expect last_try(tab)
      == if seconds_on_clock(tab) <= ended { figure(tab, ".layers") } else { none }
  }

  expect births == first_births and mergers == first_mergers and moment_count(tab) == 26
}

test "case 4 and case 8: the iced glass is compared with the plain one, on a phone too" {
  set_time_limit(20m)
  tab = open_cafe()
  run_to(tab, 15, 0)
  go_on_from(tab, 5, 0)
  tab.click("Ice")
  run_to(tab, 8, 50)
  iced_layers = figure(tab, ".layers")
  expect last_try(tab) == 6.0 and iced_layers != 6.0
  run_to(tab, 14, 0)
  expect figure(tab, ".layers") == 4.0 and last_try(tab) == 6.0
  expect (figure(tab, ".degrees") - 31.8).abs() < 0.15

  watch(tab, 200ms)
  gap_x = along_strip(tab, 1) - 3.8
  expect runs_down(tab, gap_x, seen => seen.is_white()).size == 3
  expect dashes_near(tab, along_strip(tab, 1)).size == 5
  expect runs_down(tab, gap_x, seen => seen.is_pink()).is_empty()
  expect dashes_near(tab, x_of(tab, 270, 842)).is_empty()
  expect dashes_near(tab, x_of(tab, 450, 842)).size == 7

  go_on_from(tab, 8, 0)
  watch(tab, 200ms)
  expect is_on(tab, "Ice") and color(tab, 57, -72).is_blue()
  expect dashes_near(tab, x_of(tab, 450, 482)).is_empty()
  run_to(tab, 8, 50)
  expect figure(tab, ".layers") == iced_layers and last_try(tab) == iced_layers

  go_on_from(tab, 4, 0)
  watch(tab, 200ms)
  expect not is_on(tab, "Ice") and color(tab, 64, 5).is_blue()
}

test "case 5: the last try goes by the clock, however slowly a spoon makes that run" {
  set_time_limit(20m)
  tab = open_cafe()
  run_to(tab, 10, 0)
  go_on_from(tab, 5, 0)
  point(tab, -15, -20)
  tab.pointer_down()

  // This has the clock at each survey since 5:00.
  var clock = List<Int>()
  while seconds_on_clock(tab) < 9 * 60 + 30 {
    if clock.size < 50 { point(tab, F32(clock.size % 2 * 30 - 15), -20) }
    if clock.size == 50 { tab.pointer_up() }
    wait(200ms)
    now = seconds_on_clock(tab)
    clock.push(now)

    // The clock doesn't show which part of a second it's in.
    if first_mergers.has(now) { continue }
    expect last_try(tab) == F64(8 - first_mergers.count(merger => merger < now))
  }

  expect clock[49] < 5 * 60 + 15
  watch(tab, 200ms)
  (left, right) = (along_strip(tab, 0), along_strip(tab, 1))
  surveys = surveys_by(300) + F32(clock.size + 1)
  var counts = Set<Int>()
  for dash in 1..5 {
    x = right - 1.3 - 5 * F32(dash)
    then = clock[((x - left) / (right - left) * surveys - surveys_by(300)).to_int_clamped()]
    lines = dashes_near(tab, x).size
    expect lines == 7 - first_mergers.count(merger => merger < then)
    counts.add(lines)
  }

  expect counts.size == 3
}

test "case 6: the same milk can be poured another way" {
  set_time_limit(15m)
  tab = open_cafe()
  run_to(tab, 6, 0)
  expect tab.texts(css(".height, .speed")) == ["36", "20"]
  tab.type("Height", "1")
  tab.type("Speed", "5")
  expect tab.texts(css(".height, .speed")) == ["1", "5"]
  go_on_from(tab, 0, 0)
  tab.click("Pour")
  run_to(tab, 5, 0)
  expect figure(tab, ".layers") == 2.0 and tab.texts(css(".key span")) == ["1 birth", "0 mergers"]
  expect last_try(tab) == 8.0

  go_on_from(tab, 0, 0)
  watch(tab, 2s)
  expect color(tab, -20, -130).is_wall() and color(tab, 31, -153).is_coffee()
  expect says(tab, "Warm milk") and tab.is_enabled("Pour")
}

test "going on puts the ice, the hand and the jug's aim back, and leaves her other settings" {
  set_time_limit(15m)
  tab = open_cafe()
  tab.set_gpu_drawing(false)
  tab.click("Fresh glass")
  touch(tab, 1, vec2(55, -40))
  tab.finger_up(finger: 1)
  run_to(tab, 0, 32)
  for label in ["Ice", "Warm hand", "Hurry", "Currents"] { tab.click(label) }
  touch(tab, 1, vec2(-20, -167))
  tab.finger_up(finger: 1)
  tab.click("Pour")
  wait(300ms)

  go_on_from(tab, 0, 30)
  expect buttons_on(tab) == ["Ice", "Currents", "Hurry"]
  expect tab.is_visible("Pour") and tab.value("Height") == "10" and tab.is_focused("Look back")
  tab.click("Latte")
  watch(tab, 600ms)
  expect color(tab, 57, -34).is_blue() and color(tab, -50, -83).is_wall()
  expect color(tab, -20, -135).is_wall() and color(tab, 0, -135).is_wall()
  tab.click("Pour")
  watch(tab, 600ms)
  expect color(tab, 0, -135).is_coffee() and color(tab, -20, -135).is_wall()
}

// A moment takes about half a megabyte, and each round drops three of them.
test "the memory of dropped moments is used again" {
  set_time_limit(15m)
  tab = open_cafe()
  tab.click("Fresh glass")
  tab.click("Hurry")
  var used = List<Int>()
  for round in 0..7 {
    run_to(tab, 1, 35)
    used.push(tab.memory())
    if round % 2 == 0 { go_on_from(tab, 0, 0) } else { tab.click("Fresh glass") }
  }

  expect used[6] - used[2] < 1_500_000
}

test "moments slide off with the strip, and she can go on from the oldest that's left" {
  set_time_limit(30m)
  tab = open_cafe()
  tab.click("Hurry")
  run_to(tab, 50, 0)
  tab.type("Look back", "0")
  wait(200ms)

  // The strip holds 1,200 surveys, which are 2.16 seconds apart.
  tab.press_in("Look back", "end")
  left_edge = seconds_on_clock(tab) - 2592
  tab.press("home")
  earliest = seconds_on_clock(tab)
  expect 0 <= earliest - left_edge <= 30 and earliest % 30 < 3
  expect moment_count(tab) == 101 - earliest / 30

  tab.click("Go on from here")
  run_to(tab, 0, earliest + 120)
  expect moment_count(tab) == 5 and last_try(tab) == figure(tab, ".layers")
}

test "Fresh glass drops the moments, the bars and the last try" {
  set_time_limit(15m)
  tab = open_cafe()
  run_to(tab, 6, 0)
  go_on_from(tab, 2, 0)
  tab.click("Ice")
  run_to(tab, 5, 30)
  look_back_at(tab, 3, 0)
  watch(tab, 200ms)
  expect last_try(tab) is not none and not dashes_near(tab, x_of(tab, 300, 330)).is_empty()

  tab.click("Fresh glass")
  watch(tab, 1500ms)
  expect 0 < seconds_on_clock(tab) < 30 and moment_count(tab) == 1 and last_try(tab) is none
  expect bars_at(tab, along_strip(tab, 0.1)).is_empty()
  expect strip_picture(tab).all(one => not one.is_pink())
}
