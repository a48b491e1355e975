// What Go on from here puts back, and what it leaves.
import shading { vec2 }
import test_tabs { css, wait }
import ./helpers/first_glass { first_births, first_mergers }
import ./helpers/pixels { color }
import ./helpers/pointing { touch }
import ./helpers/reading {
  buttons_on, figure, figures, is_on, last_try, moment_count, says, seconds_on_clock,
}
import ./helpers/visitor {
  go_on_from, look_back_at, open_cafe, run_to, times_of_next, warmth_stays_at, watch,
}

with test_tabs

test "left alone again, a glass has the same births and mergers at the same times" {
  set_time_limit(15m)
  tab = open_cafe()
  run_to(tab, 12, 10)
  ended = seconds_on_clock(tab)
  go_on_from(tab, 2, 0)
  wait(100ms)
  expect figures(tab) == ["0", "0", "41.5 °C", "2:01", "0 births", "0 mergers"]
    and moment_count(tab) == 5

  var births = List<Int>(), mergers = List<Int>()
  while seconds_on_clock(tab) < 12 * 60 + 30 {
    wait(200ms)
    births.grow_to(figure(tab, ".births").to_int_clamped(), seconds_on_clock(tab))
    mergers.grow_to(figure(tab, ".mergers").to_int_clamped(), seconds_on_clock(tab))
    expect last_try(tab)
      == if seconds_on_clock(tab) <= ended { figure(tab, ".layers") } else { none }
  }

  expect births == first_births and mergers == first_mergers and moment_count(tab) == 26
}

test "the same milk can be poured another way" {
  set_time_limit(15m)
  tab = open_cafe()
  run_to(tab, 6, 0)
  tab.type("Height", "1")
  tab.type("Speed", "5")
  go_on_from(tab, 0, 0)
  tab.click("Pour")
  run_to(tab, 5, 0)
  expect figure(tab, ".layers") == 2.0 and tab.texts(css(".key span")) == ["1 birth", "0 mergers"]
  expect last_try(tab) == 8.0

  go_on_from(tab, 0, 0)
  watch(tab, 2s)
  expect color(tab, -20, -130).is_wall() and color(tab, 31, -153).is_coffee()
  expect says(tab, "Warm milk") and tab.is_enabled("Pour")
}

test "going on puts the ice, the hand and the jug's aim back, and leaves her other settings" {
  set_time_limit(15m)
  tab = open_cafe()
  tab.set_gpu_drawing(false)
  tab.click("Fresh glass")
  touch(tab, 1, vec2(55, -40))
  tab.finger_up(finger: 1)
  run_to(tab, 0, 32)
  for label in ["Ice", "Warm hand", "Hurry", "Currents"] { tab.click(label) }
  touch(tab, 1, vec2(-20, -167))
  tab.finger_up(finger: 1)
  tab.click("Pour")
  wait(300ms)

  go_on_from(tab, 0, 30)
  expect buttons_on(tab) == ["Ice", "Currents", "Hurry"]
  expect tab.is_visible("Pour") and tab.value("Height") == "10" and tab.is_focused("Look back")
  tab.click("Latte")
  watch(tab, 600ms)
  expect color(tab, 57, -34).is_blue() and color(tab, -50, -83).is_wall()
  expect color(tab, -20, -135).is_wall() and color(tab, 0, -135).is_wall()
  tab.click("Pour")
  watch(tab, 600ms)
  expect color(tab, 0, -135).is_coffee() and color(tab, -20, -135).is_wall()
}

test "going on holds the ice to the glass if it was there then, and otherwise puts it down" {
  set_time_limit(20m)
  tab = open_cafe()
  run_to(tab, 5, 0)
  tab.click("Ice")
  run_to(tab, 9, 0)
  go_on_from(tab, 8, 0)
  watch(tab, 200ms)
  expect is_on(tab, "Ice") and color(tab, 57, -72).is_blue()

  go_on_from(tab, 4, 0)
  watch(tab, 200ms)
  expect not is_on(tab, "Ice") and color(tab, 64, 5).is_blue()
}

test "Keep warm is as it was at a moment, both while she looks at it and once she goes on" {
  set_time_limit(20m)
  tab = open_cafe()
  run_to(tab, 5, 0)
  tab.click("Keep warm")
  run_to(tab, 9, 0)
  look_back_at(tab, 4, 0)
  expect tab.is_disabled("Keep warm") and not is_on(tab, "Keep warm")
  look_back_at(tab, 8, 0)
  expect tab.is_disabled("Keep warm") and is_on(tab, "Keep warm")
  tab.click("Go on from here")
  expect warmth_stays_at(tab, 40.1, 12) and is_on(tab, "Keep warm") and tab.is_enabled("Keep warm")

  go_on_from(tab, 4, 0)
  wait(100ms)
  expect not is_on(tab, "Keep warm")
  expect times_of_next(tab, ".mergers", 2) == ["8:19", "8:43"]
}

// A moment takes about half a megabyte, and each round drops three of them.
test "the memory of dropped moments is used again" {
  set_time_limit(15m)
  tab = open_cafe()
  tab.click("Fresh glass")
  tab.click("Hurry")
  var used = List<Int>()
  for round in 0..7 {
    run_to(tab, 1, 35)
    used.push(tab.memory())
    if round % 2 == 0 { go_on_from(tab, 0, 0) } else { tab.click("Fresh glass") }
  }

  expect used[6] - used[2] < 1_500_000
}
