// The layers that the page counts, in whole glasses.
import test_tabs { css, wait }
import ../scene/layout
import ./helpers/pixels { color, runs_down }
import ./helpers/pointing { camera_of }
import ./helpers/reading { figure, says, seconds_on_clock }
import ./helpers/visitor { open_cafe, pour_fresh_glass, watch, watch_for_next }

with test_tabs

test "layers form, and the glass, the strip and the figures agree about them" {
  set_time_limit(15m)
  tab = open_cafe()
  expect tab.texts(css("dd")) == ["0", "40.0 °C", "0:00"]
  watch(tab, 14s)
  expect says(tab, "A smooth blend") and figure(tab, ".layers") == 0.0
  expect color(tab, 78, -60).r > 200 and color(tab, 78, -125).r < 40

  // After twenty seconds, the newest survey is at the right end of the strip.
  watch(tab, 6s)
  watch_for_next(tab, ".births")
  now_x = layout.strip_right(camera_of(tab))
  stars = runs_down(tab, now_x - 1, seen => seen.is_gold())
  expect not stars.is_empty() and stars.all(y => color(tab, 42, y).is_white())
  watch_for_next(tab, ".mergers")
  expect not runs_down(tab, now_x - 1, seen => seen.is_blue()).is_empty()

  watch(tab, 8s)
  pointers = runs_down(tab, 42, seen => seen.is_white())
  expect pointers.size >= 3 and figure(tab, ".layers") == F64(pointers.size + 1)
  expect figure(tab, ".births") - figure(tab, ".mergers") == F64(pointers.size)
  expect says(tab, "each band circles")
  for y in pointers {
    expect color(tab, 18, y + 3).r > color(tab, 18, y - 3).r + 4
    expect color(tab, now_x - 0.3, y).b > color(tab, now_x - 0.3, y - 2).b + 40
  }
}

test "black coffee that lies on white milk is two layers for as long as it's watched" {
  set_time_limit(15m)
  tab = open_cafe()
  pour_fresh_glass(tab, 1, speed: 5, after: each(1s, 3s))
  watch_for_next(tab, ".births")

  tab.set_gpu_drawing(false)
  while not tab.texts(css(".clock"))[0].starts_with("22:") {
    expect figure(tab, ".layers") == 2.0 and not says(tab, "A smooth blend")
    wait(200ms)
  }

  watch(tab, 200ms)
  expect tab.texts(css(".key span")) == ["1 birth", "0 mergers"]
  [pointer] = runs_down(tab, 42, seen => seen.is_white()) else panic("there should be one pointer")
  expect color(tab, 18, pointer + 8).r > color(tab, 18, pointer - 8).r + 100
}

test "the deep edge that a low, fast pour leaves is counted by 2:00, and stays so" {
  set_time_limit(15m)
  tab = open_cafe()
  pour_fresh_glass(tab, 1, speed: 35)
  while figure(tab, ".layers") == 0.0 { wait(200ms) }
  expect seconds_on_clock(tab) <= 2 * 60

  while seconds_on_clock(tab) < 10 * 60 {
    expect figure(tab, ".layers") >= 2.0 and not says(tab, "A smooth blend")
    if seconds_on_clock(tab) <= 6 * 60 {
      expect figure(tab, ".layers") == 2.0 and figure(tab, ".mergers") == 0.0
    }

    wait(200ms)
  }
}

test "a layer whose boundaries hover at four rows apart has one merger" {
  set_time_limit(15m)
  tab = open_cafe()
  pour_fresh_glass(tab, 10, speed: 5)
  while seconds_on_clock(tab) < 5 * 60 + 39 { wait(200ms) }
  expect figure(tab, ".births") == 6.0
  while seconds_on_clock(tab) < 18 * 60 { wait(1s) }
  expect tab.texts(css(".key span")) == ["6 births", "2 mergers"] and figure(tab, ".layers") == 5.0
}
