import shading { vec2 }
import test_tabs { BrowserTab, css, wait }
import ./page_tests/helpers/pixels { color, runs_down }
import ./page_tests/helpers/pointing { camera_of, point, slide, touch }
import ./page_tests/helpers/reading {
  buttons_on, figure, is_looking_back, is_on, says, seconds_on_clock,
}
import ./page_tests/helpers/visitor {
  open_cafe, pour_fresh_glass, press_times, watch, watch_for_next,
}
import ./scene/layout

with test_tabs

test "coffee fills a glass of milk, and lies on top of it" {
  set_time_limit(15m)
  tab = open_cafe()
  expect color(tab, -20, -95).is_milk() and color(tab, -20, -130).is_wall()
  expect List.filled_by(16, k => color(tab, F32(k * 3) - 22.5, -124)).any(seen => seen.is_steam())
  watch(tab, 12s)
  expect color(tab, -20, -130).is_coffee() and color(tab, -20, -8).is_milk()
  expect color(tab, -20, -140.5).r > 200                         // This is the foam.
  expect color(tab, -37.5, -40).g > color(tab, -42, -40).g + 20  // This is the glass.
}

test "a fresh glass waits for the pour, which falls from the height that's chosen" {
  set_time_limit(15m)
  tab = open_cafe()
  watch(tab, 3s)
  tab.click("Fresh glass")
  tab.type("Height", "5")
  watch(tab, 2s)
  expect color(tab, 0, -95).is_milk() and color(tab, 0, -135).is_wall()

  tab.click("Pour")
  watch(tab, 1500ms)
  expect color(tab, 0, -99).is_coffee() and color(tab, 0, -135).is_coffee()
  expect color(tab, 26, -160).is_coffee() and not color(tab, 0, -185).is_coffee()
  tab.type("Height", "50")
  watch(tab, 700ms)
  expect color(tab, 0, -185).is_coffee()
  tab.click("Stop")
  watch(tab, 1s)
  expect color(tab, 0, -135).is_wall()
}

test "a faster pour empties the jug sooner" {
  set_time_limit(15m)
  (speed, is_emptied) = each(("5", false), ("35", true))
  tab = open_cafe()
  tab.type("Speed", speed)
  watch(tab, 8s)
  expect tab.is_disabled(css(".pour")) == is_emptied
}

test "the jug follows the pointer, and pours for as long as it's held" {
  set_time_limit(15m)
  tab = open_cafe()
  tab.click("Fresh glass")
  point(tab, -20, -167)
  tab.pointer_down()
  watch(tab, 1500ms)
  expect tab.value("Height") == "10"
  expect color(tab, -20, -135).is_coffee() and color(tab, -20, -100).is_coffee()
  tab.pointer_up()
  watch(tab, 1s)
  expect color(tab, -20, -135).is_wall()
}

test "the pour stops when the jug is let go, though another finger has touched the ice" {
  set_time_limit(15m)
  tab = open_cafe()
  tab.set_gpu_drawing(false)
  tab.click("Fresh glass")
  touch(tab, 1, vec2(0, -167))
  touch(tab, 2, vec2(55, -40))
  tab.finger_up(finger: 2)
  expect tab.is_visible("Stop")
  tab.finger_up(finger: 1)
  expect tab.is_visible("Pour")
}

test "the jug obeys the finger that took it, whatever another does and whichever lifts first" {
  set_time_limit(15m)
  tab = open_cafe()
  tab.set_gpu_drawing(false)
  tab.click("Fresh glass")

  // These are the hand, the drink, the ice, the wall above the strip and the jug itself.
  for elsewhere in [vec2(-55, -40), vec2(0, -40), vec2(55, -40), vec2(120, -170), vec2(20, -190)] {
    for lifts_first in [1, 2] {
      touch(tab, 1, vec2(0, -167))
      touch(tab, 2, elsewhere)
      slide(tab, 1, vec2(0, -177))
      slide(tab, 2, elsewhere + vec2(0, -10))
      expect tab.value("Height") == "20"
      tab.finger_up(finger: lifts_first)
      expect tab.is_visible("Stop") == (lifts_first == 2)
      tab.finger_up(finger: 3 - lifts_first)
      expect tab.is_visible("Pour")
    }
  }
}

test "a press on the page's words, or high above the strip, does nothing to the drink" {
  set_time_limit(15m)
  tab = open_cafe()
  tab.set_gpu_drawing(false)
  tab.click("Fresh glass")
  canvas = tab.bounding_box(css("canvas"))
  for words in ["h1", ".layers", ".clock", "[role=status]", ".hint", ".births", ".axis"] {
    box = tab.bounding_box(css(words))
    tab.point_at(css("main"), box.x + box.width / 2.0, box.y + box.height / 2.0)
    expect press_does_nothing(tab)
  }

  tab.point_at(css("canvas"), canvas.width - 50.0, 50.0)
  expect press_does_nothing(tab)
}

fn press_does_nothing(tab: BrowserTab) -> Bool {
  tab.pointer_down()
  is_pouring = tab.is_visible("Stop")
  tab.pointer_up()
  not is_pouring and not is_looking_back(tab) and buttons_on(tab) == ["Latte"]
}

test "only a mouse's main button takes hold" {
  set_time_limit(15m)
  tab = open_cafe()
  tab.click("Fresh glass")
  tab.right_click(css("canvas"))
  watch(tab, 1s)
  expect color(tab, 64, 5).is_blue() and buttons_on(tab) == ["Latte"]
  expect tab.is_visible("Pour") and says(tab, "Warm milk")

  // These are the hand, the drink and the jug.
  for place in [vec2(-55, -40), vec2(0, -40), vec2(0, -167)] {
    point(tab, place.x, place.y)
    tab.right_click(css("canvas"))
    expect tab.value("Height") == "36" and buttons_on(tab) == ["Latte"]
  }

  tab.click(css("canvas"))
  expect is_on(tab, "Ice")
}

test "layers form, and the glass, the strip and the figures agree about them" {
  set_time_limit(15m)
  tab = open_cafe()
  expect tab.texts(css("dd")) == ["0", "40.0 °C", "0:00"]
  watch(tab, 14s)
  expect says(tab, "A smooth blend") and figure(tab, ".layers") == 0.0
  expect color(tab, 78, -60).r > 200 and color(tab, 78, -125).r < 40

  // After twenty seconds, the newest survey is at the right end of the strip.
  watch(tab, 6s)
  watch_for_next(tab, ".births")
  now_x = layout.strip_right(camera_of(tab))
  stars = runs_down(tab, now_x - 1, seen => seen.is_gold())
  expect not stars.is_empty() and stars.all(y => color(tab, 42, y).is_white())
  watch_for_next(tab, ".mergers")
  expect not runs_down(tab, now_x - 1, seen => seen.is_blue()).is_empty()

  watch(tab, 8s)
  pointers = runs_down(tab, 42, seen => seen.is_white())
  expect pointers.size >= 3 and figure(tab, ".layers") == F64(pointers.size + 1)
  expect figure(tab, ".births") - figure(tab, ".mergers") == F64(pointers.size)
  expect says(tab, "each band circles")
  for y in pointers {
    expect color(tab, 18, y + 3).r > color(tab, 18, y - 3).r + 4
    expect color(tab, now_x - 0.3, y).b > color(tab, now_x - 0.3, y - 2).b + 40
  }
}

test "black coffee that lies on white milk is two layers for as long as it's watched" {
  set_time_limit(15m)
  tab = open_cafe()
  pour_fresh_glass(tab, 1, speed: 5, after: each(1s, 3s))
  watch_for_next(tab, ".births")

  tab.set_gpu_drawing(false)
  while not tab.texts(css(".clock"))[0].starts_with("22:") {
    expect figure(tab, ".layers") == 2.0 and not says(tab, "A smooth blend")
    wait(200ms)
  }

  watch(tab, 200ms)
  expect tab.texts(css(".key span")) == ["1 birth", "0 mergers"]
  [pointer] = runs_down(tab, 42, seen => seen.is_white()) else panic("there should be one pointer")
  expect color(tab, 18, pointer + 8).r > color(tab, 18, pointer - 8).r + 100
}

test "the deep edge that a low, fast pour leaves is counted by 2:00, and stays so" {
  set_time_limit(15m)
  tab = open_cafe()
  pour_fresh_glass(tab, 1, speed: 35)
  while figure(tab, ".layers") == 0.0 { wait(200ms) }
  expect seconds_on_clock(tab) <= 2 * 60

  while seconds_on_clock(tab) < 10 * 60 {
    expect figure(tab, ".layers") >= 2.0 and not says(tab, "A smooth blend")
    if seconds_on_clock(tab) <= 6 * 60 {
      expect figure(tab, ".layers") == 2.0 and figure(tab, ".mergers") == 0.0
    }

    wait(200ms)
  }
}

test "the strip shows one merger for a layer whose boundaries hover at four rows apart" {
  set_time_limit(15m)
  tab = open_cafe()
  pour_fresh_glass(tab, 10, speed: 5)
  while seconds_on_clock(tab) < 5 * 60 + 39 { wait(200ms) }
  expect figure(tab, ".births") == 6.0
  while seconds_on_clock(tab) < 18 * 60 { wait(1s) }
  expect tab.texts(css(".key span")) == ["6 births", "2 mergers"] and figure(tab, ".layers") == 5.0
}

test "ice stays where it's held and chills the drink, until it's put back on the counter" {
  set_time_limit(15m)
  tab = open_cafe()
  tab.click("Fresh glass")
  expect color(tab, 64, 5).is_blue()
  point(tab, 55, -40)
  tab.pointer_down()
  tab.pointer_up()
  watch(tab, 9s)
  expect color(tab, 57, -34).is_blue() and not color(tab, 64, 5).is_blue()

  // The air alone would have taken about 0.6 degrees.
  expect 37.5 < figure(tab, ".degrees") < 39.1 and says(tab, "Ice makes")
  tab.pointer_down()
  point(tab, 55, 8)
  tab.pointer_up()
  watch(tab, 1s)
  expect color(tab, 57, -34).is_wall() and not is_on(tab, "Ice")
}

test "the hand comes to the glass by its button, and can be slid down it" {
  set_time_limit(15m)
  tab = open_cafe()
  expect color(tab, -50, -83).is_wall()
  tab.click("Fresh glass")
  tab.click("Warm hand")
  watch(tab, 1s)
  expect color(tab, -50, -83).is_skin() and says(tab, "warmer than your hand")
  point(tab, -50, -30)
  tab.pointer_down()
  watch(tab, 1s)
  expect color(tab, -50, -35).is_skin() and color(tab, -50, -83).is_wall()
}

// Takes hold of whatever is on that side of the glass, and leaves it at a height.
fn hold_at(tab: BrowserTab, x: F32, height: F32) {
  point(tab, x, -60)
  tab.pointer_down()
  point(tab, x, -height)
  tab.pointer_up()
  wait(1s)
}

test "the caption says when the ice or the hand is above the drink, until it's lowered" {
  set_time_limit(15m)
  (x, above, usual) = each(
    (55, "The ice is above the drink. Lower it", "Ice makes"),
    (-55, "Your hand is above the drink. Lower it", "warmer than your hand"),
  )

  tab = open_cafe()
  tab.set_gpu_drawing(false)
  tab.click("Fresh glass")
  hold_at(tab, F32(x), 140)
  expect says(tab, above)
  hold_at(tab, F32(x), 80)
  expect says(tab, usual)
}

test "the caption is about whichever is beside the drink, unless there's a pour" {
  set_time_limit(15m)
  tab = open_cafe()
  tab.set_gpu_drawing(false)
  tab.click("Fresh glass")
  hold_at(tab, 55, 140)
  hold_at(tab, -55, 80)
  expect says(tab, "warmer than your hand")
  hold_at(tab, -55, 140)
  expect says(tab, "The ice and your hand are above the drink. Lower them")
  tab.click("Pour")
  wait(1s)
  expect says(tab, "The coffee plunges")
}

test "the other lenses show cooled milk sinking down both walls, and the flecks that ride it" {
  set_time_limit(15m)
  tab = open_cafe()
  tab.click("Fresh glass")
  tab.click("Heat")
  watch(tab, 8s)
  expect tab.is_visible("warmer") and color(tab, 0, -1.5).r + 10 < color(tab, 0, -70).r

  tab.click("Currents")
  watch(tab, 200ms)
  (left, right) = (color(tab, -32, -40), color(tab, 32, -40))
  expect left.b > left.r and right.r > right.b and not tab.is_visible("warmer")

  // Nothing else in a counterclockwise current has any red in it.
  flecks = runs_down(tab, -33.5, seen => seen.r > 90).filter(y => -90 < y < -5)
  expect flecks.size >= 2
}

test "hurrying makes time pass three times as fast" {
  set_time_limit(15m)
  tab = open_cafe()
  tab.set_gpu_drawing(false)
  tab.set_frame_rate(30)
  tab.click("Fresh glass")
  tab.click("Hurry")
  wait(2100ms)
  hurried = tab.texts(css(".clock"))
  tab.click("Fresh glass")
  tab.click("Hurry")
  wait(6300ms)
  expect tab.texts(css(".clock")) == hurried and hurried != ["0:00"]
}

test "a spoon that's dragged down through the blend pulls darker liquid after it" {
  set_time_limit(15m)
  tab = open_cafe()
  watch(tab, 16s)
  expect (color(tab, -17, -55).b - color(tab, 20, -55).b).abs() < 15
  tab.set_gpu_drawing(false)
  point(tab, -15, -115)
  tab.pointer_down()
  for k in 0..8 {
    point(tab, -15, F32(k) * 13 - 115)
    wait(200ms)
  }

  watch(tab, 200ms)
  expect color(tab, -15, -24).b > color(tab, -15, -24).r  // This is the steel.
  expect color(tab, -17, -55).b + 25 < color(tab, 20, -55).b
  tab.pointer_up()
  watch(tab, 400ms)
  expect color(tab, -15, -24).r > color(tab, -15, -24).b
}

test "the keyboard can stir, place the ice and the hand, and aim the jug, as a mouse can" {
  set_time_limit(15m)
  tab = open_cafe()
  tab.click("Fresh glass")
  tab.press_in(css("canvas"), "space")
  tab.set_gpu_drawing(false)
  press_times(tab, "down", 5)
  watch(tab, 600ms)
  expect color(tab, 0, -50).b > color(tab, 0, -50).r  // This is the steel.
  tab.press("space")

  for (toward, back) in [("right", "left"), ("left", "right")] {
    press_times(tab, toward, 14)
    tab.press("space")
    press_times(tab, "down", 2)
    tab.press("space")
    press_times(tab, back, 14)
  }

  watch(tab, 1s)
  expect color(tab, 57, -36).is_blue() and color(tab, -50, -39).is_skin()
  expect color(tab, 0, -50).is_milk()

  press_times(tab, "left", 5)
  press_times(tab, "up", 34)
  tab.press("space")
  watch(tab, 1500ms)
  expect tab.value("Height") == "13" and color(tab, -20, -135).is_coffee()
  expect tab.is_visible("Stop")
  tab.press("tab")
  expect tab.is_visible("Pour")
}

test "Height and Speed each show their value" {
  set_time_limit(15m)
  tab = open_cafe()
  expect tab.texts(css(".height, .speed")) == ["36", "20"]
  tab.type("Height", "1")
  tab.type("Speed", "5")
  expect tab.texts(css(".height, .speed")) == ["1", "5"]
}
