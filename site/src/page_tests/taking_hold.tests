// What a mouse, a finger or a key takes hold of, and what it leaves alone.
import shading { vec2 }
import test_tabs { BrowserTab, css, wait }
import ./helpers/pixels { color }
import ./helpers/pointing { point, slide, touch }
import ./helpers/reading { buttons_on, is_looking_back, is_on, says }
import ./helpers/visitor { open_cafe, press_times, watch }

with test_tabs

test "a spoon that's dragged down through the blend pulls darker liquid after it" {
  set_time_limit(15m)
  tab = open_cafe()
  watch(tab, 16s)
  expect (color(tab, -17, -55).b - color(tab, 20, -55).b).abs() < 15
  tab.set_gpu_drawing(false)
  point(tab, -15, -115)
  tab.pointer_down()
  for k in 0..8 {
    point(tab, -15, F32(k) * 13 - 115)
    wait(200ms)
  }

  watch(tab, 200ms)
  expect color(tab, -15, -24).b > color(tab, -15, -24).r  // This is the steel.
  expect color(tab, -17, -55).b + 25 < color(tab, 20, -55).b
  tab.pointer_up()
  watch(tab, 400ms)
  expect color(tab, -15, -24).r > color(tab, -15, -24).b
}

test "the pour stops when the jug is let go, though another finger has touched the ice" {
  set_time_limit(15m)
  tab = open_cafe()
  tab.set_gpu_drawing(false)
  tab.click("Fresh glass")
  touch(tab, 1, vec2(0, -167))
  touch(tab, 2, vec2(55, -40))
  tab.finger_up(finger: 2)
  expect tab.is_visible("Stop")
  tab.finger_up(finger: 1)
  expect tab.is_visible("Pour")
}

test "the jug obeys the finger that took it, whatever another does and whichever lifts first" {
  set_time_limit(15m)
  tab = open_cafe()
  tab.set_gpu_drawing(false)
  tab.click("Fresh glass")

  // These are the hand, the drink, the ice, the wall above the strip and the jug itself.
  for elsewhere in [vec2(-55, -40), vec2(0, -40), vec2(55, -40), vec2(120, -170), vec2(20, -190)] {
    for lifts_first in [1, 2] {
      touch(tab, 1, vec2(0, -167))
      touch(tab, 2, elsewhere)
      slide(tab, 1, vec2(0, -177))
      slide(tab, 2, elsewhere + vec2(0, -10))
      expect tab.value("Height") == "20"
      tab.finger_up(finger: lifts_first)
      expect tab.is_visible("Stop") == (lifts_first == 2)
      tab.finger_up(finger: 3 - lifts_first)
      expect tab.is_visible("Pour")
    }
  }
}

fn press_does_nothing(tab: BrowserTab) -> Bool {
  tab.pointer_down()
  is_pouring = tab.is_visible("Stop")
  tab.pointer_up()
  not is_pouring and not is_looking_back(tab) and buttons_on(tab) == ["Latte"]
}

test "a press on the page's words, or high above the strip, does nothing to the drink" {
  set_time_limit(15m)
  tab = open_cafe()
  tab.set_gpu_drawing(false)
  tab.click("Fresh glass")
  canvas = tab.bounding_box(css("canvas"))
  for words in ["h1", ".layers", ".clock", "[role=status]", ".hint", ".births", ".axis"] {
    box = tab.bounding_box(css(words))
    tab.point_at(css("main"), box.x + box.width / 2.0, box.y + box.height / 2.0)
    expect press_does_nothing(tab)
  }

  tab.point_at(css("canvas"), canvas.width - 50.0, 50.0)
  expect press_does_nothing(tab)
}

test "only a mouse's main button takes hold" {
  set_time_limit(15m)
  tab = open_cafe()
  tab.click("Fresh glass")
  tab.right_click(css("canvas"))
  watch(tab, 1s)
  expect color(tab, 64, 5).is_blue() and buttons_on(tab) == ["Latte"]
  expect tab.is_visible("Pour") and says(tab, "Warm milk")

  // These are the hand, the drink and the jug.
  for place in [vec2(-55, -40), vec2(0, -40), vec2(0, -167)] {
    point(tab, place.x, place.y)
    tab.right_click(css("canvas"))
    expect tab.value("Height") == "36" and buttons_on(tab) == ["Latte"]
  }

  tab.click(css("canvas"))
  expect is_on(tab, "Ice")
}

test "the keyboard can stir, place the ice and the hand, and aim the jug, as a mouse can" {
  set_time_limit(15m)
  tab = open_cafe()
  tab.click("Fresh glass")
  tab.press_in(css("canvas"), "space")
  tab.set_gpu_drawing(false)
  press_times(tab, "down", 5)
  watch(tab, 600ms)
  expect color(tab, 0, -50).b > color(tab, 0, -50).r  // This is the steel.
  tab.press("space")

  for (toward, back) in [("right", "left"), ("left", "right")] {
    press_times(tab, toward, 14)
    tab.press("space")
    press_times(tab, "down", 2)
    tab.press("space")
    press_times(tab, back, 14)
  }

  watch(tab, 1s)
  expect color(tab, 57, -36).is_blue() and color(tab, -50, -39).is_skin()
  expect color(tab, 0, -50).is_milk()

  press_times(tab, "left", 5)
  press_times(tab, "up", 34)
  tab.press("space")
  watch(tab, 1500ms)
  expect tab.value("Height") == "13" and color(tab, -20, -135).is_coffee()
  expect tab.is_visible("Stop")
  tab.press("tab")
  expect tab.is_visible("Pour")
}

test "the ring ignores an arrow with Ctrl, and stops short of the strip" {
  set_time_limit(15m)
  tab = open_cafe()
  tab.set_gpu_drawing(false)
  tab.press_in(css("canvas"), "down")
  var ring = tab.bounding_box(css(".ring"))
  tab.press("ctrl+right")
  expect tab.bounding_box(css(".ring")) == ring
  for presses in 1..=40 {
    tab.press("right")
    moved = tab.bounding_box(css(".ring"))
    expect if presses <= 18 { moved.x > ring.x } else { moved == ring }
    ring = moved
  }

  tab.press("space")
  wait(200ms)
  expect is_on(tab, "Ice") and not is_looking_back(tab)
}
