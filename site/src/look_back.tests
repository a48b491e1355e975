// The numbered cases are those of the ticket "Let me go back, and try the same glass another way".
import shading { vec2 }
import test_tabs { BrowserTab, css, wait }
import ./visitor {
  Color, color, figures, is_looking_back, open_cafe, point, run_to, runs_down, slide, touch, watch,
}

with test_tabs

fn moment_count(tab: BrowserTab) -> Int {
  (tab.attribute("Look back", "max") else panic("there's no max")).to_int() else panic("no number")
}

// Samples of the whole scene, with most of them in the glass.
fn picture(tab: BrowserTab) -> List<Color> {
  List.filled_by(120, k => color(tab, F32(k % 12 * 9 - 45), F32(k) * -1.3))
}

fn drag_through_the_drink(tab: BrowserTab) {
  point(tab, -15, -115)
  tab.pointer_down()
  for k in 0..8 {
    point(tab, -15, F32(k) * 13 - 115)
    wait(100ms)
  }
}

test "case 1: a moment is shown just as it was, and nothing moves while she looks at it" {
  set_time_limit(15m)
  tab = open_cafe()
  run_to(tab, 12, 10)
  expect moment_count(tab) == 25 and tab.value("Look back") == "25"
  tab.type("Look back", "6")
  watch(tab, 200ms)
  seventh: List<Text> = ["4", "41.0 °C", "3:02", "3 births", "0 mergers"]
  expect figures(tab) == seventh and runs_down(tab, 42, seen => seen.is_white()).size == 3
  expect is_looking_back(tab) and ["Pour", "Ice", "Warm hand"].all(label => tab.is_disabled(label))

  before = picture(tab)
  tab.set_gpu_drawing(false)
  wait(1m)
  drag_through_the_drink(tab)
  watch(tab, 200ms)
  expect figures(tab) == seventh and picture(tab) == before
  tab.pointer_up()

  tab.type("Look back", "0")
  watch(tab, 200ms)
  expect figures(tab) == ["0", "40.0 °C", "0:00", "0 births", "0 mergers"]
  expect color(tab, -20, -95).is_milk() and color(tab, -20, -130).is_wall()
  expect color(tab, 31, -188).is_coffee()
}

test "Look back works by keyboard, and its right end is the present" {
  set_time_limit(15m)
  tab = open_cafe()
  tab.set_gpu_drawing(false)
  tab.click("Fresh glass")
  run_to(tab, 0, 40)
  present = figures(tab)
  expect not is_looking_back(tab) and not tab.is_visible("Back to now")
  for (key, spoken) in [("left", "0:30"), ("left", "0:00"), ("right", "0:30")] {
    tab.press_in("Look back", key)
    wait(300ms)
    expect figures(tab)[2] == spoken and tab.attribute("Look back", "aria-valuetext") == spoken
  }

  tab.press("right")
  expect figures(tab) == present and not is_looking_back(tab)
  tab.press("left")
  tab.click("Back to now")
  expect figures(tab) == present and tab.is_focused("Look back") and tab.value("Look back") == "2"
}

test "looking back lets go of whatever fingers and keys hold, and nothing can be taken again" {
  set_time_limit(15m)
  tab = open_cafe()
  tab.set_gpu_drawing(false)
  tab.click("Fresh glass")
  touch(tab, 1, vec2(0, -167))
  touch(tab, 2, vec2(55, -40))
  tab.press_in(css("canvas"), "space")
  wait(300ms)
  expect tab.is_visible("Stop") and tab.count(css(".ring.holding")) == 1

  tab.press_in("Look back", "left")
  expect tab.count(css(".ring.holding")) == 0 and tab.attribute("Ice", "aria-pressed") == "false"
  tab.press_in(css("canvas"), "space")
  touch(tab, 3, vec2(-55, -40))
  touch(tab, 4, vec2(0, -190))
  tab.press_in("Look back", "right")
  slide(tab, 1, vec2(0, -177))
  slide(tab, 2, vec2(55, 8))
  expect tab.is_visible("Pour") and tab.value("Height") == "10"
  expect tab.texts(css("[aria-pressed=true]")) == ["Ice", "Latte"]
  expect tab.count(css(".ring.holding")) == 0
}
