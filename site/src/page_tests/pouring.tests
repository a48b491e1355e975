// The jug, its sliders and its button.
import test_tabs { css }
import ./helpers/pixels { color }
import ./helpers/pointing { point }
import ./helpers/visitor { open_cafe, watch }

with test_tabs

test "coffee fills a glass of milk, and lies on top of it" {
  set_time_limit(15m)
  tab = open_cafe()
  expect color(tab, -20, -95).is_milk() and color(tab, -20, -130).is_wall()
  expect List.filled_by(16, k => color(tab, F32(k * 3) - 22.5, -124)).any(seen => seen.is_steam())
  watch(tab, 12s)
  expect color(tab, -20, -130).is_coffee() and color(tab, -20, -8).is_milk()
  expect color(tab, -20, -140.5).r > 200                         // This is the foam.
  expect color(tab, -37.5, -40).g > color(tab, -42, -40).g + 20  // This is the glass.
}

test "Height and Speed each show their value" {
  set_time_limit(15m)
  tab = open_cafe()
  expect tab.texts(css(".height, .speed")) == ["36", "20"]
  tab.type("Height", "1")
  tab.type("Speed", "5")
  expect tab.texts(css(".height, .speed")) == ["1", "5"]
}

test "a fresh glass waits for the pour, which falls from the height that's chosen" {
  set_time_limit(15m)
  tab = open_cafe()
  watch(tab, 3s)
  tab.click("Fresh glass")
  tab.type("Height", "5")
  watch(tab, 2s)
  expect color(tab, 0, -95).is_milk() and color(tab, 0, -135).is_wall()

  tab.click("Pour")
  watch(tab, 1500ms)
  expect color(tab, 0, -99).is_coffee() and color(tab, 0, -135).is_coffee()
  expect color(tab, 26, -160).is_coffee() and not color(tab, 0, -185).is_coffee()
  tab.type("Height", "50")
  watch(tab, 700ms)
  expect color(tab, 0, -185).is_coffee()
  tab.click("Stop")
  watch(tab, 1s)
  expect color(tab, 0, -135).is_wall()
}

test "a faster pour empties the jug sooner" {
  set_time_limit(15m)
  (speed, is_emptied) = each(("5", false), ("35", true))
  tab = open_cafe()
  tab.type("Speed", speed)
  watch(tab, 8s)
  expect tab.is_disabled(css(".pour")) == is_emptied
}

test "the jug follows the pointer, and pours for as long as it's held" {
  set_time_limit(15m)
  tab = open_cafe()
  tab.click("Fresh glass")
  point(tab, -20, -167)
  tab.pointer_down()
  watch(tab, 1500ms)
  expect tab.value("Height") == "10"
  expect color(tab, -20, -135).is_coffee() and color(tab, -20, -100).is_coffee()
  tab.pointer_up()
  watch(tab, 1s)
  expect color(tab, -20, -135).is_wall()
}
