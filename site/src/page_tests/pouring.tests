// The jug, its sliders and its button.
import test_tabs { css, wait }
import ./helpers/pixels { color }
import ./helpers/pointing { point }
import ./helpers/reading { buttons_on, figure, is_looking_back, says, tally }
import ./helpers/visitor { look_back_at, open_cafe, pour_fresh_glass, run_to, watch }

with test_tabs

test "coffee fills a glass of milk, and lies on top of it" {
  set_time_limit(15m)
  tab = open_cafe()
  expect color(tab, -20, -95).is_milk() and color(tab, -20, -130).is_wall()
  expect List.filled_by(16, k => color(tab, F32(k * 3) - 22.5, -124)).any(seen => seen.is_steam())
  watch(tab, 12s)
  expect color(tab, -20, -130).is_coffee() and color(tab, -20, -8).is_milk()
  expect color(tab, -20, -140.5).r > 200                         // This is the foam.
  expect color(tab, -37.5, -40).g > color(tab, -42, -40).g + 20  // This is the glass.
}

test "Height and Speed each show their value" {
  set_time_limit(15m)
  tab = open_cafe()
  expect tab.texts(css(".height, .speed")) == ["36", "20"]
  tab.type("Height", "1")
  tab.type("Speed", "5")
  expect tab.texts(css(".height, .speed")) == ["1", "5"]
}

test "a fresh glass waits for the pour, which falls from the height that's chosen" {
  set_time_limit(15m)
  tab = open_cafe()
  watch(tab, 3s)
  tab.click("Fresh glass")
  tab.type("Height", "5")
  watch(tab, 2s)
  expect color(tab, 0, -95).is_milk() and color(tab, 0, -135).is_wall()

  tab.click("Pour")
  watch(tab, 1500ms)
  expect color(tab, 0, -99).is_coffee() and color(tab, 0, -135).is_coffee()
  expect color(tab, 26, -160).is_coffee() and not color(tab, 0, -185).is_coffee()
  tab.type("Height", "50")
  watch(tab, 700ms)
  expect color(tab, 0, -185).is_coffee()
  tab.click("Stop")
  watch(tab, 1s)
  expect color(tab, 0, -135).is_wall()
}

test "a faster pour empties the jug sooner" {
  set_time_limit(15m)
  (speed, is_emptied) = each(("5", false), ("35", true))
  tab = open_cafe()
  tab.type("Speed", speed)
  watch(tab, 8s)
  expect tab.is_disabled(css(".pour")) == is_emptied
}

test "the jug follows the pointer, and pours for as long as it's held" {
  set_time_limit(15m)
  tab = open_cafe()
  tab.click("Fresh glass")
  point(tab, -20, -167)
  tab.pointer_down()
  watch(tab, 1500ms)
  expect tab.value("Height") == "10"
  expect color(tab, -20, -135).is_coffee() and color(tab, -20, -100).is_coffee()
  tab.pointer_up()
  watch(tab, 1s)
  expect color(tab, -20, -135).is_wall()
}

test "a pour from halfway up makes more layers than one from the lowest or the highest" {
  set_time_limit(15m)
  (height, layers, warmth) = each((1, "3", "39.5 °C"), (25, "8", "39.6 °C"), (50, "7", "39.7 °C"))
  tab = open_cafe()
  pour_fresh_glass(tab, height)
  run_to(tab, 6, 0)
  expect tally(tab)[..2] == [layers, warmth] and figure(tab, ".mergers") == 0.0
}

test "the rest of a stopped pour tears the first part's boundary, and makes layers of its own" {
  set_time_limit(15m)
  tab = open_cafe()
  tab.set_gpu_drawing(false)
  wait(2s)
  tab.click("Stop")
  run_to(tab, 5, 0)
  expect tally(tab) == ["2", "38.3 °C", "1 birth", "0 mergers"]
  tab.click("Pour")
  run_to(tab, 5, 30)
  expect tally(tab) == ["0", "40.5 °C", "1 birth", "1 merger"] and says(tab, "A smooth blend")
  run_to(tab, 10, 0)
  expect tally(tab) == ["7", "38.5 °C", "7 births", "1 merger"]
}

test "Fresh glass ends a look back and puts the ice down, but leaves the sliders and the view" {
  set_time_limit(15m)
  tab = open_cafe()
  run_to(tab, 1, 0)
  tab.type("Height", "7")
  tab.type("Speed", "9")
  for label in ["Heat", "Hurry", "Ice"] { tab.click(label) }
  look_back_at(tab, 0, 30)
  tab.click("Fresh glass")
  wait(300ms)
  expect not is_looking_back(tab) and says(tab, "Warm milk")
  expect tab.texts(css("dd, .pour")) == ["0", "40.0 °C", "0:00", "Pour"]
  expect buttons_on(tab) == ["Heat", "Hurry"]
  expect tab.value("Height") == "7" and tab.value("Speed") == "9"
}
