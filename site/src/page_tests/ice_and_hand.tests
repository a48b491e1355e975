// Holding the ice or the hand to the glass, and what the caption says of them.
import test_tabs { BrowserTab, wait }
import ./helpers/pixels { color }
import ./helpers/pointing { point }
import ./helpers/reading { figure, is_on, says, tally }
import ./helpers/visitor { open_cafe, run_to, watch }

with test_tabs

test "ice stays where it's held and chills the drink, until it's put back on the counter" {
  set_time_limit(15m)
  tab = open_cafe()
  tab.click("Fresh glass")
  expect color(tab, 64, 5).is_blue()
  point(tab, 55, -40)
  tab.pointer_down()
  tab.pointer_up()
  watch(tab, 9s)
  expect color(tab, 57, -34).is_blue() and not color(tab, 64, 5).is_blue()

  // The air alone would have taken about 0.6 degrees.
  expect 37.5 < figure(tab, ".degrees") < 39.1 and says(tab, "Ice makes")
  tab.pointer_down()
  point(tab, 55, 8)
  tab.pointer_up()
  watch(tab, 1s)
  expect color(tab, 57, -34).is_wall() and not is_on(tab, "Ice")
}

test "the hand comes to the glass by its button, and can be slid down it" {
  set_time_limit(15m)
  tab = open_cafe()
  expect color(tab, -50, -83).is_wall()
  tab.click("Fresh glass")
  tab.click("Warm hand")
  watch(tab, 1s)
  expect color(tab, -50, -83).is_skin() and says(tab, "warmer than your hand")
  point(tab, -50, -30)
  tab.pointer_down()
  watch(tab, 1s)
  expect color(tab, -50, -35).is_skin() and color(tab, -50, -83).is_wall()
}

// Takes hold of whatever is on that side of the glass, and leaves it at a height.
fn hold_at(tab: BrowserTab, x: F32, height: F32) {
  point(tab, x, -60)
  tab.pointer_down()
  point(tab, x, -height)
  tab.pointer_up()
  wait(1s)
}

test "the caption says when the ice or the hand is above the drink, until it's lowered" {
  set_time_limit(15m)
  (x, above, usual) = each(
    (55, "The ice is above the drink. Lower it", "Ice makes"),
    (-55, "Your hand is above the drink. Lower it", "warmer than your hand"),
  )

  tab = open_cafe()
  tab.set_gpu_drawing(false)
  tab.click("Fresh glass")
  hold_at(tab, F32(x), 140)
  expect says(tab, above)
  hold_at(tab, F32(x), 80)
  expect says(tab, usual)
}

test "the caption is about whichever is beside the drink, unless there's a pour" {
  set_time_limit(15m)
  tab = open_cafe()
  tab.set_gpu_drawing(false)
  tab.click("Fresh glass")
  hold_at(tab, 55, 140)
  hold_at(tab, -55, 80)
  expect says(tab, "warmer than your hand")
  hold_at(tab, -55, 140)
  expect says(tab, "The ice and your hand are above the drink. Lower them")
  tab.click("Pour")
  wait(1s)
  expect says(tab, "The coffee plunges")
}

test "the hand is only said to warm the drink once that has cooled below 37 °C" {
  set_time_limit(15m)
  tab = open_cafe()
  run_to(tab, 5, 0)
  tab.click("Warm hand")
  run_to(tab, 8, 0)
  expect tally(tab)[..2] == ["7", "38.6 °C"]
  expect says(tab, "The drink is still warmer than your hand")
  run_to(tab, 15, 0)
  expect tally(tab)[..2] == ["6", "36.0 °C"] and says(tab, "Liquid climbs the wall by your hand")
}
