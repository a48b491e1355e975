// The ways of looking at the drink, and Hurry.
import test_tabs { css, wait }
import ./helpers/pixels { color, runs_down }
import ./helpers/visitor { open_cafe, watch }

with test_tabs

test "the other lenses show cooled milk sinking down both walls, and the flecks that ride it" {
  set_time_limit(15m)
  tab = open_cafe()
  tab.click("Fresh glass")
  tab.click("Heat")
  watch(tab, 8s)
  expect tab.is_visible("warmer") and color(tab, 0, -1.5).r + 10 < color(tab, 0, -70).r

  tab.click("Currents")
  watch(tab, 200ms)
  (left, right) = (color(tab, -32, -40), color(tab, 32, -40))
  expect left.b > left.r and right.r > right.b and not tab.is_visible("warmer")

  // Nothing else in a counterclockwise current has any red in it.
  flecks = runs_down(tab, -33.5, seen => seen.r > 90).filter(y => -90 < y < -5)
  expect flecks.size >= 2
}

test "hurrying makes time pass three times as fast" {
  set_time_limit(15m)
  tab = open_cafe()
  tab.set_gpu_drawing(false)
  tab.set_frame_rate(30)
  tab.click("Fresh glass")
  tab.click("Hurry")
  wait(2100ms)
  hurried = tab.texts(css(".clock"))
  tab.click("Fresh glass")
  tab.click("Hurry")
  wait(6300ms)
  expect tab.texts(css(".clock")) == hurried and hurried != ["0:00"]
}
