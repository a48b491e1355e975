// How the page is laid out on screens of each size. With touch, its buttons and words are larger.
import random
import shading { vec2 }
import test_tabs { BoundingBox, BrowserTab, css, role, wait }
import ../scene/layout { counter_y, full_level, outer_half_width, rim_y, strip_left, strip_margin }
import ./helpers/pixels { color }
import ./helpers/pointing { pixel }
import ./helpers/reading { is_looking_back, last_try, says, seconds_on_clock }
import ./helpers/visitor { go_on_from, look_back_at, open_cafe, run_to, try_again_with, watch }

with test_tabs

const screens: List<(Int, Int)> = [
  (390, 800), (360, 640), (412, 780), (768, 1024), (1024, 768), (1180, 750), (844, 390),
]

// `x` and `y` are in the window.
fn tap_at(tab: BrowserTab, x: F64, y: F64) {
  tab.finger_down(css("main"), x, y)
  tab.finger_up()
  wait(100ms)
}

test "a second tap on Look back chooses another moment, and presses no button" {
  set_time_limit(15m)
  tab = open_cafe(width: 390, height: 800, has_touch: true)
  run_to(tab, 10, 0)
  (now, slider) = (seconds_on_clock(tab), tab.bounding_box("Look back"))
  under_track = slider.y + slider.height / 2.0 + 9.0
  tap_at(tab, slider.x + 0.3 * slider.width, under_track)
  expect tab.texts(css(".clock")) == ["3:02"]
  tap_at(tab, slider.x + 0.4 * slider.width, under_track)
  expect is_looking_back(tab) and seconds_on_clock(tab) > 182
  tab.tap("Back to now")
  expect seconds_on_clock(tab) == now and last_try(tab) is none
}

test "looking back by touch moves neither the slider, the scene nor the buttons" {
  set_time_limit(15m)
  tab = open_cafe(width: 390, height: 800, has_touch: true)
  run_to(tab, 10, 0)
  parts = ["Look back", css("canvas"), "Hurry"]
  for (width, height) in screens {
    tab.resize(width, height)
    present = parts.map(part => tab.bounding_box(part))
    look_back_at(tab, 3, 0)
    expect is_looking_back(tab) and parts.map(part => tab.bounding_box(part)) == present
    tab.tap("Back to now")
    expect parts.map(part => tab.bounding_box(part)) == present
  }
}

// Where the scene and all the lasting controls are on the page, however far it has been scrolled.
fn places(tab: BrowserTab) -> List<BoundingBox> {
  top = tab.bounding_box(css("main")).y
  tab.bounding_boxes(css("canvas, input, .bars-key, .controls > .row button"))
    .map(box => BoundingBox { ..box, y: box.y - top })
}

// From a small phone to a large tablet, either way up.
fn some_screens(count: Int) -> List<(Int, Int)> {
  var dice = random.new(1), found: List<(Int, Int)> = [(820, 1180), (320, 568)]
  for _ in 0..count { found.push((320 + dice.below(1000), 360 + dice.below(1000))) }
  screens + found
}

test "no button, caption or look back moves the scene or a control, on any screen" {
  set_time_limit(15m)
  tab = open_cafe(has_touch: each(true, false))

  // Half a pour leaves coffee in the jug, and the blend has one of the longest captions.
  tab.set_gpu_drawing(false)
  wait(3s)
  tab.click("Stop")
  run_to(tab, 0, 32)
  expect says(tab, "A smooth blend")
  for (width, height) in some_screens(12) {
    tab.resize(width, height)
    present = places(tab)
    for label in ["Keep warm", "Warm hand", "Ice", "Pour"] {
      tab.click(label)
      wait(200ms)
      expect places(tab) == present
      look_back_at(tab, 0, 30)
      expect places(tab) == present
      slider = tab.bounding_box("Look back")
      expect tab.bounding_boxes(css("button")).all(box => not box.overlaps(slider))
      tab.click(if label is "Keep warm" | "Ice" { "Back to now" } else { "Go on from here" })
      expect places(tab) == present
    }
  }
}

test "the caption about keeping warm leaves a phone's scene where it was" {
  set_time_limit(15m)
  tab = open_cafe(width: 390, height: 800, has_touch: true)
  run_to(tab, 5, 10)
  go_on_from(tab, 1, 0)
  scene = tab.bounding_box(css("canvas"))
  tab.click("Keep warm")
  run_to(tab, 5, 0)
  expect says(tab, "may still appear") and tab.bounding_box(css("canvas")) == scene
}

// Where the whole glass is in the window.
fn glass_box(tab: BrowserTab) -> BoundingBox {
  top = tab.bounding_box(css("canvas")).y
  (left, rim) = pixel(tab, vec2(-outer_half_width, rim_y))
  (right, base) = pixel(tab, vec2(outer_half_width, counter_y))
  BoundingBox { x: left, y: top + rim, width: right - left, height: base - rim }
}

// Expects the glass and these parts to be in a window of this size, and none of them to overlap.
fn expect_to_fit(tab: BrowserTab, width: Int, height: Int, parts: [Text]) {
  tab.resize(width, height)
  watch(tab, 200ms)
  expect color(tab, -20, -130).is_coffee() and not tab.overflows_horizontally(css("html"))
  expect parts.all(part => tab.is_visible(part))
  boxes = [glass_box(tab)] + parts.flat_map(part => tab.bounding_boxes(part))
  for i, box in boxes {
    expect box.x >= 0.0 and box.x + box.width <= F64(width)
    expect box.y >= 0.0 and box.y + box.height <= F64(height)
    expect boxes[..i].all(other => not box.overlaps(other))
  }
}

test "the café is no wider than a phone, even once it has lost a GPU" {
  set_time_limit(15m)
  tab = open_cafe()
  tab.resize(360, 700)
  tab.lose_gpu(missing_for: 1s)
  wait(2500ms)
  expect not tab.overflows_horizontally(css("html"))
}

test "the four figures keep to one line, clear of the glass, the caption and the controls" {
  set_time_limit(30m)
  tab = open_cafe()
  try_again_with(tab, "Keep warm")
  run_to(tab, 14, 0)

  // 1024 by 768 and 1000 by 790 have the least room beside the glass.
  for (width, height) in [
    (1280, 760), (390, 800), (1000, 560), (1024, 768), (1000, 790), (844, 390), (320, 700),
  ] {
    parts = [css("dl > div"), css(".bars-key li"), "Keep warm", role(:status)]
    expect_to_fit(tab, width, height, parts)
    shown = tab.bounding_boxes(css("dl > div"))
    expect shown.size == 4 and shown.all(box => box.y == shown[0].y)
    expect tab.bounding_boxes(css(".bars-key li")).size == 5
  }
}

test "the controls for going back fit a phone, with the last try and the strip's times" {
  set_time_limit(20m)
  tab = open_cafe()
  try_again_with(tab, "Ice")
  run_to(tab, 14, 0)
  look_back_at(tab, 10, 0)
  controls: List<Text> = ["Back to now", "Go on from here", "Look back"]
  words = [css(".last-try"), css(".bars-key"), css(".axis span")]
  for (width, height) in [(390, 800), (360, 640), (844, 390), (1000, 560)] {
    expect_to_fit(tab, width, height, controls + words)
    expect tab.bounding_boxes(css(".axis span")).size >= 2
  }
}

// Expects both counts to be within the scene, above the strip's frame and clear of the heading.
fn expect_whole_counts(tab: BrowserTab) {
  watch(tab, 200ms)
  (scene, heading) = (tab.bounding_box(css("canvas")), tab.bounding_box(css(".heading")))
  (_, frame) = pixel(tab, vec2(strip_left, -full_level - strip_margin))
  for selector in [".births", ".mergers"] {
    count = tab.bounding_box(css(selector))
    expect scene.y <= count.y and count.y + count.height <= scene.y + frame
    expect count.x + count.width <= scene.x + scene.width and not count.overlaps(heading)
  }
}

test "both counts are whole on a small phone" {
  set_time_limit(15m)
  tab = open_cafe(width: 360, height: 640, has_touch: true)
  for minutes in [1, 10] {
    run_to(tab, minutes, 0)
    expect_whole_counts(tab)
  }
}

// The camera is at its closest once the jug has gone, which leaves the least room above the strip.
test "both counts are whole on any screen" {
  set_time_limit(15m)
  tab = open_cafe(has_touch: true)
  run_to(tab, 0, 30)
  for (width, height) in some_screens(12) {
    tab.resize(width, height)
    expect_whole_counts(tab)
  }
}
