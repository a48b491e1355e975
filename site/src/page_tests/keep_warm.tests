// What Keep warm does to the drink, and how it and the ice and the hand turn each other off.
import shading { vec2 }
import test_tabs { BrowserTab, css, wait }
import ./helpers/first_glass { x_of }
import ./helpers/pixels { Color, bars_at, color }
import ./helpers/pointing { along_strip, point, slide, touch }
import ./helpers/reading {
  buttons_on, figure, figures, is_on, last_try, says, seconds_on_clock, warmth_is_near,
}
import ./helpers/visitor { go_on_from, open_cafe, run_to, warmth_stays_at, watch }

with test_tabs

fn says_kept_warm(tab: BrowserTab) -> Bool { says(tab, "The drink is being kept warm") }

test "a blend that's kept warm stays smooth, and makes layers once it may cool" {
  set_time_limit(20m)
  tab = open_cafe()
  run_to(tab, 12, 10)
  go_on_from(tab, 0, 30)
  tab.click("Keep warm")
  wait(100ms)
  expect warmth_stays_at(tab, 42.2, 10)
  expect figure(tab, ".layers") <= 2.0 and last_try(tab) == 6.0 and says_kept_warm(tab)

  tab.click("Keep warm")
  run_to(tab, 16, 0)
  expect warmth_is_near(tab, 39.4) and figure(tab, ".layers") >= 6.0
  expect not is_on(tab, "Keep warm") and says(tab, "each band circles")
}

// How much of the drink Currents shows to be turning, in either direction's color.
fn turning_places(tab: BrowserTab) -> Int {
  tab.click("Currents")
  watch(tab, 200ms)
  seen = List.filled_by(120, k => color(tab, F32(k % 2 * 52 - 26), F32(k) * -1 - 5))
  tab.click("Latte")
  seen.count(one => one.r > one.b + 40 or one.g > one.r + 40)
}

test "bands that are kept warm stop turning, and none of them merges" {
  set_time_limit(30m)
  tab = open_cafe()
  run_to(tab, 15, 0)
  expect turning_places(tab) > 40
  go_on_from(tab, 5, 0)
  tab.click("Keep warm")
  run_to(tab, 14, 0)
  expect figures(tab)[..2] == ["8", "6"] and figures(tab)[4..] == ["7 births", "0 mergers"]
  expect warmth_is_near(tab, 40.1) and says_kept_warm(tab) and turning_places(tab) == 0
}

test "Keep warm sends the ice and the hand away, and the hand turns it off" {
  set_time_limit(15m)
  tab = open_cafe()
  run_to(tab, 5, 0)
  tab.click("Ice")
  run_to(tab, 8, 0)
  reading = figure(tab, ".degrees")
  expect warmth_is_near(tab, 37.0)
  tab.click("Keep warm")
  expect not is_on(tab, "Ice") and warmth_stays_at(tab, reading, 12)
  watch(tab, 200ms)
  expect color(tab, 64, 5).is_blue() and not color(tab, 57, -72).is_blue()

  point(tab, -70, 5)
  tab.pointer_down()
  expect is_on(tab, "Keep warm")
  point(tab, -50, -78)
  tab.pointer_up()
  watch(tab, 3s)
  expect not is_on(tab, "Keep warm") and color(tab, -50, -83).is_skin()
  now = seconds_on_clock(tab)
  expect [470, 490, 712, now - 8].map(seconds => bars_at(tab, x_of(tab, seconds, now)))
    == [[:ice], [:warm], [:warm], [:hand]]

  tab.click("Keep warm")
  watch(tab, 3s)
  expect not is_on(tab, "Warm hand") and color(tab, -50, -83).is_wall()
}

test "a stir merges the layers, and leaves the drink kept warm" {
  set_time_limit(15m)
  tab = open_cafe()
  run_to(tab, 5, 0)
  tab.click("Keep warm")
  point(tab, -15, -20)
  tab.pointer_down()
  for k in 0..50 {
    point(tab, F32(k % 2 * 30 - 15), F32(k % 5 * -25 - 20))
    wait(200ms)
    expect warmth_is_near(tab, 40.1) and says_kept_warm(tab)
  }

  tab.pointer_up()
  expect figure(tab, ".mergers") > 0.0 and figure(tab, ".layers") < 8.0 and is_on(tab, "Keep warm")
  watch(tab, 200ms)
  expect bars_at(tab, along_strip(tab, 0.9)) == [:stir, :warm]
}

test "plain milk stays warm, until a fresh glass turns Keep warm off" {
  set_time_limit(15m)
  tab = open_cafe()
  expect not is_on(tab, "Keep warm")
  tab.click("Fresh glass")
  tab.click("Keep warm")
  wait(100ms)
  expect warmth_stays_at(tab, 40.0, 5) and says_kept_warm(tab)

  tab.click("Fresh glass")
  expect not is_on(tab, "Keep warm")
  run_to(tab, 5, 0)
  expect warmth_is_near(tab, 37.7)
}

test "a drink that's kept warm from 1:00 gains layers, and the caption says that it may" {
  set_time_limit(15m)
  tab = open_cafe()
  run_to(tab, 12, 10)
  go_on_from(tab, 1, 0)
  tab.click("Keep warm")
  run_to(tab, 5, 0)
  expect warmth_is_near(tab, 42.0) and figure(tab, ".layers") == 5.0 and says_kept_warm(tab)
  expect says(tab, "Layers which the cooling has begun may still appear")
}

// The colors that Heat shows down the middle of the drink, which is where the coffee goes.
fn heat_of_stream(tab: BrowserTab) -> List<Color> {
  List.filled_by(57, k => color(tab, F32(k % 3 * 3 - 4), F32(k / 3 * -5 - 8)))
}

fn Color.is_hot(self) -> Bool { @r > 220 and @g > 150 and @b < 150 }
fn Color.is_ice_blue(self) -> Bool { @b > 200 and @b > @r + 60 }

test "coffee warms milk that's kept warm by all that it brings, and goes in hotter" {
  set_time_limit(15m)
  tab = open_cafe()
  for label in ["Fresh glass", "Heat", "Keep warm", "Pour"] { tab.click(label) }
  watch(tab, 2s)
  expect heat_of_stream(tab).any(seen => seen.is_hot())
  run_to(tab, 1, 0)
  expect warmth_stays_at(tab, 42.5, 5) and is_on(tab, "Keep warm")
}

test "coffee warms iced milk that's kept warm, which then stays at its new warmth" {
  set_time_limit(15m)
  tab = open_cafe()
  for label in ["Fresh glass", "Ice"] { tab.click(label) }
  run_to(tab, 20, 10)
  go_on_from(tab, 20, 0)
  tab.click("Keep warm")
  wait(400ms)
  expect warmth_is_near(tab, 21.6)
  tab.type("Speed", "35")
  tab.click("Pour")
  run_to(tab, 21, 0)
  expect warmth_stays_at(tab, 28.7, 22)
}

test "a press in the middle of a pour chills nothing, and the pour is still told of" {
  set_time_limit(15m)
  tab = open_cafe()
  tab.set_gpu_drawing(false)
  tab.set_frame_rate(60)
  tab.click("Heat")
  while figure(tab, ".degrees") < 41.0 { wait(16ms) }
  wait(160ms)
  tab.click("Keep warm")
  tab.set_frame_rate(10)
  for _ in 0..4 {
    watch(tab, 300ms)
    expect not heat_of_stream(tab).any(seen => seen.is_ice_blue())
    expect says(tab, "The coffee plunges")
  }

  run_to(tab, 1, 0)
  expect warmth_stays_at(tab, 42.5, 5) and tab.is_disabled(css(".pour")) and says_kept_warm(tab)
}

test "the ice or the hand turns Keep warm off, by its button, a finger or the keys" {
  set_time_limit(15m)
  (label, x, key) = each(("Ice", 55, "right"), ("Warm hand", -55, "left"))
  tab = open_cafe()
  tab.set_gpu_drawing(false)
  for way in ["button", "finger", "keys"] {
    tab.click("Keep warm")
    expect buttons_on(tab) == ["Keep warm", "Latte"]
    match way {
      "button" => tab.click(label)
      "finger" => touch(tab, 1, vec2(F32(x), -40))
      else => {
        for _ in 0..14 { tab.press_in(css("canvas"), key) }
        tab.press("space")
      }
    }

    expect buttons_on(tab) == [label, "Latte"]
  }
}

test "Keep warm takes the ice and the hand from fingers that hold them, but not the jug" {
  set_time_limit(15m)
  tab = open_cafe()
  tab.set_gpu_drawing(false)
  tab.click("Fresh glass")
  places = [vec2(55, -40), vec2(-55, -40), vec2(0, -167)]
  for i, place in places { touch(tab, i + 1, place) }
  tab.press_in("Keep warm", "enter")
  for i, place in places { slide(tab, i + 1, place + vec2(0, -10)) }
  expect buttons_on(tab) == ["Keep warm", "Latte"]
  expect tab.is_visible("Stop") and tab.value("Height") == "20"
}
