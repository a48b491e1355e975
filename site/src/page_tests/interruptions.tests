// What happens with no GPU, a lost one or a hidden tab.
import test_tabs { BrowserTab, open_tab, wait }
import ./helpers/pixels { color, picture, strip_picture }
import ./helpers/reading {
  figure, figures, is_looking_back, last_try, moment_count, seconds_on_clock,
}
import ./helpers/visitor { go_on_from, open_cafe, run_to, watch, watch_for_next }

with test_tabs

test "the page says so when there's no GPU" {
  expect open_tab("/").is_visible("This page needs WebGPU.")
}

test "a glass is still there after five minutes in another tab" {
  set_time_limit(15m)
  tab = open_cafe()
  tab.set_gpu_drawing(false)
  wait(8s)
  warmth = figure(tab, ".degrees")
  tab.hide()
  wait(301s)
  tab.show()
  wait(200ms)
  expect tab.value("Height") == "36" and (figure(tab, ".degrees") - warmth).abs() < 0.2
}

test "a glass is still there after the GPU is lost" {
  set_time_limit(15m)
  tab = open_cafe()
  watch(tab, 8s)
  tab.lose_gpu(missing_for: 1s)
  wait(2500ms)
  expect color(tab, -20, -130).is_coffee() and figure(tab, ".degrees") > 41.0
}

test "a phone's scene comes back after the GPU is lost" {
  set_time_limit(15m)
  tab = open_cafe()
  tab.resize(360, 700)
  tab.lose_gpu(missing_for: 1s)
  wait(2500ms)
  expect color(tab, -20, -50).is_milk() and color(tab, 64, 5).is_blue()
}

type Interruption = hidden | gpu_lost | gpu_lost_while_hidden | resized

fn interrupt(tab: BrowserTab, interruption: Interruption) {
  match interruption {
    :hidden | :gpu_lost_while_hidden => {
      tab.hide()
      if interruption is :gpu_lost_while_hidden { tab.lose_gpu(missing_for: 1s) }
      wait(20m)
      tab.show()
    }
    :gpu_lost => {
      tab.lose_gpu(missing_for: 1s)
      wait(2s)
    }
    :resized => tab.resize(1100, 560)
  }
}

test "a glass, its figures and its strip outlast whatever interrupts the watching" {
  set_time_limit(15m)
  tab = open_cafe()
  tab.type("Height", "1")
  watch_for_next(tab, ".births")
  for interruption in Interruption.all {
    tab.set_gpu_drawing(false)
    (births, warmth) = (figure(tab, ".births"), figure(tab, ".degrees"))
    interrupt(tab, interruption)
    watch(tab, 600ms)
    expect figure(tab, ".births") >= births and warmth - 0.3 < figure(tab, ".degrees") <= warmth
    expect color(tab, -20, -130).is_coffee() and color(tab, -20, -8).is_milk()

    // The strip still begins with the milk alone, and goes on to the coffee.
    expect color(tab, 78, -60).r > 200 and color(tab, 78, -125).r < 40
    expect color(tab, 170, -60).r > 200 and color(tab, 170, -125).is_coffee()
  }
}

// By 50:00 the strip has slid, so its paper has been written over.
test "moments and the last try outlast a hidden tab and a lost GPU" {
  set_time_limit(30m)
  tab = open_cafe()
  tab.click("Hurry")
  run_to(tab, 50, 0)
  tab.type("Look back", "0")
  watch(tab, 200ms)
  earliest = seconds_on_clock(tab)
  (shown, seen, count) = (figures(tab), picture(tab) + strip_picture(tab), moment_count(tab))

  tab.set_gpu_drawing(false)
  tab.hide()
  wait(6m)
  tab.lose_gpu(missing_for: 1s)
  tab.show()
  watch(tab, 3s)
  expect figures(tab) == shown and moment_count(tab) == count
  expect picture(tab) + strip_picture(tab) == seen

  tab.click("Go on from here")
  run_to(tab, 0, earliest + 120)
  tab.click("Ice")
  wait(1s)
  tab.type("Look back", "2")
  watch(tab, 200ms)
  seen_again = strip_picture(tab)
  tab.lose_gpu(missing_for: 1s)
  watch(tab, 3s)
  expect strip_picture(tab) == seen_again and last_try(tab) is not none
  expect seen_again.any(one => one.is_pink())
}

test "she can go on, look back and go on again while there's no GPU" {
  set_time_limit(15m)
  tab = open_cafe()
  tab.set_gpu_drawing(false)
  tab.click("Fresh glass")
  run_to(tab, 1, 35)
  tab.lose_gpu(missing_for: 3s)
  wait(200ms)
  go_on_from(tab, 1, 0)
  expect moment_count(tab) == 3 and seconds_on_clock(tab) == 61
  go_on_from(tab, 0, 30)
  tab.type("Look back", "1")
  wait(6s)
  expect moment_count(tab) == 2 and seconds_on_clock(tab) == 30 and is_looking_back(tab)

  tab.lose_gpu(missing_for: 3s)
  wait(200ms)
  tab.click("Go on from here")
  tab.click("Fresh glass")
  expect moment_count(tab) == 1
  wait(6s)
  expect moment_count(tab) == 1 and 0 < seconds_on_clock(tab) < 30
}
