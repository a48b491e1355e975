// When the barista pours another glass, and what sends the barista away. That needs no GPU, so
// the tests that don't look at the glass go without one, and wait far more quickly.
import shading { vec2 }
import test_tabs { BrowserTab, css, open_tab, wait }
import ./helpers/pointing { along_strip, point, slide }
import ./helpers/reading { buttons_on, seconds_on_clock }
import ./helpers/visitor { open_cafe, pour_fresh_glass, run_to }

with test_tabs

const ways_of_looking: List<Text> = ["Latte", "Heat", "Currents", "Hurry"]

fn settings(tab: BrowserTab) -> (Text, Text, List<Text>) {
  (tab.value("Height"), tab.value("Speed"), tab.texts(css(".pour")) + buttons_on(tab))
}

// The barista picks a height at random, and gets two turns to pick a new one.
fn is_left_alone(tab: BrowserTab) -> Bool {
  before = settings(tab)
  for _ in 0..2 {
    wait(301s)
    if settings(tab) != before { return false }
  }

  true
}

test "every button sends the barista away, unless it's only a way of looking" {
  set_time_limit(5m)
  labels = open_tab("/").texts(css("button"))
  expect ways_of_looking.all(label => labels.has(label)) and labels.size > ways_of_looking.size
  for label in labels {
    tab = open_tab("/")
    tab.click(label)
    expect is_left_alone(tab) != ways_of_looking.has(label)
    tab.close()
  }
}

// Does everything that someone can do who's only watching.
fn look_around(tab: BrowserTab) {
  for label in ways_of_looking { tab.click(label) }
  for key in ["down", "up"] { tab.press_in(css("canvas"), key) }
  tab.hide()
  tab.show()
}

type Meddling =
  | slide(Text)
  | look_back
  | press_twice(Text)
  | stop_and_pour
  | hold(key: Text, count: Int)

// Wherever it can, this leaves the controls just as it found them.
fn meddle(tab: BrowserTab, meddling: Meddling) {
  match meddling {
    :slide(slider) => for value in ["7", tab.value(slider)] { tab.type(slider, value) }
    :look_back => for value in ["0", "1"] { tab.type("Look back", value) }
    :press_twice(label) => for _ in 0..2 { tab.click(label) }
    :stop_and_pour => for label in ["Stop", "Pour"] { tab.click(label) }
    :hold(key, count) => {
      for _ in 0..count { tab.press_in(css("canvas"), key) }
      for _ in 0..2 { tab.press("space") }
    }
  }
}

test "the barista serves a watcher, and never again after one touch, even one that's undone" {
  set_time_limit(10m)

  // The keys take the ring to the drink, the hand, the ice and the jug.
  meddling: Meddling = each(
    :slide("Height"),
    :slide("Speed"),
    :look_back,
    :press_twice("Fresh glass"),
    :press_twice("Ice"),
    :press_twice("Warm hand"),
    :press_twice("Keep warm"),
    :stop_and_pour,
    :hold("down", 1),
    :hold("left", 14),
    :hold("right", 14),
    :hold("up", 25),
  )

  tab = open_tab("/")
  look_around(tab)
  expect not is_left_alone(tab)
  meddle(tab, meddling)
  look_around(tab)
  expect is_left_alone(tab)
}

fn is_served_in_five_minutes(tab: BrowserTab) -> Bool {
  before = settings(tab)
  wait(299s)
  if settings(tab) != before { return false }
  wait(2s)
  settings(tab) != before
}

test "the five idle minutes start again with each new way of looking" {
  set_time_limit(5m)
  tab = open_tab("/")
  for label in ways_of_looking.reversed() {
    wait(4m)
    tab.click(label)
    expect is_served_in_five_minutes(tab)
  }
}

test "the five idle minutes start again when the tab comes back into view" {
  set_time_limit(5m)
  tab = open_tab("/")
  wait(4m)
  tab.hide()
  wait(6m)
  tab.show()
  expect tab.value("Height") == "36" and is_served_in_five_minutes(tab)
}

// Waits in view, and returns whether the glass's clock went on all the while. With so few frames,
// the world runs slowly.
fn is_one_glass_for(tab: BrowserTab, minutes: Int) -> Bool {
  tab.set_gpu_drawing(false)
  tab.set_frame_rate(1)
  for _ in 0..minutes {
    before = seconds_on_clock(tab)
    wait(1m)
    if seconds_on_clock(tab) <= before { return false }
  }

  true
}

test "someone who has only pressed Heat is poured another glass five minutes later" {
  set_time_limit(15m)
  tab = open_cafe()
  expect is_one_glass_for(tab, 1)
  tab.click("Heat")
  expect is_one_glass_for(tab, 4)
  before = seconds_on_clock(tab)
  wait(59s)
  expect seconds_on_clock(tab) > before and tab.is_disabled(css(".pour"))
  wait(4s)
  expect seconds_on_clock(tab) == 0 and tab.is_visible("Stop")
}

test "a glass that she poured is still there after eleven minutes, and so is its Height" {
  set_time_limit(15m)
  tab = open_cafe()
  pour_fresh_glass(tab, 3)
  expect is_one_glass_for(tab, 11) and tab.value("Height") == "3"
}

test "the first glass is still there after eleven minutes, if she has once stirred or iced it" {
  set_time_limit(15m)
  (from, to) = each((vec2(0, -70), vec2(0, -40)), (vec2(55, -40), vec2(55, 8)))
  tab = open_cafe()
  tab.set_gpu_drawing(false)
  point(tab, from.x, from.y)
  tab.pointer_down()
  wait(1s)
  point(tab, to.x, to.y)
  tab.pointer_up()
  expect is_one_glass_for(tab, 11) and tab.value("Height") == "36"
}

test "the first glass is still there after six minutes, if she has once pressed the strip" {
  set_time_limit(15m)
  tab = open_cafe()
  run_to(tab, 5, 0)
  point(tab, along_strip(tab, 0.7), -60)
  tab.pointer_down()
  tab.pointer_up()
  tab.click("Back to now")
  expect is_one_glass_for(tab, 6)
}
