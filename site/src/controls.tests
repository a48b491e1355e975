// The barista needs no GPU, and these tests wait far more quickly without one.
import test_tabs { BrowserTab, css, open_tab, wait }

with test_tabs

const ways_of_looking: List<Text> = ["Latte", "Heat", "Currents", "Hurry"]

fn settings(tab: BrowserTab) -> (Text, Text, List<Text>) {
  (tab.value("Height"), tab.value("Speed"), tab.texts(css(".pour, [aria-pressed=true]")))
}

// The barista picks a height at random, and gets two turns to pick a new one.
fn is_left_alone(tab: BrowserTab) -> Bool {
  before = settings(tab)
  for _ in 0..2 {
    wait(301s)
    if settings(tab) != before { return false }
  }

  true
}

test "every button sends the barista away, unless it's only a way of looking" {
  set_time_limit(5m)
  labels = open_tab("/").texts(css("button"))
  expect ways_of_looking.all(label => labels.has(label)) and labels.size > ways_of_looking.size
  for label in labels {
    tab = open_tab("/")
    tab.click(label)
    expect is_left_alone(tab) != ways_of_looking.has(label)
    tab.close()
  }
}

// Does everything that someone can do who's only watching.
fn look_around(tab: BrowserTab) {
  for label in ways_of_looking { tab.click(label) }
  for key in ["down", "up"] { tab.press_in(css("canvas"), key) }
  tab.hide()
  tab.show()
}

type Meddling =
  | slide(Text)
  | look_back
  | press_twice(Text)
  | stop_and_pour
  | hold(key: Text, count: Int)

// Wherever it can, this leaves the controls just as it found them.
fn meddle(tab: BrowserTab, meddling: Meddling) {
  match meddling {
    :slide(slider) => for value in ["7", tab.value(slider)] { tab.type(slider, value) }
    :look_back => for value in ["0", "1"] { tab.type("Look back", value) }
    :press_twice(label) => for _ in 0..2 { tab.click(label) }
    :stop_and_pour => for label in ["Stop", "Pour"] { tab.click(label) }
    :hold(key, count) => {
      for _ in 0..count { tab.press_in(css("canvas"), key) }
      for _ in 0..2 { tab.press("space") }
    }
  }
}

test "the barista serves a watcher, and never again after one touch, even one that's undone" {
  set_time_limit(10m)

  // The keys take the ring to the drink, the hand, the ice and the jug.
  meddling: Meddling = each(
    :slide("Height"),
    :slide("Speed"),
    :look_back,
    :press_twice("Fresh glass"),
    :press_twice("Ice"),
    :press_twice("Warm hand"),
    :press_twice("Keep warm"),
    :stop_and_pour,
    :hold("down", 1),
    :hold("left", 14),
    :hold("right", 14),
    :hold("up", 25),
  )

  tab = open_tab("/")
  look_around(tab)
  expect not is_left_alone(tab)
  meddle(tab, meddling)
  look_around(tab)
  expect is_left_alone(tab)
}

fn is_served_in_five_minutes(tab: BrowserTab) -> Bool {
  before = settings(tab)
  wait(299s)
  if settings(tab) != before { return false }
  wait(2s)
  settings(tab) != before
}

test "the five idle minutes start again with each new way of looking" {
  set_time_limit(5m)
  tab = open_tab("/")
  for label in ways_of_looking.reversed() {
    wait(4m)
    tab.click(label)
    expect is_served_in_five_minutes(tab)
  }
}

test "the five idle minutes start again when the tab comes back into view" {
  set_time_limit(5m)
  tab = open_tab("/")
  wait(4m)
  tab.hide()
  wait(6m)
  tab.show()
  expect tab.value("Height") == "36" and is_served_in_five_minutes(tab)
}
