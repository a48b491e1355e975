// Opens the café, works its controls and lets time pass.
import test_tabs { BrowserTab, becomes_true, css, open_blank_tab, wait }
import ./reading { figure, seconds_on_clock, warmth_is_near }

pub fn open_cafe(width: Int = 1000, height: Int = 560, has_touch: Bool = false) -> BrowserTab {
  tab = open_blank_tab()
  tab.add_gpu()
  if has_touch { tab.add_touch_screen() }
  tab.resize(width, height)
  tab.set_frame_rate(10)
  tab.visit("/")
  wait(300ms)
  tab
}

// The milk stands for a while first, and that changes the layers a little.
pub fn pour_fresh_glass(tab: BrowserTab, height: Int, speed: Int = 20, after: Duration = 1s) {
  tab.set_gpu_drawing(false)
  tab.click("Fresh glass")
  tab.type("Height", "{height}")
  tab.type("Speed", "{speed}")
  wait(after)
  tab.click("Pour")
}

// A moment is named by the half minute that it begins.
pub fn look_back_at(tab: BrowserTab, minutes: Int, seconds: Int) {
  tab.type("Look back", "{2 * minutes + seconds / 30}")
}

pub fn go_on_from(tab: BrowserTab, minutes: Int, seconds: Int) {
  look_back_at(tab, minutes, seconds)
  tab.click("Go on from here")
}

pub fn press_times(tab: BrowserTab, key: Str, count: Int) {
  for _ in 0..count { tab.press(key) }
}

// Watches the first glass until 15:00, and then goes on from 5:00 with one more button pressed.
pub fn try_again_with(tab: BrowserTab, label: Str) {
  run_to(tab, 15, 0)
  go_on_from(tab, 5, 0)
  tab.click(label)
}

// Drawing in software is slow, so only the last two frames are drawn.
pub fn watch(tab: BrowserTab, time: Duration) {
  tab.set_gpu_drawing(false)
  wait(time - 200ms)
  tab.set_gpu_drawing(true)
  wait(200ms)
}

// Lets the world run until a figure goes up, and then draws it.
pub fn watch_for_next(tab: BrowserTab, selector: Str) {
  before = figure(tab, selector)
  tab.set_gpu_drawing(false)
  expect becomes_true(90s, () => figure(tab, selector) > before)
  watch(tab, 200ms)
}

// Lets the world run, undrawn, until its clock first says at least this.
pub fn run_to(tab: BrowserTab, minutes: Int, seconds: Int) {
  tab.set_gpu_drawing(false)
  while seconds_on_clock(tab) < 60 * minutes + seconds - 20 { wait(500ms) }
  while seconds_on_clock(tab) < 60 * minutes + seconds { wait(100ms) }
}

// What the clock reads each time that a figure goes up, for so many times.
pub fn times_of_next(tab: BrowserTab, selector: Str, count: Int) -> List<Text> {
  tab.set_gpu_drawing(false)
  var times = List<Text>()
  for _ in 0..count {
    before = figure(tab, selector)
    while figure(tab, selector) == before { wait(200ms) }
    times.push(tab.texts(css(".clock"))[0])
  }

  times
}

// Lets the world run until a minute on its clock, and reads Warmth at each survey.
pub fn warmth_stays_at(tab: BrowserTab, degrees: F64, minutes: Int) -> Bool {
  tab.set_gpu_drawing(false)
  while warmth_is_near(tab, degrees) and seconds_on_clock(tab) < 60 * minutes { wait(200ms) }
  warmth_is_near(tab, degrees)
}
