// Reads the page's figures, its caption and its buttons.
import test_tabs { BrowserTab, css, role }

pub fn figure(tab: BrowserTab, selector: Str) -> F64 {
  tab.texts(css(selector))[0].cut(' ').0.to_float() else panic("that isn't a number")
}

// The figures in the heading, and then those above the strip.
pub fn figures(tab: BrowserTab) -> List<Text> { tab.texts(css("dd, .key span")) }

pub fn seconds_on_clock(tab: BrowserTab) -> Int {
  parts = tab.texts(css(".clock"))[0].split(':').list().filter_map(part => part.to_int())
  60 * parts[0] + parts[1]
}

pub fn last_try(tab: BrowserTab) -> F64? {
  if tab.is_visible("Last try") { figure(tab, ".last-try") } else { none }
}

pub fn moment_count(tab: BrowserTab) -> Int {
  (tab.attribute("Look back", "max") else panic("there's no max")).to_int() else panic("no number")
}

pub fn is_looking_back(tab: BrowserTab) -> Bool { says(tab, "You're looking back") }

pub fn is_on(tab: BrowserTab, label: Str) -> Bool {
  state = tab.attribute(label, "aria-pressed") else panic("that button has no state")
  expect state is "true" | "false"
  state == "true"
}

// The labels of the buttons that are on, in the page's order.
pub fn buttons_on(tab: BrowserTab) -> List<Text> { tab.texts(css("[aria-pressed=true]")) }

// Whether the caption has these words in it.
pub fn says(tab: BrowserTab, words: Str) -> Bool { tab.has_text(role(:status), words) }

// Whether Warmth is within a tenth of a degree of this.
pub fn warmth_is_near(tab: BrowserTab, degrees: F64) -> Bool {
  (figure(tab, ".degrees") - degrees).abs() < 0.11
}

// Layers, Warmth, the births and the mergers, which are the figures that tell of the drink.
pub fn tally(tab: BrowserTab) -> List<Text> { tab.texts(css(".layers, .degrees, .key span")) }
