// Reads the page's figures, its caption and its buttons.
import test_tabs { BrowserTab, css, role }

pub fn figure(tab: BrowserTab, selector: Str) -> F64 {
  tab.texts(css(selector))[0].cut(' ').0.to_float() else panic("that isn't a number")
}

// The figures in the heading, and then those above the strip.
pub fn figures(tab: BrowserTab) -> List<Text> { tab.texts(css("dd, .key span")) }

pub fn seconds_on_clock(tab: BrowserTab) -> Int {
  parts = tab.texts(css(".clock"))[0].split(':').list().filter_map(part => part.to_int())
  60 * parts[0] + parts[1]
}

pub fn last_try(tab: BrowserTab) -> F64? {
  if tab.is_visible("Last try") { figure(tab, ".last-try") } else { none }
}

pub fn moment_count(tab: BrowserTab) -> Int {
  (tab.attribute("Look back", "max") else panic("there's no max")).to_int() else panic("no number")
}

pub fn is_looking_back(tab: BrowserTab) -> Bool {
  tab.has_text(role(:status), "You're looking back")
}
