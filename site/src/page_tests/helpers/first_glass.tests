// The timetable of the glass that pours itself, which is the same on every visit.
import test_tabs { BrowserTab }
import ./pointing { along_strip }

// When the first glass has its births and its mergers, in seconds.
pub const first_births: List<Int> = [132, 164, 173, 186, 192, 197, 214]
pub const first_mergers: List<Int> = [499, 523]

// The first glass has had 78 surveys by 1:01, and from then on they're evenly spaced.
pub fn surveys_by(seconds: Int) -> F32 { 78 + ((F32(seconds) - 61.19) / 2.16).ceil() }

// Where a time is on the strip, once the first glass's clock has reached `now`.
pub fn x_of(tab: BrowserTab, seconds: Int, now: Int) -> F32 {
  along_strip(tab, surveys_by(seconds) / surveys_by(now))
}
