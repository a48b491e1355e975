// The words that lie over the scene.
import shading { Camera2d, vec2 }
import ./axis { Label }
import ./history { Stop }
import ./scene/layout { full_level, half_width, strip_left, strip_right }
import ./scene/lens { Lens }
import ./story { Chapter, Story, clock_text }

pub view Heading(shown: Stop, is_looking_back: Bool, is_touching: Bool) {
  story = shown.story
  chapter = if is_looking_back { Chapter.looking_back } else { story.chapter }

  <header class="heading">
    <h1>"Layers in a Latte"</h1>
    <dl>
      <div><dt>"Layers"</dt><dd class="layers">{story.layer_count}</dd></div>
      if shown.last_try_layers is some(count) {
        <div><dt>"Last try"</dt><dd class="last-try">{count}</dd></div>
      }
      <div><dt>"Warmth"</dt><dd class="degrees">"{story.degrees.to_fixed(1)} °C"</dd></div>
      <div><dt>"Time"</dt><dd class="clock">{story.clock()}</dd></div>
    </dl>

    // Every caption keeps its room, and so does the hint, or the scene under them would move.
    <div class="in-one-place">
      <p role="status">{chapter.words}</p>
      for other in Chapter.all { <p class="unseen" data-words={other.words}></p> }
    </div>
    <p class="hint wide-only" class.unseen={is_looking_back or is_touching}>
      "Drag the hand or the ice to the glass, or drag through the drink to stir it."
    </p>
  </header>
}

pub view StripCaptions(story: Story, times: [Label], camera: Camera2d) {
  <Beside left={strip_left} right={strip_right(camera)} camera={camera}>
    <p class="key">
      <span class="births">{story.births.with_noun("birth", "births")}</span>
      <span class="mergers">{story.mergers.with_noun("merger", "mergers")}</span>
    </p>
    <p class="axis">
      for time in times.sorted_by(one => one.x) {
        <span style.left="{time.x}px">{clock_text(time.seconds)}</span>
      }
    </p>
  </Beside>
}

pub view Scale(lens: Lens, camera: Camera2d) {
  <Beside left={-half_width} right={half_width} camera={camera}>
    match lens {
      :latte => {}
      :heat => <p class="scale heat"><span>"cooler"</span><span>"warmer"</span></p>
      :currents => <p class="scale currents"><span>"↺"</span>"turning"<span>"↻"</span></p>
    }
  </Beside>
}

// A box over part of the scene, as tall as a full drink, around which captions can be set.
view Beside(left: F32, right: F32, camera: Camera2d, children: view()) {
  corner = (vec2(left, -full_level) - camera.top_left) / camera.size * 100
  size = vec2(right - left, full_level) / camera.size * 100

  <div
    class="beside"
    style.left="{corner.x}%"
    style.top="{corner.y}%"
    style.width="{size.x}%"
    style.height="{size.y}%"
  >
    children()
  </div>
}
