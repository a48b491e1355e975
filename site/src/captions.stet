// The words that lie over the scene.
import shading { Camera2d, vec2 }
import ./scene/layout { full_level, strip_left, strip_right }
import ./story { Story }

pub view Heading(story: Story) {
  <header class="heading">
    <h1>"Layers in a Latte"</h1>
    <dl>
      <div><dt>"Layers"</dt><dd class="layers">{story.layer_count}</dd></div>
      <div><dt>"Warmth"</dt><dd class="degrees">"{story.degrees.to_fixed(1)} °C"</dd></div>
      <div><dt>"Time"</dt><dd class="clock">{story.clock()}</dd></div>
    </dl>
    <p role="status">{story.chapter.words}</p>
  </header>
}

pub view StripCaptions(story: Story, camera: Camera2d) {
  corner = (vec2(strip_left, -full_level) - camera.top_left) / camera.size * 100
  size = vec2(strip_right(camera) - strip_left, full_level) / camera.size * 100

  <div
    class="strip"
    style.left="{corner.x}%"
    style.top="{corner.y}%"
    style.width="{size.x}%"
    style.height="{size.y}%"
  >
    <p class="key">
      <span class="births">{story.births.with_noun("birth", "births")}</span>
      <span class="mergers">{story.mergers.with_noun("merger", "mergers")}</span>
    </p>
    <p class="axis">"The glass over time →"</p>
  </div>
}
