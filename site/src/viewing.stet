// How she's watching. None of it touches the glass, so none of it sends the barista away.
import icons { Icon }
import ./scene/lens { Lens }

pub var lens = Lens.latte
pub var is_hurried = false

pub view ViewControls() {
  <div class="row">
    <div class="segmented" role="group" aria-label="What to show">
      for choice in Lens.all {
        <button aria-pressed={@lens == choice} on.click={@lens = choice}>{choice.label}</button>
      }
    </div>
    <button aria-pressed={@is_hurried} on.click={@is_hurried = not @is_hurried}>
      <Icon name={icons.fast_forward}/>"Hurry"
    </button>
  </div>
}
