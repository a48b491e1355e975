// The row under the strip, with the controls for going back and the key to the strip's bars.
import icons { Icon }
import ./chart { Deed }
import ./history { MomentIndex, Stop }
import ./requests { ask }

// There's a stop for each moment, and then one for the present.
pub view LookBack(stops: [Stop], on.go_on: MomentIndex) {
  present = stops.size - 1
  chosen = requests.looking_at else present

  <div class="look-back">
    <label>
      "Look back"
      <input
        id="look-back"
        type="range"
        min="0"
        max={present}
        value={chosen}
        aria-valuetext={if chosen == present { "Now" } else { stops[chosen].story.clock() }}
        on.input={ask(if value < present { :look_at(value) } else { :back_to_now })}
      />
    </label>
    // The buttons keep their room in the present, so that nothing moves as they appear.
    <div class="in-one-place">
      <div class="row" class.unseen={not requests.is_looking_back}>
        <button
          on.click={
            ask(:back_to_now)
            Window.focus("look-back")
          }
        >
          <Icon name={icons.skip_forward}/>"Back to now"
        </button>
        <button
          class="primary"
          disabled={not requests.is_looking_back}
          on.click={
            on.go_on(chosen)
            Window.focus("look-back")
          }
        >
          <Icon name={icons.play}/>"Go on from here"
        </button>
      </div>
      <p class.unseen={requests.is_looking_back}>"Or press the strip, to see an earlier moment."</p>
    </div>
    <ul class="bars-key" aria-label="The bars along the strip's foot">
      for deed in Deed.all { <li class="bar-{deed.name}">{deed.label}</li> }
    </ul>
  </div>
}
