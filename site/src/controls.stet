// The buttons and sliders under the scene.
import icons { Icon }
import ./history { Stop }
import ./physics/pour { fastest, highest, lowest, slowest }
import ./requests { Request, ask }
import ./viewing { ViewControls }

pub view Controls(shown: Stop, children: view()) {
  arrangement = if requests.is_looking_back {
    shown.arrangement
  } else {
    requests.wishes.arrangement
  }

  <footer class="controls">
    children()
    <PourControls can_pour={shown.has_coffee and not requests.is_looking_back}/>
    <div class="row">
      <Toggle is_on={arrangement.touches.hand is not none} request={:toggle_hand}>
        <Icon name={icons.hand}/>"Warm hand"
      </Toggle>
      <Toggle is_on={arrangement.touches.ice is not none} request={:toggle_ice}>
        <Icon name={icons.snowflake}/>"Ice"
      </Toggle>
      <Toggle is_on={arrangement.is_kept_warm} request={:toggle_keep_warm}>
        <Icon name={icons.thermometer}/>"Keep warm"
      </Toggle>
    </div>
    <ViewControls/>
  </footer>
}

view PourControls(can_pour: Bool) {
  <div class="row">
    <Slider
      label="Height"
      figure_class="height"
      least={lowest}
      most={highest}
      chosen={requests.wishes.height}
      on.slide={ask(:set_height(value))}
    />
    <Slider
      label="Speed"
      figure_class="speed"
      least={slowest}
      most={fastest}
      chosen={requests.wishes.speed}
      on.slide={ask(:set_speed(value))}
    />
    <button class="pour primary" disabled={not can_pour} on.click={ask(:toggle_pour)}>
      if requests.wishes.is_pouring and can_pour { "Stop" } else { "Pour" }
    </button>
    <button on.click={ask(:fresh_glass)}><Icon name={icons.rotate_ccw}/>"Fresh glass"</button>
  </div>
}

view Slider(label: Str, figure_class: Literal, least: Int, most: Int, chosen: Int, on.slide: Int) {
  <label>
    <span>{label} <b class={figure_class} aria-hidden="true">{chosen}</b></span>
    <input
      aria-label={label}
      type="range"
      min={least}
      max={most}
      value={chosen}
      on.input={on.slide(value)}
    />
  </label>
}

view Toggle(is_on: Bool, request: Request, children: view()) {
  <button aria-pressed={is_on} disabled={requests.is_looking_back} on.click={ask(request)}>
    children()
  </button>
}
