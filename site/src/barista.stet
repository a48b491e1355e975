// For someone who's only watching, the barista now and then pours another glass from a new height.
import ./requests
import ./viewing

// The barista is at work for as long as this is on the page, though it draws nothing.
pub view Barista() {
  var is_in_view = true

  task notice_hiding {
    loop {
      @is_in_view = Window.is_visible()
      await Window.wait_for(["visibilitychange"])
    }
  }

  task serve_when_idle {
    run while @is_in_view and not requests.has_had_a_hand
    restart on viewing.lens, viewing.is_hurried, requests.glasses_served

    await sleep(5m)
    requests.pour_unasked(20 + Random.below(25))
  }
}
