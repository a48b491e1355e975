#!/bin/sh
# Watches 42 low, fast pours for ten minutes each.
exec "$(dirname "$0")/run_one.sh" "low, fast pours" <<'END'
test "most low, fast pours are counted by 2:00, and none falls back to no layers" {
  set_time_limit(30m)
  pour = Pour { height: 1, speed: each(35, 28) }
  var in_time = 0
  for wait in 0..=180 by 9 {
    // The jug takes 33 ticks to tip.
    surveys = pour_after(wait + 33, pour, 10 * 60)
    first = surveys.find_where(seen => seen.layer_count >= 2) else panic("it was never counted")
    expect surveys[first..].all(seen => seen.layer_count >= 2)
    if surveys[first].seconds <= 120.0 { in_time += 1 }
  }

  expect in_time >= 16
}
END
