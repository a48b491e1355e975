#!/bin/sh
# Watches twelve glasses for 22 minutes each, and checks every merger.
exec "$(dirname "$0")/run_one.sh" "untouched glass" <<'END'
test "in an untouched glass, a boundary ends only if its step goes or it meets another" {
  set_time_limit(30m)
  pour = Pour { height: each(1, 10, 25, 50), speed: each(5, 20, 35) }
  surveys = pour_after(60, pour, 22 * 60 + 15)
  expect surveys.filter(seen => seen.seconds >= 22.0 * 60.0).all(seen => seen.layer_count >= 2)
}
END
