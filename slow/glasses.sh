#!/bin/sh
# Watches twelve glasses for 22 minutes each, and checks every merger. That's too slow for every
# day, and stet runs any test that it finds, so this one is added to a copy of the project.
set -e
cd "$(dirname "$0")/.."
copy=$(mktemp -d)
trap 'rm -rf "$copy"' EXIT
cp -R package.stet site "$copy"
cd "$copy"

cat >> site/src/simulation.tests <<'END'

test "in an untouched glass, a boundary ends only if its step goes or it meets another" {
  set_time_limit(30m)
  handling = Handling { pour: Pour { height: each(1, 10, 25, 50), speed: each(5, 20, 35) } }
  var simulation = start()
  _ = watch(edit simulation, 1, Handling {})
  while simulation.latte.seconds < 22.0 * 60.0 { _ = watch(edit simulation, 1, handling) }
  expect simulation.census.layer_count() >= 2
}
END

stet test --optimized site/src/simulation.tests --only "untouched glass"
