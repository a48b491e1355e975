#!/bin/sh
# Runs the test on standard input, whose title has $1 in it, with the helpers of simulation.tests.
# stet runs any test that it finds, so one that's too slow for every day is added to a copy of the
# project.
set -e
cd "$(dirname "$0")/.."
copy=$(mktemp -d)
trap 'rm -rf "$copy"' EXIT
cp -R package.stet site "$copy"
cd "$copy"

{ echo; cat; } >> site/src/simulation.tests
stet test --optimized site/src/simulation.tests --only "$1"
