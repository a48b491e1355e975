// The figure and the dashes that compare this try with the last.
import test_tabs { wait }
import ./helpers/first_glass { first_mergers, surveys_by, x_of }
import ./helpers/pixels { bars_at, dashes_near, runs_down, strip_picture }
import ./helpers/pointing { along_strip, point }
import ./helpers/reading { figure, last_try, moment_count, seconds_on_clock }
import ./helpers/visitor { go_on_from, look_back_at, open_cafe, run_to, try_again_with, watch }

with test_tabs

test "the iced glass is compared with the plain one, by a figure and by dashes" {
  set_time_limit(20m)
  tab = open_cafe()
  try_again_with(tab, "Ice")
  run_to(tab, 8, 50)
  expect last_try(tab) == 6.0 and figure(tab, ".layers") != 6.0
  run_to(tab, 14, 0)
  expect figure(tab, ".layers") == 4.0 and last_try(tab) == 6.0
  expect (figure(tab, ".degrees") - 31.8).abs() < 0.15

  watch(tab, 200ms)
  gap_x = along_strip(tab, 1) - 3.8
  expect runs_down(tab, gap_x, seen => seen.is_white()).size == 3
  expect dashes_near(tab, along_strip(tab, 1)).size == 5
  expect runs_down(tab, gap_x, seen => seen.is_pink()).is_empty()
  expect dashes_near(tab, x_of(tab, 270, 842)).is_empty()
  expect dashes_near(tab, x_of(tab, 450, 842)).size == 7
}

test "going on again replaces the last try, dashes and all" {
  set_time_limit(20m)
  tab = open_cafe()
  try_again_with(tab, "Ice")
  run_to(tab, 8, 50)
  iced_layers = figure(tab, ".layers")
  expect last_try(tab) != iced_layers
  run_to(tab, 14, 0)

  go_on_from(tab, 8, 0)
  watch(tab, 200ms)
  expect dashes_near(tab, x_of(tab, 450, 482)).is_empty()
  run_to(tab, 8, 50)
  expect figure(tab, ".layers") == iced_layers and last_try(tab) == iced_layers
}

test "the last try goes by the clock, however slowly a spoon makes that run" {
  set_time_limit(20m)
  tab = open_cafe()
  run_to(tab, 10, 0)
  go_on_from(tab, 5, 0)
  point(tab, -15, -20)
  tab.pointer_down()

  // This has the clock at each survey since 5:00.
  var clock = List<Int>()
  while seconds_on_clock(tab) < 9 * 60 + 30 {
    if clock.size < 50 { point(tab, F32(clock.size % 2 * 30 - 15), -20) }
    if clock.size == 50 { tab.pointer_up() }
    wait(200ms)
    now = seconds_on_clock(tab)
    clock.push(now)

    // The clock doesn't show which part of a second it's in.
    if first_mergers.has(now) { continue }
    expect last_try(tab) == F64(8 - first_mergers.count(merger => merger < now))
  }

  expect clock[49] < 5 * 60 + 15
  watch(tab, 200ms)
  (left, right) = (along_strip(tab, 0), along_strip(tab, 1))
  surveys = surveys_by(300) + F32(clock.size + 1)
  var counts = Set<Int>()
  for dash in 1..5 {
    x = right - 1.3 - 5 * F32(dash)
    then = clock[((x - left) / (right - left) * surveys - surveys_by(300)).to_int_clamped()]
    lines = dashes_near(tab, x).size
    expect lines == 7 - first_mergers.count(merger => merger < then)
    counts.add(lines)
  }

  expect counts.size == 3
}

test "Fresh glass drops the moments, the bars and the last try" {
  set_time_limit(15m)
  tab = open_cafe()
  run_to(tab, 6, 0)
  go_on_from(tab, 2, 0)
  tab.click("Ice")
  run_to(tab, 5, 30)
  look_back_at(tab, 3, 0)
  watch(tab, 200ms)
  expect last_try(tab) is not none and not dashes_near(tab, x_of(tab, 300, 330)).is_empty()

  tab.click("Fresh glass")
  watch(tab, 1500ms)
  expect 0 < seconds_on_clock(tab) < 30 and moment_count(tab) == 1 and last_try(tab) is none
  expect bars_at(tab, along_strip(tab, 0.1)).is_empty()
  expect strip_picture(tab).all(one => not one.is_pink())
}
