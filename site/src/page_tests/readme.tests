// The example in README.md, step by step.
import test_tabs { wait }
import ./helpers/reading { figure, figures, last_try }
import ./helpers/visitor { look_back_at, open_cafe, run_to }

with test_tabs

test "the README's example reads as it says, whether Pour is pressed soon or late" {
  set_time_limit(20m)
  tab = open_cafe()
  run_to(tab, 10, 30)
  look_back_at(tab, 3, 0)
  expect figures(tab) == ["4", "41.0 °C", "3:02", "3 births", "0 mergers"]
  look_back_at(tab, 10, 0)
  expect figures(tab) == ["6", "37.9 °C", "10:01", "7 births", "2 mergers"]

  look_back_at(tab, 0, 0)
  tab.type("Height", "1")
  tab.type("Speed", "5")
  tab.click("Go on from here")
  wait(each(1s, 8s))
  tab.click("Pour")
  run_to(tab, 5, 0)
  expect figure(tab, ".layers") == 2.0 and last_try(tab) == 8.0
}
