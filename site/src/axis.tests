import ./chart { calm_chart, entry_at, full_capacity }
import ./story { clock_text }

fn written(chart: Chart, width: Int) -> List<Text> {
  labels(chart, width)
    .sorted_by(label => label.x)
    .map(label => "{clock_text(label.seconds)} at {label.x}")
}

test "a new strip has only the time that it began" {
  expect written(calm_chart(0), 400) == ["0:00 at 0"]
}

test "the times are the roundest that fit" {
  expect written(calm_chart(200), 400) == [
    "0:00 at 0", "1:00 at 60", "2:00 at 120", "3:00 at 180", "4:00 at 240", "5:00 at 300",
    "6:00 at 360",
  ]
  expect written(calm_chart(200), 120) == ["0:00 at 0", "4:00 at 72"]
}

test "a strip that has slid has no time that's gone from it" {
  expect written(calm_chart(1500), 120) == ["16:00 at 18", "32:00 at 66", "48:00 at 114"]
}

test "where the clock ran slowly, the times are closer on the clock" {
  var chart = Chart(full_capacity)
  for number in 1..=100 { chart.record(entry_at(F64(number) / 10.0)) }
  for number in 1..=100 { chart.record(entry_at(10.0 + F64(number) * 2.0)) }
  expect written(chart, 200) == ["0:00 at 0", "0:05 at 50", "0:30 at 110", "2:00 at 155"]
}

test "even a phone's strip has two times, from the first minute on" {
  set_time_limit(2m)
  var chart = Chart(full_capacity)
  for number in 1..=3500 {
    chart.record(entry_at(if number < 50 { F64(number) / 5.0 } else { F64(number) * 2.16 - 98.0 }))
    if chart.end_seconds() > 60.0 { expect labels(chart, 110).size >= 2 }
  }
}
