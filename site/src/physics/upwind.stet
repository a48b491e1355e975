// How a current carries a field along without blurring it much. Blur would act as diffusion, and
// layers can only form while milk diffuses far more slowly than heat.

// How much each value rises toward the next, where neighbors are `stride` apart in a field that's
// `width` wide. A value at an edge has no slope.
pub fn slopes(values: [F32], stride: Size, width: Size) -> List<F32> {
  var found = List.filled(values.size, F32(0))
  count = values.size - 2 * stride
  fill_slopes(
    edit found[stride..][..count],
    values[..count],
    values[stride..][..count],
    values[2 * stride..],
  )
  if stride == 1 {
    for row in 0..values.size / width {
      found[row * width] = 0
      found[row * width + width - 1] = 0
    }
  }

  found
}

simd fn fill_slopes(edit found: [F32], before: [F32], here: [F32], after: [F32]) {
  require before.size == found.size and here.size == found.size and after.size == found.size

  for i in 0..found.size { found[i] = limited(here[i] - before[i], after[i] - here[i]) }
}

// This is the monotonized central limiter, whose slopes never make a new peak or trough.
inline fn limited(behind: F32, ahead: F32) -> F32 {
  gentler = if behind.abs() < ahead.abs() { behind } else { ahead }
  average = (behind + ahead) / 2
  slope = if average.abs() < 2 * gentler.abs() { average } else { 2 * gentler }
  if behind * ahead > 0 { slope } else { 0 }
}

// The average value of what crosses between two neighbors, when `share` of a cell moves from the
// first to the second. A negative share moves the other way.
pub inline fn crossing(
  first: F32,
  first_slope: F32,
  second: F32,
  second_slope: F32,
  share: F32,
) -> F32 {
  forward = first + first_slope * (1 - share) / 2
  backward = second - second_slope * (1 + share) / 2
  if share > 0 { forward } else { backward }
}

expect slopes([0, 1, 2, 9, 3, 4, 5, 6], 1, 4) == [0, 1, 2, 0, 0, 1, 1, 0]
expect slopes([0, 0, 1, 5, 2, 0], 2, 2) == [0, 0, 1, 0, 0, 0]
expect crossing(1, 2, 5, 4, 0.5) == 1.5 and crossing(1, 2, 5, 4, -0.5) == 4
