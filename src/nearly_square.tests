test "the pitches that are tried go as far as the limit, and no further" {
  // 12% either side of 12.05 mm is from 10.604 to 13.496.
  pitches = pitches_to_try(1205 * 1205)
  expect pitches.min() == 1061 and pitches.max() == 1349
}
