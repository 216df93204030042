import ./planner
import ./samples

// The first layer of a square whose three strands are 48 mm long, and 12 mm apart.
fn cuts_on_square(sizes: Sizes) -> List<Int> {
  woven = planner.plan(samples.square(4), 8).woven
  route(woven, sizes).pieces.filter(it => it.layer == :first_front_to_back).map(it => it.cut)
}

test "a cut is the strands, the loops, two rails for each strand and two tails" {
  expect cuts_on_square(Sizes { length: 1000, rail: 7, tail: 50 })
    == [3 * 48 + 2 * 12 + 6 * 7 + 2 * 50]
}

test "a cut may equal the length, but not exceed it" {
  expect cuts_on_square(Sizes { length: 168, rail: 0, tail: 0 }) == [168]
  expect cuts_on_square(Sizes { length: 167, rail: 0, tail: 0 }) == [108, 48]
}

test "the least length is for the longest strand of any layer" {
  expect cuts_on_square(Sizes { length: each(1, 307), rail: 20, tail: 100 }) fails TooShort {
    least: 308,
  }

  expect cuts_on_square(Sizes { length: 308, rail: 20, tail: 100 }) == [288, 288, 288]
}
