import ./by_hand
import ./drawn { Canes, Chairs }
import ./planner { Plan }
import ./printed
import ./samples

// The first layer of a square whose three strands are 48 mm long, and 12 mm apart.
fn cuts_on_square(sizes: Sizes) -> List<Int> {
  woven = planner.plan(samples.square(4), 8).woven
  route(woven, sizes).pieces.filter(it => it.layer == :first_front_to_back).map(it => it.cut)
}

test "a cut is the strands, the loops, two rails for each strand and two tails" {
  expect cuts_on_square(Sizes { length: 1000, rail: 7, tail: 50 })
    == [3 * 48 + 2 * 12 + 6 * 7 + 2 * 50]
}

test "a cut may equal the length, but not exceed it" {
  expect cuts_on_square(Sizes { length: 168, rail: 0, tail: 0 }) == [168]
  expect cuts_on_square(Sizes { length: 167, rail: 0, tail: 0 }) == [108, 48]
}

test "the least length is for the longest strand of any layer" {
  expect cuts_on_square(Sizes { length: each(1, 307), rail: 20, tail: 100 }) fails TooShort {
    least: 308,
  }

  expect cuts_on_square(Sizes { length: 308, rail: 20, tail: 100 }) == [288, 288, 288]
}

fn expect_the_pieces_found_by_hand(planned: Plan, routed: Routing) {
  var earlier = 0
  for section in printed.sections(planned, routed) {
    expect section.pieces == by_hand.pieces(planned.woven.chair, routed.sizes, section, earlier)
    earlier += section.pieces.size
  }

  expect printed.sections(planned, routed).map(it => printed.Section { ..it, pieces: [] })
    == printed.sections(planned)
}

test "the printed pieces are those found by hand, on drawn seats" (chairs: Chairs, canes: Canes) {
  for planned in chairs.plans() {
    expect_the_pieces_found_by_hand(planned, canes.route(planned))
  }
}

test "the printed pieces are those found by hand, on ordinary seats" {
  planned = planner.plan(each(samples.trapezoid(), samples.circle(41), samples.comb()), each(2, 8))
  sizes = Sizes { length: each(700, 2500, 100_000), rail: 20, tail: 100 }
  expect_the_pieces_found_by_hand(planned, route(planned.woven, sizes))
}

test "the least length will do, and a millimetre less won't" (
  chairs: Chairs,
  rail: Rail,
  tail: Tail,
) {
  sizes = Sizes { length: 1, rail, tail }
  for planned in chairs.plans() {
    woven = planned.woven
    cuts = woven.strands.filter_map(it => by_hand.cut(woven.chair, sizes, [(it.from, it.to)]))
    least = cuts.max() else continue
    expect route(woven, Sizes { ..sizes, length: least }) succeeds
    if Length.of(least - 1) is some(length) {
      told = route(woven, Sizes { ..sizes, length }).sizes.length catch short { short.least }
      expect told == least
    }
  }
}
