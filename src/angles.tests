test of_slope {
  0, 0                 => 0
  0, -7                => 0
  1, 1_000_000_000_000 => 0.1
  -1, 10               => 5.8
  999_999, 1_000_000   => 45
  7, -7                => 45
  1_000_001, 1_000_000 => 45.1
  1_000_000_000_000, 1 => 90
  7, 0                 => 90
}

test "an angle is never understated, nor more than a tenth over" (sideways: i32, forward: i32) {
  degrees = F64(sideways).abs().atan2(F64(forward).abs()).to_degrees()
  expect degrees - 1e-12 <= F64(of_slope(sideways, forward).units) / 10.0 < degrees + 0.1 + 1e-9
}

const one = 1_000_000_000_000_000_000

// The slope of `step` over `one` is a shade under a tenth of a degree, which the test shows.
const step = 1_745_331_024_188_797

type Rounding = ahead | behind
data Arrow { x: i128, y: i128 }

// Multiplies two complex numbers, which adds their angles.
fn Arrow.turned(self, rounding: Rounding) -> Arrow {
  (x, y) = (@x * one - @y * step, @x * step + @y * one)
  if rounding == :ahead {
    Arrow { x: x.floor_div(one), y: y.floor_div(one) + 1 }
  } else {
    Arrow { x: x.floor_div(one) + 1, y: y.floor_div(one) }
  }
}

// This uses no floats, so it doesn't rely on the `tan` that made the table.
test "no tangent in the table is above the true one, and none is far below" {
  // Even rounded up, 450 steps don't pass 45 degrees. So a step is at most a tenth.
  var ahead = Arrow { x: one, y: 0 }
  for _ in 0..450 { ahead = ahead.turned(:ahead) }
  expect ahead.y <= ahead.x

  // So when they're rounded down, n steps are at most n tenths.
  var behind = Arrow { x: one, y: 0 }
  for tenths, tangent in tangents {
    reached = behind.y * scale / behind.x
    expect if tenths == 450 { tangent == scale } else { tangent <= reached }
    expect tangent >= reached - reached / 10_000_000_000
    behind = behind.turned(:behind)
  }
}
