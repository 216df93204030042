// The patch of paper that a number, a hole or a mark takes up in a diagram.
import ./geometry { Point }

pub data Patch { middle: Point, half_width: Int, half_height: Int }

pub fn Patch.square(middle: Point, radius: Int) -> Patch {
  Patch { middle, half_width: radius, half_height: radius }
}

pub fn Patch.left(self) -> Int { @middle.x - @half_width }
pub fn Patch.right(self) -> Int { @middle.x + @half_width }
pub fn Patch.top(self) -> Int { @middle.y - @half_height }
pub fn Patch.bottom(self) -> Int { @middle.y + @half_height }

pub fn Patch.overlaps(self, other: Patch) -> Bool {
  (@middle.x - other.middle.x).abs() < @half_width + other.half_width
    and (@middle.y - other.middle.y).abs() < @half_height + other.half_height
}

pub fn Patch.widened(self, margin: Int) -> Patch {
  Patch { ..self, half_width: @half_width + margin, half_height: @half_height + margin }
}
