// Reads a saved picture back, as printed.tests does a plan.
import ./geometry { Point }
import ./seat { Seat }

// How `polylines` gives a path.
pub fn points(path: [Point]) -> Text { path.map(at => "{at.x},{at.y}").join(" ") }

// The `points` of each polyline in an SVG's group.
pub fn polylines(svg: Str, group: Str) -> List<Text> {
  (_, some(rest)) = svg.cut_text("<g id=\"{group}\"") else panic("there's no such group")
  (inside, _) = rest.cut_text("</g>")
  var found = List<Text>()
  for line in inside.lines() {
    if line.strip_prefix("<polyline points=\"") is some(points) { found.push(points.cut('"').0) }
  }

  found
}

// The words in the `d` of each path of a class, apart from the last, which is in the key.
pub fn paths(image: Str, class: Str) -> List<List<Text>> {
  tags = image.split_text("<path class='{class}' d='").list()
  tags[1..tags.size - 1].map(tag => tag.cut('\'').0.words().map(word => "{word}"))
}

pub fn point(word: Str) -> Point {
  [some(x), some(y)] = word.split(',').map(it => it.to_int()) else panic("not a point")
  Point { x, y }
}

// The rectangle that something covers, around its middle.
pub data Ink { x: F64, y: F64, half_width: F64, half_height: F64 }

pub fn Ink.covers(self, other: Ink) -> Bool {
  (@x - other.x).abs() < @half_width + other.half_width
    and (@y - other.y).abs() < @half_height + other.half_height
}

fn attribute(tag: Str, name: Str) -> F64 {
  (_, some(rest)) = tag.cut_text(" {name}=\"") else panic("there's no such attribute")
  rest.cut('"').0.to_float() else panic("not a number")
}

// The holes' numbers, in a font whose digits are as wide and as tall as Helvetica's.
pub fn numbers(image: Str, chair: Seat) -> List<Ink> {
  image.split_text("<text").list()[1..=chair.holes.size].map(tag => {
    (_, some(digits)) = tag.cut_text("</text>").0.cut('>') else panic("the tag has no end")
    size = attribute(tag, "font-size")
    Ink {
      x: attribute(tag, "x"),
      y: attribute(tag, "y") - 0.36 * size,
      half_width: 0.278 * size * F64(digits.size),
      half_height: 0.36 * size,
    }
  })
}

fn rectangle(tag: Str) -> Ink {
  (half_width, half_height) = (attribute(tag, "width") / 2.0, attribute(tag, "height") / 2.0)
  (x, y) = (attribute(tag, "x") + half_width, attribute(tag, "y") + half_height)
  Ink { x, y, half_width, half_height }
}

pub fn paper(image: Str) -> Ink {
  rectangle(image.split_text("<rect").get(1) else panic("there's no paper"))
}

// The white patches behind the numbers that are inside the rim.
pub fn blanks(image: Str) -> List<Ink> {
  image.lines()
    .filter(it => it.ends_with("fill='white'/>"))
    .map(it => rectangle(it.replace("'", "\"")))
}

// Each piece's number and the ink of its tag, and then the key's.
pub fn tags(image: Str) -> List<(Text, Ink)> {
  image.split_text(`<rect class="tag"`).list()[1..].map(tag => {
    (_, some(digits)) = tag.cut_text("</text>").0.cut_last('>') else panic("the tag has no end")
    ("{digits}", rectangle(tag))
  })
}
