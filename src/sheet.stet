// What all the pictures share. They're drawn in the seat's own units, and print at its real size.
import markup
import ./geometry { Point, mm }
import ./weave { Weave }

// `pitch` scales everything that's drawn, so a doll's chair looks like a settee.
pub data Sheet { left: Int, top: Int, right: Int, bottom: Int, pitch: Int }

// The margins and the least width are in pitches.
pub fn Sheet.around(woven: Weave, margin: Int, above: Int = 0, min_width: Int = 0) -> Sheet {
  (xs, ys) = (woven.chair.holes.map(hole => hole.at.x), woven.chair.holes.map(hole => hole.at.y))
  (some(left), some(right), some(top), some(bottom)) =
    (xs.min(), xs.max(), ys.min(), ys.max()) else panic("a seat has holes")
  pitch = (woven.pattern.columns.pitch + woven.pattern.rows.pitch) / 2
  beside = max(margin * pitch, (min_width * pitch - (right - left)) / 2)
  Sheet {
    left: left - beside,
    top: top - (margin + above) * pitch,
    right: right + beside,
    bottom: bottom + margin * pitch,
    pitch,
  }
}

// So many hundredths of a pitch.
pub fn Sheet.percent(self, hundredths: Int) -> Int { @pitch * hundredths / 100 }

pub fn Sheet.svg(self, title: Str, paper: Str, content: Html) -> Text {
  (width, height) = (@right - @left, @bottom - @top)
  (real_width, real_height) = ("{mm(width)}mm", "{mm(height)}mm")
  image: Html = """
    <svg xmlns="http://www.w3.org/2000/svg" width="{real_width}" height="{real_height}" viewBox="{@left} {@top} {width} {height}">
    <title>{title}</title>
    <rect x="{@left}" y="{@top}" width="{width}" height="{height}" fill="{paper}"/>
    {content}
    </svg>

    """
  image.xml()
}

pub fn pair(point: Point) -> Text { "{point.x},{point.y}" }

// The value of a polyline's or a polygon's `points`.
pub fn points(path: [Point]) -> Text { path.map(point => pair(point)).join(" ") }

pub fn rim_points(woven: Weave) -> Text { points(woven.chair.holes.map(hole => hole.at)) }
