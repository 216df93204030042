// A picture of the finished seat, with the strands passing over and under each other.
import markup
import ./geometry { Point }
import ./layers { Layer }
import ./mesh { Mesh }
import ./planner { Plan }
import ./report
import ./sheet { Sheet }
import ./weave { Strand, Weave }

// These are in hundredths of a pitch. The two strands of a pair lie either side of their course.
const cane_width = 14
const outlined_width = 18
const pair_shift = 10

// Stacked in this order, the layers are right except where `surfacing` brings one back to the top.
const bottom_to_top: List<Layer> = [
  :first_diagonal,
  :second_diagonal,
  :first_front_to_back,
  :first_crosswise,
  :second_front_to_back,
  :second_crosswise,
]

// `shift` is in pair shifts, to the right and to the front.
data Look { shift: (Int, Int), color: Text }

table look(layer: Layer) -> Look {
  :first_front_to_back  => Look { shift: (-1, 0), color: "#e9cf98" }
  :first_crosswise      => Look { shift: (0, -1), color: "#dfbf80" }
  :second_front_to_back => Look { shift: (1, 0), color: "#edd6a4" }
  :second_crosswise     => Look { shift: (0, 1), color: "#e4c78c" }
  :first_diagonal       => Look { shift: (0, 0), color: "#f4e2b8" }
  :second_diagonal      => Look { shift: (0, 0), color: "#dab672" }
}

const outline_color = "#8a6a35"

pub fn svg(planned: Plan) -> Text {
  woven = planned.woven
  page = Sheet.around(woven, margin: 3)
  rim = sheet.rim_points(woven)

  // The frame is a wide band along the rim. The opening covers its inner half, and a narrower band
  // puts back the wood just inside the holes.
  page.svg(
    "Woven seat. {report.summary(planned)}",
    "#f7f3ea",
    """
      <g stroke-linejoin="round" fill="none">
      <polygon points="{rim}" stroke="#4e2c16" stroke-width="{page.percent(390)}"/>
      <polygon points="{rim}" stroke="#7a4826" stroke-width="{page.percent(370)}"/>
      <polygon points="{rim}" stroke="#8a552e" stroke-width="{page.percent(300)}"/>
      <polygon points="{rim}" stroke="#8a552e" stroke-width="{page.percent(80)}" fill="#2a1e16"/>
      </g>
      <g id="holes" fill="#24160c">{holes(woven, page.percent(27))}</g>
      <g fill="none" stroke-linejoin="round">
      {bottom_to_top.map(layer => whole_layer(page, woven, layer))}
      {Layer.all.map(layer => surfacing_parts(page, woven, layer))}
      </g>
      <g id="shadows" fill="#24160c" opacity="0.55">{holes(woven, page.percent(22))}</g>
      """,
  )
}

fn holes(woven: Weave, radius: Int) -> List<Html> {
  woven.chair.holes.map(hole => dot(hole.at, radius))
}

fn dot(at: Point, radius: Int) -> Html { "<circle cx='{at.x}' cy='{at.y}' r='{radius}'/>\n" }

fn translation(page: Sheet, layer: Layer) -> Text {
  (right, forward) = look(layer).shift
  "translate({right * page.percent(pair_shift)} {forward * page.percent(pair_shift)})"
}

fn whole_layer(page: Sheet, woven: Weave, layer: Layer) -> Html {
  paths = woven.layer(layer).map(strand => path(woven, strand))
  """
    <g transform="{translation(page, layer)}" stroke-linecap="round">
    <g stroke="{outline_color}" stroke-width="{page.percent(outlined_width)}">
    {paths}</g>
    <g id="layer-{layer.number()}" stroke="{look(layer).color}" stroke-width="{page.percent(cane_width)}">
    {paths}</g>
    </g>

    """
}

fn path(woven: Weave, strand: Strand) -> Html {
  [first, run, last] = strand.woven(woven.chair.holes)
  "<polyline points=\"{sheet.points([first.from, run.from, run.to, last.to])}\"/>\n"
}

// A strand comes to the top once in every `period` of its length, for a stretch of `length`. At
// the start of its run, it's `phase` periods past the middle of such a stretch.
data Surfacing { period: F64, length: F64, phase: F64 }

// Layer 4 is woven under layer 1. One diagonal goes over the crosswise pairs and under the
// front-to-back pairs, and the other does the opposite.
fn surfacing(page: Sheet, pattern: Mesh, strand: Strand) -> Surfacing? {
  (width, depth) = (pattern.columns.spacing(), pattern.rows.spacing())
  column = F64(strand.run.from.x - pattern.columns.offset) / width
  row = F64(strand.run.from.y - pattern.rows.offset) / depth
  diagonal = width.hypot(depth)
  match strand.layer {
    :first_front_to_back => Surfacing {
      period: depth,
      length: F64(page.percent(outlined_width + 1)),
      phase: row - F64(page.percent(pair_shift)) / depth,
    }
    :first_diagonal => Surfacing { period: diagonal, length: diagonal / 2.0, phase: row }
    :second_diagonal => Surfacing { period: diagonal, length: diagonal / 2.0, phase: -column }
    :first_crosswise | :second_front_to_back | :second_crosswise => none
  }
}

// Draws each strand again as a dashed line, whose dashes fall where it's on top.
fn surfacing_parts(page: Sheet, woven: Weave, layer: Layer) -> Html {
  var outlines = List<Html>(), canes = List<Html>()
  for strand in woven.layer(layer) {
    on_top = surfacing(page, woven.pattern, strand) else continue
    outlines.push(dashed(strand, on_top))

    // The cane's dashes are a little longer, or the outline's would show as seams.
    canes.push(dashed(strand, Surfacing { ..on_top, length: on_top.length + F64(page.percent(3)) }))
  }

  if canes.is_empty() { return "" }
  """
    <g transform="{translation(page, layer)}">
    <g stroke="{outline_color}" stroke-width="{page.percent(outlined_width)}">
    {outlines}</g>
    <g stroke="{look(layer).color}" stroke-width="{page.percent(cane_width)}">
    {canes}</g>
    </g>

    """
}

fn dashed(strand: Strand, on_top: Surfacing) -> Html {
  points = sheet.points([strand.run.from, strand.run.to])
  dashes = "{on_top.length.to_fixed(2)} {(on_top.period - on_top.length).to_fixed(2)}"
  offset = (on_top.phase - on_top.phase.floor()) * on_top.period + on_top.length / 2.0
  "<polyline points='{points}' stroke-dasharray='{dashes}' stroke-dashoffset='{offset.to_fixed(2)}'/>\n"
}
