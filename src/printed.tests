// Reads a printed plan back, as the repairer would. It panics at a line that it doesn't know.
import ./angles { Degrees }
import ./planner { Plan }
import ./report
import ./routing { Routing }
import ./seat { HoleId }

pub data StrandLine {
  from: HoleId,
  to: HoleId,
  lean: Degrees,
  early: List<HoleId>,
  shared: List<HoleId>,
}

pub data OmissionLine { near: (HoleId, HoleId), why: Text }

pub data PieceLine { number: Int, cut: Int, passes: List<(HoleId, HoleId)> }

pub data Section {
  title: Text,
  strands: List<StrandLine> = [],
  skipped: List<HoleId> = [],
  omissions: List<OmissionLine> = [],
  pieces: List<PieceLine> = [],
}

// Prints the plan, and returns a section for each layer.
pub fn sections(planned: Plan, routed: Routing? = none) -> List<Section> {
  var found = List<Section>()
  for line in report.text(planned, routed).lines()[1..] {
    if line.is_empty() { continue }
    if routed is not none and line.starts_with("Cutting list: ") { break }
    if line.starts_with("Layer ") {
      found.push(Section { title: line })
      continue
    }

    edit section = found[found.size - 1]
    if line.strip_prefix("  skips ") is some(list) {
      section.skipped.extend(holes(list))
    } else if line.strip_prefix("  omitted near ") is some(rest) {
      (near, some(why)) = rest.cut_text(": ") else panic("an omission has no reason")
      section.omissions.push(OmissionLine { near: pair(near), why })
    } else if line.strip_prefix("  piece ") is some(rest) {
      section.pieces.push(piece_line(rest))
    } else {
      section.strands.push(strand_line(line))
    }
  }

  found
}

fn strand_line(line: Str) -> StrandLine {
  (start, some(notes)) = line.cut_text("°") else panic("a strand has no angle")
  (ends, some(lean)) = start.cut_last(' ') else panic("a strand has no holes")
  (before_shared, shared) = notes.cut_text("  shares ")
  ("", early) = before_shared.cut_text("  ends early at ") else panic("an unknown note")
  (from, to) = pair(ends)
  StrandLine {
    from,
    to,
    lean: Degrees.read(lean) else panic("not an angle"),
    early: early.map(list => holes(list)) else [],
    shared: shared.map(list => holes(list)) else [],
  }
}

fn piece_line(line: Str) -> PieceLine {
  (start, some(passes)) = line.cut_text(" mm: ") else panic("a piece has no holes")
  (number, some(cut)) = start.cut_text(", ") else panic("a piece has no cut")
  PieceLine {
    number: number.to_int() else panic("not a piece's number"),
    cut: cut.to_int() else panic("not a length"),
    passes: passes.split_text(", ").map(pass => pair(pass)),
  }
}

fn pair(text: Str) -> (HoleId, HoleId) {
  [from, "to", to] = text.words().list() else panic("not two holes")
  (hole(from), hole(to))
}

// Reads a list such as "1, 4-7".
fn holes(list: Str) -> List<HoleId> {
  var found = List<HoleId>()
  for part in list.split_text(", ") {
    (first, last) = part.cut('-')
    for id in hole(first)..=hole(last else first) { found.push(id) }
  }

  found
}

fn hole(number: Str) -> HoleId { (number.to_int() else panic("not a hole's number")) - 1 }
