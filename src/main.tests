import server/scenarios { CommandResult, read_file, run_command }
import ./by_hand
import ./drawn
import ./geometry { mm }
import ./samples

// A square of 12 holes, whose third is 2 mm out of place.
const small_seat = "0 0\n12 0\n26 0\n36 0\n36 12\n36 24\n36 36\n24 36\n12 36\n0 36\n0 24\n0 12\n"

// An even rectangle of 14 holes.
const rectangle =
  "0 0\n12 0\n24 0\n36 0\n48 0\n48 12\n48 24\n48 36\n36 36\n24 36\n12 36\n0 36\n0 24\n0 12"

const picture_names: List<Text> = [
  "seat", "layer-1", "layer-2", "layer-3", "layer-4", "layer-5", "layer-6",
]

fn with_tool(scene: fn()) {
  scenarios.run(main, autostart: false, files: [("holes.txt", small_seat)], scene)
}

test "prints the plan for a file or standard input" with scenarios {
  with_tool(() => {
    result = run_command("holes.txt --tolerance 3")
    expect result.exit_code == 0 and result.stderr == ""
    expect result.stdout.contains("""
      Layer 1, first front-to-back: 1 strand, 1 omitted
          2 to   9   0.0°
        omitted near 3 to 8: the straightest pair of holes is 3.2° off

      Layer 2, first crosswise: 2 strands, 0 omitted
         12 to   5   0.0°
         11 to   6   0.0°
      """)
    expect run_command("- -t 3", input: small_seat) == result
  })
}

test "--capacity limits the holes that don't give their own" with scenarios {
  with_tool(() => {
    expect run_command("holes.txt --capacity 0").stdout.contains("8.0°: 0 strands, 16 omitted\n")
    expect run_command("- -c 0", input: small_seat.replace("\n", " 6\n"))
      == run_command("holes.txt")
  })
}

test "a mistake in the holes exits with 1, and a missing file or a bad option with 2"
    with scenarios {
  with_tool(() => {
    expect run_command("-", input: "0 0\n")
      == CommandResult { exit_code: 1, stderr: "cane: a seat needs at least 3 holes\n" }
    expect run_command("x")
      == CommandResult { exit_code: 2, stderr: "cane: \"x\": no such file or folder\n" }
    expect run_command("holes.txt -t 45.1") == CommandResult {
      exit_code: 2,
      stderr: "cane: --tolerance: must be from 0 to 45 degrees (see --help)\n",
    }
  })
}

test "--out saves the pictures, and the plan is still printed" with scenarios {
  with_tool(() => {
    expect run_command("holes.txt --out new/folder") == run_command("holes.txt")
    expect read_file("new/folder/seat.svg") is some(seat_image)
      and seat_image.contains("Woven seat")
    for number in 1..=6 {
      expect read_file("new/folder/layer-{number}.svg") is some(image)
        and image.contains("<title>Layer {number}, ")
    }

    blocked = run_command("holes.txt --out holes.txt")
    expect blocked.exit_code == 2 and blocked.stdout == ""
  })
}

const golden = embed "golden/"

fn golden_plan(name: Str) -> Text {
  (_, plan) = golden.first_where(file => file.0 == "{name}.txt") else panic("there's no such plan")
  plan.utf8_lossy()
}

// `name` is a whole plan in golden/.
fn expect_plan(name: Str, holes: Str, command: Str = "-", stderr: Str = "") {
  with_tool(() => {
    expect run_command(command, input: holes)
      == CommandResult { exit_code: 0, stdout: golden_plan(name), stderr }
  })
}

test "a file with comments, tabs and CR LF gets its plan and seven pictures" with scenarios {
  stool = "# A stool, from its back left corner\r\n0 0\r\n12.7 0\r\n25.4 0 8  # drilled wider\r\n"
    + "38.1 0\r\n50.8 0\r\n50.8 12.7\r\n50.8 25.4\r\n\r\n  50.8\t38.1\r\n38.1 38.1\r\n"
    + "25.4 38.1\r\n12.7 38.1\r\n0 38.1\r\n0 25.4\r\n0 12.7\r\n"
  with_tool(() => {
    scenarios.write_file("stool.txt", stool)
    expect run_command("stool.txt --out pictures")
      == CommandResult { exit_code: 0, stdout: golden_plan("stool") }
    for name in picture_names { expect read_file("pictures/{name}.svg") is not none }
  })
}

test "a mistake in the holes names its holes or its line" with scenarios {
  (holes, message) = each(
    ("0 0\n12 0\n0 12\n12 12\n", "the rim after hole 2 crosses the rim after hole 4"),
    ("{rectangle}\n0 0\n", "holes 1 and 15 are less than 1 mm apart"),
    ("# A stool\n0 0\n\n12,7 0\n12.7 12.7\n0 12.7\n", "line 4: x and y must be millimetres"),
  )
  with_tool(() => {
    result = run_command("-", input: holes)
    expect result.exit_code == 1 and result.stdout == "" and result.stderr.contains(message)
  })
}

test "beside staggered holes, a strand that would touch another is omitted" with scenarios {
  holes = "0 0\n12 10\n24 9\n36 14\n48 9\n60 10\n72 0\n72 12\n72 24\n72 36\n60 36\n48 36\n36 36\n"
    + "24 36\n12 36\n0 36\n0 24\n0 12"
  expect_plan("staggered-back", holes, "- -t 3")
}

// The back rail curves inward, so two lines of each diagonal have the same straightest pair.
const hollow_back = "0 0\n12 3\n24 5\n36 6\n48 5\n60 3\n72 0\n72 12\n72 24\n60 24\n48 24\n36 24\n"
  + "24 24\n12 24\n0 24\n0 12"

test "a taken pair is named, in the order in which its strand is printed" with scenarios {
  (name, holes) = each(
    ("hollow-back", "{hollow_back}"),
    ("hollow-back-reversed", hollow_back.lines().reversed().join("\n")),
  )
  expect_plan(name, holes)
}

test "a full hole is told before a taken pair" with scenarios {
  expect_plan("hollow-back-full-hole", hollow_back.replace("72 24", "72 24 1"))
}

test "an angle past the tolerance is told before a taken pair" with scenarios {
  expect_plan("hollow-back-6-degrees", hollow_back, "- -t 6")
}

test "the rows follow sides that are drilled 25% wider" with scenarios {
  holes = "0 0 0\n12 0\n24 0\n36 0\n48 0\n60 0 0\n60 15\n60 30\n60 45\n60 60\n48 60\n36 60\n24 60\n"
    + "12 60\n0 60\n0 45\n0 30\n0 15"
  expect_plan("deep-mesh", holes)
}

test "the columns follow a back and a front that are drilled 25% wider" with scenarios {
  holes = "0 0 0\n15.9 0\n31.8 0\n47.7 0\n63.6 0\n79.5 0 0\n79.5 12.7\n79.5 25.4\n79.5 38.1\n"
    + "79.5 50.8\n63.6 50.8\n47.7 50.8\n31.8 50.8\n15.9 50.8\n0 50.8\n0 38.1\n0 25.4\n0 12.7"
  expect_plan("wide-mesh", holes)
}

test "rails that are drilled exactly 30% wider are woven with no tolerance" with scenarios {
  holes = "0 0 0\n13 0\n26 0\n39 0 0\n39 10\n39 20\n39 30\n39 40\n26 40\n13 40\n0 40\n0 30\n0 20\n"
    + "0 10"
  expect_plan("widest-mesh", holes, "- -t 0")
}

test "facing rails with one odd gap are woven hole to hole, across or down" with scenarios {
  (even, odd) = (List.filled(24, 12.7), samples.gaps_but_one(22, 15.9, 6, 21.0))
  (name, holes) = each(
    ("odd-gap-down", samples.rectangle_text(even, odd)),
    ("odd-gap-across", samples.rectangle_text(odd, even)),
  )
  expect_plan(name, holes)
}

test "plugged holes between those of the back and the front don't halve the mesh" with scenarios {
  lines = samples.rectangle_text(List.filled(48, 6.35), List.filled(22, 12.7)).lines()
  holes = List.filled_by(lines.size, id => {
    is_plugged = id % 2 == 1 and (id < 48 or 70 < id < 118)
    if is_plugged { "{lines[id]} 0" } else { "{lines[id]}" }
  })

  expect_plan("drilled-again", holes.join("\n"))
}

test "a rectangle in inches shares no holes, and has room for every stitch" with scenarios {
  holes = samples.rectangle_text(List.filled(40, 9.525), List.filled(36, 9.525))
  expect_plan("inches", holes, "- -b 1")
}

test "an even rectangle's diagonals leave no gap, from either origin" with scenarios {
  (across, down) = (List.filled(24, 12.7), List.filled(22, 15.9))
  expect_plan("even", samples.rectangle_text(across, down, left: each(0.0, 100.0)))
}

test "the limit of 30% holds for an even rectangle too" with scenarios {
  expect_plan("past-the-limit", samples.rectangle_text(List.filled(5, 10.0), List.filled(3, 14.0)))
}

test "a round seat isn't taken for facing rails" with scenarios {
  holes = "2.4 -41.9\n14.1 -39.6\n24.7 -34\n33.3 -25.7\n39.2 -15.2\n41.9 -3.6\n41.2 8.3\n"
    + "37.2 19.6\n30.1 29.3\n20.7 36.6\n9.5 40.9\n-2.4 41.9\n-14.1 39.6\n-24.7 34\n-33.3 25.7\n"
    + "-39.2 15.2\n-41.9 3.6\n-41.2 -8.3\n-37.2 -19.6\n-30.1 -29.3\n-20.7 -36.6\n-9.5 -40.9"
  expect_plan("round", holes)
}

test "a mistyped hole gets a warning for the gap on each side" with scenarios {
  holes = "0 0\n12 0\n24 0\n36 0\n48 0\n48 12\n48 24\n48 36\n36 36\n24 96\n12 36\n0 36\n0 24\n0 12"
  expect_plan("mistyped", holes, stderr: """
    cane: check holes 9 and 10, which are 62 mm apart
    cane: check holes 10 and 11, which are 62 mm apart

    """)
}

test "the gap from the last hole to the first is checked last" with scenarios {
  holes = "12 36\n0 36\n0 24\n0 12\n0 0\n12 0\n24 0\n36 0\n48 0\n48 12\n48 24\n48 36\n36 36\n24 96"
  expect_plan("mistyped-last", holes, stderr: """
    cane: check holes 13 and 14, which are 62 mm apart
    cane: check holes 14 and 1, which are 62 mm apart

    """)
}

const dining_chair: [u8] = embed "../examples/dining-chair.txt"

test "a lost decimal point is reported, but only after a plan" with scenarios {
  holes = dining_chair.utf8_lossy()
  mistyped = holes.replace("307.2 ", "3072 ")
  with_tool(() => {
    expect run_command("- -b 6", input: holes).stderr == ""
    result = run_command("- -b 6", input: mistyped)
    expect result.exit_code == 0 and result.stdout.contains("Binding: 6796 mm")
    expect result.stderr == """
      cane: check holes 49 and 50, which are 2753 mm apart
      cane: check holes 50 and 51, which are 2779 mm apart

      """

    refused = run_command("- {each("-l 1", "-o holes.txt")}", input: mistyped)
    expect refused.exit_code == 2 and not refused.stderr.contains("check holes")
  })
}

test "a gap is only long if it's over three times the median, before rounding" with scenarios {
  (gap, stderr) = each(
    (36.3, ""),
    (
      36.31,
      "cane: check holes 6 and 7, which are 37 mm apart\n"
        + "cane: check holes 14 and 1, which are 37 mm apart\n",
    ),
  )
  holes = samples.rectangle_text(List.filled(5, 12.1), [gap, 12.1])
  with_tool(() => { expect run_command("-", input: holes).stderr == stderr })
}

test "just the long gaps are reported, and the plan is the same, whichever hole is moved" (
  chairs: drawn.Chairs,
  moved: u8,
  by: (i8, i8),
) with scenarios {
  with_tool(() => {
    for chair in chairs.seats() {
      var holes = copy chair.holes
      edit at = holes[Int(moved) % holes.size].at
      at = geometry.Point { x: at.x + 77 * Int(by.0), y: at.y + 77 * Int(by.1) }
      typed = seat.Seat(holes) catch _ { chair }
      lines = typed.holes.map(hole => "{mm(hole.at.x)} {mm(hole.at.y)} {hole.capacity}")
      expect run_command("-", input: lines.join("\n")) == CommandResult {
        exit_code: 0,
        stdout: report.text(planner.plan(typed, 8)),
        stderr: by_hand.warnings(typed.holes),
      }
    }
  })
}

test "a cane that's too short gets the least length, with no plan and nothing saved"
    with scenarios {
  with_tool(() => {
    expect run_command("- -l 290 -o new", input: rectangle) == CommandResult {
      exit_code: 2,
      stderr: "cane: --length is too short; this seat needs at least 291 mm\n",
    }

    expect read_file("new/seat.svg") is none and read_file("new/layer-1.svg") is none
    expect run_command("- -l 1 --tail 1000", input: rectangle).stderr.contains("at least 2091 mm")
  })
}

test "--rail and --tail need --length, even at their defaults" with scenarios {
  option = each("--tail 50", "--tail 100", "--rail 20", "--rail 0 --tail 0")
  with_tool(() => {
    expect run_command("- {option}", input: rectangle) == CommandResult {
      exit_code: 2,
      stderr: "cane: --rail and --tail need --length (see --help)\n",
    }
  })
}

test "the sizes are whole millimetres, each within its limits" with scenarios {
  (option, low, high) =
    each(("--length", 1, 100_000), ("-l 1 --rail", 0, 200), ("-l 1 --tail", 0, 1000))
  with_tool(() => {
    for good in [low, high] {
      expect run_command("holes.txt -c 0 {option} {good}").exit_code == 0
    }

    for bad in ["{low - 1}", "{high + 1}", "{low}.5"] {
      result = run_command("holes.txt -c 0 {option} {bad}")
      expect result.exit_code == 2 and result.stdout == ""
    }
  })
}

test "each layer is one piece, and all are cut from one long cane" with scenarios {
  expect_plan("pieces-one-cane", rectangle, "- --length 3000")
}

const example_stool: [u8] = embed "../examples/stool.txt"

test "the stool gets the plan and the pieces that README.md shows" with scenarios {
  expect_plan("pieces-one-cane", example_stool.utf8_lossy(), "- --length 3000")
}

test "short canes split the layers, and short pieces use up what's left" with scenarios {
  expect_plan("pieces-short-canes", rectangle, "- -l 84 --rail 0 --tail 0")
}

test "a shared hole ends a piece, unless starting reversed gets past it" with scenarios {
  expect_plan("pieces-shared-holes", samples.small_tapered_text, "- -l 1000 --rail 15 --tail 60")
}

test "pieces follow the omissions, and no loop spans a wide one" with scenarios {
  holes = "18 0\n30 0\n42 0\n54 0\n66 0\n72 12\n78 24\n84 36\n72 36\n60 36\n48 36\n36 36\n24 36\n"
    + "12 36\n0 36\n6 24\n12 12"
  expect_plan("pieces-after-omissions", holes, "- -l 12000 --tail 1000")
}

test "a loop passes a row of plugged holes" with scenarios {
  holes = "0 0\n12 0\n24 0 0\n36 0 0\n48 0 0\n60 0\n72 0\n84 0\n84 12\n84 24\n72 24\n60 24\n"
    + "48 24 0\n36 24 0\n24 24 0\n12 24\n0 24\n0 12"
  expect_plan("pieces-plugged-holes", holes, "- -l 2000")
}

test "a seat with no strands needs no canes" with scenarios {
  expect_plan("pieces-no-strands", rectangle, "- -l 1 -c 0")
}

test "--length adds to the diagrams, and leaves seat.svg alone" with scenarios {
  with_tool(() => {
    expect run_command("holes.txt -o plain").exit_code == 0
    expect run_command("holes.txt -o routed -l 900") == run_command("holes.txt -l 900")
    expect read_file("routed/seat.svg") is some(seat_image)
      and read_file("plain/seat.svg") == seat_image
    for number in 1..=6 {
      expect read_file("routed/layer-{number}.svg") is some(image)
        and image.count("class='loop'") > 1
    }
  })
}

test "the binding follows layer 6, with a stitch at every STEP holes" with scenarios {
  (name, command) = each(("binding-every-third", "- --binding 3"), ("binding-every-hole", "- -b 1"))
  expect_plan(name, rectangle, command)
}

test "the binding comes before the cutting list, and isn't in it" with scenarios {
  expect_plan("binding-with-pieces", rectangle, "- -b 2 -l 3000")
}

test "a binding follows tapered sides" with scenarios {
  expect_plan("binding-tapered", samples.small_tapered_text, "- -b 4 -c 8")
}

test "a step past the last hole leaves one stitch" with scenarios {
  expect_plan("binding-one-stitch", "0 0\n12 0\n24 0\n24 12\n24 24\n12 24\n0 24\n0 12", "- -b 10")
}

test "a binding's gaps are each rounded up, and its length has no separator" with scenarios {
  holes = "0 0\n100.2 0\n200.4 0\n300.6 0\n300.6 100.2\n300.6 200.4\n200.4 200.4\n100.2 200.4\n"
    + "0 200.4\n0 100.2"
  expect_plan("binding-long", holes, "- -b 3")
}

test "the binding's step is a whole number from 1 to 10" with scenarios {
  bad = each("0", "11", "-1", "2.5", "x", "")
  with_tool(() => {
    result = run_command("- -b {bad}", input: rectangle)
    expect result.exit_code == 2 and result.stdout == "" and result.stderr.contains("--binding")
  })
}

test "a stitch with no room is reported, and isn't counted" with scenarios {
  // Holes 1 and 5 have one end each, 7 and 9 have three, and the other odd ones have four.
  expect_plan("binding-full-holes", rectangle, "- -b 2 -c 5")
}

test "a binding whose only stitch has no room has none" with scenarios {
  expect_plan("binding-no-stitches", "0 0 2\n12 0\n24 0\n24 12\n24 24\n12 24\n0 24\n0 12", "- -b 8")
}

test "--binding changes no other line and no picture, however full the holes are" with scenarios {
  command = "holes.txt -c {each(0, 3, 6)} {each("-t 3", "-l 900")}"
  with_tool(() => {
    plain = run_command("{command} -o plain")
    bound = run_command("{command} -o bound -b 1")
    (before, some(rest)) = bound.stdout.cut_text("\nBinding: ") else panic("there's no binding")
    after = rest.cut_text("\n\n").1.map(list => "\n{list}") else ""
    expect plain == CommandResult { ..bound, stdout: before + after }
    for name in picture_names {
      expect read_file("plain/{name}.svg") is some(image) and read_file("bound/{name}.svg") == image
    }
  })
}
