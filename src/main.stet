import cli
import io
import system
import ./angles
import ./binding
import ./diagram
import ./layers { Layer }
import ./picture
import ./planner
import ./report
import ./routing { Routing }
import ./seat

const default_rail = 20
const default_tail = 100

type Tolerance = angles.Degrees where 0 <= it <= 45, "must be from 0 to 45 degrees"

// Plans the six layers of cane for a chair seat. HOLES has a line of "x y" or "x y capacity" for
// each hole, in millimetres and in order around the frame. x runs to the right, y toward the front.
data Options {
  holes: cli.FileOrDash,
  out: cli.File?,            // the folder to save the pictures in
  tolerance: Tolerance = 8,  // how far a strand may be off its layer's direction
  capacity: Size = 6,        // how many strand ends fit in a hole whose line doesn't say
  length: routing.Length?,   // how long your canes are, to plan the pieces and how to cut them
  rail: routing.Rail?,       // how thick the rail is (20 by default)
  tail: routing.Tail?,       // the spare at each end of a piece (100 by default)
  binding: binding.Step?,    // plan a binding, with a stitch at every STEP holes
} where length is not none or (rail is none and tail is none), "--rail and --tail need --length"

Options is cli.Cli {
  holes as "HOLES",
  out as "-o --out FOLDER",
  tolerance as "-t --tolerance DEGREES",
  capacity as "-c --capacity ENDS",
  length as "-l --length MM",
  rail as "--rail MM",
  tail as "--tail MM",
  binding as "-b --binding STEP"
}

fn Options.sizes(self) -> routing.Sizes? {
  routing.Sizes {
    length: try @length,
    rail: @rail else default_rail,
    tail: @tail else default_tail,
  }
}

fn save_pictures(planned: planner.Plan, routed: Routing?, folder: Path) {
  io.make_folders(folder)
  io.save("{folder}/seat.svg", picture.svg(planned))
  for layer in Layer.all {
    io.save("{folder}/layer-{layer.number()}.svg", diagram.svg(planned, layer, routed))
  }
}

fn run(options: Options) {
  input = io.reader_or_stdin(options.holes.path()).read_all()
  chair = seat.parse(input.utf8_lossy(), options.capacity)
  planned = planner.plan(chair, options.tolerance)
  routed = options.sizes().map(sizes => routing.route(planned.woven, sizes))
  if options.out is some(folder) { save_pictures(planned, routed, folder.path()) }
  bound = options.binding.map(step => binding.plan(planned.woven, step))
  io.write_stdout(report.text(planned, routed, bound))
  for warning in report.warnings(chair) { Log.line("cane: {system.unquoted_line(warning)}") }
}

fn main() -> u8 {
  options = cli.read<Options>("cane") catch e { return cli.report(e) }
  run(options) catch e {
    return match e {
      seat.Problem(problem) => io.report(1, "cane: {system.unquoted_line(problem.message())}")
      routing.TooShort(short) =>
        io.report(2, "cane: --length is too short; this seat needs at least {short.least} mm")
      io.Error(reason) => io.report(2, "cane: {reason}")
    }
  }

  0
}
