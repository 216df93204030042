import cli
import io
import system
import ./geometry
import ./mesh
import ./seat

// Plans the six layers of cane for a chair seat. HOLES has a line of "x y" or "x y capacity" for
// each hole, in millimetres and in order around the frame. x runs to the right, y toward the front.
data Options {
  holes: cli.FileOrDash,
  capacity: Size = 6,  // how many strand ends fit in a hole whose line doesn't say
}

Options is cli.Cli { holes as "HOLES", capacity as "-c --capacity ENDS" }

fn run(options: Options) {
  input = io.reader_or_stdin(options.holes.path()).read_all()
  chair = seat.parse(input.utf8_lossy(), options.capacity)
  pattern = mesh.fit(chair)
  (width, depth) = (geometry.mm(pattern.columns.pitch), geometry.mm(pattern.rows.pitch))
  io.write_stdout("{chair.holes.size} holes, mesh of {width} by {depth} mm\n")
}

fn main() -> u8 {
  options = cli.read<Options>("cane") catch e { return cli.report(e) }
  run(options) catch e {
    return match e {
      seat.Problem(problem) => io.report(1, "cane: {system.unquoted_line(problem.message())}")
      io.Error(reason) => io.report(2, "cane: {reason}")
    }
  }

  0
}
