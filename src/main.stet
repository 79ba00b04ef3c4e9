import cli
import io
import ./cloth { Cloth }
import ./svg
import ./yardage

// Prints An Hour Behind the Dunes, a looping wax-print cloth, as an animated SVG.
data Options {
  seed: u64 = 1,                 // which cloth to make
  repeats: yardage.Repeats = 1,  // show the pattern N times across and N times down
  out: cli.File?,                // save to this file instead of printing
}

Options is cli.Cli {
  seed as "-s --seed N", repeats as "-r --repeats N", out as "-o --out FILE"
}

fn main() -> u8 {
  options = cli.read<Options>("dunes") catch e { return cli.report(e) }
  picture = svg.document(Cloth(options.seed), options.repeats)
  io.save_or_print(options.out?.path(), add => add(picture)) catch e {
    return io.report(1, "dunes: {e}")
  }

  0
}
