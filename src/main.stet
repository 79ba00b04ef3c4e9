import cli
import io
import system
import ./cloth { Cloth }
import ./colorways { Colorway }
import ./day
import ./layout { Dimensions, Layout, usual_size }
import ./svg
import ./yardage

// Prints An Hour Behind the Dunes, a looping wax-print cloth, as an SVG that's animated or still.
data Options {
  // which cloth to make
  seed: u64 = 1,
  // use this colorway instead of the seed's own
  colorway: Colorway?,
  // center a block of N by N repeats, as large as fits
  repeats: yardage.Repeats = 1,
  // W by H pixels, or millimeters as WxHmm: each 1 to 20000, and 16 repeats at most
  size: Dimensions = usual_size,
  // make a still of this time on the cloth's clock: 0:00 to 23:59, or oasis for 5:30
  at: day.Time?,
  // save to this file instead of printing
  out: cli.File?,
}

Options is cli.Cli {
  seed as "-s --seed N",
  colorway as "--colorway NAME",
  repeats as "-r --repeats N",
  size as "--size WxH",
  at as "--at TIME",
  out as "-o --out FILE"
}

fn too_long() -> cli.Error {
  cli.invalid("dunes", "--size would be more than 16 repeats across or down")
}

// cli lists the choices after a wrong name, but not if it's missing or starts with a dash.
fn with_colorways_listed(take e: cli.Error) -> cli.Error {
  if e.name == "--colorway" and e.reason is :missing_value | :value_starts_with_dash {
    names = Colorway.all.map(colorway => colorway.name).join(", ")
    cli.invalid("dunes", "--colorway has to be one of {system.unquoted_line(names)}")
  } else {
    e
  }
}

fn main() -> u8 {
  options = cli.read<Options>("dunes", reject_repeats: true) catch e {
    return cli.report(with_colorways_listed(e))
  }

  layout = Layout.of(options.size, options.repeats) else return cli.report(too_long())
  piece = svg.document(Cloth(options.seed), layout, options.at, options.colorway)
  io.save_or_print(options.out?.path(), add => add(piece)) catch e {
    return io.report(1, "dunes: {e}")
  }

  0
}
