// Tests the command line, by running the whole program. pinned.tests has the checksums.
import server/scenarios { CommandResult, main_host, read_file, run_command, write_file }
import ./geometry { point }
import ./viewer { Print }

pub fn with_tool(scene: fn()) { scenarios.run(main, autostart: false, scene) }

pub fn saved(arguments: Str) -> Text {
  expect run_command("{arguments} --out piece.svg") == CommandResult {}
  read_file("piece.svg") else panic("nothing was saved")
}

test "prints a cloth, or saves the same one" with scenarios {
  with_tool(() => {
    printed = run_command("--seed 7")
    expect printed.exit_code == 0 and printed.stderr == ""
    expect printed.stdout.starts_with("<svg ") and printed.stdout.ends_with("</svg>\n")
    expect printed.stdout.contains("no. 7</title>")
    expect run_command("--seed 7 --out cloth.svg") == CommandResult {}
    expect read_file("cloth.svg") == printed.stdout
  })
}

test "says so when it can't save" with scenarios {
  with_tool(() => {
    expect run_command("--out nowhere/cloth.svg") == CommandResult {
      exit_code: 1,
      stderr: "dunes: \"nowhere/cloth.svg\": no such file or folder\n",
    }
  })
}

test "the seed is 1 unless another is given" with scenarios {
  with_tool(() => {
    expect run_command("") == run_command("-s 1")
    expect run_command("-s 18446744073709551615").stdout.contains("no. 18446744073709551615<")
  })
}

// Checks the piece's size, its repeat's width and the cloth beside and above its block.
fn confirm_layout(text: Str, size: (Int, Int), unit: Str, repeat: F64, margin: (F64, F64)) {
  expect text.contains("/svg' width='{size.0}{unit}' height='{size.1}{unit}' ")
  print = Print.read(text)
  expect (print.size * (repeat / 1800) - point(F64(size.0), F64(size.1))).length() < 1e-9
  expect (print.origin * (repeat / 1800) - point(margin.0, margin.1)).length() < 1e-9
}

test "makes a piece for a screen" with scenarios {
  with_tool(() => {
    screen = saved("--seed 1 --size 1920x1080")
    confirm_layout(screen, (1920, 1080), "", 1620, (150, 0))
    expect screen.contains("<animate")
    expect run_command("--size 1200x800") == run_command("")
  })
}

test "makes stills of the oasis, for fabric and for a phone" with scenarios {
  set_time_limit(120s)
  with_tool(() => {
    for (arguments, time, seconds, size, unit, repeat, margin) in [
      ("--seed 7", "oasis", 21.25, (1200, 800), "", 1200.0, 0.0),
      ("--seed 8 --size 1200x900mm --repeats 2", "14:45", 44.375, (1200, 900), "mm", 600.0, 50.0),
      ("--size 1080x1920 --repeats 6", "21:00", 0.0, (1080, 1920), "", 180.0, 600.0),
    ] {
      still = saved("{arguments} --at {time}")
      confirm_layout(still, size, unit, repeat, (0, margin))
      expect not still.contains("<animate")
      Print.read(still).confirm_still_of(Print.read(saved(arguments)), seconds)
    }
  })
}

// Each colorway, and a seed whose own colorway it is.
const lenders = [("market", 2), ("kola", 4), ("lagoon", 23), ("hibiscus", 7), ("harmattan", 8)]

// Checks that a piece is the plain one in another seed's colors.
fn confirm_colorway(arguments: Str, name: Str, lender: Int) {
  dyed = saved("{arguments} --colorway {name}")
  expect viewer.without_colors(dyed) == viewer.without_colors(saved(arguments))
  expect viewer.colors(dyed) == viewer.colors(saved("--seed {lender}"))
}

test "each name gives the colors of its seed" with scenarios {
  set_time_limit(120s)
  with_tool(() => {
    for (name, seed) in lenders { confirm_colorway("--seed 7", name, seed) }
  })
}

test "a colorway works with stills, sizes and repeats" with scenarios {
  set_time_limit(120s)
  with_tool(() => {
    confirm_colorway("--seed 8 --at oasis --size 297x210mm", "lagoon", 23)
    confirm_colorway("--repeats 2", "kola", 4)
  })
}

test "naming a seed's own colorway changes nothing" with scenarios {
  set_time_limit(120s)
  with_tool(() => {
    for (name, seed) in lenders {
      expect saved("--seed {seed} --colorway {name}") == saved("--seed {seed}")
    }
  })
}

const help = """
  usage: dunes [options]
  Prints An Hour Behind the Dunes, a looping wax-print cloth, as an SVG that's animated or still.
    -s, --seed N     which cloth to make (1 by default)
    --colorway NAME  use this colorway instead of the seed's own (one of market, kola, lagoon, hibiscus, harmattan)
    -r, --repeats N  center a block of N by N repeats, as large as fits (1 to 16) (1 by default)
    --size WxH       W by H pixels, or millimeters as WxHmm: each 1 to 20000, and 16 repeats at most (1200x800 by default)
    --at TIME        make a still of this time on the cloth's clock: 0:00 to 23:59, or oasis for 5:30
    -o, --out FILE   save to this file instead of printing
    -h, --help

  """

test "the help explains every option" with scenarios {
  with_tool(() => {
    expect run_command("--help") == CommandResult { stdout: help }
  })
}

fn all_files() -> Map<Text, List<u8>> { main_host().edit_disk(disk => copy disk.files) }

// Checks that a line exits with 2 and this message, prints nothing and touches no file.
fn confirm_refused(arguments: Str, message: Str) {
  write_file("kept.svg", "as it was")
  before = all_files()
  expect run_command(arguments)
    == CommandResult { exit_code: 2, stderr: "dunes: {message} (see --help)\n" }
  expect all_files() == before
}

// Tries a line as it is, and then saving to a file that's there and to one that isn't.
fn confirm_refused_with_any_out(arguments: Str, message: Str) {
  for out in ["", "--out kept.svg", "--out new.svg"] {
    confirm_refused("{out} {arguments}", message)
  }
}

test "refuses a wrong option or value, and says what's wrong" with scenarios {
  not_a_size = "--size must be WxH or WxHmm, in whole numbers from 1 to 20000"
  too_many_repeats = "--size would be more than 16 repeats across or down"
  not_a_time = "--at must be H:MM or HH:MM, from 0:00 to 23:59, or oasis"
  with_tool(() => {
    for (arguments, message) in [
      ("x", "it doesn't take any operands"),
      ("--dyes red", "unknown option --dyes"),
      ("--seed -1", "--seed is out of range"),
      ("--seed 18446744073709551616", "--seed is out of range"),
      ("-s 18446744073709551616", "--seed is out of range"),
      ("--seed sand", "--seed has to be an integer"),
      ("-r 0", "--repeats must be 1 to 16"),
      ("-r 17", "--repeats must be 1 to 16"),
      ("--repeats 17", "--repeats must be 1 to 16"),
      ("--size 1080x1921 --repeats 6", too_many_repeats),
      ("--size 20000x1mm", too_many_repeats),
      ("--size 1920x0", not_a_size),
      ("--size 20001x20000", not_a_size),
      ("--size 1200x800px", not_a_size),
      ("--size -1200x800", not_a_size),
      ("--size", "--size needs a value after it: WxH"),
      ("--at 24:00", not_a_time),
      ("--at 5:3", not_a_time),
      ("--at dawn --size 1920x1080", not_a_time),
      ("--at", "--at needs a value after it: TIME"),
    ] {
      confirm_refused_with_any_out(arguments, message)
    }
  })
}

test "refuses any other colorway, and lists the five" with scenarios {
  message = "--colorway has to be one of market, kola, lagoon, hibiscus, harmattan"
  with_tool(() => {
    for value in ["sunset", "Market", "lag", "KOLA", "kolas", "kola,lagoon", "2", "-kola", ""] {
      confirm_refused_with_any_out("--colorway {value}", message)
    }
  })
}

// Each option that takes a value, with its letter if it has one, and a value that it accepts.
const valued = [
  ("--seed", "s", "7"),
  ("--colorway", "", "kola"),
  ("--repeats", "r", "2"),
  ("--size", "", "300x200"),
  ("--at", "", "oasis"),
  ("--out", "o", "kept.svg"),
]

test "refuses an option that's given twice, in any two spellings and with any values"
    with scenarios {
  // The help's other option is --help.
  expect help.lines().count(line => line.contains(" --")) == valued.size + 1

  with_tool(() => {
    for (option, letter, value) in valued {
      var spellings: List<Text> = ["{option} {value}", "{option}={value}"]
      if letter != "" { spellings += ["-{letter} {value}", "-{letter}{value}"] }
      other = if option == "--out" { "--seed 7" } else { "--out kept.svg" }
      for first in spellings {
        for second in spellings {
          confirm_refused("{first} {second}", "{option} was given twice")
          confirm_refused("{first} {other} {second}", "{option} was given twice")
        }
      }
    }

    // Here the values differ, and one of them may be wrong.
    for (option, first, second) in [
      ("--at", "24:00", "5:30"),
      ("--seed", "bad", "1"),
      ("--size", "300x200", "600x400"),
      ("--colorway", "kola", "lagoon"),
      ("--colorway", "sunset", "kola"),
      ("--colorway", "kola", "sunset"),
      ("--out", "a.svg", "b.svg"),
    ] {
      confirm_refused("{option} {first} {option} {second}", "{option} was given twice")
    }
  })
}
