import server/scenarios { CommandResult, read_file, run_command, write_file }
import ./geometry { point }
import ./viewer { Print }

pub fn with_tool(scene: fn()) { scenarios.run(main, autostart: false, scene) }

test "prints a cloth, or saves the same one" with scenarios {
  with_tool(() => {
    printed = run_command("--seed 7")
    expect printed.exit_code == 0 and printed.stderr == ""
    expect printed.stdout.starts_with("<svg ") and printed.stdout.ends_with("</svg>\n")
    expect printed.stdout.contains("no. 7</title>")
    expect run_command("--seed 7 --out cloth.svg") == CommandResult {}
    expect read_file("cloth.svg") == printed.stdout
  })
}

test "refuses a wrong command line" with scenarios {
  with_tool(() => {
    for arguments in ["--seed -1", "--seed sand", "-s 18446744073709551616", "-r 0", "-r 17", "x"] {
      refused = run_command(arguments)
      expect refused.exit_code == 2 and refused.stdout == "" and refused.stderr != ""
    }
  })
}

test "refuses a wrong value by its option's name, and touches no file" with scenarios {
  with_tool(() => {
    write_file("kept.svg", "as it was")
    for (option, rest) in [
      ("--size", "1080x1921 --repeats 6"),
      ("--size", "1920x0"),
      ("--size", "20001x20000"),
      ("--size", "20000x1mm"),
      ("--size", "1200x800px"),
      ("--size", "-1200x800"),
      ("--size", ""),
      ("--at", "24:00"),
      ("--at", "5:3"),
      ("--at", "dawn --size 1920x1080"),
      ("--at", ""),
    ] {
      for out in ["", "--out kept.svg", "--out new.svg"] {
        refused = run_command("{out} {option} {rest}")
        expect refused.exit_code == 2 and refused.stdout == "" and refused.stderr.contains(option)
      }
    }

    expect read_file("kept.svg") == "as it was" and read_file("new.svg") is none
  })
}

test "refuses an option that's given twice, by its name, and touches no file" with scenarios {
  with_tool(() => {
    for (arguments, option) in [
      ("--at 24:00 --at 5:30", "--at"),
      ("--seed bad --seed 1", "--seed"),
      ("-s 7 --seed 7", "--seed"),
      ("--size 300x200 --size 600x400", "--size"),
      ("--colorway kola --colorway lagoon", "--colorway"),
      ("--colorway sunset --colorway kola", "--colorway"),
      ("--colorway kola --colorway sunset", "--colorway"),
      ("--out a.svg --out b.svg", "--out"),
    ] {
      expect run_command(arguments) == given_twice(option)
    }

    expect read_file("a.svg") is none and read_file("b.svg") is none
  })
}

fn given_twice(option: Str) -> CommandResult {
  CommandResult { exit_code: 2, stderr: "dunes: {option} was given twice (see --help)\n" }
}

// Each option that takes a value, with its letter if it has one, and a value that it accepts.
const valued = [
  ("--seed", "s", "7"),
  ("--colorway", "", "kola"),
  ("--repeats", "r", "2"),
  ("--size", "", "300x200"),
  ("--at", "", "oasis"),
  ("--out", "o", "kept.svg"),
]

test "no option can be given twice, in any two spellings, even with the same value" with scenarios {
  with_tool(() => {
    write_file("kept.svg", "as it was")
    expect run_command("--help").stdout.lines().count(line => line.contains(" --"))
      == valued.size + 1
    for (option, letter, value) in valued {
      var spellings: List<Text> = ["{option} {value}", "{option}={value}"]
      if letter != "" { spellings += ["-{letter} {value}", "-{letter}{value}"] }
      other = if option == "--out" { "--seed 7" } else { "--out kept.svg" }
      for first in spellings {
        for second in spellings {
          expect run_command("{first} {second}") == given_twice(option)
          expect run_command("{first} {other} {second}") == given_twice(option)
        }
      }
    }

    expect read_file("kept.svg") == "as it was"
  })
}

pub fn saved(arguments: Str) -> Text {
  expect run_command("{arguments} --out piece.svg") == CommandResult {}
  read_file("piece.svg") else panic("nothing was saved")
}

// Checks the piece's size, its repeat's width and the cloth beside and above its block.
fn confirm_layout(text: Str, size: (Int, Int), unit: Str, repeat: F64, margin: (F64, F64)) {
  expect text.contains("/svg' width='{size.0}{unit}' height='{size.1}{unit}' ")
  print = Print.read(text)
  expect (print.size * (repeat / 1800) - point(F64(size.0), F64(size.1))).length() < 1e-9
  expect (print.origin * (repeat / 1800) - point(margin.0, margin.1)).length() < 1e-9
}

test "makes a piece for a screen" with scenarios {
  with_tool(() => {
    screen = saved("--seed 1 --size 1920x1080")
    confirm_layout(screen, (1920, 1080), "", 1620, (150, 0))
    expect screen.contains("<animate")
    expect run_command("--size 1200x800") == run_command("")
  })
}

test "makes stills of the oasis, for fabric and for a phone" with scenarios {
  set_time_limit(120s)
  with_tool(() => {
    for (arguments, time, seconds, size, unit, repeat, margin) in [
      ("--seed 7", "oasis", 21.25, (1200, 800), "", 1200.0, 0.0),
      ("--seed 8 --size 1200x900mm --repeats 2", "14:45", 44.375, (1200, 900), "mm", 600.0, 50.0),
      ("--size 1080x1920 --repeats 6", "21:00", 0.0, (1080, 1920), "", 180.0, 600.0),
    ] {
      still = saved("{arguments} --at {time}")
      confirm_layout(still, size, unit, repeat, (0, margin))
      expect not still.contains("<animate")
      Print.read(still).confirm_still_of(Print.read(saved(arguments)), seconds)
    }
  })
}

// Each colorway, and a seed whose own colorway it is.
const lenders = [("market", 2), ("kola", 4), ("lagoon", 23), ("hibiscus", 7), ("harmattan", 8)]

// Checks that a piece is the plain one in another seed's colors.
fn confirm_colorway(arguments: Str, name: Str, lender: Int) {
  dyed = saved("{arguments} --colorway {name}")
  expect viewer.without_colors(dyed) == viewer.without_colors(saved(arguments))
  expect viewer.colors(dyed) == viewer.colors(saved("--seed {lender}"))
}

test "each name gives the colors of its seed" with scenarios {
  set_time_limit(120s)
  with_tool(() => {
    for (name, seed) in lenders { confirm_colorway("--seed 7", name, seed) }
  })
}

test "a colorway works with stills, sizes and repeats" with scenarios {
  set_time_limit(120s)
  with_tool(() => {
    confirm_colorway("--seed 8 --at oasis --size 297x210mm", "lagoon", 23)
    confirm_colorway("--repeats 2", "kola", 4)
  })
}

test "naming a seed's own colorway changes nothing" with scenarios {
  set_time_limit(120s)
  with_tool(() => {
    for (name, seed) in lenders {
      expect saved("--seed {seed} --colorway {name}") == saved("--seed {seed}")
    }
  })
}

test "refuses any other colorway, lists the five and touches no file" with scenarios {
  with_tool(() => {
    write_file("kept.svg", "as it was")
    for value in [
      "sunset",
      "Market",
      "lag",
      "KOLA",
      "kolas",
      "kola,lagoon",
      "2",
      "-kola",
      "",
    ] {
      for out in ["", "--out kept.svg", "--out new.svg"] {
        expect run_command("{out} --colorway {value}") == CommandResult {
          exit_code: 2,
          stderr: "dunes: --colorway has to be one of market, kola, lagoon, hibiscus, harmattan "
            + "(see --help)\n",
        }
      }
    }

    expect read_file("kept.svg") == "as it was" and read_file("new.svg") is none
  })
}

test "the help lists the colorways, and doesn't offer to take several" with scenarios {
  with_tool(() => {
    help = run_command("--help").stdout
    expect help.contains("--colorway NAME") and lenders.all(((name, _)) => help.contains(name))
    expect not help.contains("repeated") and not help.contains("last")
  })
}

test "the help explains sizes and stills" with scenarios {
  with_tool(() => {
    help = run_command("--help").stdout
    expect ["--size WxH", "mm", "1200x800", "--at TIME", "oasis"].all(word => help.contains(word))
  })
}

test "says so when it can't save" with scenarios {
  with_tool(() => {
    expect run_command("--out nowhere/cloth.svg") == CommandResult {
      exit_code: 1,
      stderr: "dunes: \"nowhere/cloth.svg\": no such file or folder\n",
    }
  })
}

test "the seed is 1 unless another is given" with scenarios {
  with_tool(() => {
    expect run_command("") == run_command("-s 1")
    expect run_command("-s 18446744073709551615").stdout.contains("no. 18446744073709551615<")
  })
}
