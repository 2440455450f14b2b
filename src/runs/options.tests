// Which values the options accept.
import server/scenarios { read_file, run_command, write_file }
import /src/main { old_catalog, with_tool }
import /src/samples { hollow, overcast, pacific }

// Expects each value to be refused, with a message that names the option, and nothing written.
fn expect_refused(option: Str, values: [Str]) {
  for value in values {
    result = run_command("in -o new {option} {value}")
    expect result.exit_code == 2 and result.stdout == ""
    expect result.stderr.contains(option) and read_file("new") is none
  }
}

test "a wrong command line changes no file" with scenarios {
  arguments =
    each("in", "in -o ./in", "missing -o out", "in -o out -b 0", "in -o out --max-level 25")
  with_tool(() => {
    expect run_command(arguments).exit_code == 2
    expect read_file("in") == "{pacific}\n{hollow}\n" and read_file("out") == old_catalog
  })
}

test "a margin is a number from 0 to 1" with scenarios {
  with_tool(() => {
    expect_refused("--cloud-margin", [
      "1.5", "1.000000001", "-0.1", "-1e-30", "NaN", "inf", "1e999", "wide", "",
    ])
    expect run_command("in -o out --cloud-margin 1").exit_code == 0
    for nothing in ["0", "1e-13"] {
      expect run_command("in -o out --cloud-margin {nothing}") == run_command("in -o out")
    }
  })
}

test "a target is a number from 0 to 10000 in whole hundredths" with scenarios {
  with_tool(() => {
    expect_refused("--target", ["-0.01", "10000.01", "12.345", "25%", "NaN", "inf", "1e999", ""])
  })
}

test "a total budget is a whole number of at least 1" with scenarios {
  with_tool(() => {
    expect_refused("--total-budget", ["0", "-1", "2.5", "many", ""])
    expect run_command("in -o new --total-budget {Int.max_value()}").exit_code == 0
  })
}

test "the coarsest level is a whole number from 0 to the finest" with scenarios {
  with_tool(() => {
    write_file("in", overcast())
    expect_refused("--min-level", ["15 --max-level 14", "25", "-1", "2.5", "coarse", ""])
    expect run_command("in -o new --min-level 24").exit_code == 0
  })
}
