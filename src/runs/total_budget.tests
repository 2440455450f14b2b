// Runs with `--total-budget`.
import server/scenarios { CommandResult, read_file, run_command, write_file }
import /src/main { expect_report, old_catalog, with_tool }
import /src/samples { degree_box, feature, fiji, having, overcast, pampa, salta }

test "a total budget is shared over a catalog that comes through a pipe" with scenarios {
  report = """
        full  partial     usable km2      false km2  overstated  scene
           0       13       2102.145       1486.311      70.70%  pampa
           0       18       1289.424        938.379      72.78%  salta
           1       13       1497.494       1017.315      67.93%  fiji
           0        0          0.000          0.000           -  overcast
           1       44       4889.063       3442.005      70.40%  total of 4 scenes
    shared target: 72.78%
    targets met: 4 of 4

    """
  scenes = [pampa(), salta(), fiji(), overcast()]
  expect_report("--max-level 14 --total-budget 45", scenes, report, source: "-")
}

test "scenes keep their own targets and budgets, and twins are listed alike" with scenarios {
  scenes = [
    pampa(),
    pampa("twin"),
    having(`"target_percent":60`, salta()),
    having(`"cell_budget":2`, fiji()),
  ]
  report = """
        full  partial     usable km2      false km2  overstated  scene
           0       13       2102.145       1486.311      70.70%  pampa
           0       13       2102.145       1486.311      70.70%  twin
           0       22       1289.424        765.075      59.33%  salta
           0        2       1497.494    2988652.414  199576.97%  fiji
           0       50       6991.208    2992390.110   42802.19%  total of 4 scenes
    shared target: 70.70%
    missed 70.70%: fiji
    targets met: 3 of 4

    """
  expect_report("--max-level 14 --total-budget 51 --target 10", scenes, report)
}

test "the shared target goes no lower than --target" with scenarios {
  report = """
        full  partial     usable km2      false km2  overstated  scene
           0       13       2102.145       1486.311      70.70%  pampa
           0       18       1289.424        938.379      72.78%  salta
           1       13       1497.494       1017.315      67.93%  fiji
           1       44       4889.063       3442.005      70.40%  total of 3 scenes
    shared target: 75.00%
    targets met: 3 of 3

    """
  scenes = [pampa(), salta(), fiji()]
  expect_report("--max-level 14 --total-budget 1000 --target 75", scenes, report)
}

test "a finely striped scene shares a small total, however generous its budget" with scenarios {
  gaps = List.filled_by(199, at => {
    (south, north) = ("{50 * at - 349_950}e-4", "{50 * at - 349_945}e-4")
    "[-59,{south}],[-58,{south}],[-58,{north}],[-59,{north}],[-59,{south}]"
  })

  report = """
        full  partial     usable km2      false km2  overstated  scene
           0      299       9175.774       1285.893      14.01%  striped
           0      299       9175.774       1285.893      14.01%  total of 1 scene
    shared target: 14.01%
    targets met: 1 of 1

    """
  expect_report(
    "--total-budget 300 --budget 1000000",
    [feature("striped", [degree_box], gaps)],
    report,
  )
}

test "a catalog with no scenes fits at the lowest target" with scenarios {
  with_tool(() => {
    write_file("in", `{"type":"FeatureCollection","features":[]}`)
    expect run_command("in -o out --total-budget 1").stdout
      .ends_with("scenes\nshared target: 0.00%\n")
  })
}

test "a catalog with no scenes is written as an empty file, at the --target that's given"
    with scenarios {
  report = """
        full  partial     usable km2      false km2  overstated  scene
           0        0          0.000          0.000           -  total of 0 scenes
    shared target: 12.50%

    """
  with_tool(() => {
    write_file("in", `{"type":"FeatureCollection","features":[]}` + "\n")
    expect run_command("in -o new --total-budget 10 --target 12.5")
      == CommandResult { stdout: report }
    expect read_file("new") == ""
  })
}

test "a total that's too small is refused, with the least that would do" with scenarios {
  input = [pampa(), having(`"target_percent":60`, salta()), fiji(), overcast()].join("\n")
  stderr = "footprints: nothing was written; --total-budget must be at least 28\n"
  with_tool(() => {
    write_file("in", input)
    for options in ["-o new --total-budget 4", "-o out --total-budget 27"] {
      expect run_command("in --max-level 14 {options}") == CommandResult { exit_code: 2, stderr }
    }

    expect read_file("new") is none and read_file("out") == old_catalog
    expect run_command("in -o new --max-level 14 --total-budget 28").exit_code == 0
  })
}

test "a mistake in the catalog comes before a total that's too small" with scenarios {
  with_tool(() => {
    write_file("in", [pampa(), fiji(), having(`"target_percent":12.345`, salta())].join("\n"))
    result = run_command("in --out new --total-budget 1")
    expect result.exit_code == 1 and result.stdout == "" and read_file("new") is none
    expect result.stderr.contains("target_percent") and not result.stderr.contains("--total-budget")
  })
}
