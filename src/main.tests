// These tests run the real main on a simulated machine. Those in runs/ do too, one topic to a file,
// and use the helpers here.
import json
import server/scenarios { CommandResult, read_file, run_command, start_command, write_file }
import ./samples { feature, fiji, having, hollow, mosaic, overcast, pacific, pampa, salta, square }

pub const old_catalog = `{"id":"a","cell_budget":1,"full_cells":[],"partial_cells":["01210332"],`
  + `"usable_km2":10189.646785,"listed_km2":20161.497841,"false_km2":9971.851056,`
  + `"overstatement_percent":97.86,"properties":{}}`
  + "\n"

pub fn with_tool(commands: fn()) {
  scenarios.run(
    main,
    autostart: false,
    files: [("in", "{pacific}\n{hollow}\n"), ("out", old_catalog)],
    commands,
  )
}

// Half of such a cell has an area of r² π/8 sin 45°.
test "it writes the new catalog, and prints the report" with scenarios {
  report = """
        full  partial     usable km2      false km2  overstated  scene
           0        2   33812893.325   11270964.442      33.33%  pacific
           0        0          0.000          0.000           -  hollow
           0        2   33812893.325   11270964.442      33.33%  total of 2 scenes

    """
  with_tool(() => {
    expect run_command("in --out out") == CommandResult { stdout: report }
    expect read_file("out")?.lines() == [
      `{"id":"pacific","cell_budget":2,"full_cells":[],"partial_cells":["020","131"],`
        + `"usable_km2":33812893.324846,"listed_km2":45083857.766462,"false_km2":11270964.441615,`
        + `"overstatement_percent":33.33,"properties":{"gsd":0.70}}`,
      `{"id":"hollow","cell_budget":64,"full_cells":[],"partial_cells":[],"usable_km2":0,`
        + `"listed_km2":0,"false_km2":0,"overstatement_percent":null,"properties":{}}`,
    ]
  })
}

pub fn square_listed(options: Str) -> Text {
  expect run_command("- -o out {options}", input: square).exit_code == 0
  read_file("out") else panic("it was written")
}

test "the options set the budget and the finest level" with scenarios {
  with_tool(() => {
    expect square_listed("").contains(`"cell_budget":64,"full_cells":["120"],`)
    expect square_listed("-b 1").contains(`"full_cells":[],"partial_cells":[""],`)
    expect square_listed("--max-level 2").contains(`"partial_cells":["01","03","10","12"],`)
  })
}

test "every mistake is reported, and nothing is written" with scenarios {
  input = [square, pacific.replace("45", "95"), hollow, square].join("\n")
  stderr = """
    footprints: line 2: geometry.coordinates[0][2][1]: must be from -90 to 90 degrees
    footprints: line 4: id: is the id of an earlier scene
    footprints: nothing was written; mistakes in the catalog: 2

    """
  with_tool(() => {
    expect run_command("- -o out", input: input) == CommandResult { exit_code: 1, stderr }
    expect read_file("out") == old_catalog
  })
}

test "an id can't add a row to the report, or control the terminal" with scenarios {
  with_tool(() => {
    report = run_command("- -o out", input: hollow.replace("hollow", `a\n\u001b[2J`)).stdout
    expect report.lines().size == 3 and not report.contains("\u{1b}")
  })
}

test "a lost report has its own exit code" with scenarios {
  with_tool(() => {
    process = start_command("in -o out")
    process.close_output()
    expect process.wait_for_exit(1m) == 3
  })
}

// Expects the report, and a new catalog that agrees with it. A `min_level` is passed as that
// option, and every key is checked against it.
pub fn expect_report(
  options: Str,
  scenes: [Text],
  report: Str,
  source: Str = "in",
  min_level: Level? = none,
) {
  level_option = if min_level is some(level) { "--min-level {level}" } else { "" }
  with_tool(() => {
    write_file("in", scenes.join("\n"))
    expect run_command(
      "{source} --out out {level_option} {options}",
      input: if source == "-" { scenes.join("\n") } else { "" },
    ) == CommandResult { stdout: report }

    expect_agrees_with(report, scenes.size, min_level else 0)
  })
}

fn expect_agrees_with(report: Str, scene_count: Int, min_level: Level) {
  written = read_file("out") else panic("it was written")
  expect written.lines().size == scene_count
  for at, line in written.lines() {
    scene = json.parse(line)
    counts = ["full_cells", "partial_cells"].map(name => "{scene.at(name).items().count()}")
    areas = ["usable_km2", "false_km2"].map(name => scene.at(name).float().to_fixed(3))
    expect report.lines()[at + 1].words().list()[..4].join(" ") == (counts + areas).join(" ")
    for name in ["full_cells", "partial_cells"] {
      expect scene.at(name).items().all(key => key.text().size >= min_level)
    }

    goal = scene.at("target_percent").opt_float() else continue
    is_met = (scene.at("overstatement_percent").opt_float() else 0) <= goal
    expect scene.at("meets_target").bool() == is_met
    expect report.contains("missed {goal.to_fixed(2)}%: {scene.at("id").text()}\n") != is_met
  }
}

test "the coarsest and finest levels may be equal" with scenarios {
  report = """
        full  partial     usable km2      false km2  overstated  scene
          16       20     462489.953     243882.535      52.73%  mosaic
           0        2       2102.145      37529.780    1785.31%  pampa
           0        0          0.000          0.000           -  overcast
          16       22     464592.099     281412.315      60.57%  total of 3 scenes

    """
  scenes = [mosaic(), pampa(), overcast()]
  expect_report("--max-level 8", scenes, report, min_level: 8)
}

test "the budget that a coarsest level leaves goes where it gains most" with scenarios {
  report = """
        full  partial     usable km2      false km2  overstated  scene
          19       41     462489.953      66684.939      14.42%  mosaic
          19       41     462489.953      66684.939      14.42%  total of 1 scene

    """
  scenes = [mosaic()]
  expect_report("--max-level 10 --budget 60", scenes, report, min_level: 8)
}

test "a target gets the fewest cells that aren't too coarse" with scenarios {
  farm = "[-60.03,-33.52],[-59.97,-33.51],[-59.98,-33.46],[-60.04,-33.47],[-60.03,-33.52]"
  report = """
        full  partial     usable km2      false km2  overstated  scene
           1       14       2102.145       1713.343      81.50%  pampa
           1       10       1497.494       1634.349     109.14%  fiji
           0        5         31.966        112.380     351.56%  farm
           0        0          0.000          0.000           -  overcast
           2       29       3631.605       3460.072      95.28%  total of 4 scenes
    targets met: 4 of 4

    """
  scenes = [pampa(), fiji(), having(`"cell_budget":6`, feature("farm", [farm], [])), overcast()]
  expect_report("--max-level 14 --target 400", scenes, report, min_level: 11)
}

test "the shared target goes by listings that aren't too coarse" with scenarios {
  report = """
        full  partial     usable km2      false km2  overstated  scene
          16       27       2102.145        765.260      36.40%  pampa
           2       44       1289.424        488.502      37.89%  salta
           8       23       1497.494        548.552      36.63%  fiji
          26       94       4889.063       1802.315      36.86%  total of 3 scenes
    shared target: 37.89%
    targets met: 3 of 3

    """
  scenes = [pampa(), salta(), fiji()]
  expect_report("--max-level 14 --total-budget 120", scenes, report, min_level: 12)
}

test "a miss keeps to the coarsest level" with scenarios {
  report = """
        full  partial     usable km2      false km2  overstated  scene
          16       34       2102.145        495.476      23.57%  pampa
           2       26       1183.787       1033.276      87.29%  salta
          18       60       3285.932       1528.751      46.52%  total of 2 scenes
    missed 5.00%: pampa
    targets met: 1 of 2

    """
  scenes = [
    having(`"target_percent":5,"cell_budget":50`, pampa()),
    having(`"target_percent":150`, salta()),
  ]
  expect_report("--max-level 14 --cloud-margin 0.01", scenes, report, min_level: 12)
}

test "a coarsest level of 0 changes nothing" with scenarios {
  report = """
        full  partial     usable km2      false km2  overstated  scene
           1       19     462489.953     251116.903      54.30%  mosaic
           0        2       2102.145       7761.893     369.24%  pampa
           1       21     464592.099     258878.796      55.72%  total of 2 scenes

    """
  scenes = [mosaic(), pampa()]
  expect_report("--max-level 9 --budget 20", scenes, report, min_level: 0)
}

test "every scene that the coarsest level puts over its budget is named, and nothing is written"
    with scenarios {
  options = each("", "--target 10000", "--total-budget 1000", "--total-budget 1")
  scenes = [pampa(), mosaic(), overcast(), having(`"cell_budget":1`, pampa(`a\n\u001b`)), salta()]
  stderr = """
    footprints: scene mosaic: --min-level takes more cells than its budget of 35
    footprints: scene "a\\x0a\\x1b": --min-level takes more cells than its budget of 1
    footprints: nothing was written; scenes over their budgets: 2

    """
  with_tool(() => {
    write_file("in", scenes.join("\n"))
    expect run_command("in -o out --min-level 8 -b 35 {options}")
      == CommandResult { exit_code: 2, stderr }
    expect read_file("out") == old_catalog
  })
}

test "a budget that's just enough for the coarsest level will do" with scenarios {
  options = each("-b 36", "-b 36 --target 0", "-b 36 --total-budget 36")
  with_tool(() => {
    expect run_command("- -o out --min-level 8 {options}", input: mosaic()).exit_code == 0
  })
}

test "a mistake in the catalog comes before a scene that's over its budget" with scenarios {
  with_tool(() => {
    write_file("in", [mosaic(), pampa(), pampa()].join("\n"))
    result = run_command("in -o new --min-level 24 {each("", "--total-budget 9")}")
    expect result.exit_code == 1 and result.stdout == "" and read_file("new") is none
    expect result.stderr.contains("earlier scene") and not result.stderr.contains("--min-level")
  })
}
