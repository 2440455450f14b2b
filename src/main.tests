// These tests run the real main on a simulated machine. Those in runs/ do too, one topic to a file,
// and use the helpers here.
import json
import server/scenarios { CommandResult, read_file, run_command, start_command, write_file }
import ./samples { feature, having, hollow, pacific, square }

// This is in the file `out` when a test starts.
pub const old_catalog = `{"id":"a","cell_budget":1,"full_cells":[],"partial_cells":["01210332"],`
  + `"usable_km2":10189.646785,"listed_km2":20161.497841,"false_km2":9971.851056,`
  + `"overstatement_percent":97.86,"properties":{}}`
  + "\n"

pub fn with_tool(commands: fn()) {
  scenarios.run(
    main,
    autostart: false,
    files: [("in", "{pacific}\n{hollow}\n"), ("out", old_catalog)],
    commands,
  )
}

pub fn square_listed(options: Str) -> Text {
  expect run_command("- -o out {options}", input: square).exit_code == 0
  read_file("out") else panic("it was written")
}

// Expects the report, and a new catalog that agrees with it. A `min_level` is passed as that
// option, and every key is checked against it.
pub fn expect_report(
  options: Str,
  scenes: [Text],
  report: Str,
  source: Str = "in",
  min_level: Level? = none,
) {
  level_option = if min_level is some(level) { "--min-level {level}" } else { "" }
  with_tool(() => {
    write_file("in", scenes.join("\n"))
    expect run_command(
      "{source} --out out {level_option} {options}",
      input: if source == "-" { scenes.join("\n") } else { "" },
    ) == CommandResult { stdout: report }

    expect_agrees_with(report, scenes.size, min_level else 0)
  })
}

// Expects the catalog in `out` to have the counts, the areas and the verdicts of the report.
pub fn expect_agrees_with(report: Str, scene_count: Int, min_level: Level = 0) {
  written = read_file("out") else panic("it was written")
  expect written.lines().size == scene_count
  for at, line in written.lines() {
    scene = json.parse(line)
    counts = ["full_cells", "partial_cells"].map(name => "{scene.at(name).items().count()}")
    areas = ["usable_km2", "false_km2"].map(name => scene.at(name).float().to_fixed(3))
    expect report.lines()[at + 1].words().list()[..4].join(" ") == (counts + areas).join(" ")
    for name in ["full_cells", "partial_cells"] {
      expect scene.at(name).items().all(key => key.text().size >= min_level)
    }

    goal = scene.at("target_percent").opt_float() else continue
    is_met = (scene.at("overstatement_percent").opt_float() else 0) <= goal
    expect scene.at("meets_target").bool() == is_met
    expect report.contains("missed {goal.to_fixed(2)}%: {scene.at("id").text()}\n") != is_met
  }
}

// Half of such a cell has an area of r² π/8 sin 45°.
test "it writes the new catalog, and prints the report" with scenarios {
  report = """
        full  partial     usable km2      false km2  overstated  scene
           0        2   33812893.325   11270964.442      33.33%  pacific
           0        0          0.000          0.000           -  hollow
           0        2   33812893.325   11270964.442      33.33%  total of 2 scenes

    """
  with_tool(() => {
    expect run_command("in --out out") == CommandResult { stdout: report }
    expect read_file("out")?.lines() == [
      `{"id":"pacific","cell_budget":2,"full_cells":[],"partial_cells":["020","131"],`
        + `"usable_km2":33812893.324846,"listed_km2":45083857.766462,"false_km2":11270964.441615,`
        + `"overstatement_percent":33.33,"properties":{"gsd":0.70}}`,
      `{"id":"hollow","cell_budget":64,"full_cells":[],"partial_cells":[],"usable_km2":0,`
        + `"listed_km2":0,"false_km2":0,"overstatement_percent":null,"properties":{}}`,
    ]
  })
}

test "the options set the budget and the finest level" with scenarios {
  with_tool(() => {
    expect square_listed("").contains(`"cell_budget":64,"full_cells":["120"],`)
    expect square_listed("-b 1").contains(`"full_cells":[],"partial_cells":[""],`)
    expect square_listed("--max-level 2").contains(`"partial_cells":["01","03","10","12"],`)
  })
}

test "with a budget of 1, a scene across the date line or the prime meridian is the whole world"
    with scenarios {
  tile = "[-56.25,-33.75],[-53.4375,-33.75],[-53.4375,-30.9375],[-56.25,-30.9375],[-56.25,-33.75]"
  scenes = [
    feature("fiji", ["[179.5,-17],[-179.5,-17],[-179.5,-16],[179.5,-16],[179.5,-17]"], []),
    feature("accra", ["[-0.4,5.4],[0.2,5.4],[0.2,5.9],[-0.4,5.9],[-0.4,5.4]"], []),
    having(`"cell_budget":9`, feature("tile", [tile], [])),
  ]
  report = """
        full  partial     usable km2      false km2  overstated  scene
           0        1      11855.022  510053769.757 4302427.72%  fiji
           0        1       3691.270  510061933.510 13818061.22%  accra
           0        1      82621.643          0.000       0.00%  tile
           0        3      98167.935 1020115703.267 1039153.67%  total of 3 scenes

    """
  expect_report("--budget 1", scenes, report)
}

test "every mistake is reported, and nothing is written" with scenarios {
  input = [square, pacific.replace("45", "95"), hollow, square].join("\n")
  stderr = """
    footprints: line 2: geometry.coordinates[0][2][1]: must be from -90 to 90 degrees
    footprints: line 4: id: is the id of an earlier scene
    footprints: nothing was written; mistakes in the catalog: 2

    """
  with_tool(() => {
    expect run_command("- -o out", input: input) == CommandResult { exit_code: 1, stderr }
    expect read_file("out") == old_catalog
  })
}

test "an id can't add a row to the report, or control the terminal" with scenarios {
  with_tool(() => {
    report = run_command("- -o out", input: hollow.replace("hollow", `a\n\u001b[2J`)).stdout
    expect report.lines().size == 3 and not report.contains("\u{1b}")
  })
}

test "a lost report has its own exit code" with scenarios {
  with_tool(() => {
    process = start_command("in -o out")
    process.close_output()
    expect process.wait_for_exit(1m) == 3
  })
}
