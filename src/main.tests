// These tests run the real main on a simulated machine. Those in runs/ do too, one topic to a file,
// and use the helpers here.
import json
import server/scenarios { CommandResult, read_file, run_command, start_command, write_file }
import ./samples {
  degree_box, feature, fiji, having, hollow, mosaic, overcast, pacific, pampa, salta, square,
}

pub const old_catalog = `{"id":"a","cell_budget":1,"full_cells":[],"partial_cells":["01210332"],`
  + `"usable_km2":10189.646785,"listed_km2":20161.497841,"false_km2":9971.851056,`
  + `"overstatement_percent":97.86,"properties":{}}`
  + "\n"

pub fn with_tool(commands: fn()) {
  scenarios.run(
    main,
    autostart: false,
    files: [("in", "{pacific}\n{hollow}\n"), ("out", old_catalog)],
    commands,
  )
}

// Half of such a cell has an area of r² π/8 sin 45°.
test "it writes the new catalog, and prints the report" with scenarios {
  report = """
        full  partial     usable km2      false km2  overstated  scene
           0        2   33812893.325   11270964.442      33.33%  pacific
           0        0          0.000          0.000           -  hollow
           0        2   33812893.325   11270964.442      33.33%  total of 2 scenes

    """
  with_tool(() => {
    expect run_command("in --out out") == CommandResult { stdout: report }
    expect read_file("out")?.lines() == [
      `{"id":"pacific","cell_budget":2,"full_cells":[],"partial_cells":["020","131"],`
        + `"usable_km2":33812893.324846,"listed_km2":45083857.766462,"false_km2":11270964.441615,`
        + `"overstatement_percent":33.33,"properties":{"gsd":0.70}}`,
      `{"id":"hollow","cell_budget":64,"full_cells":[],"partial_cells":[],"usable_km2":0,`
        + `"listed_km2":0,"false_km2":0,"overstatement_percent":null,"properties":{}}`,
    ]
  })
}

fn square_listed(options: Str) -> Text {
  expect run_command("- -o out {options}", input: square).exit_code == 0
  read_file("out") else panic("it was written")
}

test "the options set the budget and the finest level" with scenarios {
  with_tool(() => {
    expect square_listed("").contains(`"cell_budget":64,"full_cells":["120"],`)
    expect square_listed("-b 1").contains(`"full_cells":[],"partial_cells":[""],`)
    expect square_listed("--max-level 2").contains(`"partial_cells":["01","03","10","12"],`)
  })
}

test "every mistake is reported, and nothing is written" with scenarios {
  input = [square, pacific.replace("45", "95"), hollow, square].join("\n")
  stderr = """
    footprints: line 2: geometry.coordinates[0][2][1]: must be from -90 to 90 degrees
    footprints: line 4: id: is the id of an earlier scene
    footprints: nothing was written; mistakes in the catalog: 2

    """
  with_tool(() => {
    expect run_command("- -o out", input: input) == CommandResult { exit_code: 1, stderr }
    expect read_file("out") == old_catalog
  })
}

test "an id can't add a row to the report, or control the terminal" with scenarios {
  with_tool(() => {
    report = run_command("- -o out", input: hollow.replace("hollow", `a\n\u001b[2J`)).stdout
    expect report.lines().size == 3 and not report.contains("\u{1b}")
  })
}

test "a lost report has its own exit code" with scenarios {
  with_tool(() => {
    process = start_command("in -o out")
    process.close_output()
    expect process.wait_for_exit(1m) == 3
  })
}

// Expects the report, and a new catalog that agrees with it. A `min_level` is passed as that
// option, and every key is checked against it.
pub fn expect_report(
  options: Str,
  scenes: [Text],
  report: Str,
  source: Str = "in",
  min_level: Level? = none,
) {
  level_option = if min_level is some(level) { "--min-level {level}" } else { "" }
  with_tool(() => {
    write_file("in", scenes.join("\n"))
    expect run_command(
      "{source} --out out {level_option} {options}",
      input: if source == "-" { scenes.join("\n") } else { "" },
    ) == CommandResult { stdout: report }

    expect_agrees_with(report, scenes.size, min_level else 0)
  })
}

fn expect_agrees_with(report: Str, scene_count: Int, min_level: Level) {
  written = read_file("out") else panic("it was written")
  expect written.lines().size == scene_count
  for at, line in written.lines() {
    scene = json.parse(line)
    counts = ["full_cells", "partial_cells"].map(name => "{scene.at(name).items().count()}")
    areas = ["usable_km2", "false_km2"].map(name => scene.at(name).float().to_fixed(3))
    expect report.lines()[at + 1].words().list()[..4].join(" ") == (counts + areas).join(" ")
    for name in ["full_cells", "partial_cells"] {
      expect scene.at(name).items().all(key => key.text().size >= min_level)
    }

    goal = scene.at("target_percent").opt_float() else continue
    is_met = (scene.at("overstatement_percent").opt_float() else 0) <= goal
    expect scene.at("meets_target").bool() == is_met
    expect report.contains("missed {goal.to_fixed(2)}%: {scene.at("id").text()}\n") != is_met
  }
}

test "each scene gets the fewest cells that meet the target, unless its budget is too small"
    with scenarios {
  scenes = [pampa(), salta(), fiji(), overcast(), having(`"cell_budget":5`, pampa("capped"))]
  report = """
        full  partial     usable km2      false km2  overstated  scene
           0       19       2102.145        823.548      39.18%  pampa
           2       36       1289.424        510.154      39.56%  salta
           1       20       1497.494        594.399      39.69%  fiji
           0        0          0.000          0.000           -  overcast
           0        5       2102.145       2950.213     140.34%  capped
           3       80       6991.208       4878.314      69.78%  total of 5 scenes
    missed 40.00%: capped
    targets met: 4 of 5

    """
  expect_report("--max-level 14 --target 40", scenes, report)
}

test "a scene's own target works without the option, to the hundredth" with scenarios {
  tile = "[-56.25,-33.75],[-53.4375,-33.75],[-53.4375,-32.34375],[-54.84375,-32.34375],"
    + "[-54.84375,-30.9375],[-56.25,-30.9375],[-56.25,-33.75]"
  scenes = [
    having(`"target_percent":77.52`, pampa("at")),
    having(`"target_percent":77.51`, pampa("under")),
    having(`"target_percent":null`, pampa("none")),
    having(`"target_percent":0`, feature("tile", [tile], [])),
  ]
  report = """
        full  partial     usable km2      false km2  overstated  scene
           0       12       2102.145       1629.650      77.52%  at
           0       13       2102.145       1486.311      70.70%  under
           0       20       2102.145        785.136      37.35%  none
           0        3      61805.710          0.000       0.00%  tile
           0       48      68112.146       3901.096       5.73%  total of 4 scenes
    targets met: 3 of 3

    """
  expect_report("--max-level 14 --budget 20", scenes, report)
}

test "a target is judged after the margin, and can be missed at the finest level" with scenarios {
  scenes = [salta(), having(`"target_percent":150`, salta("own")), pampa()]
  report = """
        full  partial     usable km2      false km2  overstated  scene
           1       43        965.853        638.575      66.12%  salta
           0       11        965.853       1419.041     146.92%  own
           2       28       2102.145        615.609      29.28%  pampa
           3       82       4033.850       2673.225      66.27%  total of 3 scenes
    missed 30.00%: salta
    targets met: 2 of 3

    """
  expect_report("--max-level 13 --budget 500 --cloud-margin 0.03 --target 30", scenes, report)
}

test "a line gives its target and verdict after its overstatement" with scenarios {
  with_tool(() => {
    expect run_command("in -o out --target 33.3").exit_code == 0
    written = read_file("out") else panic("it was written")
    expect written.lines().map(line => line.cut_text(`"overstatement_percent":`).1 else "") == [
      `33.33,"target_percent":33.3,"meets_target":false,"properties":{"gsd":0.70}}`,
      `null,"target_percent":33.3,"meets_target":true,"properties":{}}`,
    ]
    expect square_listed("--target 10000")
      .contains(`"cell_budget":64,"full_cells":[],"partial_cells":[""],`)
  })
}

test "a miss names its scene as its row does" with scenarios {
  with_tool(() => {
    input = pacific.replace("pacific", `a\n\u001b[2J`)
    report = run_command("- -o out --target 0", input: input).stdout
    [_, row, _, miss, "targets met: 0 of 1"] = report.lines() else panic("it has five lines")
    expect miss.strip_prefix("missed 0.00%: ") == row.cut_text("%  ").1
  })
}

test "a total budget is shared over a catalog that comes through a pipe" with scenarios {
  report = """
        full  partial     usable km2      false km2  overstated  scene
           0       13       2102.145       1486.311      70.70%  pampa
           0       18       1289.424        938.379      72.78%  salta
           1       13       1497.494       1017.315      67.93%  fiji
           0        0          0.000          0.000           -  overcast
           1       44       4889.063       3442.005      70.40%  total of 4 scenes
    shared target: 72.78%
    targets met: 4 of 4

    """
  scenes = [pampa(), salta(), fiji(), overcast()]
  expect_report("--max-level 14 --total-budget 45", scenes, report, source: "-")
}

test "scenes keep their own targets and budgets, and twins are listed alike" with scenarios {
  scenes = [
    pampa(),
    pampa("twin"),
    having(`"target_percent":60`, salta()),
    having(`"cell_budget":2`, fiji()),
  ]
  report = """
        full  partial     usable km2      false km2  overstated  scene
           0       13       2102.145       1486.311      70.70%  pampa
           0       13       2102.145       1486.311      70.70%  twin
           0       22       1289.424        765.075      59.33%  salta
           0        2       1497.494    2988652.414  199576.97%  fiji
           0       50       6991.208    2992390.110   42802.19%  total of 4 scenes
    shared target: 70.70%
    missed 70.70%: fiji
    targets met: 3 of 4

    """
  expect_report("--max-level 14 --total-budget 51 --target 10", scenes, report)
}

test "the shared target goes no lower than --target" with scenarios {
  report = """
        full  partial     usable km2      false km2  overstated  scene
           0       13       2102.145       1486.311      70.70%  pampa
           0       18       1289.424        938.379      72.78%  salta
           1       13       1497.494       1017.315      67.93%  fiji
           1       44       4889.063       3442.005      70.40%  total of 3 scenes
    shared target: 75.00%
    targets met: 3 of 3

    """
  scenes = [pampa(), salta(), fiji()]
  expect_report("--max-level 14 --total-budget 1000 --target 75", scenes, report)
}

test "a total that's too small is refused, with the least that would do" with scenarios {
  input = [pampa(), having(`"target_percent":60`, salta()), fiji(), overcast()].join("\n")
  stderr = "footprints: nothing was written; --total-budget must be at least 28\n"
  with_tool(() => {
    write_file("in", input)
    for options in ["-o new --total-budget 4", "-o out --total-budget 27"] {
      expect run_command("in --max-level 14 {options}") == CommandResult { exit_code: 2, stderr }
    }

    expect read_file("new") is none and read_file("out") == old_catalog
    expect run_command("in -o new --max-level 14 --total-budget 28").exit_code == 0
  })
}

test "a mistake in the catalog comes before a total that's too small" with scenarios {
  with_tool(() => {
    write_file("in", [pampa(), fiji(), having(`"target_percent":12.345`, salta())].join("\n"))
    result = run_command("in --out new --total-budget 1")
    expect result.exit_code == 1 and result.stdout == "" and read_file("new") is none
    expect result.stderr.contains("target_percent") and not result.stderr.contains("--total-budget")
  })
}

test "a catalog with no scenes fits at the lowest target" with scenarios {
  with_tool(() => {
    write_file("in", `{"type":"FeatureCollection","features":[]}`)
    expect run_command("in -o out --total-budget 1").stdout
      .ends_with("scenes\nshared target: 0.00%\n")
  })
}

test "the coarsest and finest levels may be equal" with scenarios {
  report = """
        full  partial     usable km2      false km2  overstated  scene
          16       20     462489.953     243882.535      52.73%  mosaic
           0        2       2102.145      37529.780    1785.31%  pampa
           0        0          0.000          0.000           -  overcast
          16       22     464592.099     281412.315      60.57%  total of 3 scenes

    """
  scenes = [mosaic(), pampa(), overcast()]
  expect_report("--max-level 8", scenes, report, min_level: 8)
}

test "the budget that a coarsest level leaves goes where it gains most" with scenarios {
  report = """
        full  partial     usable km2      false km2  overstated  scene
          19       41     462489.953      66684.939      14.42%  mosaic
          19       41     462489.953      66684.939      14.42%  total of 1 scene

    """
  scenes = [mosaic()]
  expect_report("--max-level 10 --budget 60", scenes, report, min_level: 8)
}

test "a target gets the fewest cells that aren't too coarse" with scenarios {
  farm = "[-60.03,-33.52],[-59.97,-33.51],[-59.98,-33.46],[-60.04,-33.47],[-60.03,-33.52]"
  report = """
        full  partial     usable km2      false km2  overstated  scene
           1       14       2102.145       1713.343      81.50%  pampa
           1       10       1497.494       1634.349     109.14%  fiji
           0        5         31.966        112.380     351.56%  farm
           0        0          0.000          0.000           -  overcast
           2       29       3631.605       3460.072      95.28%  total of 4 scenes
    targets met: 4 of 4

    """
  scenes = [pampa(), fiji(), having(`"cell_budget":6`, feature("farm", [farm], [])), overcast()]
  expect_report("--max-level 14 --target 400", scenes, report, min_level: 11)
}

test "the shared target goes by listings that aren't too coarse" with scenarios {
  report = """
        full  partial     usable km2      false km2  overstated  scene
          16       27       2102.145        765.260      36.40%  pampa
           2       44       1289.424        488.502      37.89%  salta
           8       23       1497.494        548.552      36.63%  fiji
          26       94       4889.063       1802.315      36.86%  total of 3 scenes
    shared target: 37.89%
    targets met: 3 of 3

    """
  scenes = [pampa(), salta(), fiji()]
  expect_report("--max-level 14 --total-budget 120", scenes, report, min_level: 12)
}

test "a miss keeps to the coarsest level" with scenarios {
  report = """
        full  partial     usable km2      false km2  overstated  scene
          16       34       2102.145        495.476      23.57%  pampa
           2       26       1183.787       1033.276      87.29%  salta
          18       60       3285.932       1528.751      46.52%  total of 2 scenes
    missed 5.00%: pampa
    targets met: 1 of 2

    """
  scenes = [
    having(`"target_percent":5,"cell_budget":50`, pampa()),
    having(`"target_percent":150`, salta()),
  ]
  expect_report("--max-level 14 --cloud-margin 0.01", scenes, report, min_level: 12)
}

test "a coarsest level of 0 changes nothing" with scenarios {
  report = """
        full  partial     usable km2      false km2  overstated  scene
           1       19     462489.953     251116.903      54.30%  mosaic
           0        2       2102.145       7761.893     369.24%  pampa
           1       21     464592.099     258878.796      55.72%  total of 2 scenes

    """
  scenes = [mosaic(), pampa()]
  expect_report("--max-level 9 --budget 20", scenes, report, min_level: 0)
}

test "every scene that the coarsest level puts over its budget is named, and nothing is written"
    with scenarios {
  options = each("", "--target 10000", "--total-budget 1000", "--total-budget 1")
  scenes = [pampa(), mosaic(), overcast(), having(`"cell_budget":1`, pampa(`a\n\u001b`)), salta()]
  stderr = """
    footprints: scene mosaic: --min-level takes more cells than its budget of 35
    footprints: scene "a\\x0a\\x1b": --min-level takes more cells than its budget of 1
    footprints: nothing was written; scenes over their budgets: 2

    """
  with_tool(() => {
    write_file("in", scenes.join("\n"))
    expect run_command("in -o out --min-level 8 -b 35 {options}")
      == CommandResult { exit_code: 2, stderr }
    expect read_file("out") == old_catalog
  })
}

test "a budget that's just enough for the coarsest level will do" with scenarios {
  options = each("-b 36", "-b 36 --target 0", "-b 36 --total-budget 36")
  with_tool(() => {
    expect run_command("- -o out --min-level 8 {options}", input: mosaic()).exit_code == 0
  })
}

test "a mistake in the catalog comes before a scene that's over its budget" with scenarios {
  with_tool(() => {
    write_file("in", [mosaic(), pampa(), pampa()].join("\n"))
    result = run_command("in -o new --min-level 24 {each("", "--total-budget 9")}")
    expect result.exit_code == 1 and result.stdout == "" and read_file("new") is none
    expect result.stderr.contains("earlier scene") and not result.stderr.contains("--min-level")
  })
}

test "a finely striped scene shares a small total, however generous its budget" with scenarios {
  gaps = List.filled_by(199, at => {
    (south, north) = ("{50 * at - 349_950}e-4", "{50 * at - 349_945}e-4")
    "[-59,{south}],[-58,{south}],[-58,{north}],[-59,{north}],[-59,{south}]"
  })

  report = """
        full  partial     usable km2      false km2  overstated  scene
           0      299       9175.774       1285.893      14.01%  striped
           0      299       9175.774       1285.893      14.01%  total of 1 scene
    shared target: 14.01%
    targets met: 1 of 1

    """
  expect_report(
    "--total-budget 300 --budget 1000000",
    [feature("striped", [degree_box], gaps)],
    report,
  )
}
