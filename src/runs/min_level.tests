// Runs with `--min-level`.
import server/scenarios { CommandResult, read_file, run_command, write_file }
import /src/main { expect_report, old_catalog, with_tool }
import /src/samples { degree_box, feature, fiji, having, mosaic, overcast, pampa, salta }

test "the coarsest and finest levels may be equal" with scenarios {
  report = """
        full  partial     usable km2      false km2  overstated  scene
          16       20     462489.953     243882.535      52.73%  mosaic
           0        2       2102.145      37529.780    1785.31%  pampa
           0        0          0.000          0.000           -  overcast
          16       22     464592.099     281412.315      60.57%  total of 3 scenes

    """
  scenes = [mosaic(), pampa(), overcast()]
  expect_report("--max-level 8", scenes, report, min_level: 8)
}

test "a coarsest level of 0 changes nothing" with scenarios {
  report = """
        full  partial     usable km2      false km2  overstated  scene
           1       19     462489.953     251116.903      54.30%  mosaic
           0        2       2102.145       7761.893     369.24%  pampa
           1       21     464592.099     258878.796      55.72%  total of 2 scenes

    """
  scenes = [mosaic(), pampa()]
  expect_report("--max-level 9 --budget 20", scenes, report, min_level: 0)
}

test "the budget that a coarsest level leaves goes where it gains most" with scenarios {
  report = """
        full  partial     usable km2      false km2  overstated  scene
          19       41     462489.953      66684.939      14.42%  mosaic
          19       41     462489.953      66684.939      14.42%  total of 1 scene

    """
  scenes = [mosaic()]
  expect_report("--max-level 10 --budget 60", scenes, report, min_level: 8)
}

test "a target gets the fewest cells that aren't too coarse" with scenarios {
  farm = "[-60.03,-33.52],[-59.97,-33.51],[-59.98,-33.46],[-60.04,-33.47],[-60.03,-33.52]"
  report = """
        full  partial     usable km2      false km2  overstated  scene
           1       14       2102.145       1713.343      81.50%  pampa
           1       10       1497.494       1634.349     109.14%  fiji
           0        5         31.966        112.380     351.56%  farm
           0        0          0.000          0.000           -  overcast
           2       29       3631.605       3460.072      95.28%  total of 4 scenes
    targets met: 4 of 4

    """
  scenes = [pampa(), fiji(), having(`"cell_budget":6`, feature("farm", [farm], [])), overcast()]
  expect_report("--max-level 14 --target 400", scenes, report, min_level: 11)
}

test "a miss keeps to the coarsest level" with scenarios {
  report = """
        full  partial     usable km2      false km2  overstated  scene
          16       34       2102.145        495.476      23.57%  pampa
           2       26       1183.787       1033.276      87.29%  salta
          18       60       3285.932       1528.751      46.52%  total of 2 scenes
    missed 5.00%: pampa
    targets met: 1 of 2

    """
  scenes = [
    having(`"target_percent":5,"cell_budget":50`, pampa()),
    having(`"target_percent":150`, salta()),
  ]
  expect_report("--max-level 14 --cloud-margin 0.01", scenes, report, min_level: 12)
}

test "the shared target goes by listings that aren't too coarse" with scenarios {
  report = """
        full  partial     usable km2      false km2  overstated  scene
          16       27       2102.145        765.260      36.40%  pampa
           2       44       1289.424        488.502      37.89%  salta
           8       23       1497.494        548.552      36.63%  fiji
          26       94       4889.063       1802.315      36.86%  total of 3 scenes
    shared target: 37.89%
    targets met: 3 of 3

    """
  scenes = [pampa(), salta(), fiji()]
  expect_report("--max-level 14 --total-budget 120", scenes, report, min_level: 12)
}

test "a total budget keeps to the levels, the margin and each scene's own budget and target"
    with scenarios {
  hidden = "[-58.8,-34.8],[-58.2,-34.8],[-58.2,-34.2],[-58.8,-34.2],[-58.8,-34.8]"
  scenes = [
    pampa(),
    salta(),
    having(`"target_percent":120`, salta("own")),
    having(`"cell_budget":12`, fiji("capped")),
    feature("overcast", [hidden], [degree_box]),
  ]
  report = """
        full  partial     usable km2      false km2  overstated  scene
           1       19       2102.145        900.654      42.84%  pampa
           2       51       1075.927        463.480      43.08%  salta
           0       15       1075.927       1135.663     105.55%  own
           1       11       1497.494       1382.867      92.35%  capped
           0        0          0.000          0.000           -  overcast
           4       96       5751.492       3882.665      67.51%  total of 5 scenes
    shared target: 43.08%
    missed 43.08%: capped
    targets met: 4 of 5

    """
  options = "--max-level 14 --cloud-margin 0.02 --budget 80 --total-budget 100"
  expect_report(options, scenes, report, min_level: 11)
}

test "a budget that's just enough for the coarsest level will do" with scenarios {
  options = each("-b 36", "-b 36 --target 0", "-b 36 --total-budget 36")
  with_tool(() => {
    expect run_command("- -o out --min-level 8 {options}", input: mosaic()).exit_code == 0
  })
}

test "every scene that the coarsest level puts over its budget is named, and nothing is written"
    with scenarios {
  options = each("", "--target 10000", "--total-budget 1000", "--total-budget 1")
  scenes = [pampa(), mosaic(), overcast(), having(`"cell_budget":1`, pampa(`a\n\u001b`)), salta()]
  stderr = """
    footprints: scene mosaic: --min-level takes more cells than its budget of 35
    footprints: scene "a\\x0a\\x1b": --min-level takes more cells than its budget of 1
    footprints: nothing was written; scenes over their budgets: 2

    """
  with_tool(() => {
    write_file("in", scenes.join("\n"))
    expect run_command("in -o out --min-level 8 -b 35 {options}")
      == CommandResult { exit_code: 2, stderr }
    expect read_file("out") == old_catalog
  })
}

test "a mistake in the catalog comes before a scene that's over its budget" with scenarios {
  with_tool(() => {
    write_file("in", [mosaic(), pampa(), pampa()].join("\n"))
    result = run_command("in -o new --min-level 24 {each("", "--total-budget 9")}")
    expect result.exit_code == 1 and result.stdout == "" and read_file("new") is none
    expect result.stderr.contains("earlier scene") and not result.stderr.contains("--min-level")
  })
}

test "an id that's given as a number and as a string is such a mistake" with scenarios {
  with_tool(() => {
    write_file("in", [mosaic(), pampa("7").replace(`"7"`, "7"), salta("7")].join("\n"))
    result = run_command("in -o new --min-level 8 --budget 35")
    expect result.exit_code == 1 and result.stdout == "" and read_file("new") is none
    expect result.stderr.contains("earlier scene") and not result.stderr.contains("--min-level")
  })
}

test "a scene that's over its budget comes before a total that's too small" with scenarios {
  with_tool(() => {
    write_file("in", [pampa(), mosaic()].join("\n"))
    result = run_command("in -o new --min-level 8 --budget 35 --total-budget 1")
    expect result.exit_code == 2 and result.stdout == "" and read_file("new") is none
    expect result.stderr.contains("mosaic") and not result.stderr.contains("--total-budget")
  })
}
