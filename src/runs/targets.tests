// Runs with `--target`, or with a scene's own target.
import server/scenarios { read_file, run_command }
import /src/main { expect_report, square_listed, with_tool }
import /src/samples { feature, fiji, having, overcast, pacific, pampa, salta }

test "each scene gets the fewest cells that meet the target, unless its budget is too small"
    with scenarios {
  scenes = [pampa(), salta(), fiji(), overcast(), having(`"cell_budget":5`, pampa("capped"))]
  report = """
        full  partial     usable km2      false km2  overstated  scene
           0       19       2102.145        823.548      39.18%  pampa
           2       36       1289.424        510.154      39.56%  salta
           1       20       1497.494        594.399      39.69%  fiji
           0        0          0.000          0.000           -  overcast
           0        5       2102.145       2950.213     140.34%  capped
           3       80       6991.208       4878.314      69.78%  total of 5 scenes
    missed 40.00%: capped
    targets met: 4 of 5

    """
  expect_report("--max-level 14 --target 40", scenes, report)
}

test "a scene's own target works without the option, to the hundredth" with scenarios {
  tile = "[-56.25,-33.75],[-53.4375,-33.75],[-53.4375,-32.34375],[-54.84375,-32.34375],"
    + "[-54.84375,-30.9375],[-56.25,-30.9375],[-56.25,-33.75]"
  scenes = [
    having(`"target_percent":77.52`, pampa("at")),
    having(`"target_percent":77.51`, pampa("under")),
    having(`"target_percent":null`, pampa("none")),
    having(`"target_percent":0`, feature("tile", [tile], [])),
  ]
  report = """
        full  partial     usable km2      false km2  overstated  scene
           0       12       2102.145       1629.650      77.52%  at
           0       13       2102.145       1486.311      70.70%  under
           0       20       2102.145        785.136      37.35%  none
           0        3      61805.710          0.000       0.00%  tile
           0       48      68112.146       3901.096       5.73%  total of 4 scenes
    targets met: 3 of 3

    """
  expect_report("--max-level 14 --budget 20", scenes, report)
}

test "a target is judged after the margin, and can be missed at the finest level" with scenarios {
  scenes = [salta(), having(`"target_percent":150`, salta("own")), pampa()]
  report = """
        full  partial     usable km2      false km2  overstated  scene
           1       43        965.853        638.575      66.12%  salta
           0       11        965.853       1419.041     146.92%  own
           2       28       2102.145        615.609      29.28%  pampa
           3       82       4033.850       2673.225      66.27%  total of 3 scenes
    missed 30.00%: salta
    targets met: 2 of 3

    """
  expect_report("--max-level 13 --budget 500 --cloud-margin 0.03 --target 30", scenes, report)
}

test "a line gives its target and verdict after its overstatement" with scenarios {
  with_tool(() => {
    expect run_command("in -o out --target 33.3").exit_code == 0
    written = read_file("out") else panic("it was written")
    expect written.lines().map(line => line.cut_text(`"overstatement_percent":`).1 else "") == [
      `33.33,"target_percent":33.3,"meets_target":false,"properties":{"gsd":0.70}}`,
      `null,"target_percent":33.3,"meets_target":true,"properties":{}}`,
    ]
    expect square_listed("--target 10000")
      .contains(`"cell_budget":64,"full_cells":[],"partial_cells":[""],`)
  })
}

test "a miss names its scene as its row does" with scenarios {
  with_tool(() => {
    input = pacific.replace("pacific", `a\n\u001b[2J`)
    report = run_command("- -o out --target 0", input: input).stdout
    [_, row, _, miss, "targets met: 0 of 1"] = report.lines() else panic("it has five lines")
    expect miss.strip_prefix("missed 0.00%: ") == row.cut_text("%  ").1
  })
}
