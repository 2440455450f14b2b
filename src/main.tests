// These tests run the real main on a simulated machine.
import json
import server/scenarios {
  CommandResult, check_all_or_nothing, read_file, run_command, start_command, write_file,
}

// This is two cells of level 3, one on each side of the date line, and a cloud hides half of one.
const pacific = `{"type":"Feature","id":"pacific","geometry":{"type":"Polygon","coordinates":`
  + `[[[135,0],[-135,0],[-135,45],[135,45],[135,0]]]},"properties":{"cell_budget":2,"gsd":0.70,`
  + `"clouds":{"type":"Polygon","coordinates":[[[130,-5],[157.5,-5],[157.5,50],[130,50],[130,-5]]]}}}`

// Its hole is the whole of it.
const overcast = `{"type":"Feature","id":"overcast","geometry":{"type":"MultiPolygon",`
  + `"coordinates":[[[[0,0],[1,0],[0,1],[0,0]],[[0,0],[0,1],[1,0],[0,0]]]]}}`

const square = `{"type":"Feature","id":"square","geometry":{"type":"Polygon","coordinates":`
  + `[[[-1,-1],[46,-1],[46,46],[-1,46],[-1,-1]]]}}`

const old_catalog = `{"id":"a","cell_budget":1,"full_cells":[],"partial_cells":["01210332"],`
  + `"usable_km2":10189.646785,"listed_km2":20161.497841,"false_km2":9971.851056,`
  + `"overstatement_percent":97.86,"properties":{}}`
  + "\n"

fn with_tool(commands: fn()) {
  scenarios.run(
    main,
    autostart: false,
    files: [("in", "{pacific}\n{overcast}\n"), ("out", old_catalog)],
    commands,
  )
}

// Half of such a cell has an area of r² π/8 sin 45°.
test "it writes the new catalog, and prints the report" with scenarios {
  report = """
        full  partial     usable km2      false km2  overstated  scene
           0        2   33812893.325   11270964.442      33.33%  pacific
           0        0          0.000          0.000           -  overcast
           0        2   33812893.325   11270964.442      33.33%  total of 2 scenes

    """
  with_tool(() => {
    expect run_command("in --out out") == CommandResult { stdout: report }
    expect read_file("out")?.lines() == [
      `{"id":"pacific","cell_budget":2,"full_cells":[],"partial_cells":["020","131"],`
        + `"usable_km2":33812893.324846,"listed_km2":45083857.766462,"false_km2":11270964.441615,`
        + `"overstatement_percent":33.33,"properties":{"gsd":0.70}}`,
      `{"id":"overcast","cell_budget":64,"full_cells":[],"partial_cells":[],"usable_km2":0,`
        + `"listed_km2":0,"false_km2":0,"overstatement_percent":null,"properties":{}}`,
    ]
  })
}

fn square_listed(options: Str) -> Text {
  expect run_command("- -o out {options}", input: square).exit_code == 0
  read_file("out") else panic("it was written")
}

test "the options set the budget and the finest level" with scenarios {
  with_tool(() => {
    expect square_listed("").contains(`"cell_budget":64,"full_cells":["120"],`)
    expect square_listed("-b 1").contains(`"full_cells":[],"partial_cells":[""],`)
    expect square_listed("--max-level 2").contains(`"partial_cells":["01","03","10","12"],`)
  })
}

test "every mistake is reported, and nothing is written" with scenarios {
  input = [square, pacific.replace("45", "95"), overcast, square].join("\n")
  stderr = """
    footprints: line 2: geometry.coordinates[0][2][1]: must be from -90 to 90 degrees
    footprints: line 4: id: is the id of an earlier scene
    footprints: nothing was written; mistakes in the catalog: 2

    """
  with_tool(() => {
    expect run_command("- -o out", input: input) == CommandResult { exit_code: 1, stderr }
    expect read_file("out") == old_catalog
  })
}

test "a wrong command line changes no file" with scenarios {
  arguments =
    each("in", "in -o ./in", "missing -o out", "in -o out -b 0", "in -o out --max-level 25")
  with_tool(() => {
    expect run_command(arguments).exit_code == 2
    expect read_file("in") == "{pacific}\n{overcast}\n" and read_file("out") == old_catalog
  })
}

test "an id can't add a row to the report, or control the terminal" with scenarios {
  with_tool(() => {
    report = run_command("- -o out", input: overcast.replace("overcast", `a\n\u001b[2J`)).stdout
    expect report.lines().size == 3 and not report.contains("\u{1b}")
  })
}

test "whatever fails, the output is the old catalog or the new one" with scenarios {
  with_tool(() => check_all_or_nothing("in -o out"))
}

test "a lost report has its own exit code" with scenarios {
  with_tool(() => {
    process = start_command("in -o out")
    process.close_output()
    expect process.wait_for_exit(1m) == 3
  })
}

test "an archive that comes through a pipe isn't replaced" with scenarios {
  with_tool(() => {
    write_file("archive.jsonl", "{square}\n")
    result = run_command("- --out archive.jsonl", input: "{square}\n")
    expect result.exit_code == 2 and result.stdout == "" and result.stderr.contains("--out")
    expect read_file("archive.jsonl") == "{square}\n"
  })
}

const replaceable: List<Text> = [
  "",
  old_catalog,
  `{"full_cells":null}`,
  `{"full_cells":[],"properties":{"geometry":1}}` + "\r\nanything",
]

const precious: List<Text> = [
  square,
  "\n{square}\n",
  square.replace(",", ",\n"),
  square.replace(`"id"`, `"full_cells":[],"id"`),
  `{"type":"FeatureCollection","features":[` + square + "]}",
  `{"type":"FeatureCollection","full_cells":[],"features":[` + square + "]}",
  `{"full_cells":[],"geometry":null}`,
  `{"properties":{"full_cells":[]}}`,
  `{"full_cells":[]`,
  `["full_cells"]`,
  "\n{old_catalog}",
  "\n",
]

test "however the input is given, only an empty file or an earlier output is replaced"
    with scenarios {
  (before, source) = (each(replaceable + precious), each("in", "-"))
  with_tool(() => {
    write_file("out", before)
    result = run_command("{source} --out out", input: square)
    if replaceable.has(before) {
      expect result.exit_code == 0 and read_file("out") != before
    } else {
      expect result.exit_code == 2 and result.stdout == "" and result.stderr.contains("--out")
      expect read_file("out") == before
    }
  })
}

test "a run can replace its own output, whatever properties it passed on" with scenarios {
  input = pacific.replace(`"gsd":0.70`, `"type":"FeatureCollection","geometry":` + "[1,\n2]")
  with_tool(() => for _ in 0..2 { expect run_command("- -o new", input: input).exit_code == 0 })
}

test "a box that's wider than the world is a mistake" with scenarios {
  mosaic = `{"type":"Feature","id":"mosaic","geometry":{"type":"Polygon","coordinates":`
    + `[[[-180.01,-10],[180.01,-10],[180.01,10],[-180.01,10],[-180.01,-10]]]},"properties":{}}`
  stderr = """
    footprints: line 1: geometry.coordinates[0][1][0]: must be within 360 degrees of the longitude before it
    footprints: nothing was written; mistakes in the catalog: 1

    """
  with_tool(() => {
    expect run_command("- --out new", input: mosaic) == CommandResult { exit_code: 1, stderr }
    expect read_file("new") is none
  })
}

// Each ring is the text of its positions.
fn feature(id: Str, outline: [Str], clouds: [Str]) -> Text {
  `{"type":"Feature","id":"`
    + id
    + `","geometry":{"type":"Polygon","coordinates":[`
    + outline.map(ring => "[{ring}]").join(",")
    + `]},"properties":{"clouds":{"type":"MultiPolygon","coordinates":[`
    + clouds.map(ring => "[[{ring}]]").join(",")
    + "]}}}"
}

// Expects the report, and a new catalog that agrees with it.
fn expect_report(options: Str, scenes: [Text], report: Str) {
  with_tool(() => {
    write_file("in", scenes.join("\n"))
    expect run_command("in --out out {options}") == CommandResult { stdout: report }

    written = read_file("out") else panic("it was written")
    expect written.lines().size == scenes.size
    for at, line in written.lines() {
      scene = json.parse(line)
      counts = ["full_cells", "partial_cells"].map(name => "{scene.at(name).items().count()}")
      areas = ["usable_km2", "false_km2"].map(name => scene.at(name).float().to_fixed(3))
      expect report.lines()[at + 1].words().list()[..4].join(" ") == (counts + areas).join(" ")
    }
  })
}

const pampas = "[-59,-35],[-58,-35],[-58,-34],[-59,-34],[-59,-35]"
const middle = "[-58.7,-34.7],[-58.3,-34.7],[-58.3,-34.3],[-58.7,-34.3],[-58.7,-34.7]"

test "a run that's repeated writes the same catalog again" with scenarios {
  report = """
        full  partial     usable km2      false km2  overstated  scene
           0        1      10189.647       9971.851      97.86%  a
           0        1      10189.647       9971.851      97.86%  total of 1 scene

    """
  with_tool(() => {
    expect run_command("- --out out --budget 1", input: feature("a", [pampas], []))
      == CommandResult { stdout: report }
    expect read_file("out") == old_catalog
  })
}

test "ground that a ring goes around twice is inside it" with scenarios {
  twice = middle + ",[-58.3,-34.7],[-58.3,-34.3],[-58.7,-34.3],[-58.7,-34.7]"
  looped = "[-58.9,-34.9],[-58.3,-34.9],[-58.3,-34.3],[-58.7,-34.3],[-58.7,-34.7],[-58.1,-34.7],"
    + "[-58.1,-34.1],[-58.9,-34.1],[-58.9,-34.9]"
  scenes = [
    feature("cloud", [pampas], [twice]),
    feature("outline", [twice], []),
    feature("hole", [pampas, twice], []),
    feature("loop", [pampas], [looped]),
    feature("eight", ["[-59,-35],[-58,-34],[-58,-35],[-59,-34],[-59,-35]"], []),
  ]
  report = """
        full  partial     usable km2      false km2  overstated  scene
           7       45       8559.286       4035.112      47.14%  cloud
           1       12       1630.361        337.543      20.70%  outline
           7       45       8559.286       4035.112      47.14%  hole
           1       48       4074.362       4031.749      98.95%  loop
           1       48       5094.856       3485.137      68.41%  eight
          17      198      27918.150      15924.654      57.04%  total of 5 scenes

    """
  expect_report("--budget 500 --max-level 12", scenes, report)
}

test "a ring may be traced twice around a pole, or across the date line" with scenarios {
  cap = "[0,-80],[120,-80],[-120,-80],".repeat(2) + "[0,-80]"
  fiji = "[179.5,-17],[-179.5,-17],[-179.5,-16],[179.5,-16],".repeat(2) + "[179.5,-17]"
  scenes = [feature("cap", [cap], []), feature("fiji", [fiji], [])]
  report = """
        full  partial     usable km2      false km2  overstated  scene
           0       32    3874521.476    1025862.502      26.48%  cap
           0        4      11855.022      81728.039     689.40%  fiji
           0       36    3886376.498    1107590.541      28.50%  total of 2 scenes

    """
  expect_report("--budget 1000 --max-level 8", scenes, report)
}

test "a small margin removes the slivers beside a clipped cloud" with scenarios {
  outline = "[-58.02,-34.03],[-57.97,-34.02],[-57.98,-33.97],[-58.03,-33.98],[-58.02,-34.03]"
  cut = "[-58.003333,-34.026666]"
  whole = "[-58.02,-34.03],{cut},[-57.97,-34.02],[-57.98,-33.97],[-58.03,-33.98],[-58.02,-34.03]"
  half = "{cut},[-57.97,-34.02],[-57.98,-33.97],[-58.013333,-33.976667],{cut}"
  scenes = [feature("overcast", [outline], [whole]), feature("clipped", [outline], [half])]
  report = """
        full  partial     usable km2      false km2  overstated  scene
           0        0          0.000          0.000           -  overcast
           1       19          8.882          4.727      53.22%  clipped
           1       19          8.882          4.727      53.22%  total of 2 scenes

    """
  expect_report("--budget 500 --max-level 16 --cloud-margin 0.000002", scenes, report)
}

test "a margin grows a cloud, even across the date line, but not a hole" with scenarios {
  fiji = "[179,-17],[180,-17],[180,-16],[179,-16],[179,-17]"
  beyond = "[-179.98,-16.7],[-179.5,-16.7],[-179.5,-16.3],[-179.98,-16.3],[-179.98,-16.7]"
  scenes = [
    feature("box", [pampas], [middle]),
    feature("hole", [pampas, middle], []),
    feature("across", [fiji], [beyond]),
  ]
  report = """
        full  partial     usable km2      false km2  overstated  scene
           0       60       5196.688       4249.074      81.77%  box
           7       45       8559.286       4035.112      47.14%  hole
           6       23      10776.208       1768.181      16.41%  across
          13      128      24532.182      10052.367      40.98%  total of 3 scenes

    """
  expect_report("--budget 500 --max-level 12 --cloud-margin 0.15", scenes, report)
}

test "a margin is a number from 0 to 1" with scenarios {
  with_tool(() => {
    for wrong in ["1.5", "1.000000001", "-0.1", "-1e-30", "NaN", "inf", "1e999", "wide", ""] {
      result = run_command("in -o new --cloud-margin {wrong}")
      expect result.exit_code == 2 and result.stdout == ""
      expect result.stderr.contains("cloud-margin") and read_file("new") is none
    }

    expect run_command("in -o out --cloud-margin 1").exit_code == 0
    for nothing in ["0", "1e-13"] {
      expect run_command("in -o out --cloud-margin {nothing}") == run_command("in -o out")
    }
  })
}
