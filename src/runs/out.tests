// Which files `--out` may replace, and what a run that fails leaves there.
import server/scenarios { CommandResult, check_all_or_nothing, read_file, run_command, write_file }
import /src/main { old_catalog, with_tool }
import /src/samples { degree_box, feature, pacific, square }

const replaceable: List<Text> = [
  "",
  old_catalog,
  `{"full_cells":null}`,
  `{"full_cells":[],"properties":{"geometry":1}}` + "\r\nanything",
]

const precious: List<Text> = [
  square,
  "\n{square}\n",
  square.replace(",", ",\n"),
  square.replace(`"id"`, `"full_cells":[],"id"`),
  `{"type":"FeatureCollection","features":[` + square + "]}",
  `{"type":"FeatureCollection","full_cells":[],"features":[` + square + "]}",
  `{"full_cells":[],"geometry":null}`,
  `{"properties":{"full_cells":[]}}`,
  `{"full_cells":[]`,
  `["full_cells"]`,
  "\n{old_catalog}",
  "\n",
]

test "however the input is given, only an empty file or an earlier output is replaced"
    with scenarios {
  (before, source) = (each(replaceable + precious), each("in", "-"))
  with_tool(() => {
    write_file("out", before)
    result = run_command("{source} --out out", input: square)
    if replaceable.has(before) {
      expect result.exit_code == 0 and read_file("out") != before
    } else {
      expect result.exit_code == 2 and result.stdout == "" and result.stderr.contains("--out")
      expect read_file("out") == before
    }
  })
}

test "an archive that comes through a pipe isn't replaced" with scenarios {
  with_tool(() => {
    write_file("archive.jsonl", "{square}\n")
    result = run_command("- --out archive.jsonl", input: "{square}\n")
    expect result.exit_code == 2 and result.stdout == "" and result.stderr.contains("--out")
    expect read_file("archive.jsonl") == "{square}\n"
  })
}

test "a run can replace its own output, whatever properties it passed on" with scenarios {
  input = pacific.replace(`"gsd":0.70`, `"type":"FeatureCollection","geometry":` + "[1,\n2]")
  with_tool(() => for _ in 0..2 { expect run_command("- -o new", input: input).exit_code == 0 })
}

test "a run that's repeated writes the same catalog again" with scenarios {
  report = """
        full  partial     usable km2      false km2  overstated  scene
           0        1      10189.647       9971.851      97.86%  a
           0        1      10189.647       9971.851      97.86%  total of 1 scene

    """
  with_tool(() => {
    expect run_command("- --out out --budget 1", input: feature("a", [degree_box], []))
      == CommandResult { stdout: report }
    expect read_file("out") == old_catalog
  })
}

test "whatever fails, the output is the old catalog or the new one" with scenarios {
  with_tool(() => check_all_or_nothing("in -o out"))
}

test "with a total budget too, the output is the old catalog or the new one" with scenarios {
  with_tool(() => check_all_or_nothing("in -o out --total-budget 2"))
}
