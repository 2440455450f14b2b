// The ways that a catalog may be written.
import server/scenarios { CommandResult, read_file, run_command, write_file }
import /src/main { expect_agrees_with, with_tool }
import /src/samples { degree_box }

test "a collection may have numbers for ids, altitudes, patched holes and longitudes past 180"
    with scenarios {
  raised = "[-59,-35,620],[-58,-35,620],[-58,-34,620],[-59,-34,620],[-59,-35,620]"
  hole = "[-58.8,-34.8],[-58.2,-34.8],[-58.2,-34.2],[-58.8,-34.2],[-58.8,-34.8]"
  patch = "[-58.9,-34.9],[-58.5,-34.9],[-58.5,-34.1],[-58.9,-34.1],[-58.9,-34.9]"
  east = "[301,-35],[302,-35],[302,-34],[301,-34],[301,-35]"
  collection = """
    \{
      "type": "FeatureCollection",
      "features": [
        \{"type": "Feature", "id": 7, "properties": null, "geometry":
          \{"type": "Polygon", "coordinates": [[{raised}]]}},
        \{"type": "Feature", "id": "holed", "properties": \{}, "geometry":
          \{"type": "Polygon", "coordinates": [[{degree_box}], [{hole}]]}},
        \{"type": "Feature", "id": "patched", "properties": \{}, "geometry":
          \{"type": "MultiPolygon", "coordinates": [[[{degree_box}], [{hole}]], [[{patch}]]]}},
        \{"type": "Feature", "id": "east", "properties": \{}, "geometry":
          \{"type": "Polygon", "coordinates": [[{east}]]}}
      ]
    }

    """
  report = """
        full  partial     usable km2      false km2  overstated  scene
           9       34      10189.647       3113.198      30.55%  7
           9       58       6521.344       4420.015      67.78%  holed
           8       55       8355.495       4160.187      49.79%  patched
           9       34      10189.647       3113.198      30.55%  east
          35      181      35256.133      14806.598      42.00%  total of 4 scenes

    """
  with_tool(() => {
    write_file("in", collection)
    expect run_command("in -o out --budget 500 --max-level 12") == CommandResult { stdout: report }
    expect_agrees_with(report, scene_count: 4)
  })
}

test "a file that's blank is a mistake" with scenarios {
  with_tool(() => {
    write_file("in", "\n")
    result = run_command("in -o new")
    expect result.exit_code == 1 and result.stdout == "" and read_file("new") is none
    expect result.stderr.contains("empty")
  })
}
