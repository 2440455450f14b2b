// Which ground a ring holds, and which rings are mistakes.
import server/scenarios { CommandResult, read_file, run_command }
import /src/main { expect_report, with_tool }
import /src/samples { degree_box, feature, inner_box }

// Level 4 has 128 cells on the globe, so this lists every one of them that has ground.
fn expect_at_level_four(scenes: [Text], report: Str, options: Str = "") {
  expect_report("--budget 128 --max-level 4 {options}", scenes, report, min_level: 4)
}

// The ring goes through these longitudes along 60° south, and back along 60° north.
fn belt(longitudes: [Str]) -> Text {
  (south, north) = (longitudes.map(x => "[{x},-60]"), longitudes.map(x => "[{x},60]"))
  (south + north.reversed() + [south[0]]).join(",")
}

const andes = "[-70,-40],[-50,-40],[-50,-20],[-70,-20],[-70,-40]"

test "ground that a ring goes around twice is inside it" with scenarios {
  twice = inner_box + ",[-58.3,-34.7],[-58.3,-34.3],[-58.7,-34.3],[-58.7,-34.7]"
  looped = "[-58.9,-34.9],[-58.3,-34.9],[-58.3,-34.3],[-58.7,-34.3],[-58.7,-34.7],[-58.1,-34.7],"
    + "[-58.1,-34.1],[-58.9,-34.1],[-58.9,-34.9]"
  scenes = [
    feature("cloud", [degree_box], [twice]),
    feature("outline", [twice], []),
    feature("hole", [degree_box, twice], []),
    feature("loop", [degree_box], [looped]),
    feature("eight", ["[-59,-35],[-58,-34],[-58,-35],[-59,-34],[-59,-35]"], []),
  ]
  report = """
        full  partial     usable km2      false km2  overstated  scene
           7       45       8559.286       4035.112      47.14%  cloud
           1       12       1630.361        337.543      20.70%  outline
           7       45       8559.286       4035.112      47.14%  hole
           1       48       4074.362       4031.749      98.95%  loop
           1       48       5094.856       3485.137      68.41%  eight
          17      198      27918.150      15924.654      57.04%  total of 5 scenes

    """
  expect_report("--budget 500 --max-level 12", scenes, report)
}

test "a ring may be traced twice around a pole, or across the date line" with scenarios {
  cap = "[0,-80],[120,-80],[-120,-80],".repeat(2) + "[0,-80]"
  across = "[179.5,-17],[-179.5,-17],[-179.5,-16],[179.5,-16],".repeat(2) + "[179.5,-17]"
  scenes = [feature("cap", [cap], []), feature("fiji", [across], [])]
  report = """
        full  partial     usable km2      false km2  overstated  scene
           0       32    3874521.476    1025862.502      26.48%  cap
           0        4      11855.022      81728.039     689.40%  fiji
           0       36    3886376.498    1107590.541      28.50%  total of 2 scenes

    """
  expect_report("--budget 1000 --max-level 8", scenes, report)
}

test "an edge of 180 degrees goes the way that it's written, with any number of places"
    with scenarios {
  scenes = [
    feature("west", [belt(["-180.0001388889", "-0.0001388889"])], [andes]),
    feature("within", [belt(["-163.4195470319", "16.5804529681"])], [andes]),
    feature("long", [belt(["-180.0001388888889", "-0.0001388888888888889"])], [andes]),
  ]
  report = """
        full  partial     usable km2      false km2  overstated  scene
          24       30  216603473.616   48468571.306      22.38%  west
          24       30  216603473.616   48468571.306      22.38%  within
          24       30  216603473.616   48468571.306      22.38%  long
          72       90  649810420.847  145405713.917      22.38%  total of 3 scenes

    """
  expect_at_level_four(scenes, report)
}

test "an edge just over 180 degrees goes the short way, and one corner doesn't choose a pole"
    with scenarios {
  scenes = [
    feature("east", [belt(["-180.0001388889", "-0.0001388879"])], [andes]),
    feature("cap", ["[-170,10],[0,10],[170,10],[175,-90],[-170,10]"], []),
  ]
  report = """
        full  partial     usable km2      false km2  overstated  scene
          28       26  220864894.327   44207150.594      20.02%  east
          32       39  221201778.368   64496809.514      29.16%  cap
          60       65  442066672.695  108703960.109      24.59%  total of 2 scenes

    """
  expect_at_level_four(scenes, report)
}

test "a band of such edges goes around the world, as an outline, a cloud or a hole" with scenarios {
  band = belt(["-180.0001388889", "-0.0001388889", "179.9998611111"])
  field = "[10,10],[11,10],[11,11],[10,11],[10,10]"
  scenes = [
    feature("band", [band], []),
    feature("under", [field], [band]),
    feature("holed", [field, band], []),
  ]
  report = """
        full  partial     usable km2      false km2  overstated  scene
          60       36  441729788.656   29509402.315       6.68%  band
           0        0          0.000          0.000           -  under
           0        0          0.000          0.000           -  holed
          60       36  441729788.656   29509402.315       6.68%  total of 3 scenes

    """
  expect_at_level_four(scenes, report, "--cloud-margin 0.5")
}

test "a box of 360 degrees is as wide as the world, with any number of places" with scenarios {
  scenes = [
    feature("world", [belt(["-180.0001388889", "179.9998611111"])], []),
    feature("over", [belt(["-180", "180.00000000000006"])], []),
    feature("short", [belt(["-180", "179.99999999999997"])], []),
  ]
  report = """
        full  partial     usable km2      false km2  overstated  scene
          60       36  441729788.656   29509402.315       6.68%  world
          56       40  441729788.656   29509402.315       6.68%  over
          56       40  441729788.656   29509402.315       6.68%  short
         172      116 1325189365.969   88528206.945       6.68%  total of 3 scenes

    """
  expect_at_level_four(scenes, report)
}

test "a box that's wider than the world is a mistake" with scenarios {
  too_wide = `{"type":"Feature","id":"too-wide","geometry":{"type":"Polygon","coordinates":`
    + `[[[-180.01,-10],[180.01,-10],[180.01,10],[-180.01,10],[-180.01,-10]]]},"properties":{}}`
  stderr = """
    footprints: line 1: geometry.coordinates[0][1][0]: must be within 360 degrees of the longitude before it
    footprints: nothing was written; mistakes in the catalog: 1

    """
  with_tool(() => {
    expect run_command("- --out new", input: too_wide) == CommandResult { exit_code: 1, stderr }
    expect read_file("new") is none
  })
}

test "a box that's a billionth of a degree wider than the world is a mistake" with scenarios {
  input = feature("too-wide", [belt(["-180.0001388889", "179.9998611121"])], [])
  with_tool(() => {
    result = run_command("- --out new", input: input)
    expect result.exit_code == 1 and result.stdout == "" and result.stderr.contains("360")
    expect read_file("new") is none
  })
}

test "a ring that's drawn along one pole encloses that pole" with scenarios {
  south = "[-170,10],[0,10],[170,10],[170,-90],[-170,-90],[-170,10]"
  scenes = [
    feature("south", [south], []),
    feature("reversed", ["[-170,10],[-170,-90],[170,-90],[170,10],[0,10],[-170,10]"], []),
    feature("north", ["[-170,-10],[0,-10],[170,-10],[170,90],[-170,90],[-170,-10]"], []),
    feature("under", [degree_box], [south]),
    feature("clear", ["[77,28],[78,28],[78,29],[77,29],[77,28]"], [south]),
  ]
  report = """
        full  partial     usable km2      false km2  overstated  scene
          42       38  282689973.534   69939670.867      24.74%  south
          42       38  282689973.534   69939670.867      24.74%  reversed
          42       38  282689973.534   69939670.867      24.74%  north
           0        0          0.000          0.000           -  under
           0        1      10865.855    5160296.586   47490.94%  clear
         126      115  848080786.457  214979309.186      25.35%  total of 5 scenes

    """
  expect_at_level_four(scenes, report)
}
