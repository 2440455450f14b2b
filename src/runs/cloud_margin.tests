// Runs with `--cloud-margin`.
import server/scenarios
import /src/main { expect_report }
import /src/samples { degree_box, feature, inner_box, with_hole }

test "a small margin removes the slivers beside a clipped cloud" with scenarios {
  outline = "[-58.02,-34.03],[-57.97,-34.02],[-57.98,-33.97],[-58.03,-33.98],[-58.02,-34.03]"
  cut = "[-58.003333,-34.026666]"
  whole = "[-58.02,-34.03],{cut},[-57.97,-34.02],[-57.98,-33.97],[-58.03,-33.98],[-58.02,-34.03]"
  half = "{cut},[-57.97,-34.02],[-57.98,-33.97],[-58.013333,-33.976667],{cut}"
  scenes = [feature("overcast", [outline], [whole]), feature("clipped", [outline], [half])]
  report = """
        full  partial     usable km2      false km2  overstated  scene
           0        0          0.000          0.000           -  overcast
           1       19          8.882          4.727      53.22%  clipped
           1       19          8.882          4.727      53.22%  total of 2 scenes

    """
  expect_report("--budget 500 --max-level 16 --cloud-margin 0.000002", scenes, report)
}

test "a margin grows a cloud, even across the date line, but not a hole" with scenarios {
  beside = "[179,-17],[180,-17],[180,-16],[179,-16],[179,-17]"
  beyond = "[-179.98,-16.7],[-179.5,-16.7],[-179.5,-16.3],[-179.98,-16.3],[-179.98,-16.7]"
  scenes = [
    feature("box", [degree_box], [inner_box]),
    feature("hole", [degree_box, inner_box], []),
    feature("across", [beside], [beyond]),
  ]
  report = """
        full  partial     usable km2      false km2  overstated  scene
           0       60       5196.688       4249.074      81.77%  box
           7       45       8559.286       4035.112      47.14%  hole
           6       23      10776.208       1768.181      16.41%  across
          13      128      24532.182      10052.367      40.98%  total of 3 scenes

    """
  expect_report("--budget 500 --max-level 12 --cloud-margin 0.15", scenes, report)
}

test "a margin narrows a hole in a cloud, and may close it" with scenarios {
  overcast = "[-59.5,-35.5],[-57.5,-35.5],[-57.5,-33.5],[-59.5,-33.5],[-59.5,-35.5]"
  wide = "[-58.8,-34.8],[-58.2,-34.8],[-58.2,-34.2],[-58.8,-34.2],[-58.8,-34.8]"
  narrow = "[-58.58,-34.58],[-58.42,-34.58],[-58.42,-34.42],[-58.58,-34.42],[-58.58,-34.58]"
  scenes = [
    feature("gap", [degree_box], [with_hole(overcast, wide)]),
    feature("closed", [degree_box], [with_hole(overcast, narrow)]),
  ]
  report = """
        full  partial     usable km2      false km2  overstated  scene
           1       12       1630.361        337.543      20.70%  gap
           0        0          0.000          0.000           -  closed
           1       12       1630.361        337.543      20.70%  total of 2 scenes

    """
  expect_report("--budget 500 --max-level 13 --cloud-margin 0.1", scenes, report)
}

test "a turned pixel mask gets its margin" with scenarios {
  outline = "[-58.529472,-34.530519],[-58.469481,-34.529472],[-58.470528,-34.469481],"
    + "[-58.530519,-34.470528],[-58.529472,-34.530519]"
  cloud = "[-58.496983,-34.500947],[-58.497018,-34.498948],[-58.498018,-34.498965],"
    + "[-58.498035,-34.497965],[-58.499035,-34.497983],[-58.499053,-34.496983],"
    + "[-58.501052,-34.497018],[-58.501035,-34.498018],[-58.502035,-34.498035],"
    + "[-58.502017,-34.499035],[-58.503017,-34.499053],[-58.502982,-34.501052],"
    + "[-58.501982,-34.501035],[-58.501965,-34.502035],[-58.500965,-34.502017],"
    + "[-58.500947,-34.503017],[-58.498948,-34.502982],[-58.498965,-34.501982],"
    + "[-58.497965,-34.501965],[-58.497983,-34.500965],[-58.496983,-34.500947]"
  report = """
        full  partial     usable km2      false km2  overstated  scene
           9       30         29.903         18.063      60.41%  mask
           9       30         29.903         18.063      60.41%  total of 1 scene

    """
  options = "--budget 128 --max-level 15 --cloud-margin 0.01"
  expect_report(options, [feature("mask", [outline], [cloud])], report, min_level: 15)
}
