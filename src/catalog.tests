import system { FakeDisk }

with Fs, Disk, FileInfo, FileControl = FakeDisk.new()

// Returns each scene's id, or each mistake's message.
fn entries(text: Str) -> List<Text> {
  io.save("catalog", text)
  var found = List<Text>()
  each_entry(io.reader("catalog"), entry => match entry {
    :scene(scene) => found.push(scene.id)
    :mistake(message) => found.push(message)
  })

  found
}

fn feature(id: Str) -> Text {
  `{"type":"Feature","id":"ID","geometry":{"type":"Polygon","coordinates":[]}}`.replace("ID", id)
}

fn collection(ids: [Str]) -> Text {
  `{"type":"FeatureCollection","features":[` + ids.map(feature).join(",") + "]}"
}

test "a catalog may be lines of features, or a collection on one line or on many" {
  expect entries("\u{feff}\n{feature("a")}\r\n \n{feature("b")}") == ["a", "b"]
  expect entries(collection(["a", "b"])) == ["a", "b"]
  expect entries(json.pretty(collection(["a", "b"]))) == ["a", "b"]
}

test "an empty collection is fine, but an empty file isn't" {
  expect entries(collection([])).is_empty()
  expect entries(each("", "\n")) == ["the catalog is empty"]
}

test "a mistake doesn't hide what comes after it" {
  expect entries([feature("a"), "[1,", feature("a"), feature("b")].join("\n")) == [
    "a",
    "line 2, column 4: must be JSON, but ends too soon",
    "line 3: id: is the id of an earlier scene",
    "b",
  ]
  expect entries(collection(["a", "a", "b"]))
    == ["a", "line 1: features[1].id: is the id of an earlier scene", "b"]
}

test "a broken first line is blamed itself, and doesn't hide the others" {
  expect entries([`{"type":"Feature"`, feature("a"), feature("a")].join("\n")) == [
    "line 1, column 18: must be JSON, but ends too soon",
    "a",
    "line 3: id: is the id of an earlier scene",
  ]
}

test "a syntax error in a long document has its own line" {
  expect entries("\n\{\n\"type\":\n?\n}")
    == ["line 4, column 1: must be JSON, but has a syntax error"]
}
