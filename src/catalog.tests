import system { FakeDisk }

with Fs, Disk, FileInfo, FileControl = FakeDisk.new()

// Returns each scene's id, or each mistake's message.
fn entries(text: Str) -> List<Text> {
  io.save("catalog", text)
  var found = List<Text>()
  each_entry(io.reader("catalog"), entry => match entry {
    :scene(scene) => found.push(scene.id)
    :mistake(message) => found.push(message)
  })

  found
}

fn feature(id: Str) -> Text {
  `{"type":"Feature","id":"ID","geometry":{"type":"Polygon","coordinates":[]}}`.replace("ID", id)
}

fn collection(ids: [Str]) -> Text {
  `{"type":"FeatureCollection","features":[` + ids.map(feature).join(",") + "]}"
}

test "a catalog may be lines of features, or a collection on one line or on many" {
  expect entries("\u{feff}\n{feature("a")}\r\n \n{feature("b")}") == ["a", "b"]
  expect entries(collection(["a", "b"])) == ["a", "b"]
  expect entries(json.pretty(collection(["a", "b"]))) == ["a", "b"]
}

test "an empty collection is fine, but an empty file isn't" {
  expect entries(collection([])).is_empty()
  expect entries(each("", "\n")) == ["the catalog is empty"]
}

test "a mistake doesn't hide what comes after it" {
  expect entries([feature("a"), "[1,", feature("a"), feature("b")].join("\n")) == [
    "a",
    "line 2, column 4: must be JSON, but ends too soon",
    "line 3: id: is the id of an earlier scene",
    "b",
  ]
  expect entries(collection(["a", "a", "b"]))
    == ["a", "line 1: features[1].id: is the id of an earlier scene", "b"]
}

test "a broken first line is blamed itself, and doesn't hide the others" {
  expect entries([`{"type":"Feature"`, feature("a"), feature("a")].join("\n")) == [
    "line 1, column 18: must be JSON, but ends too soon",
    "a",
    "line 3: id: is the id of an earlier scene",
  ]
}

type Length = Int where 1 <= it <= 70
type Damage = intact | cut_at(Length) | repeated_name | bad_number | bad_type

fn damaged(id: Str, damage: Damage) -> Text {
  match damage {
    :intact => feature(id)
    :cut_at(length) => feature(id).first_bytes(length)
    :repeated_name => feature(id).replace(`"geometry"`, `"id"`)
    :bad_number => feature(id).replace("[]", "[NaN]")
    :bad_type => feature(id).replace("Polygon", "Point")
  }
}

// It ends with whole lines, since a run of cut ones can be the start of one long document.
test "each line gets the same verdict, whether or not a good line comes first" (
  damages: [Damage; 3],
) {
  lines = List.filled_by(6, at => damaged("{at}", damages.get(at) else :intact)).join("\n")
  expect entries("\n{lines}") == entries("{feature("good")}\n{lines}")[1..]
}

test "a collection is read whole, wherever its lines end" (line_ends: [Bool; 7]) {
  pieces = [
    "\{",
    `"type":"FeatureCollection","features":[`,
    feature("a"),
    ",",
    feature("b"),
    "]",
    "}",
  ]
  var text = ""
  for at, piece in pieces {
    text.add(if line_ends[at] { "{piece}\n" } else { piece })
  }

  expect entries(text) == ["a", "b"]
}

test "a missing comma in a collection is one mistake" {
  text = collection(["a", "b"]).replace(`[{`, "[\n\{").replace(`},{`, "}\n\{").replace("}]", "}\n]")
  expect entries(text) == ["line 3, column 1: must be JSON, but has a syntax error"]
}

test "a syntax error in a long document has its own line" {
  expect entries("\n\{\n\"type\":\n?\n}")
    == ["line 4, column 1: must be JSON, but has a syntax error"]
}
