// Finds the scenes in a catalog, which is one GeoJSON document, or has a document on each line.
import io
import json
import scan
import ./scene { Scene }

pub type Entry = scene(Scene) | mistake(Text)

// Passes on each scene or mistake in order. Lines are read one at a time, so there may be any
// number.
pub fn each_entry<E>(take input: io.Reader, handle: fn(Entry) fails E) {
  var ids = Set<Text>(), line_number = 0, is_empty = true
  while input.read_line() is some(line) {
    line_number += 1
    if line.trim().is_empty() { continue }

    if is_empty and not is_whole_document(line) {
      return read_document(concat([line, "\n", input.read_all()]), line_number, edit ids, handle)
    }

    is_empty = false
    read_document(line, line_number, edit ids, handle)
  }

  // A failed export is likelier than an empty archive, and mustn't wipe out the last listing.
  if is_empty { handle(:mistake("the catalog is empty")) }
}

fn is_whole_document(line: [u8]) -> Bool {
  _ = json.parse(line) catch _ { return false }
  true
}

fn read_document<E>(source: [u8], first_line: Int, edit ids: Set<Text>, handle: fn(Entry) fails E) {
  document = json.parse(source) catch e { return handle(syntax_mistake(source, first_line, e)) }
  if document.at("type").as_text() != "FeatureCollection" {
    return handle(read_entry(document.root(), first_line, edit ids))
  }

  features = document.at("features").items() catch e { return handle(mistake(first_line, e)) }
  for feature in features { handle(read_entry(feature, first_line, edit ids)) }
}

fn read_entry(feature: json.Node, line: Int, edit ids: Set<Text>) -> Entry {
  scene = Scene.read(feature) catch e { return mistake(line, e) }

  // Two listings under one id could overlap, and pass the scene's budget.
  if not ids.add(scene.id) {
    return mistake(line, feature.at("id").error("is the id of an earlier scene"))
  }

  :scene(scene)
}

fn mistake(line: Int, error: json.Error) -> Entry {
  path = if error.path.is_empty() { "" } else { "{error.path}: " }
  :mistake("line {line}: {path}{error.reason}")
}

// The parser counts lines from the start of the document, so its position is replaced by the
// file's.
fn syntax_mistake(source: [u8], first_line: Int, error: json.Error) -> Entry {
  offset = error.offset else return mistake(first_line, error)
  place = scan.position(source.utf8_lossy(), offset)
  reason = "{error.reason}"
  :mistake(
    "line {first_line + place.line - 1}, column {place.column}: {reason.cut_text(" at line ").0}"
  )
}
