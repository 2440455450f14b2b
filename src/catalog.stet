// Finds the scenes in a catalog, which is one GeoJSON document, or has a document on each line.
import io
import json
import scan
import ./scene { Scene }

pub type Entry = scene(Scene) | mistake(Text)

// Passes on each scene or mistake in order. Lines are read one at a time, so there may be any
// number.
pub fn each_entry<E>(take input: io.Reader, handle: fn(Entry) fails E) {
  opening = read_opening(edit input)

  // A failed export is likelier than an empty archive, and mustn't wipe out the last listing.
  first = opening.find_where(has_text) else return handle(:mistake("the catalog is empty"))

  var ids = Set<Text>()
  if not are_separate(opening.filter(has_text)) and not is_whole_document(opening[first]) {
    source = concat([opening[first..].join("\n"), "\n", input.read_all()])
    return read_document(source, first + 1, edit ids, handle)
  }

  for at, line in opening {
    if has_text(line) { read_document(line, at + 1, edit ids, handle) }
  }

  var line_number = opening.size
  while input.read_line() is some(line) {
    line_number += 1
    if has_text(line) { read_document(line, line_number, edit ids, handle) }
  }
}

// This many lines show which kind of catalog it is, even if a few of them are broken.
const opening_lines = 10

fn read_opening(edit input: io.Reader) -> List<List<u8>> {
  var lines = List<List<u8>>(), count = 0
  while count < opening_lines and input.read_line() is some(line) {
    if has_text(line) { count += 1 }
    lines.push(line)
  }

  lines
}

fn has_text(line: [u8]) -> Bool { not line.trim().is_empty() }

// Inside a document, an object only follows a bracket, a comma or a colon. So this is never true of
// several lines of a valid one.
fn are_separate(lines: [List<u8>]) -> Bool {
  var fresh_starts = 0
  for at in 1..lines.size {
    carries_on = lines[at - 1].trim().last() is some('[' | ',' | ':')
    if lines[at].trim().starts_with("\{") and not carries_on { fresh_starts += 1 }
  }

  // Just one, among four lines or more, is likelier to be a missing comma.
  fresh_starts >= min(2, lines.size / 2)
}

fn is_whole_document(line: [u8]) -> Bool {
  _ = json.parse(line) catch _ { return false }
  true
}

fn read_document<E>(source: [u8], first_line: Int, edit ids: Set<Text>, handle: fn(Entry) fails E) {
  document = json.parse(source) catch e { return handle(syntax_mistake(source, first_line, e)) }
  if document.at("type").as_text() != "FeatureCollection" {
    return handle(read_entry(document.root(), first_line, edit ids))
  }

  features = document.at("features").items() catch e { return handle(mistake(first_line, e)) }
  for feature in features { handle(read_entry(feature, first_line, edit ids)) }
}

fn read_entry(feature: json.Node, line: Int, edit ids: Set<Text>) -> Entry {
  scene = Scene.read(feature) catch e { return mistake(line, e) }

  // Two listings under one id could overlap, and pass the scene's budget.
  if not ids.add(scene.id) {
    return mistake(line, feature.at("id").error("is the id of an earlier scene"))
  }

  :scene(scene)
}

fn mistake(line: Int, error: json.Error) -> Entry {
  path = if error.path.is_empty() { "" } else { "{error.path}: " }
  :mistake("line {line}: {path}{error.reason}")
}

// The parser counts lines from the start of the document, so its position is replaced by the
// file's.
fn syntax_mistake(source: [u8], first_line: Int, error: json.Error) -> Entry {
  offset = error.offset else return mistake(first_line, error)
  place = scan.position(source.utf8_lossy(), offset)
  reason = "{error.reason}"
  :mistake(
    "line {first_line + place.line - 1}, column {place.column}: {reason.cut_text(" at line ").0}"
  )
}
