// Decides which files the new catalog may replace. A pipe hides where the input came from, so it
// goes by what's in the file.
import io
import json

pub type Irreplaceable = not_cells | unreadable(io.Error)

// Fails if there's an ordinary file at the path, unless it's empty or a catalog of cells.
pub fn check_replaceable(path: Path) {
  is_allowed = is_replaceable(path) catch e { fail Irreplaceable.unreadable(e) }
  if not is_allowed { fail Irreplaceable.not_cells }
}

fn is_replaceable(path: Path) -> Bool {
  stat = io.stat(path) else return true
  if stat.kind != :file or stat.size == 0 { return true }

  var file = io.reader(path)
  file.read_line(json.max_size) is some(line) and is_listing(line)
}

// A FeatureCollection is an archive, whatever other members it has.
fn is_listing(line: [u8]) -> Bool {
  document = json.parse(line) catch _ { return false }
  document.root().get("full_cells") is not none
    and document.root().get("geometry") is none
    and document.at("type").as_text() != "FeatureCollection"
}
