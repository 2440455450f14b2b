// The table that says how much each listing overstates its usable picture.
import printf
import ./listing { Listing }
import ./outcome { Areas }
import ./target { Target }

pub type Report {
  rows: Text = "",
  scene_count: Int = 0,
  full_count: Int = 0,
  partial_count: Int = 0,
  areas: Areas = Areas {},
  misses: Text = "",
  target_count: Int = 0,
  met_count: Int = 0,
  pub shared_target: Target? = none,
}

pub fn Report.new() -> Report { Report {} }

pub fn Report.add(edit self, listing: Listing) {
  name = printf.replace_control_chars(listing.id)
  @rows.add(row(listing.full_cells.size, listing.partial_cells.size, listing.areas, name))
  @scene_count += 1
  @full_count += listing.full_cells.size
  @partial_count += listing.partial_cells.size
  @areas = @areas.plus(listing.areas)

  verdict = listing.verdict else return
  @target_count += 1
  if verdict.is_met { @met_count += 1 } else { @misses.add("missed {verdict.target}%: {name}\n") }
}

pub fn Report.text(self) -> Text {
  header = aligned(["full", "partial", "usable km2", "false km2", "overstated"], "scene")
  total =
    row(@full_count, @partial_count, @areas, "total of {@scene_count.with_noun("scene", "scenes")}")
  sharing = if @shared_target is some(target) { "shared target: {target}%\n" } else { "" }
  tally = if @target_count > 0 { "targets met: {@met_count} of {@target_count}\n" } else { "" }
  header + @rows + total + sharing + @misses + tally
}

fn row(full_count: Int, partial_count: Int, areas: Areas, name: Str) -> Text {
  (usable, wrong) = (areas.usable.to_fixed(3), areas.false_coverage().to_fixed(3))
  overstated = if areas.overstatement() is some(percent) { "{percent.to_fixed(2)}%" } else { "-" }
  aligned(["{full_count}", "{partial_count}", usable, wrong, overstated], name)
}

const column_widths = [8, 8, 14, 14, 11]

// The name goes last, since it may be any length.
fn aligned(columns: [Text], name: Str) -> Text {
  var line = ""
  for at, column in columns { line.add("{column.pad_start(column_widths[at])} ") }
  "{line} {name}\n"
}
