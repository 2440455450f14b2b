// footprints CATALOG --out FILE [--budget N] [--max-level N] [--cloud-margin DEGREES]
//   [--target PERCENT]
import cli
import io
import system
import ./catalog
import ./grid { Level }
import ./listing { Listing }
import ./margin { Margin }
import ./output
import ./plan { Budget }
import ./report { Report }
import ./target { Target }

// The only way that a file changes is by a save, which is all or nothing.
claim never uses files except [files.read, io.save_with]

// No file is saved until it has been found fit to replace.
claim before io.save_with(path, _, _) { output.check_replaceable(path) returned _ }

// Every scene is listed with the budget, the level, the margin and the target that were read from
// the command line.
claim before Listing.of(_, budget, max_level, margin, target) {
  any cli.read<Options>(_, _, _, _, _) returned options {
    budget == options.budget
      and max_level == options.max_level
      and margin == options.margin()
      and target == options.target
  }
}

// Lists each scene of a GeoJSON catalog as grid cells, and reports how much the cells overstate it.
data Options {
  catalog: cli.FileOrDash,  // a FeatureCollection, or a Feature on each line; - is standard input
  out: cli.File,  // where to write the new catalog
  budget: Budget = 64,  // the most cells for a scene that has no cell_budget property
  max_level: Level = grid.finest_level,  // the level of the smallest cells to use
  cloud_margin: Degrees = 0,  // also count the ground this near to a cloud's edges as unusable
  target: Target?,  // use the fewest cells that overstate a scene by no more than this
}

type Degrees = F64 where 0 <= it <= 1, "must be a number from 0 to 1"

fn Options.margin(self) -> Margin { grid.from_degrees(@cloud_margin) }

Options is cli.Cli {
  catalog as "CATALOG",
  out as "-o --out",
  budget as "-b --budget",
  cloud_margin as "--cloud-margin DEGREES",
  target as "--target PERCENT"
}

type Refusal = output_is_input | mistakes(Int)

// Opens the catalog, unless saving the output would replace it.
fn open_catalog(options: Options) -> io.Reader {
  source: Path = options.catalog.path() else "/dev/stdin"
  if io.is_same_file(source, options.out.path()) { fail Refusal.output_is_input }
  if options.catalog.path() is some(path) { return io.reader(path) }

  // On some systems, /dev/stdin doesn't lead to the file.
  redirected = io.open_stdin() else return io.stdin()
  if io.stat(options.out.path()) is some(out) and out.is_same_file(redirected.stat()) {
    fail Refusal.output_is_input
  }

  redirected.into_reader()
}

// Saves every scene's listing, or leaves the output as it was.
fn convert(options: Options) -> Report {
  var unread: io.Reader? = open_catalog(options)
  out = options.out.path()
  output.check_replaceable(out)

  var report = Report(), mistake_count = 0
  io.save_with(out, add => {
    input = unread.take() else panic("a save fills its file just once")
    catalog.each_entry(input, entry => match entry {
      :mistake(message) => {
        Log.line("footprints: {system.unquoted_line(message)}")
        mistake_count += 1
      }

      // After a mistake, the rest is only read for more of them.
      :scene(scene) => if mistake_count == 0 {
        listing =
          Listing.of(scene, options.budget, options.max_level, options.margin(), options.target)
        add(listing.line)
        report.add(listing)
      }
    })

    if mistake_count > 0 { fail Refusal.mistakes(mistake_count) }

    // An archive may have been saved there since, as by a `tee` that feeds this run.
    output.check_replaceable(out)
  })

  report
}

fn main() -> u8 {
  options = cli.read<Options>("footprints") catch e { return cli.report(e) }
  report = convert(options) catch e {
    return match e {
      Refusal(:mistakes(count)) =>
        io.report(1, "footprints: nothing was written; mistakes in the catalog: {count}")
      Refusal(:output_is_input) =>
        io.report(2, "footprints: --out is the catalog that's being read")
      output.Refusal(:not_cells) =>
        io.report(2, "footprints: --out isn't empty or a catalog of cells, so it wasn't replaced")
      output.Refusal(:unreadable(error)) =>
        io.report(2, "footprints: can't tell whether --out may be replaced: {error}")
      io.Error(error) => io.report(2, "footprints: {error}")
    }
  }

  io.write_stdout(report.text()) catch e {
    return io.report(3, "footprints: the catalog was written, but the report was lost: {e}")
  }

  0
}
