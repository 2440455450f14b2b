// footprints CATALOG --out FILE [--budget N] [--min-level N] [--max-level N]
//   [--cloud-margin DEGREES] [--target PERCENT] [--total-budget N]
import cli
import io
import system
import ./catalog
import ./grid { Level, Levels }
import ./job { OverBudget }
import ./listing { Listing }
import ./margin { Margin }
import ./output { Irreplaceable }
import ./plan { Budget }
import ./report { Report }
import ./scene { Scene }
import ./target { Target }
import ./terms { Terms }
import ./total_budget { Archive, TooSmall }

// The only way that a file changes is by a save, which is all or nothing.
claim never uses files except [files.read, io.save_with]

// No file is saved until it has been found fit to replace.
claim before io.save_with(path, _, _) { output.check_replaceable(path) returned _ }

// Every scene is listed with the budget, the levels, the margin and the target that were read from
// the command line. With a total budget, the target is the one that was found for it.
claim before Listing.of(_, terms, target) {
  any cli.read<Options>(_, _, _, _, _) returned options {
    terms.budget == options.budget
      and terms.levels.min == options.min_level
      and terms.levels.max == options.max_level
      and terms.margin == options.margin()
      and if options.total_budget is some(total) {
        any Archive.shared_target(_, given, lowest) returned found {
          target == found and given == total and lowest == (options.target else 0)
        }
      } else {
        target == options.target
      }
  }
}

// Lists each scene of a GeoJSON catalog as grid cells, and reports how much the cells overstate it.
data Options {
  catalog: cli.FileOrDash,  // a FeatureCollection, or a Feature on each line; - is standard input
  out: cli.File,  // where to write the new catalog
  budget: Budget = 64,  // the most cells for a scene that has no cell_budget property
  min_level: Level = 0,  // the level of the largest cells to use
  max_level: Level = grid.finest_level,  // the level of the smallest cells to use
  cloud_margin: Degrees = 0,  // also count the ground this near to a cloud's edges as unusable
  target: Target?,  // use the fewest cells that overstate a scene by no more than this
  total_budget: Budget?,  // use the lowest target at which the catalog has at most this many cells
} where min_level <= max_level, "--min-level is above --max-level"

type Degrees = F64 where 0 <= it <= 1, "must be a number from 0 to 1"

fn Options.margin(self) -> Margin { grid.from_degrees(@cloud_margin) }

fn Options.terms(self) -> Terms {
  Terms { budget: @budget, levels: Levels { min: @min_level, max: @max_level }, margin: @margin() }
}

Options is cli.Cli {
  catalog as "CATALOG",
  out as "-o --out",
  budget as "-b --budget",
  cloud_margin as "--cloud-margin DEGREES",
  target as "--target PERCENT"
}

type Refusal = output_is_input | mistakes(Int) | over_budget(Int)

// Opens the catalog, unless saving the output would replace it.
fn open_catalog(options: Options) -> io.Reader {
  source: Path = options.catalog.path() else "/dev/stdin"
  if io.is_same_file(source, options.out.path()) { fail Refusal.output_is_input }
  if options.catalog.path() is some(path) { return io.reader(path) }

  // On some systems, /dev/stdin doesn't lead to the file.
  redirected = io.open_stdin() else return io.stdin()
  if io.stat(options.out.path()) is some(out) and out.is_same_file(redirected.stat()) {
    fail Refusal.output_is_input
  }

  redirected.into_reader()
}

// With no coarsest level, any budget will do, so this takes no time.
fn check_budget(scene: Scene, terms: Terms) {
  if terms.levels.min > 0 { terms.job_for(scene).check_budget() }
}

// Reports every mistake, or else every scene that's over its budget, and then fails if there were
// any.
fn each_scene<E>(take input: io.Reader, terms: Terms, handle: fn(Scene) fails E | OverBudget) {
  var mistake_count = 0, over_budget = List<(Text, Budget)>()
  catalog.each_entry(input, entry => match entry {
    :mistake(message) => {
      Log.line("footprints: {system.unquoted_line(message)}")
      mistake_count += 1
    }

    // After either kind of trouble, the rest is only read for more.
    :scene(scene) => if mistake_count == 0 {
      {
        if over_budget.is_empty() { handle(scene) } else { check_budget(scene, terms) }
      } catch OverBudget(over) {
        over_budget.push((scene.id, over.budget))
      }
    }
  })

  if mistake_count > 0 { fail Refusal.mistakes(mistake_count) }

  for (id, budget) in over_budget {
    Log.line("footprints: scene {id}: --min-level takes more cells than its budget of {budget}")
  }

  if over_budget.size > 0 { fail Refusal.over_budget(over_budget.size) }
}

// Returns the shared target, if there's a total budget. Only then are the scenes kept in memory.
fn each_listing(
  take input: io.Reader,
  options: Options,
  handle: fn(Listing) fails io.Error,
) -> Target? {
  terms = options.terms()
  total = options.total_budget else {
    each_scene(input, terms, scene => handle(Listing.of(scene, terms, options.target)))
    return none
  }

  var scenes = List<Scene>(), cell_count = 0
  each_scene(input, terms, scene => {
    check_budget(scene, terms)
    scenes.push(scene)
  })

  target = Archive { scenes, terms }.shared_target(total, options.target else 0)
  for scene in scenes {
    listing = Listing.of(scene, terms, target)
    cell_count += listing.full_cells.size + listing.partial_cells.size
    if cell_count > total { panic("the catalog fits at its shared target") }
    handle(listing)
  }

  target
}

// Saves every scene's listing, or leaves the output as it was.
fn convert(options: Options) -> Report {
  var unread: io.Reader? = open_catalog(options)
  out = options.out.path()
  output.check_replaceable(out)

  var report = Report()
  io.save_with(out, add => {
    input = unread.take() else panic("a save fills its file just once")
    shared_target = each_listing(input, options, listing => {
      add(listing.line)
      report.add(listing)
    })

    report.shared_target = shared_target

    // An archive may have been saved there since, as by a `tee` that feeds this run.
    output.check_replaceable(out)
  })

  report
}

fn main() -> u8 {
  options = cli.read<Options>("footprints") catch e { return cli.report(e) }
  report = convert(options) catch e {
    return match e {
      Refusal(:mistakes(count)) =>
        io.report(1, "footprints: nothing was written; mistakes in the catalog: {count}")
      Refusal(:over_budget(count)) =>
        io.report(2, "footprints: nothing was written; scenes over their budgets: {count}")
      OverBudget(_) => panic("a scene that's over its budget is found as it's read")
      Refusal(:output_is_input) =>
        io.report(2, "footprints: --out is the catalog that's being read")
      TooSmall(total) => io.report(
        2,
        "footprints: nothing was written; --total-budget must be at least {total.needed}",
      )
      Irreplaceable(:not_cells) =>
        io.report(2, "footprints: --out isn't empty or a catalog of cells, so it wasn't replaced")
      Irreplaceable(:unreadable(error)) =>
        io.report(2, "footprints: can't tell whether --out may be replaced: {error}")
      io.Error(error) => io.report(2, "footprints: {error}")
    }
  }

  io.write_stdout(report.text()) catch e {
    return io.report(3, "footprints: the catalog was written, but the report was lost: {e}")
  }

  0
}
