// Finds the lowest target at which a whole catalog fits one budget.
//
// A lower target takes at least as many cells, so this closes in on it by trying targets. It starts
// from the loosest, since one that's far too low costs the most to try.
//
// There are two exceptions: a tiny scene beside a pole, and a scene at the limit on searching. With
// either, the target that's found still fits, but a lower one might too (see README.md's limits).
import ./cover { Cover }
import ./outcome { Areas, Outcome }
import ./plan { Budget, Unfinished }
import ./scene { Scene }
import ./target { Hundredths, Target, loosest, rounding }
import ./terms { Terms }

pub data Archive { scenes: [Scene], terms: Terms }

pub data TooSmall { needed: Int }

pub fn Archive.shared_target(self, total: Budget, lowest: Target) -> Target {
  claim if succeeds { result >= lowest }

  var fitting = @loosest_tally()
  if fitting.cell_count() > total { fail TooSmall { needed: fitting.cell_count() } }

  hint = @sampled_target(total, lowest) else lowest

  // The answer is from `low` to the fitting target.
  var low: Hundredths = lowest, latest = fitting.trial(), previous: Trial? = none
  while low < fitting.target {
    invariant lowest <= low <= fitting.target

    guess = if previous is some(earlier) { estimate(earlier, latest, total) } else { 0 }
    floor = if hint < fitting.target { hint } else { lowest }
    target = next_target(max(guess, F64(floor.units)), low, fitting.target)
    tally = @tally(target, fitting, total) else {
      low = target + 0.01
      continue
    }

    previous = replace(edit latest, tally.trial())
    if latest.cell_count <= total { fitting = tally } else { low = target + 0.01 }
  }

  fitting.target
}

const sample_stride = 16
const min_sample_size = 16

// A sample's target is usually close to the whole catalog's, so trying it before any lower one
// saves the costliest trials.
fn Archive.sampled_target(self, total: Budget, lowest: Target) -> Target? {
  size = @scenes.size / sample_stride
  if size < min_sample_size { return none }

  sample = List.filled_by(size, at => @scenes[at * sample_stride])
  share = try Budget.of(total / sample_stride)
  Archive { ..self, scenes: sample }.shared_target(share, lowest) catch TooSmall(_) { return none }
}

// How each scene comes out at one shared target.
data Tally { target: Target, outcomes: List<Outcome> }
data Trial { target: Target, cell_count: Int }

fn Tally.cell_count(self) -> Int { @outcomes.sum(outcome => outcome.cell_count) }
fn Tally.trial(self) -> Trial { Trial { target: @target, cell_count: @cell_count() } }

fn Archive.loosest_tally(self) -> Tally {
  outcomes = @scenes.map(scene => {
    (job, goal) = (@terms.job_for(scene), scene.target else loosest)

    // Until the catalog is known to fit, a coarsest level may call for more cells than memory
    // holds.
    if job.levels.min > 0 {
      fewest = job.coarsest()
      if surely_meets(fewest.areas, goal) { return fewest }
    }

    Cover.of(job, goal).outcome()
  })

  Tally { target: loosest, outcomes }
}

// Covers only the scenes that may have changed since a tally at a looser target. It's none if the
// total is passed before every scene's search has finished.
fn Archive.tally(self, target: Target, looser: Tally, total: Budget) -> Tally? {
  claim if succeeds and result is some(tally) { tally.target == target }

  var changed = List<Size>(), room: Int = total
  for at, known in looser.outcomes {
    if @scenes[at].target is not none or lasts(known, from: looser.target, down_to: target) {
      room -= known.cell_count
    } else {
      changed.push(at)
    }
  }

  outcomes = try @remeasured(looser.outcomes, changed, target, room)
  Tally { target, outcomes }
}

// A search that's put off starts again from nothing. So each round allows this many times the cells
// of the last, which keeps the rounds few, and the work that's thrown away a small part of the
// whole.
const share_growth = 4

// Replaces the outcomes of the pending scenes, which have `total_room` cells between them. A scene
// that needs far more than its share is put off to the next round, since the trial may be lost
// without it. It's none if the scenes that were put off look like taking more than is left.
fn Archive.remeasured(
  self,
  take outcomes: List<Outcome>,
  take pending: List<Size>,
  target: Target,
  total_room: Int,
) -> List<Outcome>? {
  var room = total_room, share = 0
  while not pending.is_empty() {
    // The extra cell lets a share grow from 0, when there's less than a cell for each scene.
    share = max(share_growth * share + 1, room / pending.size)
    var still_needed = 0
    for at in replace(edit pending, []) {
      outcomes[at] = cover.measure(@terms.job_for(@scenes[at]), target, share) catch Unfinished(e) {
        pending.push(at)
        still_needed += e.estimate
        continue
      }

      room -= outcomes[at].cell_count
    }

    if not pending.is_empty() and still_needed > room { return none }
  }

  outcomes
}

// A miss stays a miss. The fewest cells for one target are also the fewest for a lower one that
// they meet, unless it's so close that rounding decides.
fn lasts(outcome: Outcome, from: Target, down_to: Target) -> Bool {
  not outcome.areas.meets(from) or surely_meets(outcome.areas, down_to)
}

fn surely_meets(areas: Areas, goal: Target) -> Bool {
  Areas { ..areas, listed: areas.listed * (1 + 2 * rounding) }.meets(goal)
}

// A trial is never more than this many times lower than a target that fits, which limits what a bad
// guess can cost.
const max_drop = 8

// Follows the guess, or halves the range if it's outside that. A poor one only takes longer.
fn next_target(guess: F64, low: Hundredths, fitting: Target) -> Target {
  require 0 <= low < fitting
  claim low <= result < fitting

  units = guess.ceil().to_int(low.units, fitting.units) else ((low.units + fitting.units) / 2)
  Hundredths.units(units.clamp(fitting.units / max_drop, fitting.units - 1))
}

// Guesses, in hundredths, where the count passes the total. Halving a target about doubles the
// cells, so this follows a straight line through the targets' reciprocals.
fn estimate(earlier: Trial, latest: Trial, total: Budget) -> F64 {
  (from, to) = (F64(earlier.target.units), F64(latest.target.units))
  if earlier.cell_count == latest.cell_count { return to + 2 * (to - from) }

  steps = (F64(total - latest.cell_count) + 0.5) / F64(latest.cell_count - earlier.cell_count)
  1 / (1 / to + steps * (1 / to - 1 / from))
}
