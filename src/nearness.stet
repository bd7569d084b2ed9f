// Measures how near a mount is to the pairs, to steer the search. No answer rests on these
// measures.

import sorted { select_nth }
import extra/space { Pose }
import ./agreement { AgreementLimits }
import ./motion { MotionPair }
import ./problem { Problem }
import ./residual { residual_of }
import ./selection { indexes_of, is_selection, selects }

// A good pair can look this many times the limits out, from a mount that was fitted without it.
const near_miss = 3.0

// How many pairs are put in or taken out, one at a time, to vary a set that was fitted.
const changes_per_set = 6

// The pairs that miss a mount by at most `reach` times the limits. `near_count` is how many of all
// the pairs agree with the mount or nearly do, which is the most that refitting is likely to keep.
pub data Majority { places: List<Int>, reach: F64, near_count: Int }

// Returns the pairs within `least_reach` times the limits. A rough guess may have too few of those,
// and then the reach grows until it takes in more than half, and all of the trusted ones.
pub fn nearest_majority(problem: Problem, mount: Pose<F64>, least_reach: F64 = 1.0) -> Majority {
  claim is_selection(result.places, problem.pairs.size)

  misses = problem.pairs.map(pair => miss_of(pair, mount, problem.limits))
  var ranked = copy misses
  select_nth(edit ranked, problem.pairs.size / 2, (a, b) => a < b)
  var reach = max(least_reach, ranked[problem.pairs.size / 2])
  for place, miss in misses {
    if problem.marks[place] { reach = max(reach, miss) }
  }

  places = indexes_of(misses.map(miss => miss <= reach))
  Majority { places, reach, near_count: misses.count(miss => miss <= near_miss) }
}

// Returns sets that are worth fitting after `chosen` gave this mount. A pair that was only just
// left out may agree once it's fitted too, and dropping one that barely agrees may make room for
// two.
pub fn variations(problem: Problem, chosen: [Int], mount: Pose<F64>) -> List<List<Int>> {
  claim every set in result { is_selection(set, problem.pairs.size) }

  // A pair's margin is the factor by which it would have to change to cross the limits.
  margins = List.filled_by(problem.pairs.size, place => {
    miss = miss_of(problem.pairs[place], mount, problem.limits)
    if selects(chosen, place) { 1.0 / miss } else { miss }
  })

  doubtful = margins.sorted_indexes((a, b) => a < b).filter(place => margins[place] <= near_miss)

  var sets: List<List<Int>> = [nearest_majority(problem, mount, near_miss).places]
  for changed in doubtful.first_items(changes_per_set) {
    sets.push(
      indexes_of(
        List.filled_by(problem.pairs.size, place => selects(chosen, place) != (place == changed))
      )
    )
  }

  sets
}

// If it isn't, reaching them would take in the wrong pairs too, and those are the slowest to fit.
pub fn is_near_the_trusted(problem: Problem, mount: Pose<F64>) -> Bool {
  problem.trusted().all(pair => miss_of(pair, mount, problem.limits) <= near_miss)
}

// The larger of the residual's two parts, as a multiple of its limit. An overflow ranks last.
pub fn miss_of(pair: MotionPair, mount: Pose<F64>, limits: AgreementLimits) -> F64 {
  residual = residual_of(pair, mount)
  if residual.angle.is_nan() or residual.distance.is_nan() { return F64.infinity() }
  max(residual.angle / limits.angle, residual.distance / limits.distance)
}
