// Searches for a mount that most of the pairs agree with, and that those pairs alone give.

import extra/space { Pose }
import ./agreement { AgreementLimits, agreeing_among, agrees, all_agree }
import ./guesses { ranked_guesses }
import ./motion { MotionPair }
import ./problem { Problem, near_miss }

// A mount, and how many pairs agree with it.
data Consensus { mount: Pose<F64>, count: Int }

// `fit` solves some of the pairs, or returns none if it refuses them. `start` is a mount to try
// with the guesses.
pub fn find_consensus(
  problem: Problem,
  start: Pose<F64>?,
  fit: pure fn([MotionPair]) -> Pose<F64>?,
) -> Pose<F64>? {
  claim if result is some(mount) {
    agreeing = agreeing_among(problem.pairs, mount, problem.limits)
    2 * agreeing.size > problem.pairs.size
      and identical(fit(agreeing), some(mount))
      and all_agree(problem.trusted, mount, problem.limits)
  }

  var tried = List<List<Int>>()
  for guess in ranked_guesses(problem, start) {
    found = settle(problem, guess.mount, 1.0, edit tried, fit) else continue

    // The pairs that were only just left out may agree once they're fitted too.
    wider = settle(problem, found.mount, near_miss, edit tried, fit) else return found.mount
    return if wider.count > found.count { wider.mount } else { found.mount }
  }

  none
}

// Refits until just the pairs that were fitted agree with their mount. It gives up at a set of
// pairs that's in `tried`, as that would lead where it did before.
fn settle(
  problem: Problem,
  guess: Pose<F64>,
  first_reach: F64,
  edit tried: List<List<Int>>,
  fit: pure fn([MotionPair]) -> Pose<F64>?,
) -> Consensus? {
  claim if result is some(found) {
    agreeing = agreeing_among(problem.pairs, found.mount, problem.limits)
    2 * agreeing.size > problem.pairs.size
      and identical(fit(agreeing), some(found.mount))
      and all_agree(problem.trusted, found.mount, problem.limits)
  }

  Problem { pairs, trusted, limits } = problem
  var mount = guess, reach = first_reach
  for _ in tried.size..max_fits(pairs.size) {
    if not problem.is_near_the_trusted(mount) { return none }

    chosen = problem.nearest_majority(mount, reach).indexes
    if tried.has(chosen) { return none }
    tried.push(chosen)

    mount = try fit(chosen.map(index => pairs[index]))
    if 2 * chosen.size > pairs.size
        and agreeing_indexes(pairs, mount, limits) == chosen
        and trusted.all(pair => agrees(pair, mount, limits)) {
      return Consensus { mount, count: chosen.size }
    }

    reach = 1.0
  }

  none
}

// The ordinary case takes one or two fits. But 10,000 pairs that contradict each other can take
// almost half a second for each, so a long list gets fewer tries.
fn max_fits(count: Int) -> Int {
  require count >= 2

  (80_000 / count).clamp(8, 100)
}

fn agreeing_indexes(pairs: [MotionPair], mount: Pose<F64>, limits: AgreementLimits) -> List<Int> {
  claim every index in result { 0 <= index < pairs.size }
  claim identical(result.map(index => pairs[index]), agreeing_among(pairs, mount, limits))

  var indexes = List<Int>()
  for index, pair in pairs {
    if agrees(pair, mount, limits) { indexes.push(index) }
  }

  indexes
}
