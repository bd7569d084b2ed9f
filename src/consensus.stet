// Searches for the mount that keeps the most pairs, and that those pairs alone give. It refits each
// promising guess until the pairs that agree stay the same, and then varies the sets that it
// fitted.

import extra/space { Pose }
import ./agreement { AgreementLimits, agreeing_among, agrees, all_agree }
import ./guesses { Guess, guess_mounts }
import ./motion { MotionPair }
import ./problem { Problem }
import ./residual { residual_of }

// Pairs that contradict each other by this much are slow to fit, and close axes are slow to refuse.
// Such a fit is counted as several.
const slow_angle = 20.0.to_radians()
const slow_fit_cost = 6

// A pair within this share of the limits is clear of them.
const well_inside = 0.5

// A mount, and how many pairs agree with it.
data Consensus { mount: Pose<F64>, count: Int }

// A set of pairs that was fitted. `support` is how many of them agree with their mount.
data Lead { chosen: List<Int>, mount: Pose<F64>, support: Int }

type Progress {
  fits_left: Int,
  // Every set that was settled from, and every pair that was in one.
  tried_sets: Set<List<Int>> = Set(),
  tried_pairs: Set<Int> = Set(),
  // The sets that are yet to be varied.
  leads: List<Lead> = [],
}

// `fit` solves some of the pairs, or returns none if it refuses them. `start` is a mount to try
// with the guesses.
pub fn find_consensus(
  problem: Problem,
  start: Pose<F64>?,
  fit: pure fn([MotionPair]) -> Pose<F64>?,
) -> Pose<F64>? {
  claim if result is some(mount) {
    agreeing = agreeing_among(problem.pairs, mount, problem.limits)
    2 * agreeing.size > problem.pairs.size
      and identical(fit(agreeing), some(mount))
      and all_agree(problem.trusted, mount, problem.limits)
  }

  // The first mount to settle needn't be the best, however good its guess looked.
  var best: Consensus? = none
  var progress = Progress { fits_left: fits_for_guesses(problem.pairs.size) }
  var guesses = guess_mounts(problem, start)
  for _ in 0..guesses.size {
    if progress.fits_left <= 0 { break }

    guess = progress.take_best_guess(edit guesses) else break
    if guess.near_count <= count_of(best) { continue }

    // A few wrong pairs that barely agree can drag a good guess away, so it gets a second try.
    for reach in [1.0, well_inside] {
      chosen = problem.nearest_majority(guess.mount, reach).indexes
      found = settle(problem, chosen, edit progress, fit) else continue
      best = better(best, found)
      break
    }
  }

  progress.fits_left = fits_for_variations(problem.pairs.size)
  for _ in 0..progress.fits_left {
    if progress.fits_left <= 0 { break }

    lead = progress.take_best_lead() else break
    for chosen in problem.variations(lead.chosen, lead.mount) {
      if chosen.size <= count_of(best) { continue }
      best = better(best, settle(problem, chosen, edit progress, fit))
    }
  }

  best?.mount
}

// The ordinary case takes one or two fits. But a hard one takes all that it's given, so a long list
// gets fewer, which keeps 10,000 pairs to a few seconds.
fn fits_for_guesses(count: Int) -> Int {
  require count >= 2

  (320_000 / count).clamp(32, 100)
}

fn fits_for_variations(count: Int) -> Int {
  require count >= 2

  (16_000 / count).clamp(16, 200)
}

fn count_of(found: Consensus?) -> Int { found?.count else 0 }

fn better(best: Consensus?, found: Consensus?) -> Consensus? {
  if count_of(found) > count_of(best) { found } else { best }
}

// Refits until just the pairs that were fitted agree with their mount. It gives up at a set of
// pairs that was tried before, as that would lead where it did then.
fn settle(
  problem: Problem,
  first: [Int],
  edit progress: Progress,
  fit: pure fn([MotionPair]) -> Pose<F64>?,
) -> Consensus? {
  claim if result is some(found) {
    agreeing = agreeing_among(problem.pairs, found.mount, problem.limits)
    2 * agreeing.size > problem.pairs.size
      and identical(fit(agreeing), some(found.mount))
      and all_agree(problem.trusted, found.mount, problem.limits)
  }

  Problem { pairs, trusted, limits } = problem
  var chosen = copy first
  for _ in 0..progress.fits_left {
    if progress.fits_left <= 0 or not progress.tried_sets.add(chosen) { return none }
    progress.tried_pairs.extend(chosen)

    members = chosen.map(index => pairs[index])
    mount = try progress.pay_for_fit(members, fit)
    if not problem.is_near_the_trusted(mount) { return none }

    support = members.count(pair => agrees(pair, mount, limits))
    progress.leads.push(Lead { chosen, mount, support })
    if 2 * chosen.size > pairs.size
        and agreeing_indexes(pairs, mount, limits) == chosen
        and trusted.all(pair => agrees(pair, mount, limits)) {
      return Consensus { mount, count: chosen.size }
    }

    chosen = problem.nearest_majority(mount).indexes
  }

  none
}

fn Progress.pay_for_fit(
  edit self,
  pairs: [MotionPair],
  fit: pure fn([MotionPair]) -> Pose<F64>?,
) -> Pose<F64>? {
  claim identical(result, fit(pairs))

  fitted = fit(pairs)
  is_quick =
    fitted is some(mount) and pairs.all(pair => residual_of(pair, mount).angle <= slow_angle)
  @fits_left -= if is_quick { 1 } else { slow_fit_cost }
  fitted
}

// The best guess is the one that a majority is nearest, and then the one that most pairs agree
// with. But many guesses may split the difference between two mounts, have the most pairs and lead
// nowhere. So that they don't use up the fits, a guess with a witness goes first, and above all a
// new witness.
fn Progress.take_best_guess(self, edit guesses: List<Guess>) -> Guess? {
  guesses.remove(try guesses.find_min_by(guess => {
    was_heard = guess.witness is some(index) and @tried_pairs.has(index)
    (guess.reach, guess.witness is none, was_heard, -guess.count)
  }))
}

fn Progress.take_best_lead(edit self) -> Lead? {
  @leads.remove(try @leads.find_max_by(lead => lead.support))
}

fn agreeing_indexes(pairs: [MotionPair], mount: Pose<F64>, limits: AgreementLimits) -> List<Int> {
  claim every index in result { 0 <= index < pairs.size }
  claim identical(result.map(index => pairs[index]), agreeing_among(pairs, mount, limits))

  var indexes = List<Int>()
  for index, pair in pairs {
    if agrees(pair, mount, limits) { indexes.push(index) }
  }

  indexes
}
