// Searches for the mount that keeps the most pairs, and that those pairs alone give. It refits each
// promising guess until the pairs that agree stay the same, and then varies the sets that it
// fitted.

import extra/space { Pose }
import ./agreement { agrees }
import ./fit { fit_or_none }
import ./guesses { Guess, guess_mounts }
import ./keeping { Consensus, agreeing_outsiders, is_allowed, spoils_its_own_fit }
import ./motion { MotionPair }
import ./nearness { is_near_the_trusted, nearest_majority, variations }
import ./problem { Problem }
import ./residual { residual_of }
import ./selection { a_gap_makes_it_shorter, is_selection }
import ./settings { Settings }

// Pairs that contradict each other by this much are slow to fit, and close axes are slow to refuse.
const slow_angle = 20.0.to_radians()

// A pair within this share of the limits is clear of them.
const well_inside = 0.5

// A set of pairs that was fitted. `support` is how many of them agree with their mount.
data Lead { chosen: List<Int>, mount: Pose<F64>, support: Int }

type Progress {
  fits_left: Int,
  // Every set that was settled from, and every pair that was in one.
  tried_sets: Set<List<Int>> = Set(),
  tried_pairs: Set<Int> = Set(),
  // The sets that are yet to be varied.
  leads: List<Lead> = [],
}

// `start` is a mount to try with the guesses.
pub fn find_consensus(problem: Problem, start: Pose<F64>?) -> Consensus? {
  claim if result is some(found) { is_allowed(found, problem) }

  // The first mount to settle needn't be the best, however good its guess looked.
  var best: Consensus? = none
  var progress = Progress { fits_left: fits_for_guesses(problem.pairs.size) }
  var guesses = guess_mounts(problem, start)
  for _ in 0..guesses.size {
    if progress.fits_left <= 0 { break }

    guesses.retain(guess => guess.near_count > count_of(best))
    guess = progress.take_best_guess(edit guesses) else break

    // A few wrong pairs that barely agree can drag a good guess away, so it gets a second try.
    for reach in [1.0, well_inside] {
      chosen = nearest_majority(problem, guess.mount, reach).places
      found = settle(problem, chosen, edit progress) else continue
      best = better(best, found)
      break
    }
  }

  progress.fits_left = fits_for_variations(problem.pairs.size)
  for _ in 0..progress.fits_left {
    if progress.fits_left <= 0 { break }

    lead = progress.take_best_lead() else break
    for chosen in variations(problem, lead.chosen, lead.mount) {
      if chosen.size <= count_of(best) { continue }
      best = better(best, settle(problem, chosen, edit progress))
    }
  }

  best
}

// The ordinary case takes one or two fits. But a hard one takes all that it's given, so a long list
// gets fewer, which keeps 10,000 pairs to a few seconds.
fn fits_for_guesses(count: Int) -> Int {
  require count >= 2

  (320_000 / count).clamp(32, 100)
}

fn fits_for_variations(count: Int) -> Int {
  require count >= 2

  (16_000 / count).clamp(16, 200)
}

// A slow fit counts as several, but only where there are enough pairs for its time to matter.
fn slow_fit_cost(count: Size) -> Int { count.ceil_div(500).clamp(1, 8) }

fn count_of(found: Consensus?) -> Int { found?.places.size else 0 }

fn better(take best: Consensus?, take found: Consensus?) -> Consensus? {
  if count_of(found) > count_of(best) { found } else { best }
}

// Refits until the pairs that were fitted are the ones that their mount keeps. It gives up at a set
// of pairs that was tried before, as that would lead where it did then.
fn settle(problem: Problem, first: [Int], edit progress: Progress) -> Consensus? {
  proved require is_selection(first, problem.pairs.size)

  claim if result is some(found) { is_allowed(found, problem) }

  Problem { pairs, limits, .. } = problem
  var chosen = copy first
  for _ in 0..progress.fits_left {
    if progress.fits_left <= 0 or not progress.tried_sets.add(chosen) { return none }
    progress.tried_pairs.extend(chosen)

    members = chosen.map(place => pairs[place])
    mount = try progress.pay_for_fit(members, problem.settings)
    if not is_near_the_trusted(problem, mount) { return none }

    support = members.count(pair => agrees(pair, mount, limits))
    progress.leads.push(Lead { chosen, mount, support })
    found = Consensus { mount, places: chosen }
    if may_return(problem, found, edit progress) { return found }

    chosen = nearest_majority(problem, mount).places
  }

  none
}

// Checks an answer against the rules. It also says no if there are too few fits left to tell.
fn may_return(problem: Problem, found: Consensus, edit progress: Progress) -> Bool {
  proved require is_selection(found.places, problem.pairs.size)
  proved require identical(
    fit_or_none(found.places.map(place => problem.pairs[place]), problem.settings),
    some(found.mount),
  )

  claim if result { is_allowed(found, problem) }

  if 2 * found.places.size <= problem.pairs.size { return false }
  outsiders = agreeing_outsiders(problem, found.places, found.mount) else return false
  if outsiders.size > max(progress.fits_left, 0) { return false }

  for done, place in outsiders {
    invariant every each in outsiders[..done] {
      spoils_its_own_fit(problem.pairs, found.places, each, problem.limits, problem.settings)
    }

    if not is_borderline(problem, found.places, place, edit progress) { return false }
  }

  true
}

// The pair at `place` agrees with the mount of the kept pairs, and isn't one of them.
fn is_borderline(problem: Problem, places: [Int], place: Int, edit progress: Progress) -> Bool {
  proved require is_selection(places, problem.pairs.size)
  proved require 0 <= place < problem.pairs.size and not places.has(place)

  claim result == spoils_its_own_fit(problem.pairs, places, place, problem.limits, problem.settings)

  proof a_gap_makes_it_shorter(places, problem.pairs.size, place)
  pair = problem.pairs[place]
  members = places.map(each => problem.pairs[each])
  earlier = places.count(each => each < place)
  together = progress.pay_for_fit(
    members[..earlier] + [pair] + members[earlier..],
    problem.settings,
  ) else return false
  not agrees(pair, together, problem.limits)
}

fn Progress.pay_for_fit(edit self, pairs: [MotionPair], settings: Settings) -> Pose<F64>? {
  claim identical(result, fit_or_none(pairs, settings))

  fitted = fit_or_none(pairs, settings)
  is_quick =
    fitted is some(mount) and pairs.all(pair => residual_of(pair, mount).angle <= slow_angle)
  @fits_left -= if is_quick { 1 } else { slow_fit_cost(pairs.size) }
  fitted
}

// The best guess is the one that a majority is nearest, and then the one that most pairs agree
// with. But many guesses may split the difference between two mounts, have the most pairs and lead
// nowhere. So that they don't use up the fits, a guess with a witness goes first, and above all a
// new witness.
fn Progress.take_best_guess(self, edit guesses: List<Guess>) -> Guess? {
  guesses.remove(try guesses.find_min_by(guess => {
    was_heard = guess.witness is some(place) and @tried_pairs.has(place)
    (guess.reach, guess.witness is none, was_heard, -guess.count)
  }))
}

fn Progress.take_best_lead(edit self) -> Lead? {
  @leads.remove(try @leads.find_max_by(lead => lead.support))
}
