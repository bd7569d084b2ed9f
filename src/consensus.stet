// Searches for the mount that keeps the most pairs, and that those pairs alone give. It refits each
// promising guess until the pairs that agree stay the same, and then varies the sets that it
// fitted.

import extra/space { Pose }
import ./agreement { agrees }
import ./budget { Budget }
import ./guesses { Guess, guess_mounts }
import ./keeping { Consensus, checked_consensus, is_allowed }
import ./nearness { is_near_the_trusted, nearest_majority, variations }
import ./problem { Problem }
import ./selection { is_selection }

// A pair within this share of the limits is clear of them.
const well_inside = 0.5

// A set of pairs that was fitted. `support` is how many of them agree with their mount.
data Lead { chosen: List<Int>, mount: Pose<F64>, support: Int }

// What the search has tried, which both of its phases share.
type History {
  // Every set that was settled from, and every pair that was in one.
  tried_sets: Set<List<Int>> = Set(),
  tried_pairs: Set<Int> = Set(),
  // The sets that are yet to be varied.
  leads: List<Lead> = [],
}

// Guesses are tried from the lowest rank up, and these fields are compared in this order.
type Rank {
  // The guess that a majority is nearest goes first. All those that a majority agrees with tie.
  reach: F64,
  // Many guesses may split the difference between two mounts, have the most pairs and lead nowhere.
  // So that they don't use up the fits, one that has a witness goes before one that doesn't.
  lacks_witness: Bool,
  // A new witness goes before one that has already been fitted.
  witness_was_tried: Bool,
  // Last, the guess that leaves the fewest pairs out of its majority goes first.
  left_out: Int,
}

Rank is Ordered

// `start` is a mount to try with the guesses.
pub fn find_consensus(problem: Problem, start: Pose<F64>?) -> Consensus? {
  claim if result is some(found) { is_allowed(found, problem) }

  var history = History {}
  from_guesses = try_guesses(problem, start, edit history)
  try_variations(problem, from_guesses, edit history)
}

// Settles every guess that could beat the best mount so far. The first mount to settle needn't be
// the best, however good its guess looked.
fn try_guesses(problem: Problem, start: Pose<F64>?, edit history: History) -> Consensus? {
  claim if result is some(found) { is_allowed(found, problem) }

  var best: Consensus? = none
  var budget = Budget.for_guesses(problem.pairs.size)
  var guesses = guess_mounts(problem, start)
  for _ in 0..guesses.size {
    if budget.is_spent() { break }

    guesses.retain(guess => guess.near_count > count_of(best))
    guess = history.take_best_guess(edit guesses) else break

    // A few wrong pairs that barely agree can drag a good guess away, so it gets a second try.
    for reach in [1.0, well_inside] {
      chosen = nearest_majority(problem, guess.mount, reach).places
      found = settle(problem, chosen, edit history, edit budget) else continue
      best = better(best, found)
      break
    }
  }

  best
}

// Varies the sets that were fitted, and returns `to_beat` unless one leads to more pairs.
fn try_variations(problem: Problem, take to_beat: Consensus?, edit history: History) -> Consensus? {
  proved require if to_beat is some(found) { is_allowed(found, problem) }

  claim if result is some(found) { is_allowed(found, problem) }

  var best = to_beat
  var budget = Budget.for_variations(problem.pairs.size)
  for _ in 0..budget.fits_left {
    if budget.is_spent() { break }

    lead = history.take_best_lead() else break
    for chosen in variations(problem, lead.chosen, lead.mount) {
      if chosen.size <= count_of(best) { continue }
      best = better(best, settle(problem, chosen, edit history, edit budget))
    }
  }

  best
}

fn count_of(found: Consensus?) -> Int { found?.places.size else 0 }

// A tie goes to the one that was found first.
fn better(take best: Consensus?, take found: Consensus?) -> Consensus? {
  if count_of(found) > count_of(best) { found } else { best }
}

// Refits until the pairs that were fitted are the ones that their mount keeps. It gives up at a set
// of pairs that was tried before, as that would lead where it did then.
fn settle(
  problem: Problem,
  first: [Int],
  edit history: History,
  edit budget: Budget,
) -> Consensus? {
  proved require is_selection(first, problem.pairs.size)

  claim if result is some(found) { is_allowed(found, problem) }

  var chosen = copy first
  for _ in 0..budget.fits_left {
    // Refitting only ever chooses among the problem's own pairs.
    invariant is_selection(chosen, problem.pairs.size)

    if budget.is_spent() or not history.tried_sets.add(chosen) { return none }
    history.tried_pairs.extend(chosen)

    members = problem.pairs_at(chosen)
    mount = try budget.fit(members, problem.settings)
    if not is_near_the_trusted(problem, mount) { return none }

    support = members.count(pair => agrees(pair, mount, problem.limits))
    history.leads.push(Lead { chosen, mount, support })
    if checked_consensus(problem, chosen, mount, edit budget) is some(found) { return found }

    chosen = nearest_majority(problem, mount).places
  }

  none
}

fn History.rank_of(self, guess: Guess) -> Rank {
  Rank {
    reach: guess.reach,
    lacks_witness: guess.witness is none,
    witness_was_tried: guess.witness is some(place) and @tried_pairs.has(place),
    left_out: guess.left_out,
  }
}

fn History.take_best_guess(self, edit guesses: List<Guess>) -> Guess? {
  guesses.remove(try guesses.find_min_by(guess => @rank_of(guess)))
}

fn History.take_best_lead(edit self) -> Lead? {
  @leads.remove(try @leads.find_max_by(lead => lead.support))
}
