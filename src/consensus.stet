// Searches for a mount that most of the pairs agree with, and that those pairs alone give. It
// guesses mounts from small samples, and then refits to the pairs that agree until they stay the
// same.

import random { Rng }
import sorted { select_nth }
import extra/space { Pose }
import ./agreement { AgreementLimits, agreeing_among, agrees, all_agree }
import ./motion { MotionPair }
import ./offset { solve_offset }
import ./refine { refine }
import ./residual { residual_of }
import ./rotation { best_rotation }
import ./spread { axis_of }

// Two half turns always fit two mounts, so a sample takes three pairs.
const sample_size = 3

// Even if almost half of the pairs are wrong, one sample in eight has none of them.
const sample_count = 200

// A good pair can look this many times the limits out, from a mount that was fitted without it.
const near_miss = 3.0

// A mount, and how many pairs agree with it.
data Consensus { mount: Pose<F64>, count: Int }

// The pairs that miss a mount by at most `reach` times the limits.
data Majority { indexes: List<Int>, reach: F64 }

// The pairs are normalized, and `fit` solves some of them, or returns none if it refuses them.
// `trusted` holds those of them that have to agree, and `start` is a mount to try with the guesses.
pub fn find_consensus(
  pairs: [MotionPair],
  trusted: [MotionPair],
  limits: AgreementLimits,
  start: Pose<F64>?,
  fit: pure fn([MotionPair]) -> Pose<F64>?,
) -> Pose<F64>? {
  require pairs.size >= 2

  claim if result is some(mount) {
    agreeing = agreeing_among(pairs, mount, limits)
    2 * agreeing.size > pairs.size
      and identical(fit(agreeing), some(mount))
      and all_agree(trusted, mount, limits)
  }

  // If nearly all of the pairs turn about one axis, every sample may miss the few that don't.
  var guesses = guess_mounts(pairs, trusted)
  if start is some(mount) { guesses.push(mount) }

  // The guess that most pairs agree with goes first, or else the one that a majority is nearest.
  guesses.sort_by(guess => {
    majority = nearest_majority(pairs, trusted, guess, limits, 1.0)
    (majority.reach, -majority.indexes.size)
  })

  var tried = List<List<Int>>()
  for guess in guesses {
    found = settle(pairs, trusted, guess, limits, 1.0, edit tried, fit) else continue

    // The pairs that were only just left out may agree once they're fitted too.
    wider = settle(pairs, trusted, found.mount, limits, near_miss, edit tried, fit)
      else return found.mount
    return if wider.count > found.count { wider.mount } else { found.mount }
  }

  none
}

// The seed is fixed, so that the same input always gives the same answer.
fn guess_mounts(pairs: [MotionPair], trusted: [MotionPair]) -> List<Pose<F64>> {
  require pairs.size >= 2

  var rng = random.new(0), guesses = List<Pose<F64>>()
  for _ in 0..sample_count {
    if guess_from(draw_sample(edit rng, pairs, trusted)) is some(guess) { guesses.push(guess) }
  }

  // If many are trusted, every sample may miss the one that tells two mounts apart.
  if trusted.size >= 2 and guess_from(trusted) is some(guess) { guesses.push(guess) }

  guesses
}

// A sample can draw a pair twice, which lets two good pairs out of three be found.
fn draw_sample(edit rng: Rng, pairs: [MotionPair], trusted: [MotionPair]) -> List<MotionPair> {
  require pairs.size >= 2

  var sample = List.filled_by(sample_size, _ => pairs[rng.below(pairs.size)])
  if trusted.is_empty() { return sample }

  // In a long list, chance would seldom draw a trusted pair, or one of the few about another axis.
  // Those aren't always favored, since most of them may be wrong.
  sample[0] = trusted[rng.below(trusted.size)]
  for i in 1..sample.size {
    if rng.chance(0.5) { sample[i] = draw_across(edit rng, pairs, sample[i - 1]) }
  }

  sample
}

// A pair is the likelier, the farther its axis is from `other`'s. If none is apart, it's `other`.
fn draw_across(edit rng: Rng, pairs: [MotionPair], other: MotionPair) -> MotionPair {
  axis = axis_of(other.flange)
  weights = pairs.map(pair => axis_of(pair.flange).cross(axis).length_squared())
  if rng.weighted(weights) is some(index) { pairs[index] } else { other }
}

// A sample needn't pass the caller's rules on axes and half turns. Only the kept pairs do.
fn guess_from(sample: [MotionPair]) -> Pose<F64>? {
  turn = best_rotation(sample)
  refine(sample, Pose { turn, at: try solve_offset(sample, turn) })
}

// Refits until just the pairs that were fitted agree with their mount. It gives up at a set of
// pairs that's in `tried`, as that would lead where it did before.
fn settle(
  pairs: [MotionPair],
  trusted: [MotionPair],
  guess: Pose<F64>,
  limits: AgreementLimits,
  first_reach: F64,
  edit tried: List<List<Int>>,
  fit: pure fn([MotionPair]) -> Pose<F64>?,
) -> Consensus? {
  require pairs.size >= 2

  claim if result is some(found) {
    agreeing = agreeing_among(pairs, found.mount, limits)
    2 * agreeing.size > pairs.size
      and identical(fit(agreeing), some(found.mount))
      and all_agree(trusted, found.mount, limits)
  }

  var mount = guess, reach = first_reach
  for _ in tried.size..max_fits(pairs.size) {
    // Reaching that far would take in the wrong pairs too, and those are the slowest to fit.
    if trusted.any(pair => limits_missed_by(pair, mount, limits) > near_miss) { return none }

    chosen = nearest_majority(pairs, trusted, mount, limits, reach).indexes
    if tried.has(chosen) { return none }
    tried.push(chosen)

    mount = try fit(chosen.map(index => pairs[index]))
    if 2 * chosen.size > pairs.size
        and agreeing_indexes(pairs, mount, limits) == chosen
        and trusted.all(pair => agrees(pair, mount, limits)) {
      return Consensus { mount, count: chosen.size }
    }

    reach = 1.0
  }

  none
}

// The ordinary case takes one or two fits. But 10,000 pairs that contradict each other can take
// almost half a second for each, so a long list gets fewer tries.
fn max_fits(count: Int) -> Int {
  require count >= 2

  (80_000 / count).clamp(8, 100)
}

fn agreeing_indexes(pairs: [MotionPair], mount: Pose<F64>, limits: AgreementLimits) -> List<Int> {
  claim every index in result { 0 <= index < pairs.size }
  claim identical(result.map(index => pairs[index]), agreeing_among(pairs, mount, limits))

  var indexes = List<Int>()
  for index, pair in pairs {
    if agrees(pair, mount, limits) { indexes.push(index) }
  }

  indexes
}

// Returns the pairs within `least_reach` times the limits. A rough guess may have too few of those,
// and then the reach grows until it takes in more than half, and all of the trusted ones.
fn nearest_majority(
  pairs: [MotionPair],
  trusted: [MotionPair],
  mount: Pose<F64>,
  limits: AgreementLimits,
  least_reach: F64,
) -> Majority {
  require pairs.size >= 2

  claim every index in result.indexes { 0 <= index < pairs.size }

  misses = pairs.map(pair => limits_missed_by(pair, mount, limits))
  var ranked = copy misses
  select_nth(edit ranked, pairs.size / 2, (a, b) => a < b)
  var reach = max(least_reach, ranked[pairs.size / 2])
  for pair in trusted { reach = max(reach, limits_missed_by(pair, mount, limits)) }

  var indexes = List<Int>()
  for index, miss in misses {
    if miss <= reach { indexes.push(index) }
  }

  Majority { indexes, reach }
}

// The larger of the residual's two parts, as a multiple of its limit. An overflow ranks last.
fn limits_missed_by(pair: MotionPair, mount: Pose<F64>, limits: AgreementLimits) -> F64 {
  residual = residual_of(pair, mount)
  if residual.angle.is_nan() or residual.distance.is_nan() { return F64.infinity() }
  max(residual.angle / limits.angle, residual.distance / limits.distance)
}
