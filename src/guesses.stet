// Guesses mounts from small samples of the pairs, for the search to start from.

import random { Rng }
import extra/space { Pose }
import ./motion { MotionPair }
import ./offset { solve_offset }
import ./problem { Majority, Problem }
import ./refine { refine }
import ./rotation { best_rotation }
import ./spread { axis_of }

// Two half turns always fit two mounts, so a sample takes three pairs.
const sample_size = 3

// Even if almost half of the pairs are wrong, one sample in eight has none of them.
const sample_count = 200

// A mount, with its nearest majority's reach and counts.
pub data Guess { mount: Pose<F64>, reach: F64, count: Int, near_count: Int }

// The guess that most pairs agree with goes first, or else the one that a majority is nearest.
// `start` is a mount to rank with the others.
pub fn ranked_guesses(problem: Problem, start: Pose<F64>?) -> List<Guess> {
  // If nearly all of the pairs turn about one axis, every sample may miss the few that don't.
  var mounts = guess_mounts(problem.pairs, problem.trusted)
  if start is some(mount) { mounts.push(mount) }

  var guesses = mounts.filter(mount => problem.is_near_the_trusted(mount)).map(mount => {
    Majority { indexes, reach, near_count } = problem.nearest_majority(mount)
    Guess { mount, reach, count: indexes.size, near_count }
  })

  guesses.sort_by(guess => (guess.reach, -guess.count))
  guesses
}

// The seed is fixed, so that the same input always gives the same answer.
fn guess_mounts(pairs: [MotionPair], trusted: [MotionPair]) -> List<Pose<F64>> {
  require pairs.size >= 2

  var rng = random.new(0), guesses = List<Pose<F64>>()
  for _ in 0..sample_count {
    if guess_from(draw_sample(edit rng, pairs, trusted)) is some(guess) { guesses.push(guess) }
  }

  // If many are trusted, every sample may miss the one that tells two mounts apart.
  if trusted.size >= 2 and guess_from(trusted) is some(guess) { guesses.push(guess) }

  guesses
}

// A sample can draw a pair twice, which lets two good pairs out of three be found.
fn draw_sample(edit rng: Rng, pairs: [MotionPair], trusted: [MotionPair]) -> List<MotionPair> {
  require pairs.size >= 2

  var sample = List.filled_by(sample_size, _ => pairs[rng.below(pairs.size)])
  if trusted.is_empty() { return sample }

  // In a long list, chance would seldom draw a trusted pair, or one of the few about another axis.
  // Those aren't always favored, since most of them may be wrong.
  sample[0] = trusted[rng.below(trusted.size)]
  for i in 1..sample.size {
    if rng.chance(0.5) { sample[i] = draw_across(edit rng, pairs, sample[i - 1]) }
  }

  sample
}

// A pair is the likelier, the farther its axis is from `other`'s. If none is apart, it's `other`.
fn draw_across(edit rng: Rng, pairs: [MotionPair], other: MotionPair) -> MotionPair {
  axis = axis_of(other.flange)
  weights = pairs.map(pair => axis_of(pair.flange).cross(axis).length_squared())
  if rng.weighted(weights) is some(index) { pairs[index] } else { other }
}

// A sample needn't pass the caller's rules on axes and half turns. Only the kept pairs do.
fn guess_from(sample: [MotionPair]) -> Pose<F64>? {
  turn = best_rotation(sample)
  refine(sample, Pose { turn, at: try solve_offset(sample, turn) })
}
