// Guesses mounts from a few pairs at a time, for the search to start from.

import random { Rng }
import extra/space { Pose }
import ./budget { max_anchored_guesses }
import ./motion { MotionPair }
import ./nearness { Majority, is_near_the_trusted, miss_of, nearest_majority }
import ./offset { solve_offset }
import ./problem { Problem }
import ./refine { refine }
import ./rotation { best_rotation, rough_rotation }

// Two half turns always fit two mounts, so a sample takes three pairs.
const sample_size = 3

// Even if almost half of the pairs are wrong, one sample in eight has none of them.
const sample_count = 200

// Even if almost half of the pairs are wrong, only one list in 65,000 gets no good anchor.
const anchor_count = 16
const trusted_anchor_count = 2

pub data Guess {
  mount: Pose<F64>,
  // If the mount is what one pair says, together with an anchor, this is that pair's place.
  witness: Int?,
  // These are from its nearest majority, and `left_out` is how many pairs aren't in that.
  reach: F64,
  left_out: Int,
  near_count: Int,
}

// `start` is a mount to add to them. Those that are far from a trusted pair are left out.
pub fn guess_mounts(problem: Problem, start: Pose<F64>?) -> List<Guess> {
  // The seed is fixed, so that the same input always gives the same answer.
  var rng = random.new(0), mounts = sampled_mounts(edit rng, problem.pairs)
  if start is some(mount) { mounts.push(mount) }

  anchored_mounts(edit rng, problem)
      .filter_map(((mount, witness)) => rated(problem, mount, witness))
    + mounts.filter_map(mount => rated(problem, mount, none))
}

fn rated(problem: Problem, mount: Pose<F64>, witness: Int?) -> Guess? {
  if not is_near_the_trusted(problem, mount) { return none }

  Majority { places, reach, near_count } = nearest_majority(problem, mount)
  Guess { mount, witness, reach, left_out: problem.pairs.size - places.size, near_count }
}

// A sample can draw a pair twice, which lets two good pairs out of three be found. It needn't pass
// the caller's rules on axes and half turns. Only the kept pairs do.
fn sampled_mounts(edit rng: Rng, pairs: [MotionPair]) -> List<Pose<F64>> {
  require pairs.size >= 2

  var mounts = List<Pose<F64>>()
  for _ in 0..sample_count {
    sample = List.filled_by(sample_size, _ => pairs[rng.below(pairs.size)])
    turn = best_rotation(sample)
    if solve_offset(sample, turn) is some(at) { mounts.push(refine(sample, Pose { turn, at })) }
  }

  mounts
}

// If nearly all of the good pairs turn about one axis, every sample may miss the few that don't. So
// each pair gets its say, together with each of a few anchors, unless an earlier guess from that
// anchor already explains it. Returns each mount with that pair's place.
fn anchored_mounts(edit rng: Rng, problem: Problem) -> List<(Pose<F64>, Int)> {
  pairs = problem.pairs
  anchors = rng.sample(problem.trusted(), trusted_anchor_count) + rng.sample(pairs, anchor_count)
  var mounts = List<(Pose<F64>, Int)>()
  for anchor in anchors {
    var is_explained = List.filled(pairs.size, false)
    for place in widest_first(pairs, anchor) {
      if is_explained[place] { continue }
      if mounts.size >= max_anchored_guesses(pairs.size, sample_count) { return mounts }

      mount = mount_of_two(problem, anchor, pairs[place]) else continue
      mounts.push((mount, place))
      for other, pair in pairs {
        if not is_explained[other] and miss_of(pair, mount, problem.limits) <= 1.0 {
          is_explained[other] = true
        }
      }
    }
  }

  mounts
}

// Orders the pairs by how far they turn across the anchor's axis. The farthest give the best
// guesses.
fn widest_first(pairs: [MotionPair], anchor: MotionPair) -> List<Int> {
  claim every place in result { 0 <= place < pairs.size }

  axis = anchor.flange.turn.to_rotation_vector()
  widths = pairs.map(pair => pair.flange.turn.to_rotation_vector().cross(axis).length())
  widths.sorted_indexes((a, b) => a > b)
}

// Returns none unless both agree with it. That's settled before refining, which takes far longer.
fn mount_of_two(problem: Problem, first: MotionPair, second: MotionPair) -> Pose<F64>? {
  both = [first, second]
  turn = try rough_rotation(first, second)
  rough = Pose { turn, at: try solve_offset(both, turn) }
  if both.all(pair => miss_of(pair, rough, problem.limits) <= 1.0) {
    refine(both, rough)
  } else {
    none
  }
}
