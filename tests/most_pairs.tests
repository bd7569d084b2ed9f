// Compares the search with a model that tries every set of pairs, on short lists. Lengths are in
// millimeters.

import handeye { MotionPair, solve }
import random { Rng }
import extra/space { Pose }
import /src/residual { residual_of }
import ./cell { bracket, indexes, limited, move }
import ./rig { random_vector, turn, x_axis, y_axis, z_axis }

fn agrees(pair: MotionPair, mount: Pose<F64>) -> Bool {
  residual = residual_of(pair, mount)
  residual.angle <= 1.0.to_radians() and residual.distance <= 5.0
}

fn mount_of(pairs: [MotionPair], chosen: [Int]) -> Pose<F64>? {
  some(solve(chosen.map(index => pairs[index])).mount()) catch _ { none }
}

// The rules allow an answer that keeps just these pairs. All of the pairs are usable.
fn may_keep(pairs: [MotionPair], kept: [Int]) -> Bool {
  left_out = indexes(pairs.size).filter(index => not kept.has(index))
  if kept.size <= left_out.size or left_out.any(index => pairs[index].trusted) { return false }

  mount = mount_of(pairs, kept) else return false
  kept.all(index => agrees(pairs[index], mount))
    and left_out.all(
      index => not agrees(pairs[index], mount) or spoils_its_own_fit(pairs, kept, index)
    )
}

fn spoils_its_own_fit(pairs: [MotionPair], kept: [Int], index: Int) -> Bool {
  mount_of(pairs, (kept + [index]).sorted()) is some(together)
    and not agrees(pairs[index], together)
}

fn may_keep_more(pairs: [MotionPair], count: Int) -> Bool {
  indexes(1 << pairs.size).any(bits => {
    kept = indexes(pairs.size).filter(index => ((bits >> index) & 1) == 1)
    kept.size > count and may_keep(pairs, kept)
  })
}

fn expect_the_most_pairs(pairs: [MotionPair]) {
  kept = solve(pairs, limited).kept catch _ { [] }
  expect kept.is_empty() or may_keep(pairs, kept)
  expect not may_keep_more(pairs, kept.size)
}

// Twelve exact pairs in any order. Three or four of the tilts are from a camera that was bumped,
// mostly along z, and now and then a pair is trusted.
fn bumped_cell(edit rng: Rng) -> List<MotionPair> {
  shift =
    [x_axis, y_axis][rng.below(2)] * (8.0 * rng.float()) + z_axis * (10.0 + 70.0 * rng.float())
  bumped = Pose { ..bracket, at: bracket.at + shift }
  (wrong, tilts) = (rng.between(3, 4), rng.between(5, 8))
  var pairs = List.filled_by(12, index => {
    axis = if index < tilts { [x_axis, y_axis][rng.below(2)] } else { z_axis }
    degrees = [30.0, 45.0, 60.0, 90.0, 120.0][rng.below(5)]
    pair = move(axis, degrees, if index < wrong { bumped } else { bracket })
    MotionPair { ..pair, trusted: rng.chance(0.03) }
  })

  rng.shuffle(edit pairs)
  pairs
}

test "with a bumped camera, no mount keeps more pairs than the one that's returned" (seed: u32) {
  set_time_limit(120s)
  var rng = random.new(seed)
  for _ in 0..4 { expect_the_most_pairs(bumped_cell(edit rng)) }
}

// Twelve pairs in any order, of which up to four are near the limit on distance. Those may repeat
// each other, and may be trusted.
fn cell_near_the_limits(edit rng: Rng) -> List<MotionPair> {
  var pairs = List.filled_by(
    12,
    index => move([x_axis, y_axis, z_axis, z_axis][index % 4], 20.0 + 100.0 * rng.float()),
  )
  rng.shuffle(edit pairs)
  for index in 0..rng.between(1, 4) {
    pairs[index].camera =
      pairs[index].camera.times(turn(random_vector(edit rng), 0.9 * rng.float()))
    pairs[index].camera.at += random_vector(edit rng).normalize_or_zero()
      * (4.8 + 0.25 * rng.float())
    if rng.chance(0.3) { pairs[index] = pairs[0] }
    pairs[index].trusted = rng.chance(0.1)
  }

  rng.shuffle(edit pairs)
  pairs
}

test "with pairs near the limits, there's a mount if the rules allow one, and it keeps the most" (
  seed: u32,
) {
  set_time_limit(120s)
  var rng = random.new(seed)
  for _ in 0..2 { expect_the_most_pairs(cell_near_the_limits(edit rng)) }
}
