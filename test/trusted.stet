// Times the search from trusted pairs in a long list, where it follows the search without marks.

import handeye { MotionPair }
import random { Rng }
import vectors { vec3 }
import /tests/rig { random_vector, with_limits }
import ./support/pairs { bumped, noisy_pair, unrelated_pair }
import ./support/timing { timed, usual_seconds }

const z_turns = 9_996

// A tilt, as it's measured by a camera that sits 80 farther along the flange's z.
fn raised_tilt(edit rng: Rng) -> MotionPair {
  bumped(noisy_pair(edit rng, vec3(0.7, 0.7 * rng.float(), 0.0)), vec3(0.0, 0.0, 80.0))
}

// The sound tilt is trusted, along with the turns about z from `first_trusted` on.
fn one_tilt_overrules_three(edit rng: Rng, first_trusted: Int, usual: F64) -> Bool {
  var pairs = List.filled_by(z_turns, _ => noisy_pair(edit rng, vec3(0.0, 0.0, 0.5 + rng.float())))
  pairs.push(noisy_pair(edit rng, vec3(0.0, 0.7, 0.0)))
  for edit pair in pairs[first_trusted..] { pair.trusted = true }
  for _ in 0..3 { pairs.push(raised_tilt(edit rng)) }

  run = timed("{z_turns + 1 - first_trusted} trusted", pairs, with_limits(2.0, 10.0))
  run.calibration?.kept == List.filled_by(z_turns + 1, index => index)
    and run.seconds <= 20.0 * usual
}

// Both searches run in vain, on pairs that are the slowest to fit.
fn refusing_is_quick(edit rng: Rng, trusted_count: Int, usual: F64) -> Bool {
  pairs = List.filled_by(10_000, index => MotionPair {
    ..unrelated_pair(edit rng, random_vector(edit rng)),
    trusted: index < trusted_count,
  })

  run = timed("unrelated, {trusted_count} trusted", pairs, with_limits(2.0, 10.0))
  run.cause == :pairs_disagree and run.seconds <= 20.0 * usual
}

fn main() -> u8 {
  var rng = random.new(1)
  usual = usual_seconds(edit rng)
  is_sound = one_tilt_overrules_three(edit rng, z_turns, usual)
    and one_tilt_overrules_three(edit rng, 0, usual)
    and refusing_is_quick(edit rng, 3, usual)
    and refusing_is_quick(edit rng, 5_000, usual)
  if is_sound { 0 } else { 1 }
}
