// Rules that aren't about just one call. This file has no "pub module" line, so users can't import
// it.

import ./handeye { MotionPair, Refusal, Settings, solve }
import ./src/motion { normalized, turn_angle }
import ./src/rotation { solve_rotation }
import ./src/screening { screen }

// The tolerance that callers are given is the one that `is_unit` holds the rotation to.
pub proof fn the_stated_tolerance_is_the_proved_one() { claim handeye.unit_tolerance == 1e-12 }

// Taking out a pair that's invalid or turns too little changes neither the mount, nor whether there
// is one, nor the cause of a refusal.
pub proof fn a_pair_set_aside_has_no_effect(
  pairs: [MotionPair],
  index: Int,
  others: [MotionPair],
  settings: Settings,
) {
  require 0 <= index < pairs.size
  require identical(others, pairs[..index] + pairs[index + 1..])
  require pairs[index].normalized() is none or turns_less_than(pairs[index], settings.min_angle)

  claim if solve(pairs, settings) returns with_it {
    solve(others, settings) returns without_it and identical(with_it.mount(), without_it.mount())
  }

  claim if solve(others, settings) returns _ { solve(pairs, settings) returns _ }

  claim if solve(pairs, settings) fails Refusal { cause, .. } {
    solve(others, settings) fails Refusal { cause: other_cause, .. } and other_cause == cause
  }

  prove identical(pairs, pairs[..index] + [pairs[index]] + pairs[index + 1..])
  prove identical(
    screen(pairs, settings.min_angle).kept_pairs,
    screen(others, settings.min_angle).kept_pairs,
  )
}

spec fn turns_less_than(pair: MotionPair, angle: F64) -> Bool {
  (normalized(pair.flange) is some(flange) and turn_angle(flange) < angle)
    or (normalized(pair.camera) is some(camera) and turn_angle(camera) < angle)
}

// Whether half turns leave two mounts follows from how the flange moved. Nothing that the camera
// measured, rightly or wrongly, can settle it.
pub proof fn the_camera_never_settles_half_turns(
  pairs: [MotionPair],
  remeasured: [MotionPair],
  margin: F64,
) {
  require pairs.size >= 2, remeasured.size == pairs.size
  require every index, pair in pairs { identical(remeasured[index].flange, pair.flange) }

  claim (solve_rotation(pairs, margin) is none) == (solve_rotation(remeasured, margin) is none)
}
