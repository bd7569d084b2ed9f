// The promises that aren't about just one call. Their lemmas are in proofs/promises.stet. This file
// has no "pub module" line, so users can't import it.

part proofs/promises

import ./handeye {
  Calibration, MotionPair, Refusal, Rejection, Settings, solve, the_choice_holds_of_the_input,
}
import ./src/agreement { AgreementLimits, is_within }
import ./src/choice { choose_mount }
import ./src/listing { is_rightly_rejected }
import ./src/motion { as_fitted, normalized, turn_angle, unmarked }
import ./src/reason { lists_each_once }
import ./src/residual { residual_of }
import ./src/rotation { solve_rotation }
import ./src/screening { is_usable, marks_among, screen, usable_indexes_among, usable_pairs_among }

// The tolerance that callers are given is the one that `is_unit` holds the rotation to.
pub proof fn the_stated_tolerance_is_the_proved_one() { claim handeye.unit_tolerance == 1e-12 }

// Taking out a pair that's invalid or turns too little changes neither the mount, nor whether there
// is one, nor the cause of a refusal.
pub proof fn an_unusable_pair_has_no_effect(
  pairs: [MotionPair],
  index: Int,
  others: [MotionPair],
  settings: Settings,
) {
  require 0 <= index < pairs.size
  require identical(others, pairs[..index] + pairs[index + 1..])
  require pairs[index].normalized() is none or turns_less_than(pairs[index], settings.min_angle)

  claim if solve(pairs, settings) returns with_it {
    solve(others, settings) returns without_it and identical(with_it.mount(), without_it.mount())
  }

  claim if solve(others, settings) returns _ { solve(pairs, settings) returns _ }

  claim if solve(pairs, settings) fails Refusal { cause, .. } {
    solve(others, settings) fails Refusal { cause: other_cause, .. } and other_cause == cause
  }

  screening_skips_an_unusable_pair(pairs, index, others, settings.min_angle)
  solve_returns_once_a_mount_is_chosen(pairs, settings)
}

// No pair that was set aside pulls the mount, whatever its reason. The kept pairs give the very
// same one by themselves, without limits.
pub proof fn the_kept_pairs_alone_give_the_mount(
  pairs: [MotionPair],
  settings: Settings,
  calibration: Calibration,
  kept_pairs: [MotionPair],
) {
  require solve(pairs, settings) returns solved and identical(solved, calibration)
  require kept_pairs.size == calibration.kept.size
  require every i, index in calibration.kept { identical(pairs.get(index), some(kept_pairs[i])) }

  claim solve(kept_pairs, without_limits(settings)) returns alone
    and identical(alone.mount(), calibration.mount())
    and alone.rejected.is_empty()

  screening_drops_no_usable_pair(
    kept_pairs,
    calibration.kept.map(index => as_fitted(pairs[index])),
    settings.min_angle,
  )
}

// A pair that's rejected as borderline agrees with the mount, and isn't trusted. `together` holds
// it and the kept pairs, in their order. They give a mount without limits, and it disagrees with
// that.
pub proof fn a_borderline_pair_disagrees_once_it_is_fitted(
  pairs: [MotionPair],
  settings: Settings,
  calibration: Calibration,
  rejection: Rejection,
  indexes: [Int],
  together: [MotionPair],
) {
  require solve(pairs, settings) returns solved and identical(solved, calibration)
  require any each in calibration.rejected { identical(each, rejection) }
  require rejection.reason is :borderline(_)

  spec kept = calibration.kept
  spec place = kept.count(index => index < rejection.index)

  require indexes == kept[..place] + [rejection.index] + kept[place..],
    together.size == indexes.size
  require every i, index in indexes { identical(pairs.get(index), some(together[i])) }

  claim not together[place].trusted
  claim settings.agreement_limits is some(limits)
    and rejection.reason is :borderline(before)
    and identical(calibration.residuals[rejection.index], some(before))
    and is_within(before, limits)

  claim settings.agreement_limits is some(limits)
    and solve(together, without_limits(settings)) returns joint
    and joint.residuals[place] is some(after)
    and not is_within(after, limits)

  a_usable_pair_joins_the_kept_ones(pairs, kept, rejection.index, together, settings.min_angle)
  prove is_rightly_rejected(rejection, pairs, kept, calibration.mount(), settings)
  solve_returns_once_a_mount_is_chosen(together, without_limits(settings))
}

// If every usable pair agrees with the mount that they give together, limits keep them all, and
// leave that mount as it is.
pub proof fn limits_that_every_usable_pair_meets_change_nothing(
  pairs: [MotionPair],
  settings: Settings,
) {
  claim if settings.agreement_limits is some(limits)
      and solve(pairs, without_limits(settings)) returns plain
      and every index in plain.kept {
        plain.residuals[index] is some(residual) and is_within(residual, limits)
      } {
    solve(pairs, settings) returns limited
      and identical(limited.mount(), plain.mount())
      and every index in plain.kept { limited.kept.has(index) }
  }

  if settings.agreement_limits is some(limits)
      and solve(pairs, without_limits(settings)) returns plain {
    a_mount_that_all_agree_with_is_chosen(pairs, settings, limits, plain)
  }
}

// A refusal as too few, for close axes or for half turns stands with limits too.
pub proof fn limits_only_lift_an_ill_conditioned_refusal(pairs: [MotionPair], settings: Settings) {
  claim if solve(pairs, without_limits(settings)) fails Refusal { cause, .. }
      and cause != :ill_conditioned {
    solve(pairs, settings) fails Refusal { cause: limited_cause, .. } and limited_cause == cause
  }
}

// `plain` is the answer with no marks. If it keeps each usable pair that's trusted, as it always
// does without limits, the marks change nothing.
pub proof fn marks_on_pairs_that_are_kept_anyway_change_nothing(
  pairs: [MotionPair],
  bare: [MotionPair],
  settings: Settings,
  plain: Calibration,
) {
  require differ_only_in_marks(pairs, bare), every pair in bare { not pair.trusted }
  require solve(bare, settings) returns solved and identical(solved, plain)
  require every index, pair in pairs {
    if pair.trusted and is_usable(pair, settings.min_angle) { plain.kept.has(index) }
  }

  claim solve(pairs, settings) returns marked and identical(marked, plain)

  marks_that_are_met_change_no_choice(pairs, bare, settings, plain)
  if solve(pairs, settings) returns marked {
    same_rejections(pairs, bare, plain, marked.rejected, settings)
    prove identical(marked.residuals, plain.residuals)
  }
}

// The only refusal that marks can lift is that the pairs disagree.
pub proof fn marks_leave_the_other_refusals(
  pairs: [MotionPair],
  remarked: [MotionPair],
  settings: Settings,
) {
  require differ_only_in_marks(pairs, remarked)

  claim if solve(pairs, settings) fails Refusal { cause, .. } and cause != :pairs_disagree {
    solve(remarked, settings) fails Refusal { cause: other_cause, .. } and other_cause == cause
  }

  screening_ignores_marks(pairs, remarked, settings.min_angle)
}

// Whether half turns leave two mounts follows from how the flange moved. Nothing that the camera
// measured, rightly or wrongly, can settle it.
pub proof fn the_camera_never_settles_half_turns(
  pairs: [MotionPair],
  remeasured: [MotionPair],
  margin: F64,
) {
  require pairs.size >= 2, remeasured.size == pairs.size
  require every index, pair in pairs { identical(remeasured[index].flange, pair.flange) }

  claim (solve_rotation(pairs, margin) is none) == (solve_rotation(remeasured, margin) is none)
}

spec fn without_limits(settings: Settings) -> Settings {
  Settings { ..settings, agreement_limits: none }
}

spec fn turns_less_than(pair: MotionPair, angle: F64) -> Bool {
  (normalized(pair.flange) is some(flange) and turn_angle(flange) < angle)
    or (normalized(pair.camera) is some(camera) and turn_angle(camera) < angle)
}

spec fn differ_only_in_marks(a: [MotionPair], b: [MotionPair]) -> Bool {
  a.size == b.size and every index, pair in a {
    identical(pair.flange, b[index].flange) and identical(pair.camera, b[index].camera)
  }
}
