// The terms in which `solve` states its claims. None of this is ever run.

import extra/space { Pose }
import ./agreement { is_within }
import ./fit { Cause, defeats_floats }
import ./motion { MotionPair }
import ./residual { Residual, residual_of }
import ./rotation { is_near_half_turn, solve_rotation }
import ./screening { Screening, is_usable, screen }
import ./settings { Settings }
import ./spread { turn_about_separate_axes }

// The pair is usable, and agrees with the mount if there are limits.
pub spec fn is_rightly_kept(pair: MotionPair, mount: Pose<F64>, settings: Settings) -> Bool {
  is_usable(pair, settings.min_angle)
    and if settings.agreement_limits is some(limits) {
      pair.normalized() is some(valid) and is_within(residual_of(valid, mount), limits)
    }
}

// The kept pairs are more than half of the usable ones, and include each of those that's trusted,
// and two that turn about separate axes.
pub spec fn keeps_enough(kept: [Int], pairs: [MotionPair], settings: Settings) -> Bool {
  2 * kept.size > pairs.count(pair => is_usable(pair, settings.min_angle))
    and every index, pair in pairs {
      if pair.trusted and is_usable(pair, settings.min_angle) { kept.has(index) }
    }
    and include_separate_axes(kept, pairs, settings.axis_separation)
}

// Two of the pairs at these indexes have axes more than `separation` apart.
pub spec fn include_separate_axes(indexes: [Int], pairs: [MotionPair], separation: F64) -> Bool {
  any later in 0..indexes.size {
    any earlier in 0..later {
      pairs.get(indexes[earlier]) is some(first)
        and first.normalized() is some(a)
        and pairs.get(indexes[later]) is some(second)
        and second.normalized() is some(b)
        and turn_about_separate_axes(a, b, separation)
    }
  }
}

// Each residual is for the pair at the same index, and for this very mount.
pub spec fn are_residuals_of(
  residuals: [Residual?],
  pairs: [MotionPair],
  mount: Pose<F64>,
) -> Bool {
  residuals.size == pairs.size and every index, pair in pairs {
    identical(residuals[index], pair.normalized().map(valid => residual_of(valid, mount)))
  }
}

// The cause is true of the usable pairs, and none that comes before it is.
pub spec fn is_first_cause(cause: Cause, pairs: [MotionPair], settings: Settings) -> Bool {
  Screening { usable_indexes, usable_pairs, .. } = screen(pairs, settings.min_angle)
  margin = settings.half_turn_margin
  if usable_indexes.size < 2 { return cause == :too_few_pairs }
  if not include_separate_axes(usable_indexes, pairs, settings.axis_separation) {
    return cause == :axes_too_close
  }

  turn = solve_rotation(usable_pairs, margin) else {
    // Nobody is told that half turns are to blame when none was used.
    return cause == :ambiguous_half_turns
      and any pair in usable_pairs { is_near_half_turn(pair.flange, margin) }
  }

  if settings.agreement_limits is none {
    cause == :ill_conditioned and defeats_floats(usable_pairs, turn)
  } else {
    cause == :pairs_disagree
  }
}
