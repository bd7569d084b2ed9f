// Fits one mount to all of the pairs that it's given. Which pairs those are is decided elsewhere.

import extra/space { Pose, Quat }
import ./motion { MotionPair }
import ./offset { solve_offset }
import ./refine { refine }
import ./rotation { solve_rotation }
import ./settings { Settings }
import ./spread { has_separate_axes }
import ./unit { is_unit, renormalized }

// Why there's no mount. A fit can fail with any of these but the last.
pub table Cause        | advice: Str {
  too_few_pairs        | "fewer than two pairs can be used, so add larger turns"
  axes_too_close       | "the kept pairs turn about nearly the same axis, so add a turn about another"
  ambiguous_half_turns | "the half turns fit two different mounts, so add a shorter turn about another axis"
  ill_conditioned      | "the lengths are too large, or the turns too small or too alike, to compute with"
  pairs_disagree       | "the pairs don't agree on a mount, so check the units, which way round the poses are, and the limits"
}

// The pairs are usable and normalized. The agreement limits play no part.
pub fn fit_mount(pairs: [MotionPair], settings: Settings) -> Pose<F64> fails Cause {
  claim if succeeds {
    is_unit(result.turn) and result.turn.parts[3] >= 0.0 and result.at.is_finite()
  }

  claim if succeeds { solve_rotation(pairs, settings.half_turn_margin) is not none }

  if pairs.size < 2 { fail :too_few_pairs }
  if not has_separate_axes(pairs, settings.axis_separation) { fail :axes_too_close }

  turn = solve_rotation(pairs, settings.half_turn_margin) else fail :ambiguous_half_turns
  at = solve_offset(pairs, turn) else fail :ill_conditioned
  refined = refine(pairs, Pose { turn, at })
  if not refined.at.is_finite() { fail :ill_conditioned }
  Pose { turn: renormalized(refined.turn) else fail :ill_conditioned, at: refined.at }
}

// The same fit, for the search, which has no use for the cause.
pub fn fit_or_none(pairs: [MotionPair], settings: Settings) -> Pose<F64>? {
  some(fit_mount(pairs, settings)) catch _ { none }
}

// The offset can't be solved, or the refined mount has lost its numbers.
pub spec fn defeats_floats(pairs: [MotionPair], turn: Quat<F64>) -> Bool {
  at = solve_offset(pairs, turn) else return true
  refined = refine(pairs, Pose { turn, at })
  not refined.at.is_finite() or renormalized(refined.turn) is none
}
