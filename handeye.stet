// Solves a camera's mounting rotation and offset on a robot flange from paired motions.
//
//     calibration = handeye.solve(pairs)
//     camera_in_base = calibration.camera_pose(flange_in_base)
//
// Angles are in radians. Lengths are in any one unit.

pub module

must only panic explicitly

part proofs/solve

import vectors { Vec3 }
import extra/space { Pose, Quat }
import ./src/agreement
import ./src/choice { choose_mount }
import ./src/fit { fit_mount }
import ./src/keeping { Consensus, is_allowed, spoils_its_own_fit }
import ./src/listing { covers_the_agreeing, is_rightly_rejected, list_rejected }
import ./src/motion { as_fitted, normalized_or_nan, unmarked }
import ./src/problem { Problem }
import ./src/reason { lists_each_once }
import ./src/residual { residual_of }
import ./src/rules {
  are_residuals_of, include_separate_axes, is_first_cause, is_rightly_kept, keeps_enough,
}
import ./src/screening { Screening, is_usable, screen, splits_by_usability }
import ./src/selection { a_gap_makes_it_shorter, is_selection, narrowed, selects_in_order }
import ./src/settings
import ./src/spread { is_new_axis }
import ./src/unit { is_unit }

pub type Station = motion.Station
pub type MotionPair = motion.MotionPair
pub type Settings = settings.Settings
pub type AgreementLimits = agreement.AgreementLimits
pub type Cause = fit.Cause
pub type Reason = reason.Reason
pub type Rejection = reason.Rejection
pub type Residual = residual.Residual

// The squares of a returned rotation's four parts add up to 1, to within this.
pub const unit_tolerance = unit.unit_tolerance

// An angle above zero, and at most a half turn.
pub type TurnAngle = motion.TurnAngle

// A finite length above zero.
pub type Distance = agreement.Distance

// An angle above zero, and less than a right angle.
pub type AxisAngle = settings.AxisAngle

// A point `p` in the camera's frame is at `rotation.rotate(p) + offset` in the flange's.
pub data Calibration {
  rotation: Quat<F64>,
  offset: Vec3<F64>,
  // The indexes of the pairs that were used, in ascending order.
  kept: List<Int>,
  // All the other pairs, in ascending order.
  rejected: List<Rejection>,
  // One for each input pair, kept or not. It's none only if the pair has an invalid motion.
  residuals: List<Residual?>,
}

// Returns the camera's pose in the flange's frame.
pub fn Calibration.mount(self) -> Pose<F64> { Pose { turn: @rotation, at: @offset } }

// Returns the camera's pose in the robot's base frame, given the flange's. It's all NaNs if the
// flange's pose is invalid.
pub fn Calibration.camera_pose(self, flange: Pose<F64>) -> Pose<F64> {
  normalized_or_nan(flange).times(@mount())
}

// Why there's no calibration. It has the same lists, so that a tool can still show them.
pub data Refusal { cause: Cause, kept: List<Int>, rejected: List<Rejection> }

Refusal is Shown {
  fn text(self) -> Text {
    "{@cause.advice} ({@kept.size} kept, {@rejected.size} set aside)"
  }
}

// Returns the mount that best fits the kept pairs.
pub fn solve(pairs: [MotionPair], settings: Settings = Settings {}) -> Calibration fails Refusal {
  claim never panics
  claim terminates

  // Each pair is listed once, and what's said of it is true.
  claim if succeeds {
    lists_each_once(result.kept, result.rejected, pairs.size)
      and every index in result.kept { is_rightly_kept(pairs[index], result.mount(), settings) }
      and every each in result.rejected {
        is_rightly_rejected(each, pairs, result.kept, result.mount(), settings)
      }
  }

  claim if succeeds { keeps_enough(result.kept, pairs, settings) }

  // The mount is the one that the kept pairs give, so they pass the rule on half turns by
  // themselves.
  claim if succeeds {
    fit_mount(result.kept.map(index => as_fitted(pairs[index])), settings) returns mount
      and identical(result.mount(), mount)
  }

  claim if succeeds {
    is_unit(result.rotation) and result.rotation.parts[3] >= 0.0 and result.offset.is_finite()
  }

  claim if succeeds { are_residuals_of(result.residuals, pairs, result.mount()) }

  // A refusal lists just the usable pairs as kept.
  claim if fails refusal {
    lists_each_once(refusal.kept, refusal.rejected, pairs.size)
      and splits_by_usability(refusal.kept, refusal.rejected, pairs, settings.min_angle)
      and is_first_cause(refusal.cause, pairs, settings)
  }

  // The usable pairs and their marks, and nothing else, decide the mount or the refusal's cause.
  spec screened = screen(pairs, settings.min_angle)
  claim if choose_mount(screened.usable_pairs, screened.marks, settings) returns chosen {
    succeeds
      and identical(result.mount(), chosen.mount)
      and result.kept == chosen.places.map(place => screened.usable_indexes[place])
  } else {
    fails refusal
      and choose_mount(screened.usable_pairs, screened.marks, settings) fails cause
      and refusal.cause == cause
  }

  screening = screen(pairs, settings.min_angle)
  found = choose_mount(screening.usable_pairs, screening.marks, settings) catch cause {
    proof the_cause_holds_of_the_input(pairs, screening, cause, settings)
    fail Refusal { cause, kept: screening.usable_indexes, rejected: screening.unusable }
  }

  proof the_choice_holds_of_the_input(pairs, screening, found, settings)
  mount = found.mount
  kept = narrowed(screening.usable_indexes, found.places)
  rejected = if settings.agreement_limits is none {
    screening.unusable
  } else {
    borderline = narrowed(screening.usable_indexes, found.borderline)
    list_rejected(pairs, kept, borderline, mount, settings)
  }

  residuals = pairs.map(pair => pair.normalized().map(valid => residual_of(valid, mount)))
  Calibration { rotation: mount.turn, offset: mount.at, kept, rejected, residuals }
}
