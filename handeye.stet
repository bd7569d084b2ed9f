// Solves a camera's mounting rotation and offset on a robot flange from paired motions.
//
//     calibration = handeye.solve(pairs)
//     camera_in_base = calibration.camera_pose(flange_in_base)
//
// Angles are in radians. Lengths are in any one unit.

pub module

must only panic explicitly

import vectors { Vec3 }
import extra/space { Pose, Quat }
import ./src/agreement { is_within }
import ./src/choice { choose_mount }
import ./src/fit { defeats_floats, fit_mount }
import ./src/keeping { Consensus, is_allowed, spoils_its_own_fit }
import ./src/listing { covers_the_agreeing, is_rightly_rejected, list_rejected }
import ./src/motion { as_fitted, normalized_or_nan, unmarked }
import ./src/problem { Problem }
import ./src/reason { lists_each_once }
import ./src/residual { residual_of }
import ./src/rotation { is_near_half_turn, solve_rotation }
import ./src/screening { Screening, is_usable, screen, splits_by_usability }
import ./src/selection { a_gap_makes_it_shorter, is_selection, narrowed, selects_in_order }
import ./src/settings
import ./src/spread { is_new_axis, turn_about_separate_axes }
import ./src/unit { is_unit }

pub type Station = motion.Station
pub type MotionPair = motion.MotionPair
pub type Settings = settings.Settings
pub type AgreementLimits = agreement.AgreementLimits
pub type Cause = fit.Cause
pub type Reason = reason.Reason
pub type Rejection = reason.Rejection
pub type Residual = residual.Residual

// The squares of a returned rotation's four parts add up to 1, to within this.
pub const unit_tolerance = unit.unit_tolerance

// An angle above zero, and at most a half turn.
pub type TurnAngle = motion.TurnAngle

// A finite length above zero.
pub type Distance = agreement.Distance

// An angle above zero, and less than a right angle.
pub type AxisAngle = settings.AxisAngle

// A point `p` in the camera's frame is at `rotation.rotate(p) + offset` in the flange's.
pub data Calibration {
  rotation: Quat<F64>,
  offset: Vec3<F64>,
  // The indexes of the pairs that were used, in ascending order.
  kept: List<Int>,
  // All the other pairs, in ascending order.
  rejected: List<Rejection>,
  // One for each input pair, kept or not. It's none only if the pair has an invalid motion.
  residuals: List<Residual?>,
}

// Returns the camera's pose in the flange's frame.
pub fn Calibration.mount(self) -> Pose<F64> { Pose { turn: @rotation, at: @offset } }

// Returns the camera's pose in the robot's base frame, given the flange's. It's all NaNs if the
// flange's pose is invalid.
pub fn Calibration.camera_pose(self, flange: Pose<F64>) -> Pose<F64> {
  normalized_or_nan(flange).times(@mount())
}

// Why there's no calibration. It has the same lists, so that a tool can still show them.
pub data Refusal { cause: Cause, kept: List<Int>, rejected: List<Rejection> }

Refusal is Shown {
  fn text(self) -> Text {
    "{@cause.advice} ({@kept.size} kept, {@rejected.size} set aside)"
  }
}

// Returns the mount that best fits the kept pairs.
pub fn solve(pairs: [MotionPair], settings: Settings = Settings {}) -> Calibration fails Refusal {
  claim never panics
  claim terminates

  claim if succeeds {
    lists_each_once(result.kept, result.rejected, pairs.size)
      and every index in result.kept { is_rightly_kept(pairs[index], result.mount(), settings) }
      and every each in result.rejected {
        is_rightly_rejected(each, pairs, result.kept, result.mount(), settings)
      }
  }

  // A trusted pair is kept if it's usable, and is never set aside as disagreeing or as borderline.
  claim if succeeds {
    every index, pair in pairs {
      if pair.trusted and is_usable(pair, settings.min_angle) { result.kept.has(index) }
    }
  }

  claim if succeeds {
    every rejection in result.rejected {
      if rejection.reason is :disagrees(_) | :borderline(_) { not pairs[rejection.index].trusted }
    }
  }

  claim if succeeds { is_unit(result.rotation) and result.offset.is_finite() }
  claim if succeeds { result.rotation.parts[3] >= 0.0 }

  // Each residual is for the pair at the same index, and for the very mount that's returned.
  claim if succeeds {
    result.residuals.size == pairs.size and every index, pair in pairs {
      identical(
        result.residuals[index],
        pair.normalized().map(valid => residual_of(valid, result.mount())),
      )
    }
  }

  claim if fails Refusal { kept: refused_kept, rejected: refused_rejected, .. } {
    lists_each_once(refused_kept, refused_rejected, pairs.size)
      and splits_by_usability(refused_kept, refused_rejected, pairs, settings.min_angle)
  }

  // The usable pairs and their marks, and nothing else, decide whether there's a mount and what it
  // is.
  spec only_usable = screen(pairs, settings.min_angle).usable_pairs
  spec their_marks = screen(pairs, settings.min_angle).marks
  claim if choose_mount(only_usable, their_marks, settings) returns found {
    succeeds
      and identical(result.mount(), found.mount)
      and result.kept
        == found.places.map(place => screen(pairs, settings.min_angle).usable_indexes[place])
  } else {
    fails
  }

  claim if fails Refusal { cause, .. } {
    choose_mount(only_usable, their_marks, settings) fails fit_cause and fit_cause == cause
  }

  // The mount is the one that the kept pairs give, so they pass the rule on half turns by
  // themselves.
  claim if succeeds {
    kept_pairs = result.kept.map(index => as_fitted(pairs[index]))
    fit_mount(kept_pairs, settings) returns mount
      and identical(result.mount(), mount)
      and solve_rotation(kept_pairs, settings.half_turn_margin) is not none
  }

  claim if succeeds {
    2 * result.kept.size > pairs.count(pair => is_usable(pair, settings.min_angle))
  }

  claim if succeeds {
    keeps_separate_axes(result.kept, pairs, settings.axis_separation)
  }

  claim if succeeds {
    solve_rotation(only_usable, settings.half_turn_margin) is not none
  }

  // A refusal's cause is true of the pairs, and none that comes before it is.
  claim if fails Refusal { cause, kept: refused_kept, .. } {
    is_spread = keeps_separate_axes(refused_kept, pairs, settings.axis_separation)
    match cause {
      :too_few_pairs => refused_kept.size < 2
      :axes_too_close => refused_kept.size >= 2 and not is_spread
      :ambiguous_half_turns =>
        is_spread and solve_rotation(only_usable, settings.half_turn_margin) is none
      :ill_conditioned => is_spread
        and solve_rotation(only_usable, settings.half_turn_margin) is some(turn)
        and defeats_floats(only_usable, turn)
        and settings.agreement_limits is none
      :pairs_disagree => is_spread
        and solve_rotation(only_usable, settings.half_turn_margin) is not none
        and settings.agreement_limits is not none
    }
  }

  // Nobody is told that half turns are to blame when none was used.
  claim if fails Refusal { cause: :ambiguous_half_turns, .. } {
    any pair in only_usable { is_near_half_turn(pair.flange, settings.half_turn_margin) }
  }

  screening = screen(pairs, settings.min_angle)
  found = choose_mount(screening.usable_pairs, screening.marks, settings) catch cause {
    proof separate_axes_are_listed(
      pairs, screening.usable_indexes, screening.usable_pairs, settings.axis_separation,
    )
    fail Refusal { cause, kept: screening.usable_indexes, rejected: screening.unusable }
  }

  mount = found.mount
  kept = narrowed(screening.usable_indexes, found.places)
  spec members = found.places.map(place => screening.usable_pairs[place])
  proof selects_in_order(screening.usable_indexes, pairs.size, found.places)
  prove identical(kept.map(index => as_fitted(pairs[index])), members)
  prove fit_mount(members, settings) returns again and identical(again, mount)
  prove solve_rotation(members, settings.half_turn_margin) is not none
  proof separate_axes_are_listed(pairs, kept, members, settings.axis_separation)

  rejected = if settings.agreement_limits is some(limits) {
    proof the_rules_hold_of_the_input(pairs, screening, found, limits, settings)
    borderline = narrowed(screening.usable_indexes, found.borderline)
    list_rejected(pairs, kept, borderline, mount, settings)
  } else {
    prove kept == screening.usable_indexes
    screening.unusable
  }

  residuals = pairs.map(pair => pair.normalized().map(valid => residual_of(valid, mount)))
  Calibration { rotation: mount.turn, offset: mount.at, kept, rejected, residuals }
}

// The pair is usable, and agrees with the mount if there are limits.
spec fn is_rightly_kept(pair: MotionPair, mount: Pose<F64>, settings: Settings) -> Bool {
  is_usable(pair, settings.min_angle)
    and if settings.agreement_limits is some(limits) {
      pair.normalized() is some(valid) and is_within(residual_of(valid, mount), limits)
    }
}

// The search numbers only the usable pairs. This puts its rules in terms of the caller's indexes.
proof fn the_rules_hold_of_the_input(
  pairs: [MotionPair],
  screening: Screening,
  found: Consensus,
  limits: AgreementLimits,
  settings: Settings,
) {
  require identical(screening, screen(pairs, settings.min_angle)),
    screening.usable_indexes.size >= 2
  require identical(settings.agreement_limits, some(limits))
  require is_allowed(found, Problem {
    pairs: screening.usable_pairs,
    marks: screening.marks,
    limits,
    settings,
  })

  spec kept = found.places.map(place => screening.usable_indexes[place])
  spec borderline = found.borderline.map(place => screening.usable_indexes[place])
  claim is_selection(borderline, pairs.size)
  claim covers_the_agreeing(pairs, kept, borderline, found.mount, settings)
  claim every index in kept {
    0 <= index < pairs.size and is_rightly_kept(pairs[index], found.mount, settings)
  }

  claim every index, pair in pairs {
    if pair.trusted and is_usable(pair, settings.min_angle) { kept.has(index) }
  }

  selects_in_order(screening.usable_indexes, pairs.size, found.places)
  selects_in_order(screening.usable_indexes, pairs.size, found.borderline)
  prove every index, pair in pairs {
    is_usable(pair, settings.min_angle) == screening.usable_indexes.has(index)
  }

  prove every place in found.borderline {
    spoils_its_own_fit(
      pairs.map(as_fitted),
      kept,
      screening.usable_indexes[place],
      limits,
      settings,
    )
  } by {
    spoiling_carries_over(
      pairs.map(as_fitted),
      screening.usable_indexes,
      screening.usable_pairs,
      found.places,
      place,
      limits,
      settings,
    )
  }
}

proof fn spoiling_carries_over(
  all: [MotionPair],
  indexes: [Int],
  usable: [MotionPair],
  kept: [Int],
  place: Int,
  limits: AgreementLimits,
  settings: Settings,
) {
  require is_selection(indexes, all.size), usable.size == indexes.size
  require every i, index in indexes { identical(usable[i], all[index]) }
  require is_selection(kept, usable.size), 0 <= place < usable.size

  claim if spoils_its_own_fit(usable, kept, place, limits, settings) {
    spoils_its_own_fit(all, kept.map(each => indexes[each]), indexes[place], limits, settings)
  }

  a_gap_makes_it_shorter(indexes, all.size, 0)
  prove identical(
    kept.map(each => indexes[each]).map(each => all[each]),
    kept.map(each => usable[each]),
  )
}

// Two of the caller's pairs that are listed as kept have axes more than `separation` apart.
spec fn keeps_separate_axes(kept: [Int], pairs: [MotionPair], separation: F64) -> Bool {
  any later in 0..kept.size {
    any earlier in 0..later {
      pairs.get(kept[earlier]) is some(first)
        and first.normalized() is some(a)
        and pairs.get(kept[later]) is some(second)
        and second.normalized() is some(b)
        and turn_about_separate_axes(a, b, separation)
    }
  }
}

proof fn separate_axes_are_listed(
  pairs: [MotionPair],
  kept: [Int],
  kept_pairs: [MotionPair],
  separation: F64,
) {
  require kept_pairs.size == kept.size
  require every i, index in kept {
    0 <= index < pairs.size
      and identical(pairs[index].normalized().map(unmarked), some(kept_pairs[i]))
  }

  claim keeps_separate_axes(kept, pairs, separation)
    == any later in 0..kept_pairs.size { is_new_axis(kept_pairs, later, separation) }
}
