// Decides which pairs a calibration may use.

import extra/space { Pose }
import ./agreement { AgreementLimits, agreeing_among, agrees, all_agree, is_within }
import ./motion { MotionPair, normalized, turn_angle, unmarked }
import ./residual { Residual, residual_of }

// Why a pair was set aside. If several reasons apply, it gets the first. The angles are the turns
// that were measured, in radians.
pub type Reason =
  | invalid_flange_motion
  | invalid_camera_motion
  | flange_turn_too_small(F64)
  | camera_turn_too_small(F64)
  | disagrees(Residual)

pub Reason is Shown {
  fn text(self) -> Text {
    match self {
      :invalid_flange_motion => "the flange's motion isn't a finite rotation and translation"
      :invalid_camera_motion => "the camera's motion isn't a finite rotation and translation"
      :flange_turn_too_small(angle) => "the flange turned only {angle.to_degrees().to_fixed(2)}°"
      :camera_turn_too_small(angle) => "the camera turned only {angle.to_degrees().to_fixed(2)}°"
      :disagrees(Residual { angle, distance }) => "it disagrees with the mount by {angle.to_degrees().to_fixed(2)}° and a distance of {distance.round_to(4)}"
    }
  }
}

pub data Rejection { index: Int, reason: Reason }

// A mount that a pair has to agree with to be kept, and how closely.
pub data Standard { mount: Pose<F64>, limits: AgreementLimits }

// `kept` holds the indexes of the pairs with no reason against them, and `kept_pairs` holds those
// pairs, normalized. They've lost their marks, so that no fit can give a trusted pair extra weight.
pub data Screening { kept: List<Int>, rejected: List<Rejection>, kept_pairs: List<MotionPair> }

// Returns none for a pair that's kept.
pub fn reason_to_reject(pair: MotionPair, min_angle: F64, standard: Standard? = none) -> Reason? {
  claim (result is none) == belongs(pair, min_angle, standard)
  claim if result is some(reason) { is_first_reason(reason, pair, min_angle, standard) }

  flange = normalized(pair.flange) else return :invalid_flange_motion
  camera = normalized(pair.camera) else return :invalid_camera_motion
  flange_angle = turn_angle(flange)
  camera_angle = turn_angle(camera)
  if not (flange_angle >= min_angle) { return :flange_turn_too_small(flange_angle) }
  if not (camera_angle >= min_angle) { return :camera_turn_too_small(camera_angle) }

  Standard { mount, limits } = standard else return none
  valid = MotionPair { flange, camera }
  if agrees(valid, mount, limits) { none } else { :disagrees(residual_of(valid, mount)) }
}

pub fn screen(pairs: [MotionPair], min_angle: F64, standard: Standard? = none) -> Screening {
  claim lists_each_once(result.kept, result.rejected, pairs.size)
  claim keeps_what_belongs(result.kept, result.rejected, pairs, min_angle, standard)
  claim identical(result.kept_pairs, belonging_among(pairs, min_angle, standard))
  claim identical(result.kept, kept_among(pairs, min_angle, standard))
  claim identical(
    result.rejected.map(each => (each.index, each.reason)),
    rejected_among(pairs, min_angle, standard),
  )
  claim result.kept.size == pairs.count(pair => belongs(pair, min_angle, standard))
  claim result.kept_pairs.size == result.kept.size
  claim every i, index in result.kept {
    identical(pairs[index].normalized().map(unmarked), some(result.kept_pairs[i]))
  }

  var kept = List<Int>(), rejected = List<Rejection>(), kept_pairs = List<MotionPair>()
  for index, pair in pairs {
    if reason_to_reject(pair, min_angle, standard) is some(reason) {
      rejected.push(Rejection { index, reason })
    } else {
      kept.push(index)
      valid = pair.normalized() else panic("a pair with no reason against it is valid")
      kept_pairs.push(unmarked(valid))
    }
  }

  Screening { kept, rejected, kept_pairs }
}

// Returns the usable pairs that are trusted. Any other's mark is ignored, since a pair that's set
// aside has to have no effect.
pub fn screen_trusted(pairs: [MotionPair], min_angle: F64) -> List<MotionPair> {
  claim identical(result, trusted_among(pairs, min_angle))

  proof filtering_leaves_the_trusted(pairs, min_angle)
  screen(pairs.filter(pair => pair.trusted), min_angle).kept_pairs
}

pub spec fn trusted_among(pairs: [MotionPair], min_angle: F64) -> [MotionPair] {
  pairs.flat_map(
    pair => if pair.trusted and is_usable(pair, min_angle) and pair.normalized() is some(valid) {
      [unmarked(valid)]
    } else {
      []
    }
  )
}

proof fn filtering_leaves_the_trusted(pairs: [MotionPair], min_angle: F64) {
  claim identical(
    belonging_among(pairs.filter(pair => pair.trusted), min_angle, none),
    trusted_among(pairs, min_angle),
  )

  if pairs.size > 0 {
    filtering_leaves_the_trusted(pairs[..pairs.size - 1], min_angle)
  }
}

pub spec fn kept_among(pairs: [MotionPair], min_angle: F64, standard: Standard?) -> [Int] {
  last = pairs.last() else return []
  earlier = kept_among(pairs[..pairs.size - 1], min_angle, standard)
  if belongs(last, min_angle, standard) { earlier + [pairs.size - 1] } else { earlier }
}

pub spec fn rejected_among(
  pairs: [MotionPair],
  min_angle: F64,
  standard: Standard?,
) -> [(Int, Reason)] {
  last = pairs.last() else return []
  earlier = rejected_among(pairs[..pairs.size - 1], min_angle, standard)
  reason = reason_to_reject(last, min_angle, standard) else return earlier
  earlier + [(pairs.size - 1, reason)]
}

// The pairs that belong, normalized, unmarked and in their order.
pub spec fn belonging_among(
  pairs: [MotionPair],
  min_angle: F64,
  standard: Standard?,
) -> [MotionPair] {
  pairs.flat_map(
    pair => if belongs(pair, min_angle, standard) and pair.normalized() is some(valid) {
      [unmarked(valid)]
    } else {
      []
    }
  )
}

// Screening by a standard keeps those of the usable pairs that agree with its mount.
pub proof fn a_standard_keeps_the_agreeing(
  pairs: [MotionPair],
  min_angle: F64,
  standard: Standard,
) {
  claim identical(
    belonging_among(pairs, min_angle, standard),
    agreeing_among(belonging_among(pairs, min_angle, none), standard.mount, standard.limits),
  )

  if pairs.size > 0 {
    a_standard_keeps_the_agreeing(pairs[..pairs.size - 1], min_angle, standard)
  }
}

// The trusted pairs that are usable all agree with a standard exactly when it keeps them.
pub proof fn the_trusted_belong(pairs: [MotionPair], min_angle: F64, standard: Standard) {
  claim all_agree(trusted_among(pairs, min_angle), standard.mount, standard.limits)
    == every pair in pairs {
      if pair.trusted and is_usable(pair, min_angle) { belongs(pair, min_angle, standard) }
    }

  if pairs.size > 0 {
    the_trusted_belong(pairs[..pairs.size - 1], min_angle, standard)
  }
}

// The pair is usable, and meets the standard if there is one.
pub spec fn belongs(pair: MotionPair, min_angle: F64, standard: Standard?) -> Bool {
  is_usable(pair, min_angle)
    and if standard is some(Standard { mount, limits }) {
      pair.normalized() is some(valid) and is_within(residual_of(valid, mount), limits)
    }
}

pub spec fn is_usable(pair: MotionPair, min_angle: F64) -> Bool {
  pair.normalized() is some(valid)
    and turn_angle(valid.flange) >= min_angle
    and turn_angle(valid.camera) >= min_angle
}

// The reason is true of the pair, and none that comes before it is. An invalid motion comes before
// a small turn, and the flange before the camera. Only a usable pair can disagree.
spec fn is_first_reason(
  reason: Reason,
  pair: MotionPair,
  min_angle: F64,
  standard: Standard?,
) -> Bool {
  match reason {
    :invalid_flange_motion => normalized(pair.flange) is none
    :invalid_camera_motion =>
      normalized(pair.camera) is none and normalized(pair.flange) is not none
    :flange_turn_too_small(angle) => pair.normalized() is some(valid)
      and identical(angle, turn_angle(valid.flange))
      and not (angle >= min_angle)
    :camera_turn_too_small(angle) => pair.normalized() is some(valid)
      and identical(angle, turn_angle(valid.camera))
      and not (angle >= min_angle)
      and turn_angle(valid.flange) >= min_angle
    :disagrees(residual) => is_usable(pair, min_angle)
      and pair.normalized() is some(valid)
      and standard is some(Standard { mount, limits })
      and identical(residual, residual_of(valid, mount))
      and not is_within(residual, limits)
  }
}

// Each index below `count` is in just one of the lists, no other is in either, and both ascend.
pub spec fn lists_each_once(kept: [Int], rejected: [Rejection], count: Int) -> Bool {
  kept.size + rejected.size == count
    and every index in kept { 0 <= index < count }
    and every rejection in rejected { 0 <= rejection.index < count }
    and every i in 1..kept.size { kept[i - 1] < kept[i] }
    and every i in 1..rejected.size { rejected[i - 1].index < rejected[i].index }
    and every index in 0..count { kept.has(index) != rejected.any(each => each.index == index) }
}

// Only pairs that belong are kept, and only the others are rejected, each with its first reason.
pub spec fn keeps_what_belongs(
  kept: [Int],
  rejected: [Rejection],
  pairs: [MotionPair],
  min_angle: F64,
  standard: Standard?,
) -> Bool {
  every index in kept {
    pairs.get(index) is some(pair) and belongs(pair, min_angle, standard)
  }
    and every rejection in rejected {
      pairs.get(rejection.index) is some(pair)
        and not belongs(pair, min_angle, standard)
        and is_first_reason(rejection.reason, pair, min_angle, standard)
    }
}
