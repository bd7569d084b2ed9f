// Decides which pairs a calibration may use.

import extra/space { Pose }
import ./agreement { AgreementLimits, agrees, is_within }
import ./motion { MotionPair, normalized, turn_angle, unmarked }
import ./residual { Residual, residual_of }
import ./selection { is_selection }

// Why a pair was set aside. If several reasons apply, it gets the first. The angles are the turns
// that were measured, in radians.
pub type Reason =
  | invalid_flange_motion
  | invalid_camera_motion
  | flange_turn_too_small(F64)
  | camera_turn_too_small(F64)
  | disagrees(Residual)
  // It agrees with the mount, but wouldn't with the one that it and the kept pairs give together.
  | borderline(Residual)

pub Reason is Shown {
  fn text(self) -> Text {
    match self {
      :invalid_flange_motion => "the flange's motion isn't a finite rotation and translation"
      :invalid_camera_motion => "the camera's motion isn't a finite rotation and translation"
      :flange_turn_too_small(angle) => "the flange turned only {angle.to_degrees().to_fixed(2)}°"
      :camera_turn_too_small(angle) => "the camera turned only {angle.to_degrees().to_fixed(2)}°"
      :disagrees(residual) => "it disagrees with the mount by {in_words(residual)}"
      :borderline(residual) =>
        "it's too near the limits to keep, and misses the mount by {in_words(residual)}"
    }
  }
}

fn in_words(residual: Residual) -> Text {
  "{residual.angle.to_degrees().to_fixed(2)}° and a distance of {residual.distance.round_to(4)}"
}

pub data Rejection { index: Int, reason: Reason }

// A mount that a pair has to agree with to be kept, and how closely.
pub data Standard { mount: Pose<F64>, limits: AgreementLimits }

// The first three lists have an item for each usable pair, in the order of the input. The pairs are
// normalized, and their marks are held apart, so that no fit can give a trusted pair extra weight.
// An unusable pair's mark is ignored, since such a pair has to have no effect.
pub data Screening {
  usable_indexes: List<Int>,
  usable_pairs: List<MotionPair>,
  marks: List<Bool>,
  unusable: List<Rejection>,
}

// Returns none for a pair that's usable, and meets the standard if there is one.
pub fn reason_to_reject(pair: MotionPair, min_angle: F64, standard: Standard? = none) -> Reason? {
  claim (result is none) == belongs(pair, min_angle, standard)
  claim if result is some(reason) { is_first_reason(reason, pair, min_angle, standard) }

  flange = normalized(pair.flange) else return :invalid_flange_motion
  camera = normalized(pair.camera) else return :invalid_camera_motion
  flange_angle = turn_angle(flange)
  camera_angle = turn_angle(camera)
  if not (flange_angle >= min_angle) { return :flange_turn_too_small(flange_angle) }
  if not (camera_angle >= min_angle) { return :camera_turn_too_small(camera_angle) }

  Standard { mount, limits } = standard else return none
  valid = MotionPair { flange, camera }
  if agrees(valid, mount, limits) { none } else { :disagrees(residual_of(valid, mount)) }
}

pub fn screen(pairs: [MotionPair], min_angle: F64) -> Screening {
  claim lists_each_once(result.usable_indexes, result.unusable, pairs.size)
  claim is_selection(result.usable_indexes, pairs.size)
  claim keeps_what_belongs(result.usable_indexes, result.unusable, pairs, min_angle, none)
  claim identical(result.usable_pairs, usable_pairs_among(pairs, min_angle))
  claim identical(result.marks, marks_among(pairs, min_angle))
  claim identical(result.usable_indexes, usable_indexes_among(pairs, min_angle))
  claim result.usable_indexes.size == pairs.count(pair => is_usable(pair, min_angle))
  claim result.usable_pairs.size == result.usable_indexes.size
    and result.marks.size == result.usable_indexes.size
  claim every i, index in result.usable_indexes {
    identical(pairs[index].normalized().map(unmarked), some(result.usable_pairs[i]))
      and result.marks[i] == pairs[index].trusted
  }

  var usable_indexes = List<Int>(), unusable = List<Rejection>()
  var usable_pairs = List<MotionPair>(), marks = List<Bool>()
  for index, pair in pairs {
    if reason_to_reject(pair, min_angle) is some(reason) {
      unusable.push(Rejection { index, reason })
    } else {
      usable_indexes.push(index)
      valid = pair.normalized() else panic("a pair with no reason against it is valid")
      usable_pairs.push(unmarked(valid))
      marks.push(pair.trusted)
    }
  }

  Screening { usable_indexes, usable_pairs, marks, unusable }
}

// Lists each pair that isn't kept under this standard, with its reason.
pub fn reject_the_rest(
  pairs: [MotionPair],
  kept: [Int],
  min_angle: F64,
  standard: Standard,
) -> List<Rejection> {
  proved require is_selection(kept, pairs.size)

  claim lists_each_once(kept, result, pairs.size)
  claim every rejection in result {
    identical(rejection.reason, reason_left_out(pairs[rejection.index], min_angle, standard))
  }

  var rejected = List<Rejection>(), next = 0
  for index, pair in pairs {
    // The first `next` of the kept pairs come before this one, and the others before it are listed.
    invariant 0 <= next <= kept.size and next + rejected.size == index
    invariant every i, each in kept { (each < index) == (i < next) }
    invariant every rejection in rejected { 0 <= rejection.index < index }

    if next < kept.size and kept[next] == index {
      next += 1
    } else {
      rejected.push(Rejection { index, reason: reason_left_out(pair, min_angle, standard) })
    }
  }

  rejected
}

// The search leaves out a pair that meets the standard only if it's borderline.
pub fn reason_left_out(pair: MotionPair, min_angle: F64, standard: Standard) -> Reason {
  claim is_first_reason(result, pair, min_angle, standard)

  if reason_to_reject(pair, min_angle, standard) is some(reason) { return reason }
  valid = pair.normalized() else panic("a pair with no reason against it is valid")
  :borderline(residual_of(valid, standard.mount))
}

pub spec fn usable_indexes_among(pairs: [MotionPair], min_angle: F64) -> [Int] {
  last = pairs.last() else return []
  earlier = usable_indexes_among(pairs[..pairs.size - 1], min_angle)
  if is_usable(last, min_angle) { earlier + [pairs.size - 1] } else { earlier }
}

// The usable pairs, normalized, unmarked and in their order.
pub spec fn usable_pairs_among(pairs: [MotionPair], min_angle: F64) -> [MotionPair] {
  pairs.flat_map(pair => if is_usable(pair, min_angle) and pair.normalized() is some(valid) {
    [unmarked(valid)]
  } else {
    []
  })
}

// Whether each of the usable pairs is trusted.
pub spec fn marks_among(pairs: [MotionPair], min_angle: F64) -> [Bool] {
  pairs.flat_map(pair => if is_usable(pair, min_angle) { [pair.trusted] } else { [] })
}

// The pair is usable, and meets the standard if there is one.
pub spec fn belongs(pair: MotionPair, min_angle: F64, standard: Standard?) -> Bool {
  is_usable(pair, min_angle)
    and if standard is some(Standard { mount, limits }) {
      pair.normalized() is some(valid) and is_within(residual_of(valid, mount), limits)
    }
}

pub spec fn is_usable(pair: MotionPair, min_angle: F64) -> Bool {
  pair.normalized() is some(valid)
    and turn_angle(valid.flange) >= min_angle
    and turn_angle(valid.camera) >= min_angle
}

// The reason is true of the pair, and none that comes before it is. An invalid motion comes before
// a small turn, and the flange before the camera. Only a usable pair can disagree, and only one
// that agrees can be borderline. The rest of what makes it so is up to `spoils_its_own_fit`.
spec fn is_first_reason(
  reason: Reason,
  pair: MotionPair,
  min_angle: F64,
  standard: Standard?,
) -> Bool {
  match reason {
    :invalid_flange_motion => normalized(pair.flange) is none
    :invalid_camera_motion =>
      normalized(pair.camera) is none and normalized(pair.flange) is not none
    :flange_turn_too_small(angle) => pair.normalized() is some(valid)
      and identical(angle, turn_angle(valid.flange))
      and not (angle >= min_angle)
    :camera_turn_too_small(angle) => pair.normalized() is some(valid)
      and identical(angle, turn_angle(valid.camera))
      and not (angle >= min_angle)
      and turn_angle(valid.flange) >= min_angle
    :disagrees(residual) => is_usable(pair, min_angle)
      and pair.normalized() is some(valid)
      and standard is some(Standard { mount, limits })
      and identical(residual, residual_of(valid, mount))
      and not is_within(residual, limits)
    :borderline(residual) => is_usable(pair, min_angle)
      and pair.normalized() is some(valid)
      and standard is some(Standard { mount, limits })
      and identical(residual, residual_of(valid, mount))
      and is_within(residual, limits)
  }
}

// Each index below `count` is in just one of the lists, no other is in either, and both ascend.
pub spec fn lists_each_once(kept: [Int], rejected: [Rejection], count: Int) -> Bool {
  kept.size + rejected.size == count
    and every index in kept { 0 <= index < count }
    and every rejection in rejected { 0 <= rejection.index < count }
    and every i in 1..kept.size { kept[i - 1] < kept[i] }
    and every i in 1..rejected.size { rejected[i - 1].index < rejected[i].index }
    and every index in 0..count { kept.has(index) != rejected.any(each => each.index == index) }
}

// Only pairs that belong are kept, and only the others and borderline ones are rejected, each with
// its first reason.
pub spec fn keeps_what_belongs(
  kept: [Int],
  rejected: [Rejection],
  pairs: [MotionPair],
  min_angle: F64,
  standard: Standard?,
) -> Bool {
  every index in kept {
    pairs.get(index) is some(pair) and belongs(pair, min_angle, standard)
  }
    and every rejection in rejected {
      pairs.get(rejection.index) is some(pair)
        and (rejection.reason is :borderline(_) or not belongs(pair, min_angle, standard))
        and is_first_reason(rejection.reason, pair, min_angle, standard)
    }
}
