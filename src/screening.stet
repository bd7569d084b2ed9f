// Decides which pairs a calibration may use.

import ./motion { MotionPair, normalized, turn_angle }

// Why a pair was set aside. If several reasons apply, it gets the first. The angles are the turns
// that were measured, in radians.
pub type Reason =
  | invalid_flange_motion
  | invalid_camera_motion
  | flange_turn_too_small(F64)
  | camera_turn_too_small(F64)

pub Reason is Shown {
  fn text(self) -> Text {
    match self {
      :invalid_flange_motion => "the flange's motion isn't a finite rotation and translation"
      :invalid_camera_motion => "the camera's motion isn't a finite rotation and translation"
      :flange_turn_too_small(angle) => "the flange turned only {angle.to_degrees().to_fixed(2)}°"
      :camera_turn_too_small(angle) => "the camera turned only {angle.to_degrees().to_fixed(2)}°"
    }
  }
}

pub data Rejection { index: Int, reason: Reason }

// `kept` holds the indexes of the usable pairs, and `usable` holds those pairs, normalized.
pub data Screening { kept: List<Int>, rejected: List<Rejection>, usable: List<MotionPair> }

// Returns none for a pair that can be used.
pub fn reason_to_reject(pair: MotionPair, min_angle: F64) -> Reason? {
  claim (result is none) == is_usable(pair, min_angle)
  claim if result is some(reason) { is_first_reason(reason, pair, min_angle) }

  flange = normalized(pair.flange) else return :invalid_flange_motion
  camera = normalized(pair.camera) else return :invalid_camera_motion
  flange_angle = turn_angle(flange)
  camera_angle = turn_angle(camera)
  if not (flange_angle >= min_angle) { return :flange_turn_too_small(flange_angle) }
  if not (camera_angle >= min_angle) { return :camera_turn_too_small(camera_angle) }
  none
}

pub fn screen(pairs: [MotionPair], min_angle: F64) -> Screening {
  claim lists_each_once(result.kept, result.rejected, pairs.size)
  claim keeps_the_usable(result.kept, result.rejected, pairs, min_angle)
  claim identical(result.usable, usable_among(pairs, min_angle))
  claim result.usable.size == result.kept.size
  claim every i, index in result.kept {
    identical(pairs[index].normalized(), some(result.usable[i]))
  }

  var kept = List<Int>(), rejected = List<Rejection>(), usable = List<MotionPair>()
  for index, pair in pairs {
    if reason_to_reject(pair, min_angle) is some(reason) {
      rejected.push(Rejection { index, reason })
    } else {
      kept.push(index)
      usable.push(pair.normalized() else panic("a pair with no reason against it is valid"))
    }
  }

  Screening { kept, rejected, usable }
}

// The usable pairs, normalized and in their order.
pub spec fn usable_among(pairs: [MotionPair], min_angle: F64) -> [MotionPair] {
  pairs.flat_map(pair => if is_usable(pair, min_angle) and pair.normalized() is some(valid) {
    [valid]
  } else {
    []
  })
}

pub spec fn is_usable(pair: MotionPair, min_angle: F64) -> Bool {
  pair.normalized() is some(valid)
    and turn_angle(valid.flange) >= min_angle
    and turn_angle(valid.camera) >= min_angle
}

// The reason is true of the pair, and none that comes before it is. An invalid motion comes before
// a small turn, and the flange before the camera.
spec fn is_first_reason(reason: Reason, pair: MotionPair, min_angle: F64) -> Bool {
  match reason {
    :invalid_flange_motion => normalized(pair.flange) is none
    :invalid_camera_motion =>
      normalized(pair.camera) is none and normalized(pair.flange) is not none
    :flange_turn_too_small(angle) => pair.normalized() is some(valid)
      and identical(angle, turn_angle(valid.flange))
      and not (angle >= min_angle)
    :camera_turn_too_small(angle) => pair.normalized() is some(valid)
      and identical(angle, turn_angle(valid.camera))
      and not (angle >= min_angle)
      and turn_angle(valid.flange) >= min_angle
  }
}

// Each index below `count` is in just one of the lists, no other is in either, and both ascend.
pub spec fn lists_each_once(kept: [Int], rejected: [Rejection], count: Int) -> Bool {
  kept.size + rejected.size == count
    and every index in kept { 0 <= index < count }
    and every rejection in rejected { 0 <= rejection.index < count }
    and every i in 1..kept.size { kept[i - 1] < kept[i] }
    and every i in 1..rejected.size { rejected[i - 1].index < rejected[i].index }
    and every index in 0..count { kept.has(index) != rejected.any(each => each.index == index) }
}

// Only usable pairs are kept, and only the others are rejected, each with its first reason.
pub spec fn keeps_the_usable(
  kept: [Int],
  rejected: [Rejection],
  pairs: [MotionPair],
  min_angle: F64,
) -> Bool {
  every index in kept {
    pairs.get(index) is some(pair) and is_usable(pair, min_angle)
  }
    and every rejection in rejected {
      pairs.get(rejection.index) is some(pair)
        and not is_usable(pair, min_angle)
        and is_first_reason(rejection.reason, pair, min_angle)
    }
}
