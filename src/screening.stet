// Decides which pairs are usable. That's a matter of each pair by itself, whatever the mount.

import ./motion { MotionPair, normalized, turn_angle, unmarked }
import ./reason { Reason, Rejection, lists_each_once }
import ./selection { is_selection }

// The first three lists have an item for each usable pair, in the order of the input. The pairs are
// normalized, and their marks are held apart, so that no fit can give a trusted pair extra weight.
// An unusable pair's mark is ignored, since such a pair has to have no effect.
pub data Screening {
  usable_indexes: List<Int>,
  usable_pairs: List<MotionPair>,
  marks: List<Bool>,
  unusable: List<Rejection>,
}

pub fn why_unusable(pair: MotionPair, min_angle: F64) -> Reason? {
  claim (result is none) == is_usable(pair, min_angle)
  claim if result is some(reason) { is_unusable_for(reason, pair, min_angle) }

  flange = normalized(pair.flange) else return :invalid_flange_motion
  camera = normalized(pair.camera) else return :invalid_camera_motion
  flange_angle = turn_angle(flange)
  camera_angle = turn_angle(camera)
  if not (flange_angle >= min_angle) { return :flange_turn_too_small(flange_angle) }
  if not (camera_angle >= min_angle) { return :camera_turn_too_small(camera_angle) }
  none
}

pub fn screen(pairs: [MotionPair], min_angle: F64) -> Screening {
  claim lists_each_once(result.usable_indexes, result.unusable, pairs.size)
  claim is_selection(result.usable_indexes, pairs.size)
  claim splits_by_usability(result.usable_indexes, result.unusable, pairs, min_angle)
  claim identical(result.usable_pairs, usable_pairs_among(pairs, min_angle))
  claim identical(result.marks, marks_among(pairs, min_angle))
  claim identical(result.usable_indexes, usable_indexes_among(pairs, min_angle))
  claim result.usable_indexes.size == pairs.count(pair => is_usable(pair, min_angle))
  claim result.usable_pairs.size == result.usable_indexes.size
    and result.marks.size == result.usable_indexes.size
  claim every i, index in result.usable_indexes {
    identical(pairs[index].normalized().map(unmarked), some(result.usable_pairs[i]))
      and result.marks[i] == pairs[index].trusted
  }

  var usable_indexes = List<Int>(), unusable = List<Rejection>()
  var usable_pairs = List<MotionPair>(), marks = List<Bool>()
  for index, pair in pairs {
    if why_unusable(pair, min_angle) is some(reason) {
      unusable.push(Rejection { index, reason })
    } else {
      usable_indexes.push(index)
      valid = pair.normalized() else panic("a pair with no reason against it is valid")
      usable_pairs.push(unmarked(valid))
      marks.push(pair.trusted)
    }
  }

  Screening { usable_indexes, usable_pairs, marks, unusable }
}

pub spec fn usable_indexes_among(pairs: [MotionPair], min_angle: F64) -> [Int] {
  last = pairs.last() else return []
  earlier = usable_indexes_among(pairs[..pairs.size - 1], min_angle)
  if is_usable(last, min_angle) { earlier + [pairs.size - 1] } else { earlier }
}

// The usable pairs, normalized, unmarked and in their order.
pub spec fn usable_pairs_among(pairs: [MotionPair], min_angle: F64) -> [MotionPair] {
  pairs.flat_map(pair => if is_usable(pair, min_angle) and pair.normalized() is some(valid) {
    [unmarked(valid)]
  } else {
    []
  })
}

// Whether each of the usable pairs is trusted.
pub spec fn marks_among(pairs: [MotionPair], min_angle: F64) -> [Bool] {
  pairs.flat_map(pair => if is_usable(pair, min_angle) { [pair.trusted] } else { [] })
}

pub spec fn is_usable(pair: MotionPair, min_angle: F64) -> Bool {
  pair.normalized() is some(valid)
    and turn_angle(valid.flange) >= min_angle
    and turn_angle(valid.camera) >= min_angle
}

// The reason is true of the pair, and none that comes before it is. An invalid motion comes before
// a small turn, and the flange before the camera.
pub spec fn is_unusable_for(reason: Reason, pair: MotionPair, min_angle: F64) -> Bool {
  not is_usable(pair, min_angle) and match reason {
    :invalid_flange_motion => normalized(pair.flange) is none
    :invalid_camera_motion =>
      normalized(pair.camera) is none and normalized(pair.flange) is not none
    :flange_turn_too_small(angle) => pair.normalized() is some(valid)
      and identical(angle, turn_angle(valid.flange))
      and not (angle >= min_angle)
    :camera_turn_too_small(angle) => pair.normalized() is some(valid)
      and identical(angle, turn_angle(valid.camera))
      and not (angle >= min_angle)
      and turn_angle(valid.flange) >= min_angle
    :disagrees(_) | :borderline(_) => false
  }
}

// Only usable pairs are in the first list, and only the others are in the second.
pub spec fn splits_by_usability(
  usable: [Int],
  unusable: [Rejection],
  pairs: [MotionPair],
  min_angle: F64,
) -> Bool {
  every index in usable {
    pairs.get(index) is some(pair) and is_usable(pair, min_angle)
  }
    and every each in unusable {
      pairs.get(each.index) is some(pair) and is_unusable_for(each.reason, pair, min_angle)
    }
}
