// What a caller is told about a pair that was set aside.

import ./residual { Residual }

// Why a pair was set aside. If several reasons apply, it gets the first. The angles are the turns
// that were measured, in radians.
pub type Reason =
  | invalid_flange_motion
  | invalid_camera_motion
  | flange_turn_too_small(F64)
  | camera_turn_too_small(F64)
  | disagrees(Residual)
  // It agrees with the mount, but wouldn't with the one that it and the kept pairs give together.
  | borderline(Residual)

pub Reason is Shown {
  fn text(self) -> Text {
    match self {
      :invalid_flange_motion => "the flange's motion isn't a finite rotation and translation"
      :invalid_camera_motion => "the camera's motion isn't a finite rotation and translation"
      :flange_turn_too_small(angle) => "the flange turned only {angle.to_degrees().to_fixed(2)}°"
      :camera_turn_too_small(angle) => "the camera turned only {angle.to_degrees().to_fixed(2)}°"
      :disagrees(residual) => "it disagrees with the mount by {in_words(residual)}"
      :borderline(residual) =>
        "it's too near the limits to keep, and misses the mount by {in_words(residual)}"
    }
  }
}

fn in_words(residual: Residual) -> Text {
  "{residual.angle.to_degrees().to_fixed(2)}° and a distance of {residual.distance.round_to(4)}"
}

pub data Rejection { index: Int, reason: Reason }

// Each index below `count` is in just one of the lists, no other is in either, and both ascend.
pub spec fn lists_each_once(kept: [Int], rejected: [Rejection], count: Int) -> Bool {
  kept.size + rejected.size == count
    and every index in kept { 0 <= index < count }
    and every rejection in rejected { 0 <= rejection.index < count }
    and every i in 1..kept.size { kept[i - 1] < kept[i] }
    and every i in 1..rejected.size { rejected[i - 1].index < rejected[i].index }
    and every index in 0..count { kept.has(index) != rejected.any(each => each.index == index) }
}
