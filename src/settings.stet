// What a caller can choose about a calibration.

import math { pi }
import ./agreement { AgreementLimits }
import ./motion { TurnAngle }

// No two lines are more than a right angle apart.
pub type AxisAngle = F64 where 0.0 < it < pi / 2.0

pub data Settings {
  // A pair is set aside if its flange or its camera turns by less than this.
  min_angle: TurnAngle = 5.0.to_radians(),
  // Two kept pairs have to turn about axes that are more than this far apart.
  axis_separation: AxisAngle = 10.0.to_radians(),
  // A half turn looks the same in both directions, which can leave two possible mounts. Some pair
  // has to tell them apart by more than this, so keep it at several times the camera's noise.
  half_turn_margin: TurnAngle = 5.0.to_radians(),
  // If these are given, a pair is set aside unless its residual is within them, and more than half
  // of the usable pairs have to be kept, including each one that's trusted.
  agreement_limits: AgreementLimits? = none,
}
