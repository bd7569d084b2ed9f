// Decides whether a pair agrees with a mount.

import extra/space { Pose }
import ./motion { MotionPair, TurnAngle }
import ./residual { Residual, residual_of }

// A length in the pairs' unit.
pub type Distance = F64 where 0.0 < it <= F64.max_value()

// The largest residual that a pair can have, and still agree with a mount.
pub data AgreementLimits { angle: TurnAngle, distance: Distance }

// The pair is normalized. A tie agrees, and a residual that has overflowed to a NaN doesn't.
pub fn agrees(pair: MotionPair, mount: Pose<F64>, limits: AgreementLimits) -> Bool {
  claim result == is_within(residual_of(pair, mount), limits)

  residual = residual_of(pair, mount)
  residual.angle <= limits.angle and residual.distance <= limits.distance
}

// The rule in the claims' terms. It's kept apart from `agrees`, so that one slip can't change both.
pub spec fn is_within(residual: Residual, limits: AgreementLimits) -> Bool {
  residual.angle <= limits.angle and residual.distance <= limits.distance
}
