// The cell that the worked cases of agreement limits share. Lengths are in millimeters.

import handeye { AgreementLimits, Calibration, MotionPair, Refusal, Settings, solve }
import vectors { Vec3, vec3 }
import extra/space { Pose }
import ./rig { observe, turn, z_axis }

pub const bracket = Pose { ..turn(z_axis, 90.0), at: vec3(60.0, -25.0, 110.0) }

pub const limited = with_limits(1.0.to_radians(), 5.0)

pub fn with_limits(angle: F64, distance: F64) -> Settings {
  Settings { agreement_limits: AgreementLimits { angle, distance } }
}

pub fn move(axis: Vec3<F64>, degrees: F64, mount: Pose<F64> = bracket) -> MotionPair {
  observe(mount, Pose { ..turn(axis, degrees), at: vec3(100.0, 50.0, -20.0) })
}

pub fn indexes(count: Int) -> List<Int> { List.filled_by(count, index => index) }

// The refusal is because the pairs disagree, and it blames none of them.
pub fn disagree(pairs: [MotionPair]) -> Bool {
  _ = solve(pairs, limited) catch refusal {
    return refusal == Refusal { cause: :pairs_disagree, kept: indexes(pairs.size), rejected: [] }
  }

  false
}

// Each rejected pair's index, with the degrees and the distance by which it disagrees.
pub fn disagreements(calibration: Calibration) -> List<(Int, F64, F64)> {
  calibration.rejected.map(each => {
    :disagrees(residual) = each.reason else panic("pair {each.index}: {each.reason}")
    (each.index, residual.angle.to_degrees().round_to(4), residual.distance.round_to(4))
  })
}
