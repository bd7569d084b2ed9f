// Calibrates from six stations, as a tool would log them. Lengths are in millimeters.

import handeye { MotionPair, Station }
import vectors { vec3 }
import extra/space { Pose, Quat }

// A position, and then a quaternion with its real part last.
fn pose(at: [F64; 3], parts: [F64; 4]) -> Pose<F64> {
  Pose { turn: Quat { parts }, at: vec3(at[0], at[1], at[2]) }
}

const stations: List<Station> = [
  Station {
    flange: pose([610.00, -70.00, 510.00], [0.70711, 0.70711, -0.00000, 0.00000]),
    board: pose([15.10, -9.97, 400.03], [-1.00000, -0.00016, -0.00022, 0.00002]),
  },
  Station {
    flange: pose([639.94, -266.75, 415.15], [0.62654, 0.74882, 0.15285, -0.15285]),
    board: pose([15.09, -10.09, 380.05], [-0.97259, -0.08648, 0.00000, -0.21584]),
  },
  Station {
    flange: pose([828.97, -113.01, 469.79], [0.79703, 0.55390, -0.17019, -0.17019]),
    board: pose([15.08, -9.87, 420.14], [-0.95522, 0.17189, 0.24084, 0.00014]),
  },
  Station {
    flange: pose([798.01, -117.33, 415.84], [0.80193, 0.54678, -0.16403, -0.17618]),
    board: pose([15.03, -10.00, 360.13], [-0.95367, 0.18032, 0.24065, -0.00885]),
  },
  Station {
    flange: pose([626.52, 161.05, 488.32], [0.44751, 0.86951, -0.17483, 0.11454]),
    board: pose([14.95, -10.09, 400.20], [-0.93132, -0.29827, 0.04261, 0.20461]),
  },
  Station {
    flange: pose([357.95, 7.98, 498.85], [0.77380, 0.59084, 0.12807, 0.18905]),
    board: pose([15.18, -9.82, 440.01], [-0.96507, 0.12913, -0.22386, 0.04303]),
  },
]

fn main() {
  pairs = List.filled_by(stations.size - 1, i => MotionPair.between(stations[i], stations[i + 1]))
  calibration = handeye.solve(pairs)  // If it refuses, the program logs why and exits with 1.

  parts = calibration.rotation.parts.map(part => part.to_fixed(4))
  offset = calibration.offset
  Console.print("rotation: x {parts[0]}, y {parts[1]}, z {parts[2]}, w {parts[3]}")
  Console.print("offset: {offset.x.to_fixed(1)}, {offset.y.to_fixed(1)}, {offset.z.to_fixed(1)} mm")

  for index in calibration.kept {
    residual = calibration.residuals[index] else panic("a kept pair has a residual")
    degrees = residual.angle.to_degrees()
    Console.print(
      "pair {index}: off by {degrees.to_fixed(2)}° and {residual.distance.to_fixed(2)} mm"
    )
  }

  for rejection in calibration.rejected {
    Console.print("pair {rejection.index}: set aside, as {rejection.reason}")
  }
}
