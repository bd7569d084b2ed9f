// Worked cases of trusted pairs. Lengths are in millimeters.

import handeye { MotionPair, Refusal, Rejection, Settings, solve }
import vectors { vec3 }
import ./cell {
  bracket, bracket_at, disagree, disagreements, indexes, limited, move, other_mount, raised,
  reasons, remounted, spun, stalled, twelve,
}
import ./rig { is_close, trusting, x_axis, y_axis, z_axis }

test "a trusted pair settles a tie between two mounts" {
  pairs = remounted(twelve, raised, [9, 11])
  first = solve(trusting(pairs, [8]), limited)
  expect is_close(first.mount(), bracket)
  expect disagreements(first) == [(9, 0.0, 80.0), (11, 0.0, 80.0)]

  second = solve(trusting(pairs, [9]), limited)
  expect is_close(second.mount(), raised)
  expect disagreements(second) == [(8, 0.0, 41.411), (10, 0.0, 41.411)]
}

test "a trusted pair overrules a larger majority" {
  calibration = solve(trusting(remounted(twelve, raised, [9, 10, 11]), [8]), limited)
  expect is_close(calibration.mount(), bracket)
  expect calibration.kept == indexes(9)
  expect disagreements(calibration) == [(9, 0.0, 80.0), (10, 0.0, 41.411), (11, 0.0, 80.0)]
}

test "a trusted pair pulls the mount no more than any other" {
  var pairs = remounted(twelve, raised, [9, 10, 11]) + [twelve[8]]
  pairs[8].camera.at.z += 2.0
  calibration = solve(trusting(pairs, [8]), limited)
  expect calibration.kept == indexes(9) + [12]
  expect calibration.mount() == solve(pairs[..9] + [pairs[12]]).mount()
}

// README.md warns of this.
test "trusting a wrong pair can give a wrong mount" {
  pairs = remounted(twelve, raised, [9])
  expect is_close(solve(pairs, limited).mount(), bracket)
  expect is_close(solve(trusting(pairs, [9]), limited).mount(), raised)
}

// The turns about z, a trusted tilt of this size, and a tilt from a camera that sits 25 mm higher.
fn trusted_tilt_of(degrees: F64) -> List<MotionPair> {
  tilts = [move(x_axis, degrees), move(y_axis, 30.0, bracket_at(60.0, -25.0, 135.0))]
  trusting(twelve[..8] + tilts, [8])
}

// README.md warns of this too.
test "a short trusted tilt doesn't hold the mount, and a large one does" {
  short = solve(trusted_tilt_of(10.0), limited)
  expect short.kept == indexes(10)
  expect (short.offset - vec3(60.0, -25.0, 132.4538)).length() < 1e-4

  large = solve(trusted_tilt_of(60.0), limited)
  expect is_close(large.mount(), bracket)
  expect disagreements(large) == [(9, 0.0, 12.941)]
}

test "trusted pairs that contradict each other are refused" {
  expect disagree(trusting(remounted(twelve, raised, [9, 11]), [8, 9]))
}

test "trusting a pair that's kept anyway changes nothing" {
  pairs = remounted(twelve, raised, [9, 10, 11])
  calibration = solve(pairs, limited)
  expect is_close(calibration.mount(), raised)
  expect disagreements(calibration) == [(8, 0.0, 41.411)]
  expect solve(trusting(pairs, [10]), limited) == calibration
}

test "a pair that no mount explains is set aside, or brings a refusal if it's trusted" {
  var pairs = copy twelve
  pairs[9] = spun(pairs[9], 20.0)
  calibration = solve(trusting(pairs, [0, 8]), limited)
  expect calibration == solve(pairs, limited)
  expect is_close(calibration.mount(), bracket)
  expect disagreements(calibration) == [(9, 20.0, 0.0)]
  expect disagree(trusting(pairs, [9]))
}

test "trusted pairs still need a majority" {
  expect disagree(trusting(remounted(twelve, other_mount, indexes(7)), [7, 8, 9, 10, 11]))
}

test "without limits, a mark changes nothing" {
  pairs = remounted(twelve, raised, [9, 11])
  calibration = solve(trusting(pairs, [8]))
  expect calibration == solve(pairs) and calibration.kept == indexes(12)
  expect (calibration.offset - vec3(60.0, -25.0, 173.094)).length() < 1e-4
}

test "a trusted pair with an invalid motion is rejected" {
  var pairs = trusting(twelve, [9])
  pairs[9].camera.at.x = F64.nan()
  calibration = solve(pairs, limited)
  expect calibration.rejected == [Rejection { index: 9, reason: :invalid_camera_motion }]
  expect calibration.kept == [0, 1, 2, 3, 4, 5, 6, 7, 8, 10, 11]
  expect is_close(calibration.mount(), bracket)
}

// This pair misses the other mount by over the limit, so it would overrule that if it counted.
test "a trusted pair that turns too little is rejected, and has no say" {
  pairs = remounted(twelve, raised, [9, 10, 11]) + [move(x_axis, 4.9)]
  settings = each(limited, Settings {})
  calibration = solve(trusting(pairs, [12]), settings)
  expect calibration == solve(pairs, settings)
  expect calibration.rejected.last()
    is some(Rejection { index: 12, reason: :flange_turn_too_small(_) })
  expect calibration.residuals[12] is some(residual) and residual.distance > 5.0
}

test "a trusted pair whose camera stalled is rejected, and has no say" {
  pairs = remounted(twelve, raised, [9, 10, 11]) + [stalled]
  calibration = solve(trusting(pairs, [12]), limited)
  expect calibration == solve(pairs, limited)
  expect is_close(calibration.mount(), raised)
  expect reasons(calibration) == [
    "8: it disagrees with the mount by 0.00° and a distance of 41.411",
    "12: the camera turned only 2.00°",
  ]
}

test "marks don't lift a refusal as too few, for close axes or for half turns" {
  (pairs, expected): (List<MotionPair>, handeye.Cause) = each(
    ([move(x_axis, 30.0), move(y_axis, 2.0)], :too_few_pairs),
    ([move(z_axis, 30.0), move(z_axis, 60.0)], :axes_too_close),
    ([move(z_axis, 90.0), move(x_axis, 180.0)], :ambiguous_half_turns),
  )

  expect solve(trusting(pairs, [0, 1]), limited) fails Refusal { cause, .. } and cause == expected
}
