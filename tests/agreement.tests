// Worked cases of the agreement limits. Lengths are in millimeters.

import handeye { AgreementLimits, MotionPair, Refusal, Rejection, Settings, solve }
import vectors { Vec3, vec3 }
import ./cell {
  bracket, bracket_at, disagree, indexes, limited, move, other_mount, reasons, remounted, spun,
}
import ./rig { is_close, observe, x_axis, y_axis, z_axis }

fn four_turns(axis: Vec3<F64>) -> List<MotionPair> {
  [30.0, 45.0, 60.0, 75.0].map(degrees => move(axis, degrees))
}

const four_per_axis = four_turns(x_axis) + four_turns(y_axis) + four_turns(z_axis)

test "a pair that's 50 mm out is set aside, and no longer pulls the mount" {
  var pairs = copy four_per_axis
  pairs[4].camera.at.z += 50.0
  calibration = solve(pairs, limited)
  expect is_close(calibration.mount(), bracket)
  expect calibration.kept == [0, 1, 2, 3, 5, 6, 7, 8, 9, 10, 11]
  expect calibration.rejected is [Rejection { index: 4, reason: :disagrees(residual) }]
    and residual.angle < 1e-9
    and residual.distance.is_near(50.0, 1e-9)
    and calibration.residuals[4] == residual

  unlimited = solve(pairs)
  expect unlimited.kept == indexes(12)
  expect (unlimited.offset - bracket.at).length().round_to(1) == 3.9
}

test "the other reasons come first, and all are listed in order" {
  var pairs = copy four_per_axis
  pairs[0] = spun(pairs[0], 180.0)
  pairs[2] = move(x_axis, 2.0)
  pairs[2].camera.at.z += 50.0
  pairs[7] = spun(pairs[7], 20.0)
  pairs[9].camera.at.x = F64.nan()

  calibration = solve(pairs, limited)
  expect is_close(calibration.mount(), bracket)
  expect calibration.kept == [1, 3, 4, 5, 6, 8, 10, 11]
  expect reasons(calibration) == [
    "0: it disagrees with the mount by 180.00° and a distance of 0",
    "2: the flange turned only 2.00°",
    "7: it disagrees with the mount by 20.00° and a distance of 0",
    "9: the camera's motion isn't a finite rotation and translation",
  ]

  expect calibration.residuals.map(each => each is none) == indexes(12).map(index => index == 9)
}

test "seven pairs outvote five from another mount" {
  calibration = solve(remounted(four_per_axis, other_mount, [1, 3, 5, 7, 9]), limited)
  expect is_close(calibration.mount(), bracket)
  expect calibration.kept == [0, 2, 4, 6, 8, 10, 11]
  expect calibration.rejected.all(each => each.reason is :disagrees(_))
}

test "half isn't enough, and small turns don't vote" {
  pairs = remounted(four_per_axis, other_mount, [1, 3, 5, 7, 9, 11])
  expect disagree(pairs)
  expect solve(pairs + List.filled(10, move(x_axis, 2.0)), limited) fails Refusal {
    cause: :pairs_disagree,
    kept,
    rejected,
  }
    and kept == indexes(12)
    and rejected.size == 10
    and rejected.all(each => each.reason is :flange_turn_too_small(_))
}

test "small turns don't count against a majority either" {
  pairs = remounted(four_per_axis, other_mount, [1, 3, 5, 7, 9])
    + List.filled(10, spun(move(x_axis, 2.0), 90.0))
  expect solve(pairs, limited).kept == [0, 2, 4, 6, 8, 10, 11]
}

test "a pair that's too wild to compute with is set aside like any other" {
  var pairs = copy four_per_axis
  pairs[0].camera.at = each(x_axis * 1e300, vec3(1.0, -1.0, 1.0) * F64.max_value())
  calibration = solve(pairs, limited)
  expect is_close(calibration.mount(), bracket)
  expect calibration.rejected is [Rejection { index: 0, reason: :disagrees(residual) }]
    and residual.distance > 9e299
  expect not reasons(calibration)[0].contains("NaN")
}

test "two good pairs outvote a third" {
  var pairs: List<MotionPair> = [move(x_axis, 30.0), move(y_axis, 45.0), move(z_axis, 60.0)]
  wrong = each(0..3)
  pairs[wrong] = spun(pairs[wrong], 20.0)
  expect solve(pairs, limited).rejected.map(each => each.index) == [wrong]
}

test "strict rules on axes and half turns don't hold the search back" {
  settings = Settings { ..limited, axis_separation: 89.0.to_radians(), half_turn_margin: 2.0 }
  expect solve(remounted(four_per_axis, other_mount, [1, 5, 9]), settings).rejected
      .map(each => each.index)
    == [1, 5, 9]
}

test "an error within the limits leaves the answer as it is without them" {
  var pairs = copy four_per_axis
  pairs[4].camera.at.z += 3.0
  calibration = solve(pairs, limited)
  expect calibration == solve(pairs) and calibration.kept == indexes(12)
  expect (calibration.offset - bracket.at).length().round_to(2) == 0.23
}

test "a board in meters with an arm in millimeters is refused, with advice" {
  var pairs = copy four_per_axis
  for edit pair in pairs { pair.camera.at = pair.camera.at / 1000.0 }
  expect disagree(pairs)

  _ = solve(pairs, limited) catch refusal {
    expect "{refusal}"
      == "the pairs don't agree on a mount, so check the units, which way round the poses are, and the limits (12 kept, 0 set aside)"
  }
}

test "the pairs that agree need two axes of their own" {
  expect disagree(four_turns(z_axis) + [spun(move(x_axis, 30.0), 20.0)])
}

test "the pairs that agree have to settle their own half turns" {
  half_turns = [x_axis, y_axis, z_axis].map(axis => move(axis, 180.0))
  expect disagree(half_turns + [spun(move(vec3(1.0, 1.0, 1.0), 40.0), 20.0)])
}

test "a refusal as too few, for close axes or for half turns stands" {
  expect solve([move(x_axis, 30.0)], limited) fails Refusal { cause: :too_few_pairs, .. }
  expect solve(four_turns(z_axis), limited) fails Refusal { cause: :axes_too_close, .. }
  expect solve([move(z_axis, 90.0), move(x_axis, 180.0)], limited) fails Refusal {
    cause: :ambiguous_half_turns,
    ..,
  }
}

test "numbers that floats can't resolve don't agree on a mount" {
  var pairs: List<MotionPair> = [move(x_axis, 10.0), move(y_axis, 10.0)]
  pairs[0].flange.at = z_axis * F64.max_value()
  expect solve(pairs) fails Refusal { cause: :ill_conditioned, .. }
  expect disagree(pairs)
}

test "a tie agrees, and the least bit more doesn't" {
  pairs = [move(x_axis, 40.0), spun(move(y_axis, 60.0), 0.5)]
  residuals = solve(pairs).residuals.filter_map(each => each)
  angle = max(residuals[0].angle, residuals[1].angle)
  distance = max(residuals[0].distance, residuals[1].distance)

  tied = AgreementLimits { angle, distance }
  expect solve(pairs, Settings { agreement_limits: tied }) == solve(pairs)

  tighter = each(
    AgreementLimits { ..tied, angle: angle.nextafter(0.0) },
    AgreementLimits { ..tied, distance: distance.nextafter(0.0) },
  )
  expect solve(pairs, Settings { agreement_limits: tighter }) fails Refusal { .. }
}

// README.md warns of these two. Turns about z can't show how far along z the camera sits.
const sixty_higher = bracket_at(60.0, -25.0, 170.0)

test "an error that no other pair contradicts goes into the mount" {
  calibration =
    solve(four_turns(z_axis) + [observe(sixty_higher, four_per_axis[0].flange)], limited)
  expect calibration.rejected.is_empty() and is_close(calibration.mount(), sixty_higher)
}

test "of two mounts that each have a majority, the one with more pairs wins" {
  (more, fewer) = each((bracket, sixty_higher), (sixty_higher, bracket))
  others = [fewer, more, fewer, more, more]
  pairs = List.filled_by(5, i => observe(others[i], four_per_axis[i].flange)) + four_turns(z_axis)
  calibration = solve(pairs, limited)
  expect calibration.rejected.map(each => each.index) == [0, 2]
  expect is_close(calibration.mount(), more)
}
