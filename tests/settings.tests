// Checks that each setting has the default and the range that README.md gives, and that it's used.

import handeye { AxisAngle, Distance, MotionPair, Settings, TurnAngle, solve }
import math { pi }
import vectors { vec3 }
import extra/space { Pose }
import ./rig { is_close, observe, turn, x_axis, y_axis, z_axis }

const true_mount = Pose { ..turn(vec3(2.0, 1.0, -1.0), 70.0), at: vec3(0.05, 0.0, 0.12) }

fn outcome(moves: [Pose<F64>], settings: Settings) -> Text {
  pairs = moves.map(move => observe(true_mount, Pose { ..move, at: vec3(0.1, -0.2, 0.3) }))
  calibration = solve(pairs, settings) catch refusal { return refusal.cause.name }
  if is_close(calibration.mount(), true_mount) { "solved" } else { "solved wrongly" }
}

expect Settings {} == Settings {
  min_angle: 5.0.to_radians(),
  axis_separation: 10.0.to_radians(),
  half_turn_margin: 5.0.to_radians(),
  agreement_limits: none,
}

test "a turn has to reach the caller's minimum angle" {
  degrees = each(0.5, 5.0, 20.0, 120.0)
  settings = Settings { min_angle: degrees.to_radians() }
  expect outcome([turn(z_axis, 140.0), turn(x_axis, degrees - 0.01)], settings) == "too_few_pairs"
  expect outcome([turn(z_axis, 140.0), turn(x_axis, degrees + 0.01)], settings) == "solved"
}

fn turns_with_axes_apart(degrees: F64) -> [Pose<F64>; 2] {
  [turn(z_axis, 40.0), turn(turn(y_axis, degrees).turn.rotate(z_axis), 60.0)]
}

test "two axes have to be further apart than the caller's angle" {
  degrees = each(1.0, 10.0, 45.0, 89.0)
  settings = Settings { axis_separation: degrees.to_radians() }
  expect outcome(turns_with_axes_apart(degrees - 0.01), settings) == "axes_too_close"
  expect outcome(turns_with_axes_apart(degrees + 0.01), settings) == "solved"
}

// A second mount, which is a half turn about z from the true one, explains the turn about z. It
// takes the turn about x to go the other way, and so misses it by twice what it's short of 180°.
fn turns_that_tell_mounts_apart_by(degrees: F64) -> [Pose<F64>; 2] {
  [turn(z_axis, 90.0), turn(x_axis, 180.0 - degrees / 2.0)]
}

test "a pair has to tell two mounts apart by more than the caller's margin" {
  degrees = each(0.5, 5.0, 20.0, 59.0, 61.0, 100.0, 170.0)
  settings = Settings { half_turn_margin: degrees.to_radians() }
  expect outcome(turns_that_tell_mounts_apart_by(degrees - 0.01), settings)
    == "ambiguous_half_turns"
  expect outcome(turns_that_tell_mounts_apart_by(degrees + 0.01), settings) == "solved"
}

test "an angle that a user typed is checked against the setting's range" {
  expect TurnAngle.of(each(0.0, -0.1, pi.nextafter(4.0), F64.nan())) is none
  expect TurnAngle.of(each(1e-300, pi)) is not none
}

test "no two axes can be asked to be more than a right angle apart" {
  expect AxisAngle.of(each(0.0, -0.1, pi / 2.0, F64.nan())) is none
  expect AxisAngle.of(each(1e-300, (pi / 2.0).nextafter(0.0))) is not none
}

test "a distance that a user typed has to be above zero and finite" {
  expect Distance.of(each(0.0, -0.1, F64.infinity(), F64.nan())) is none
  expect Distance.of(each(1e-300, F64.max_value())) is not none
}
