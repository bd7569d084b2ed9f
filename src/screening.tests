import /tests/rig { turn, with_scaled_quaternion, x_axis, y_axis }

const five_degrees = 5.0.to_radians()

fn pair_turning(flange_degrees: F64, camera_degrees: F64) -> MotionPair {
  MotionPair { flange: turn(x_axis, flange_degrees), camera: turn(y_axis, camera_degrees) }
}

fn verdict(flange_degrees: F64, camera_degrees: F64) -> Text {
  pair = pair_turning(flange_degrees, camera_degrees)
  reason = why_unusable(pair, five_degrees) else return "usable"
  "{reason}"
}

test verdict {
  30.0, 30.0   => "usable"
  5.01, -5.01  => "usable"
  180.0, 180.0 => "usable"
  4.99, 30.0   => "the flange turned only 4.99°"
  30.0, 4.99   => "the camera turned only 4.99°"
  1.0, 2.0     => "the flange turned only 1.00°"
  0.0, 0.0     => "the flange turned only 0.00°"
  358.0, 30.0  => "the flange turned only 2.00°"
  30.0, 360.0  => "the camera turned only 0.00°"
}

type Measured = sound | small | invalid

fn verdict_on(flange: Measured, camera: Measured) -> Text {
  verdict(degrees_of(flange), degrees_of(camera))
}

fn degrees_of(measured: Measured) -> F64 {
  match measured {
    :sound => 30.0
    :small => 2.0
    :invalid => F64.nan()
  }
}

test verdict_on {
  :invalid, :invalid => "the flange's motion isn't a finite rotation and translation"
  :invalid, :small   => "the flange's motion isn't a finite rotation and translation"
  :invalid, :sound   => "the flange's motion isn't a finite rotation and translation"
  :small, :invalid   => "the camera's motion isn't a finite rotation and translation"
  :sound, :invalid   => "the camera's motion isn't a finite rotation and translation"
  :small, :small     => "the flange turned only 2.00°"
  :small, :sound     => "the flange turned only 2.00°"
  :sound, :small     => "the camera turned only 2.00°"
  :sound, :sound     => "usable"
}

test "a turn of exactly the minimum angle is usable" {
  pose = turn(x_axis, 20.0)
  angle = turn_angle(normalized(pose) else panic("the pose is valid"))
  pair = MotionPair { flange: pose, camera: pose }
  expect why_unusable(pair, angle) is none
  expect why_unusable(pair, angle.nextafter(4.0)) == :flange_turn_too_small(angle)
}

test "a long quaternion doesn't make a small turn look larger" {
  pair = pair_turning(4.0, 30.0)
  scaled = MotionPair { ..pair, flange: with_scaled_quaternion(pair.flange, each(10.0, -10.0)) }
  expect why_unusable(scaled, five_degrees) is some(:flange_turn_too_small(_))
}

test "each pair is listed once, in order, with its reason" {
  good = pair_turning(30.0, 30.0)
  invalid = with_scaled_quaternion(good.flange, F64.nan())
  pairs = [
    pair_turning(0.0, 30.0),
    good,
    MotionPair { ..good, flange: invalid },
    MotionPair { ..good, camera: invalid },
    good,
  ]

  screening = screen(pairs, five_degrees)
  expect screening.usable_indexes == [1, 4]
  expect screening.unusable.map(each => "{each.index}: {each.reason}") == [
    "0: the flange turned only 0.00°",
    "2: the flange's motion isn't a finite rotation and translation",
    "3: the camera's motion isn't a finite rotation and translation",
  ]
}

expect screen([], five_degrees)
  == Screening { usable_indexes: [], usable_pairs: [], marks: [], unusable: [] }
