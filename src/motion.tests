import random
import vectors { vec3 }
import extra/space { Quat }
import /tests/rig { is_close, observe, random_pose, turn, with_scaled_quaternion, z_axis }

test "two stations give the motions of the flange and of the camera on it" (seed: u32) {
  var rng = random.new(seed)
  mount = random_pose(edit rng)
  board = random_pose(edit rng)
  start = random_pose(edit rng)
  move = random_pose(edit rng)
  stations = [start, start.times(move)].map(flange => Station {
    flange: with_scaled_quaternion(flange, 1.01),
    board: with_scaled_quaternion(flange.times(mount).inverse().times(board), -0.99),
  })

  pair = MotionPair.between(stations[0], stations[1])
  expect is_close(pair.flange, move)
  expect is_close(pair.camera, observe(mount, move).camera)
}

test "a pair isn't trusted until it's marked, and normalizing keeps the mark" {
  pose = turn(z_axis, 30.0)
  station = Station { flange: pose, board: pose }
  pair = each(MotionPair { flange: pose, camera: pose }, MotionPair.between(station, station))
  expect not pair.trusted and pair.normalized()?.trusted == false
  expect MotionPair { ..pair, trusted: true }.normalized()?.trusted == true
}

test "an invalid pose makes an invalid motion at either end of a move" {
  good = turn(z_axis, 30.0)
  bad = each(
    with_scaled_quaternion(good, 0.0),
    Pose { ..good, turn: Quat { parts: [F64.nan(), 0.0, 0.0, 1.0] } },
    Pose { ..good, turn: Quat { parts: [F64.infinity(), 0.0, 0.0, 1.0] } },
    Pose { ..good, at: vec3(0.0, F64.infinity(), 0.0) },
  )

  sound = Station { flange: good, board: good }
  broken = each(Station { ..sound, flange: bad }, Station { ..sound, board: bad })
  expect normalized(bad) is none
  expect MotionPair.between(sound, broken).normalized() is none
  expect MotionPair.between(broken, sound).normalized() is none
}

test "two invalid poses don't make a valid motion" {
  good = turn(z_axis, 30.0)
  from = Station { flange: with_scaled_quaternion(good, 1e-170), board: good }
  to = Station { flange: with_scaled_quaternion(good, 1e160), board: good }
  expect MotionPair.between(from, to).normalized() is none
}

test "a quaternion of any length that floats can square is scaled to 1" (seed: u32) {
  var rng = random.new(seed)
  pose = random_pose(edit rng)
  factor = each(1.0, -1.0) * each(1e-161, 1e-158, 1e-150, 1e-6, 0.5, 1.0, 1e6, 1e154)
  valid = normalized(with_scaled_quaternion(pose, factor)) else panic("it can be scaled")
  expect valid.turn.parts.map(part => part * part).sum().is_near(1.0, 1e-14)
  expect is_close(valid, pose, 1e-14)
}

test "a quaternion whose squares vanish or overflow is invalid" {
  expect normalized(with_scaled_quaternion(turn(z_axis, 30.0), each(1e-170, 1e160))) is none
}

test "a turn is measured the shorter way around" {
  (degrees, expected) = each((0.0, 0.0), (1e-6, 1e-6), (-40.0, 40.0), (180.0, 180.0), (358.0, 2.0))
  expect turn_angle(turn(z_axis, degrees)).to_degrees().is_near(expected, 1e-12)
}
