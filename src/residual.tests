import random
import vectors { vec3 }
import /tests/rig { observe, random_pose, random_vector, turn }

test "a pair that agrees with the mount has no residual" (seed: u32) {
  var rng = random.new(seed)
  mount = random_pose(edit rng)
  residual = residual_of(observe(mount, random_pose(edit rng)), mount)
  expect residual.angle < 1e-14 and residual.distance < 1e-14
}

test "a residual is the error in the camera's measurement" (seed: u32) {
  var rng = random.new(seed)
  mount = random_pose(edit rng)
  pair = observe(mount, random_pose(edit rng))
  error = Pose { ..turn(random_vector(edit rng), 2.0), at: vec3(0.03, 0.0, -0.04) }

  residual = residual_of(MotionPair { ..pair, camera: pair.camera.times(error) }, mount)
  expect residual.angle.to_degrees().is_near(2.0, 1e-12)
  expect residual.distance.is_near(0.05, 1e-14)
}

test "a distance is measured even if its square is out of a float's range" {
  unit = each(1e-200, 1e200)
  still = Pose<F64>.identity()
  pair = MotionPair { flange: still, camera: Pose { ..still, at: vec3(3.0, 4.0, 12.0) * unit } }
  expect (residual_of(pair, still).distance / unit).is_near(13.0, 1e-14)
}
