// Runs far more pairs than a calibration needs, and checks the mount and the time.

import handeye { MotionPair }
import random { Rng }
import vectors { Vec3, vec3 }
import extra/space { Pose, Quat }

const count = 100_000

const mount = Pose {
  turn: Quat.from_rotation_vector(vec3(0.3, -1.1, 2.0)),
  at: vec3(60.0, -25.0, 110.0),
}

fn random_vector(edit rng: Rng) -> Vec3<F64> { vec3(rng.normal(), rng.normal(), rng.normal()) }

fn noisy_pair(edit rng: Rng, turn: Vec3<F64>) -> MotionPair {
  flange = Pose { turn: Quat.from_rotation_vector(turn), at: random_vector(edit rng) * 200.0 }
  error = Pose {
    turn: Quat.from_rotation_vector(random_vector(edit rng) * 0.002),
    at: random_vector(edit rng),
  }

  MotionPair { flange, camera: mount.inverse().times(flange).times(mount).times(error) }
}

fn finds_the_mount(edit rng: Rng) -> Bool {
  pairs = List.filled_by(count, _ => noisy_pair(edit rng, random_vector(edit rng)))
  started = Clock.monotonic()
  calibration = handeye.solve(pairs)
  Console.print("solved {pairs.size} pairs in {Clock.monotonic() - started}")

  error = mount.inverse().times(calibration.mount())
  error.turn.to_rotation_vector().length() < 1e-4 and error.at.length() < 0.05
}

// Returns how many seconds it takes, and "solved" or the refusal's cause.
fn timed(pairs: [MotionPair]) -> (F64, Str) {
  started = Clock.monotonic()
  outcome = {
    _ = handeye.solve(pairs)
    "solved"
  } catch refusal {
    refusal.cause.name
  }

  ((Clock.monotonic() - started).float_seconds(), outcome)
}

// A time is judged against that of as many ordinary pairs, so that a slow machine passes too.
fn no_order_is_slow(edit rng: Rng) -> Bool {
  (usual, _) = timed(List.filled_by(count, _ => noisy_pair(edit rng, random_vector(edit rng))))

  // One joint turns both ways, and the controller's readings of it are a little rough.
  axis = random_vector(edit rng).normalize_or_zero()
  one_axis = List.filled_by(
    count,
    _ => noisy_pair(edit rng, axis * rng.normal() + random_vector(edit rng) * 1e-4),
  )
  across = noisy_pair(edit rng, axis.cross(random_vector(edit rng)).normalize_or_zero())

  var is_sound = true
  for (name, pairs, expected) in [
    ("one axis", one_axis, "axes_too_close"),
    ("a second axis first", [across] + one_axis, "solved"),
    ("a second axis halfway", one_axis[..count / 2] + [across] + one_axis[count / 2..], "solved"),
    ("a second axis last", one_axis + [across], "solved"),
  ] {
    (seconds, outcome) = timed(pairs)
    Console.print("{name}: {outcome} in {seconds.to_fixed(2)} s")
    if outcome != expected or seconds > 10.0 * usual { is_sound = false }
  }

  is_sound
}

fn main() -> u8 {
  var rng = random.new(1)
  if finds_the_mount(edit rng) and no_order_is_slow(edit rng) { 0 } else { 1 }
}
