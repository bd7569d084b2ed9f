// Runs far more pairs than a calibration needs, and checks the mount and the time.

import handeye { Cause, MotionPair }
import random { Rng }
import vectors { vec3 }
import /tests/rig { random_vector, with_limits }
import ./support/pairs { noisy_pair, rig_mount, unrelated_pair }
import ./support/timing { timed, usual_seconds }

const count = 100_000

fn finds_the_mount(edit rng: Rng) -> Bool {
  pairs = List.filled_by(count, _ => noisy_pair(edit rng, random_vector(edit rng)))
  calibration = timed("{count} pairs", pairs).calibration else return false

  error = rig_mount.inverse().times(calibration.mount())
  error.turn.to_rotation_vector().length() < 1e-4 and error.at.length() < 0.05
}

fn no_order_is_slow(edit rng: Rng, usual: F64) -> Bool {
  // One joint turns both ways, and the controller's readings of it are a little rough.
  axis = random_vector(edit rng).normalize_or_zero()
  one_axis = List.filled_by(
    count,
    _ => noisy_pair(edit rng, axis * rng.normal() + random_vector(edit rng) * 1e-4),
  )
  across = noisy_pair(edit rng, axis.cross(random_vector(edit rng)).normalize_or_zero())

  cases: List<(Text, List<MotionPair>, Cause?)> = [
    ("one axis", one_axis, :axes_too_close),
    ("a second axis first", [across] + one_axis, none),
    ("a second axis halfway", one_axis[..count / 2] + [across] + one_axis[count / 2..], none),
    ("a second axis last", one_axis + [across], none),
  ]

  var is_sound = true
  for (name, pairs, cause) in cases {
    run = timed(name, pairs)
    if run.cause != cause or run.seconds > 10.0 * usual { is_sound = false }
  }

  is_sound
}

fn sets_aside_the_wrong_third(edit rng: Rng, usual: F64) -> Bool {
  pairs = List.filled_by(10_000, index => {
    turn = random_vector(edit rng).normalize_or_zero() * (0.5 + 2.6 * rng.float())
    if index < 3_333 { unrelated_pair(edit rng, turn) } else { noisy_pair(edit rng, turn) }
  })

  run = timed("a third wrong", pairs, with_limits(2.0, 10.0))
  run.calibration?.kept == List.filled_by(6_667, i => 3_333 + i) and run.seconds <= 10.0 * usual
}

fn no_disagreement_is_slow(edit rng: Rng, usual: F64) -> Bool {
  sound = List.filled_by(10_000, _ => noisy_pair(edit rng, random_vector(edit rng)))
  var in_meters = copy sound
  for edit pair in in_meters { pair.camera.at = pair.camera.at / 1000.0 }

  unrelated = List.filled_by(1_000, _ => unrelated_pair(edit rng, random_vector(edit rng)))
  close_axes = List.filled_by(
    9_000,
    _ => noisy_pair(edit rng, vec3(0.1 * rng.float(), 0.1 * rng.float(), 1.0)),
  )

  var is_sound = true
  for (name, pairs, settings) in [
    ("meters", in_meters, with_limits(2.0, 10.0)),
    ("limits within the noise", sound, with_limits(0.2, 1.6)),
    ("only close axes agree", close_axes + unrelated, with_limits(2.0, 10.0)),
  ] {
    run = timed(name, pairs, settings)
    if run.cause != :pairs_disagree or run.seconds > 20.0 * usual { is_sound = false }
  }

  is_sound
}

fn main() -> u8 {
  var rng = random.new(1)
  if not finds_the_mount(edit rng) { return 1 }

  usual = usual_seconds(edit rng)
  is_sound = no_order_is_slow(edit rng, usual)
    and sets_aside_the_wrong_third(edit rng, usual)
    and no_disagreement_is_slow(edit rng, usual)
  if is_sound { 0 } else { 1 }
}
