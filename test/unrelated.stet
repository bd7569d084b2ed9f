// Times the slowest refusal. Pairs that contradict each other are the slowest to fit, and these use
// up all of the search's fits.

import random
import /tests/rig { random_vector, with_limits }
import ./support/pairs { unrelated_pair }
import ./support/timing { timed, usual_seconds }

fn main() -> u8 {
  var rng = random.new(1), is_sound = true
  usual = usual_seconds(edit rng)
  pairs = List.filled_by(10_000, _ => unrelated_pair(edit rng, random_vector(edit rng)))
  for (degrees, distance) in [(2.0, 10.0), (120.0, 400.0)] {
    run = timed("limits of {degrees}° and {distance}", pairs, with_limits(degrees, distance))
    if run.cause != :pairs_disagree or run.seconds > 20.0 * usual { is_sound = false }
  }

  if is_sound { 0 } else { 1 }
}
