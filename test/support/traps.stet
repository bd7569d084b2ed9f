// Draws long, noisy and shuffled lists in which most pairs turn about z, so that a few tilts decide
// the mount. The right answer keeps just the sound pairs.

import handeye { MotionPair }
import math { tau }
import random { Rng }
import vectors { vec3 }
import /tests/rig { with_limits }
import ./pairs { bumped, noisy_pair, unrelated_pair }

table Trap       | description: Str {
  few_tilts      | "three sound tilts and two wrong ones"
  scattered      | "six sound tilts, and many that are each wrong in their own way"
  near_the_mark  | "a short trusted tilt, and many wrong ones that nearly agree with it"
  marked_about_z | "one sound tilt, and many wrong ones that only a trusted turn about z rules out"
  unrelated      | "one sound tilt, and many pairs that fit nothing"
}

data Cell { sound: List<MotionPair>, wrong: List<MotionPair> }

fn about_z(edit rng: Rng, least: F64, most: F64) -> MotionPair {
  noisy_pair(edit rng, vec3(0.0, 0.0, least + (most - least) * rng.float()))
}

fn tilt(edit rng: Rng, least: F64 = 0.5, most: F64 = 1.5) -> MotionPair {
  heading = tau * rng.float()
  noisy_pair(
    edit rng,
    vec3(heading.cos(), heading.sin(), 0.0) * (least + (most - least) * rng.float()),
  )
}

fn trusted(pair: MotionPair) -> MotionPair { MotionPair { ..pair, trusted: true } }

fn draw_cell(edit rng: Rng, trap: Trap, size: Size) -> Cell {
  up = vec3(0.0, 0.0, 1.0)
  (most, rest) = (size * 55 / 100, size * 45 / 100)
  match trap {
    :few_tilts => Cell {
      sound: List.filled_by(size, i => if i < 3 {
        tilt(edit rng)
      } else {
        about_z(edit rng, 0.5, 1.5)
      }),
      wrong: List.filled_by(2, _ => bumped(tilt(edit rng), up * 80.0)),
    }
    :scattered => Cell {
      sound: List.filled_by(size, i => if i < 6 {
        tilt(edit rng)
      } else {
        about_z(edit rng, 0.5, 1.5)
      }),
      wrong: List.filled_by(size / 50, i => bumped(tilt(edit rng), up * (80.0 + 40.0 * F64(i)))),
    }
    :near_the_mark => Cell {
      sound: List.filled_by(most, _ => about_z(edit rng, 0.5, 1.5))
        + [trusted(tilt(edit rng, 0.35, 0.35))],
      wrong: List.filled_by(rest, _ => bumped(tilt(edit rng, 0.35, 0.8), up * 44.0)),
    }
    :marked_about_z => Cell {
      sound: List.filled_by(most, _ => about_z(edit rng, 0.15, 0.2))
        + [trusted(about_z(edit rng, 2.0, 2.0)), tilt(edit rng)],
      wrong: List.filled_by(rest, _ => bumped(tilt(edit rng), vec3(20.0, 0.0, 160.0))),
    }
    :unrelated => Cell {
      sound: List.filled_by(most, _ => about_z(edit rng, 0.5, 1.5)) + [tilt(edit rng)],
      wrong: List.filled_by(
        rest,
        _ => unrelated_pair(edit rng, tilt(edit rng).flange.turn.to_rotation_vector()),
      ),
    }
  }
}

fn keeps_the_sound_pairs(edit rng: Rng, cell: Cell) -> Bool {
  pairs = cell.sound + cell.wrong
  var order = List.filled_by(pairs.size, index => index)
  rng.shuffle(edit order)

  kept = handeye.solve(order.map(index => pairs[index]), with_limits(2.0, 10.0)).kept catch _ { [] }
  kept.map(index => order[index]).sorted() == List.filled_by(cell.sound.size, index => index)
}

pub fn escapes_every_trap(size: Size, runs: Size) -> Bool {
  var rng = random.new(1), is_sound = true
  for trap in Trap.all {
    var right = 0
    for _ in 0..runs {
      cell = draw_cell(edit rng, trap, size)
      if keeps_the_sound_pairs(edit rng, cell) { right += 1 }
    }

    Console.print("{trap.description}, in {size}: {right} of {runs} right")
    if right < runs { is_sound = false }
  }

  is_sound
}
