// Decides whether the pairs turn about enough different axes. Turns about one axis can't show how
// the camera is rotated about that axis, or how far along it the camera sits.

import vectors { Vec3 }
import extra/space { Pose }
import ./line { along_one_line_is_not_apart, lies_along }
import ./motion { MotionPair }

// The unit axes that a pair's flange and camera turn about.
data Axes { flange: Vec3<F64>, camera: Vec3<F64> }

// Returns whether two of these normalized pairs have axes more than `separation` apart, which is
// less than a right angle.
pub fn has_separate_axes(pairs: [MotionPair], separation: F64) -> Bool {
  claim result == any later in 0..pairs.size { is_new_axis(pairs, later, separation) }

  sine = separation.sin()
  axes = pairs.map(axes_of)
  prove every later in 0..pairs.size {
    is_new_axis(pairs, later, separation)
      == any earlier in 0..later { are_apart(axes[earlier], axes[later], sine) }
  } by {
    prove every earlier in 0..later {
      are_apart(axes[earlier], axes[later], sine)
        == turn_about_separate_axes(pairs[earlier], pairs[later], separation)
    } by {
      compares_the_axes(pairs[earlier], pairs[later], separation)
    }
  }

  any_are_apart(axes, sine)
}

// Two pairs whose flange axes both lie along the first one can't be apart. So only the others are
// compared with the rest, which keeps a long run of turns about one axis quick.
fn any_are_apart(axes: [Axes], sine: F64) -> Bool {
  claim result == any later in 0..axes.size {
    any earlier in 0..later { are_apart(axes[earlier], axes[later], sine) }
  }

  first = axes.first() else return false
  for index, each in axes {
    invariant every later in 0..axes.size {
      every earlier in 0..later {
        if are_apart(axes[earlier], axes[later], sine) {
          (earlier >= index or lies_along(axes[earlier].flange, first.flange, sine))
            and (later >= index or lies_along(axes[later].flange, first.flange, sine))
        }
      }
    }

    if lies_along(each.flange, first.flange, sine) { continue }
    if axes[..index].any(earlier => are_apart(earlier, each, sine)) { return true }
    if axes[index + 1..].any(later => are_apart(each, later, sine)) { return true }
  }

  prove every later in 0..axes.size {
    every earlier in 0..later { not are_apart(axes[earlier], axes[later], sine) }
  } by {
    along_one_line_is_not_apart(axes[earlier].flange, axes[later].flange, first.flange, sine)
  }

  false
}

// The pair at `later` turns about an axis that's apart from an earlier pair's.
pub spec fn is_new_axis(pairs: [MotionPair], later: Int, separation: F64) -> Bool {
  0 <= later < pairs.size and any earlier in 0..later {
    turn_about_separate_axes(pairs[earlier], pairs[later], separation)
  }
}

// The flange's two axes are more than `separation` apart, and so are the camera's. This calls none
// of the code below, so that a slip there can't change the rule too.
pub spec fn turn_about_separate_axes(a: MotionPair, b: MotionPair, separation: F64) -> Bool {
  sine_between_axes(a.flange, b.flange) > separation.sin()
    and sine_between_axes(a.camera, b.camera) > separation.sin()
}

spec fn sine_between_axes(a: Pose<F64>, b: Pose<F64>) -> F64 {
  first = a.turn.to_rotation_vector().normalize_or_zero()
  second = b.turn.to_rotation_vector().normalize_or_zero()
  first.cross(second).length()
}

fn axes_of(pair: MotionPair) -> Axes {
  Axes { flange: axis_of(pair.flange), camera: axis_of(pair.camera) }
}

// A pose that doesn't turn gets the zero vector, which is apart from nothing.
fn axis_of(pose: Pose<F64>) -> Vec3<F64> { pose.turn.to_rotation_vector().normalize_or_zero() }

// An axis is a line, so turning back the other way isn't a new one. The length of a cross product
// is the sine of the angle between the lines, whichever way they point.
fn are_apart(a: Axes, b: Axes, sine: F64) -> Bool {
  a.flange.cross(b.flange).length() > sine and a.camera.cross(b.camera).length() > sine
}

proof fn compares_the_axes(a: MotionPair, b: MotionPair, separation: F64) {
  claim are_apart(axes_of(a), axes_of(b), separation.sin())
    == turn_about_separate_axes(a, b, separation)
}
