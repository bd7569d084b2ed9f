// Lists the pairs that a mount doesn't keep, when there are agreement limits.

import extra/space { Pose }
import ./agreement { is_within }
import ./keeping { spoils_its_own_fit }
import ./motion { MotionPair, as_fitted }
import ./reason { Reason, Rejection, lists_each_once }
import ./residual { residual_of }
import ./screening { is_unusable_for, is_usable, why_unusable }
import ./selection { is_selection, selects }
import ./settings { Settings }

// `kept` and `borderline` are the indexes of the usable pairs that agree with the mount.
pub fn list_rejected(
  pairs: [MotionPair],
  kept: [Int],
  borderline: [Int],
  mount: Pose<F64>,
  settings: Settings,
) -> List<Rejection> {
  proved require is_selection(kept, pairs.size), is_selection(borderline, pairs.size)
  proved require covers_the_agreeing(pairs, kept, borderline, mount, settings)

  claim lists_each_once(kept, result, pairs.size)
  claim every each in result { is_rightly_rejected(each, pairs, kept, mount, settings) }

  var rejected = List<Rejection>(), next = 0
  for index, pair in pairs {
    // The first `next` of the kept pairs come before this one, and the others before it are listed.
    invariant 0 <= next <= kept.size and next + rejected.size == index
    invariant every i, each in kept { (each < index) == (i < next) }
    invariant every rejection in rejected { 0 <= rejection.index < index }

    if next < kept.size and kept[next] == index {
      next += 1
    } else {
      reason = reason_for(pair, selects(borderline, index), mount, settings.min_angle)
      rejected.push(Rejection { index, reason })
    }
  }

  rejected
}

fn reason_for(pair: MotionPair, is_borderline: Bool, mount: Pose<F64>, min_angle: F64) -> Reason {
  if why_unusable(pair, min_angle) is some(reason) { return reason }

  valid = pair.normalized() else panic("a pair with no reason against it is valid")
  residual = residual_of(valid, mount)
  if is_borderline { :borderline(residual) } else { :disagrees(residual) }
}

// A usable pair agrees with the mount just if it's in one of the lists, and each borderline one
// would disagree if it were kept too.
pub spec fn covers_the_agreeing(
  pairs: [MotionPair],
  kept: [Int],
  borderline: [Int],
  mount: Pose<F64>,
  settings: Settings,
) -> Bool {
  limits = settings.agreement_limits else return false
  every index, pair in pairs {
    if is_usable(pair, settings.min_angle) and pair.normalized() is some(valid) {
      is_within(residual_of(valid, mount), limits) == (kept.has(index) or borderline.has(index))
    }
  }
    and every index in borderline {
      spoils_its_own_fit(pairs.map(as_fitted), kept, index, limits, settings)
    }
}

// The reason is true of its pair. Only a usable pair can disagree or be borderline, and only with
// limits. Both of those reasons hold its residual under the mount.
pub spec fn is_rightly_rejected(
  rejection: Rejection,
  pairs: [MotionPair],
  kept: [Int],
  mount: Pose<F64>,
  settings: Settings,
) -> Bool {
  Rejection { index, reason } = rejection
  pair = pairs.get(index) else return false
  if not is_usable(pair, settings.min_angle) {
    return is_unusable_for(reason, pair, settings.min_angle)
  }

  limits = settings.agreement_limits else return false
  valid = pair.normalized() else return false
  residual = residual_of(valid, mount)
  match reason {
    :disagrees(given) => identical(given, residual) and not is_within(residual, limits)
    :borderline(given) => identical(given, residual)
      and is_within(residual, limits)
      and spoils_its_own_fit(pairs.map(as_fitted), kept, index, limits, settings)
    else => false
  }
}
