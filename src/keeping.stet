// The rules on which of the usable pairs may be kept, when there are agreement limits.

import extra/space { Pose }
import ./agreement { AgreementLimits, agrees, is_within }
import ./fit { fit_or_none }
import ./motion { MotionPair }
import ./problem { Problem }
import ./residual { residual_of }
import ./selection { is_selection, selects }
import ./settings { Settings }

// A mount, and the places of the pairs that it keeps. A place is a position among the usable pairs,
// and an index is one in the caller's list.
pub data Consensus { mount: Pose<F64>, places: List<Int> }

pub fn Consensus.of_all(count: Size, mount: Pose<F64>) -> Consensus {
  Consensus { mount, places: List.filled_by(count, place => place) }
}

// The kept pairs are a majority, give the mount by themselves and agree with it. Each other pair
// isn't trusted, and either disagrees with the mount or is borderline.
pub spec fn is_allowed(found: Consensus, problem: Problem) -> Bool {
  Problem { pairs, marks, limits, settings } = problem
  is_selection(found.places, pairs.size)
    and 2 * found.places.size > pairs.size
    and identical(fit_or_none(found.places.map(place => pairs[place]), settings), some(found.mount))
    and every place, pair in pairs {
      does_agree = is_within(residual_of(pair, found.mount), limits)
      if found.places.has(place) {
        does_agree
      } else {
        not marks[place]
          and (not does_agree or spoils_its_own_fit(pairs, found.places, place, limits, settings))
      }
    }
}

// The pair at `place` disagrees with the mount that it and the kept pairs give, in their order.
pub spec fn spoils_its_own_fit(
  pairs: [MotionPair],
  places: [Int],
  place: Int,
  limits: AgreementLimits,
  settings: Settings,
) -> Bool {
  is_selection(places, pairs.size) and 0 <= place < pairs.size and places.size < pairs.size and {
    members = places.map(each => pairs[each])
    earlier = places.count(each => each < place)
    fit_or_none(members[..earlier] + [pairs[place]] + members[earlier..], settings)
        is some(together)
      and not is_within(residual_of(pairs[place], together), limits)
  }
}

// Returns the pairs that agree with the mount and aren't among the chosen ones, so that they'd have
// to be borderline. Returns none if a chosen pair disagrees, or a trusted one isn't chosen.
pub fn agreeing_outsiders(problem: Problem, chosen: [Int], mount: Pose<F64>) -> List<Int>? {
  proved require is_selection(chosen, problem.pairs.size)

  claim if result is some(outsiders) {
    every place in outsiders { 0 <= place < problem.pairs.size and not chosen.has(place) }
      and every place, pair in problem.pairs {
        does_agree = is_within(residual_of(pair, mount), problem.limits)
        if chosen.has(place) {
          does_agree
        } else {
          not problem.marks[place] and (not does_agree or outsiders.has(place))
        }
      }
  }

  var outsiders = List<Int>()
  for place, pair in problem.pairs {
    does_agree = agrees(pair, mount, problem.limits)
    if selects(chosen, place) {
      if not does_agree { return none }
    } else {
      if problem.marks[place] { return none }
      if does_agree { outsiders.push(place) }
    }
  }

  outsiders
}
