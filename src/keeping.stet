// The rules on which of the usable pairs may be kept, when there are agreement limits, and the
// check that every answer of the search has to pass.

import extra/space { Pose }
import ./agreement { AgreementLimits, agrees, is_within }
import ./budget { Budget }
import ./fit { fit_or_none }
import ./motion { MotionPair }
import ./problem { Problem }
import ./residual { residual_of }
import ./selection { a_gap_makes_it_shorter, is_selection, selects }
import ./settings { Settings }

// A mount, and what becomes of each usable pair under it. A place is a position among the usable
// pairs, where an index is one in the caller's list.
pub data Consensus {
  mount: Pose<F64>,
  // The places of the pairs that give the mount.
  places: List<Int>,
  // The places of the other pairs that agree with it.
  borderline: List<Int>,
}

pub fn Consensus.of_all(count: Size, mount: Pose<F64>) -> Consensus {
  Consensus { mount, places: List.filled_by(count, place => place), borderline: [] }
}

// The kept pairs are a majority, give the mount by themselves and include each trusted pair. Just
// they and the borderline pairs agree with it.
pub spec fn is_allowed(found: Consensus, problem: Problem) -> Bool {
  Consensus { mount, places, borderline } = found
  Problem { pairs, marks, limits, settings } = problem
  is_selection(places, pairs.size)
    and is_selection(borderline, pairs.size)
    and 2 * places.size > pairs.size
    and identical(fit_or_none(places.map(place => pairs[place]), settings), some(mount))
    and every place, mark in marks { not mark or places.has(place) }
    and every place, pair in pairs {
      is_within(residual_of(pair, mount), limits) == (places.has(place) or borderline.has(place))
    }
    and every place in borderline {
      not places.has(place) and spoils_its_own_fit(pairs, places, place, limits, settings)
    }
}

// The pair at `place` disagrees with the mount that it and the kept pairs give, in their order.
pub spec fn spoils_its_own_fit(
  pairs: [MotionPair],
  places: [Int],
  place: Int,
  limits: AgreementLimits,
  settings: Settings,
) -> Bool {
  is_selection(places, pairs.size) and 0 <= place < pairs.size and places.size < pairs.size and {
    members = places.map(each => pairs[each])
    earlier = places.count(each => each < place)
    fit_or_none(members[..earlier] + [pairs[place]] + members[earlier..], settings)
        is some(together)
      and not is_within(residual_of(pairs[place], together), limits)
  }
}

// `mount` is the one that the chosen pairs give. Returns none if keeping just those would break a
// rule, or if there are too few fits left to tell.
pub fn checked_consensus(
  problem: Problem,
  chosen: [Int],
  mount: Pose<F64>,
  edit budget: Budget,
) -> Consensus? {
  proved require is_selection(chosen, problem.pairs.size)
  proved require identical(
    fit_or_none(chosen.map(place => problem.pairs[place]), problem.settings),
    some(mount),
  )

  claim if result is some(found) { is_allowed(found, problem) }

  if 2 * chosen.size <= problem.pairs.size { return none }
  outsiders = try agreeing_outsiders(problem, chosen, mount)
  if outsiders.size > budget.fits_left { return none }

  for done, place in outsiders {
    // Each outsider so far has been shown to be borderline.
    invariant every each in outsiders[..done] {
      spoils_its_own_fit(problem.pairs, chosen, each, problem.limits, problem.settings)
    }

    if not is_borderline(problem, chosen, place, edit budget) { return none }
  }

  Consensus { mount, places: chosen, borderline: outsiders }
}

// Returns the pairs that agree with the mount and aren't among the chosen ones, so that they'd have
// to be borderline. Returns none if a chosen pair disagrees, or a trusted one isn't chosen.
fn agreeing_outsiders(problem: Problem, chosen: [Int], mount: Pose<F64>) -> List<Int>? {
  proved require is_selection(chosen, problem.pairs.size)

  claim if result is some(outsiders) {
    is_selection(outsiders, problem.pairs.size)
      and every place in outsiders { not chosen.has(place) }
      and every place, pair in problem.pairs {
        does_agree = is_within(residual_of(pair, mount), problem.limits)
        does_agree == (chosen.has(place) or outsiders.has(place))
          and (not problem.marks[place] or chosen.has(place))
      }
  }

  var outsiders = List<Int>()
  for place, pair in problem.pairs {
    does_agree = agrees(pair, mount, problem.limits)
    if selects(chosen, place) {
      if not does_agree { return none }
    } else {
      if problem.marks[place] { return none }
      if does_agree { outsiders.push(place) }
    }
  }

  outsiders
}

// The pair at `place` agrees with the mount of the kept pairs, and isn't one of them.
fn is_borderline(problem: Problem, places: [Int], place: Int, edit budget: Budget) -> Bool {
  proved require is_selection(places, problem.pairs.size)
  proved require 0 <= place < problem.pairs.size and not places.has(place)

  claim result == spoils_its_own_fit(problem.pairs, places, place, problem.limits, problem.settings)

  proof a_gap_makes_it_shorter(places, problem.pairs.size, place)
  pair = problem.pairs[place]
  members = problem.pairs_at(places)
  earlier = places.count(each => each < place)
  together =
    budget.fit(members[..earlier] + [pair] + members[earlier..], problem.settings) else return false
  not agrees(pair, together, problem.limits)
}
