// The rules on which of the usable pairs may be kept, when there are agreement limits.

import extra/space { Pose }
import ./agreement { AgreementLimits, agrees, is_within }
import ./motion { MotionPair }
import ./problem { Problem }
import ./residual { residual_of }
import ./selection { is_selection, selects }

// A mount, and the indexes of the pairs that it keeps.
pub data Consensus { mount: Pose<F64>, kept: List<Int> }

// The kept pairs are a majority, give the mount by themselves and agree with it. Each other pair
// isn't trusted, and either disagrees with the mount or is borderline.
pub spec fn is_allowed(
  found: Consensus,
  problem: Problem,
  fit: pure fn([MotionPair]) -> Pose<F64>?,
) -> Bool {
  Problem { pairs, marks, limits } = problem
  is_selection(found.kept, pairs.size)
    and 2 * found.kept.size > pairs.size
    and identical(fit(found.kept.map(index => pairs[index])), some(found.mount))
    and every index, pair in pairs {
      does_agree = is_within(residual_of(pair, found.mount), limits)
      if found.kept.has(index) {
        does_agree
      } else {
        not marks[index]
          and (not does_agree or spoils_its_own_fit(pairs, found.kept, index, limits, fit))
      }
    }
}

// The pair at `index` disagrees with the mount that it and the kept pairs give, in their order.
pub spec fn spoils_its_own_fit(
  pairs: [MotionPair],
  kept: [Int],
  index: Int,
  limits: AgreementLimits,
  fit: pure fn([MotionPair]) -> Pose<F64>?,
) -> Bool {
  is_selection(kept, pairs.size) and 0 <= index < pairs.size and kept.size < pairs.size and {
    members = kept.map(each => pairs[each])
    place = kept.count(each => each < index)
    fit(members[..place] + [pairs[index]] + members[place..]) is some(together)
      and not is_within(residual_of(pairs[index], together), limits)
  }
}

// Returns the pairs that agree with the mount and aren't among the chosen ones, so that they'd have
// to be borderline. Returns none if a chosen pair disagrees, or a trusted one isn't chosen.
pub fn agreeing_outsiders(problem: Problem, chosen: [Int], mount: Pose<F64>) -> List<Int>? {
  proved require is_selection(chosen, problem.pairs.size)

  claim if result is some(outsiders) {
    every index in outsiders { 0 <= index < problem.pairs.size and not chosen.has(index) }
      and every index, pair in problem.pairs {
        does_agree = is_within(residual_of(pair, mount), problem.limits)
        if chosen.has(index) {
          does_agree
        } else {
          not problem.marks[index] and (not does_agree or outsiders.has(index))
        }
      }
  }

  var outsiders = List<Int>()
  for index, pair in problem.pairs {
    does_agree = agrees(pair, mount, problem.limits)
    if selects(chosen, index) {
      if not does_agree { return none }
    } else {
      if problem.marks[index] { return none }
      if does_agree { outsiders.push(index) }
    }
  }

  outsiders
}
