// Chooses which of the usable pairs to keep, and so which mount to return.

import ./agreement { AgreementLimits, agrees }
import ./consensus { find_consensus }
import ./fit { Cause, fit_mount }
import ./keeping { Consensus, is_allowed }
import ./motion { MotionPair }
import ./problem { Problem }
import ./rotation { solve_rotation }
import ./selection { is_selection, selects }
import ./settings { Settings }

// `marks` says of each usable pair whether it's trusted.
pub fn choose_mount(usable: [MotionPair], marks: [Bool], settings: Settings) -> Consensus
    fails Cause {
  require marks.size == usable.size

  claim never panics
  claim terminates

  claim if succeeds {
    is_selection(result.places, usable.size)
      and fit_mount(result.places.map(place => usable[place]), settings) returns again
      and identical(again, result.mount)
  }

  claim if succeeds {
    if settings.agreement_limits is some(given) {
      usable.size >= 2
        and is_allowed(result, Problem { pairs: usable, marks, limits: given, settings })
    } else {
      result.places == range_list(0, usable.size)
    }
  }

  // Leaving pairs out never settles half turns that fit two mounts.
  claim if succeeds {
    solve_rotation(usable, settings.half_turn_margin) is not none
  }

  // If all the pairs together are refused for a cause that stands, that's the refusal. Otherwise,
  // only limits can bring one.
  claim if fit_mount(usable, settings) fails fit_cause
      and (fit_cause != :ill_conditioned or settings.agreement_limits is none) {
    fails cause and cause == fit_cause
  } else {
    succeeds or (fails :pairs_disagree and settings.agreement_limits is not none)
  }

  limits =
    settings.agreement_limits else return Consensus.of_all(usable.size, fit_mount(usable, settings))

  // The marks are ignored at first, so that those which the usual mount meets change nothing.
  usual = choose_ignoring_marks(usable, limits, settings)
  if not marks.has(true) { return usual else fail :pairs_disagree }
  if usual is some(found) and keeps_the_marked(found.places, marks) { return found }

  problem = Problem { pairs: usable, marks, limits, settings }
  find_consensus(problem, usual?.mount) else fail :pairs_disagree
}

// Returns none if the pairs don't agree on a mount, and fails if leaving some out couldn't help.
fn choose_ignoring_marks(
  usable: [MotionPair],
  limits: AgreementLimits,
  settings: Settings,
) -> Consensus? fails Cause {
  claim never panics
  claim terminates

  claim if succeeds and result is some(found) {
    usable.size >= 2 and is_allowed(found, Problem {
      pairs: usable,
      marks: List.filled(usable.size, false),
      limits,
      settings,
    })
  }

  // One wild pair can defeat the floats, and the others may still agree.
  overall = some(fit_mount(usable, settings)) catch :ill_conditioned { none }
  if overall is some(mount) and usable.all(pair => agrees(pair, mount, limits)) {
    return Consensus.of_all(usable.size, mount)
  }

  no_marks = List.filled(usable.size, false)
  find_consensus(Problem { pairs: usable, marks: no_marks, limits, settings }, overall)
}

fn keeps_the_marked(places: [Int], marks: [Bool]) -> Bool {
  proved require is_selection(places, marks.size)

  claim result == every place, mark in marks { not mark or places.has(place) }

  for place, mark in marks {
    if mark and not selects(places, place) { return false }
  }

  true
}
