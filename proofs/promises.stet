// The lemmas behind the promises in proved.stet.

part of proved

proof fn screening_skips_an_unusable_pair(
  pairs: [MotionPair],
  index: Int,
  others: [MotionPair],
  min_angle: F64,
) {
  require 0 <= index < pairs.size, not is_usable(pairs[index], min_angle)
  require identical(others, pairs[..index] + pairs[index + 1..])

  claim identical(screen(pairs, min_angle).usable_pairs, screen(others, min_angle).usable_pairs)
  claim identical(screen(pairs, min_angle).marks, screen(others, min_angle).marks)

  prove identical(marks_among(pairs, min_angle), marks_among(others, min_angle))
}

proof fn screening_drops_no_usable_pair(pairs: [MotionPair], valid: [MotionPair], min_angle: F64) {
  require valid.size == pairs.size
  require every i, pair in pairs {
    is_usable(pair, min_angle) and identical(pair.normalized().map(unmarked), some(valid[i]))
  }

  claim identical(usable_pairs_among(pairs, min_angle), valid)

  if pairs.size > 0 {
    screening_drops_no_usable_pair(pairs[..pairs.size - 1], valid[..valid.size - 1], min_angle)
  }
}

proof fn screening_ignores_marks(a: [MotionPair], b: [MotionPair], min_angle: F64) {
  require differ_only_in_marks(a, b)

  claim identical(usable_pairs_among(a, min_angle), usable_pairs_among(b, min_angle))
  claim identical(usable_indexes_among(a, min_angle), usable_indexes_among(b, min_angle))

  if a.size > 0 {
    screening_ignores_marks(a[..a.size - 1], b[..b.size - 1], min_angle)
  }
}

// `together` holds the kept pairs and the one at `index`, in their order. Screening it gives the
// very list that the search fits to tell whether that pair is borderline.
proof fn a_usable_pair_joins_the_kept_ones(
  pairs: [MotionPair],
  kept: [Int],
  index: Int,
  together: [MotionPair],
  min_angle: F64,
) {
  spec earlier = kept.count(each => each < index)
  spec indexes = kept[..earlier] + [index] + kept[earlier..]

  require every each in kept { 0 <= each < pairs.size and is_usable(pairs[each], min_angle) }
  require 0 <= index < pairs.size, is_usable(pairs[index], min_angle)
  require together.size == indexes.size
  require every i, each in indexes { identical(pairs.get(each), some(together[i])) }

  spec all = pairs.map(as_fitted)
  spec members = kept.map(each => all[each])
  spec valid = members[..earlier] + [all[index]] + members[earlier..]
  claim identical(usable_pairs_among(together, min_angle), valid)
  claim identical(together[earlier], pairs[index])

  prove every each in indexes { 0 <= each < pairs.size and is_usable(pairs[each], min_angle) }
  screening_drops_no_usable_pair(together, valid, min_angle)
}

proof fn solve_returns_once_a_mount_is_chosen(pairs: [MotionPair], settings: Settings) {
  spec screening = screen(pairs, settings.min_angle)
  claim if choose_mount(screening.usable_pairs, screening.marks, settings) returns _ {
    solve(pairs, settings) returns _
  }

  if choose_mount(screening.usable_pairs, screening.marks, settings) returns found {
    the_choice_holds_of_the_input(pairs, screening, found, settings)
  }
}

// `plain` is the answer without limits.
proof fn a_mount_that_all_agree_with_is_chosen(
  pairs: [MotionPair],
  settings: Settings,
  limits: AgreementLimits,
  plain: Calibration,
) {
  require identical(settings.agreement_limits, some(limits))
  require solve(pairs, without_limits(settings)) returns solved and identical(solved, plain)

  spec all_agree = plain.kept.all(
    index => plain.residuals[index] is some(residual) and is_within(residual, limits)
  )
  claim if all_agree {
    solve(pairs, settings) returns limited
      and identical(limited.mount(), plain.mount())
      and limited.kept == plain.kept
  }

  if all_agree {
    screening = screen(pairs, settings.min_angle)
    prove plain.kept == screening.usable_indexes
    prove every pair in screening.usable_pairs {
      is_within(residual_of(pair, plain.mount()), limits)
    }

    prove every place in 0..screening.marks.size { range_list(0, screening.marks.size).has(place) }
    prove choose_mount(screening.usable_pairs, screening.marks, settings) returns found
      and identical(found.mount, plain.mount())
      and found.places == range_list(0, screening.marks.size)
    solve_returns_once_a_mount_is_chosen(pairs, settings)
  }
}

// `plain` is the answer with no marks.
proof fn marks_that_are_met_change_no_choice(
  pairs: [MotionPair],
  bare: [MotionPair],
  settings: Settings,
  plain: Calibration,
) {
  require differ_only_in_marks(pairs, bare), every pair in bare { not pair.trusted }
  require solve(bare, settings) returns solved and identical(solved, plain)
  require every index, pair in pairs {
    if pair.trusted and is_usable(pair, settings.min_angle) { plain.kept.has(index) }
  }

  claim solve(pairs, settings) returns marked
    and identical(marked.mount(), plain.mount())
    and marked.kept == plain.kept

  screening_ignores_marks(pairs, bare, settings.min_angle)
  screening = screen(pairs, settings.min_angle)
  bare_screening = screen(bare, settings.min_angle)
  prove every mark in bare_screening.marks { not mark }

  prove choose_mount(screening.usable_pairs, bare_screening.marks, settings) returns _
  if choose_mount(screening.usable_pairs, bare_screening.marks, settings) returns found {
    prove identical(found.mount, plain.mount())
      and plain.kept == found.places.map(place => screening.usable_indexes[place])
    prove every place, mark in screening.marks { not mark or found.places.has(place) }
  }
}

// Which pairs are kept decides which are rejected, and a pair has only one first reason.
proof fn same_rejections(
  pairs: [MotionPair],
  bare: [MotionPair],
  plain: Calibration,
  rejected: [Rejection],
  settings: Settings,
) {
  require differ_only_in_marks(pairs, bare)
  require lists_each_once(plain.kept, rejected, pairs.size)
  require lists_each_once(plain.kept, plain.rejected, pairs.size)
  require every each in rejected {
    is_rightly_rejected(each, pairs, plain.kept, plain.mount(), settings)
  }

  require every each in plain.rejected {
    is_rightly_rejected(each, bare, plain.kept, plain.mount(), settings)
  }

  claim identical(rejected, plain.rejected)

  same_indexes(plain.kept, rejected, plain.rejected, pairs.size)
}

proof fn same_indexes(kept: [Int], a: [Rejection], b: [Rejection], count: Int) {
  require lists_each_once(kept, a, count), lists_each_once(kept, b, count)

  claim every i in 0..a.size { a[i].index == b[i].index }

  (in_a, in_b) = (a.map(each => each.index), b.map(each => each.index))
  prove every rejection in a { not kept.has(rejection.index) and in_b.has(rejection.index) }
  prove every rejection in b { not kept.has(rejection.index) and in_a.has(rejection.index) }
  same_members_sorted(in_a, in_b, (x, y) => x < y)
}
