// The lemmas behind the claims of `solve`. `choose_mount` sees only the usable pairs, and names
// them by their places. These restate what it guarantees, for the caller's pairs and indexes.

part of handeye

proof fn the_cause_holds_of_the_input(
  pairs: [MotionPair],
  screening: Screening,
  cause: Cause,
  settings: Settings,
) {
  require identical(screening, screen(pairs, settings.min_angle))
  require choose_mount(screening.usable_pairs, screening.marks, settings) fails given
    and given == cause

  claim is_first_cause(cause, pairs, settings)

  separate_axes_are_listed(
    pairs, screening.usable_indexes, screening.usable_pairs, settings.axis_separation,
  )
}

internal proof fn the_choice_holds_of_the_input(
  pairs: [MotionPair],
  screening: Screening,
  found: Consensus,
  settings: Settings,
) {
  require identical(screening, screen(pairs, settings.min_angle))
  require choose_mount(screening.usable_pairs, screening.marks, settings) returns chosen
    and identical(chosen, found)

  spec kept = found.places.map(place => screening.usable_indexes[place])
  claim is_selection(kept, pairs.size)
  claim every index in kept {
    0 <= index < pairs.size and is_rightly_kept(pairs[index], found.mount, settings)
  }

  claim keeps_enough(kept, pairs, settings)
  claim fit_mount(kept.map(index => as_fitted(pairs[index])), settings) returns mount
    and identical(mount, found.mount)

  claim if settings.agreement_limits is none {
    kept == screening.usable_indexes
  } else {
    borderline = found.borderline.map(place => screening.usable_indexes[place])
    is_selection(borderline, pairs.size)
      and covers_the_agreeing(pairs, kept, borderline, found.mount, settings)
  }

  members = found.places.map(place => screening.usable_pairs[place])
  selects_in_order(screening.usable_indexes, pairs.size, found.places)
  prove identical(kept.map(index => as_fitted(pairs[index])), members)
  prove fit_mount(members, settings) returns again and identical(again, found.mount)
  separate_axes_are_listed(pairs, kept, members, settings.axis_separation)
  if settings.agreement_limits is some(limits) {
    the_rules_on_limits_carry_over(pairs, screening, found, limits, settings)
  } else {
    prove kept == screening.usable_indexes
    prove every index, pair in pairs { is_usable(pair, settings.min_angle) == kept.has(index) }
  }
}

proof fn the_rules_on_limits_carry_over(
  pairs: [MotionPair],
  screening: Screening,
  found: Consensus,
  limits: AgreementLimits,
  settings: Settings,
) {
  require identical(screening, screen(pairs, settings.min_angle)),
    screening.usable_indexes.size >= 2
  require identical(settings.agreement_limits, some(limits))
  require is_allowed(found, Problem {
    pairs: screening.usable_pairs,
    marks: screening.marks,
    limits,
    settings,
  })

  spec kept = found.places.map(place => screening.usable_indexes[place])
  spec borderline = found.borderline.map(place => screening.usable_indexes[place])
  claim is_selection(borderline, pairs.size)
  claim covers_the_agreeing(pairs, kept, borderline, found.mount, settings)
  claim every index in kept {
    0 <= index < pairs.size and is_rightly_kept(pairs[index], found.mount, settings)
  }

  claim every index, pair in pairs {
    if pair.trusted and is_usable(pair, settings.min_angle) { kept.has(index) }
  }

  selects_in_order(screening.usable_indexes, pairs.size, found.places)
  selects_in_order(screening.usable_indexes, pairs.size, found.borderline)
  prove every index, pair in pairs {
    is_usable(pair, settings.min_angle) == screening.usable_indexes.has(index)
  }

  prove every place in found.borderline {
    spoils_its_own_fit(
      pairs.map(as_fitted),
      kept,
      screening.usable_indexes[place],
      limits,
      settings,
    )
  } by {
    spoiling_carries_over(
      pairs.map(as_fitted),
      screening.usable_indexes,
      screening.usable_pairs,
      found.places,
      place,
      limits,
      settings,
    )
  }
}

proof fn spoiling_carries_over(
  all: [MotionPair],
  indexes: [Int],
  usable: [MotionPair],
  places: [Int],
  place: Int,
  limits: AgreementLimits,
  settings: Settings,
) {
  require is_selection(indexes, all.size), usable.size == indexes.size
  require every i, index in indexes { identical(usable[i], all[index]) }
  require is_selection(places, usable.size), 0 <= place < usable.size

  claim if spoils_its_own_fit(usable, places, place, limits, settings) {
    spoils_its_own_fit(all, places.map(each => indexes[each]), indexes[place], limits, settings)
  }

  a_gap_makes_it_shorter(indexes, all.size, 0)
  prove identical(
    places.map(each => indexes[each]).map(each => all[each]),
    places.map(each => usable[each]),
  )
}

proof fn separate_axes_are_listed(
  pairs: [MotionPair],
  indexes: [Int],
  listed: [MotionPair],
  separation: F64,
) {
  require listed.size == indexes.size
  require every i, index in indexes {
    0 <= index < pairs.size and identical(pairs[index].normalized().map(unmarked), some(listed[i]))
  }

  claim include_separate_axes(indexes, pairs, separation)
    == any later in 0..listed.size { is_new_axis(listed, later, separation) }
}
