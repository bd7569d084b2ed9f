// Checks the agreement limits on simulated measurements, some of which are wrong. Lengths are in
// meters.

import handeye { AgreementLimits, MotionPair, Settings, Station, solve }
import random { Rng }
import vectors { Vec3 }
import extra/space { Pose }
import ./rig { is_close, observe, random_pose, random_vector, trusting, turn, with_noise, z_axis }

const limits = AgreementLimits { angle: 1.0.to_radians(), distance: 0.005 }
const limited_in_meters = Settings { agreement_limits: limits }

type Fault = barely_turned | barely_shifted | upside_down | unrelated | far_out | remounted

fn random_direction(edit rng: Rng) -> Vec3<F64> { random_vector(edit rng).normalize_or_zero() }

// Moves that turn from `shortest` to `longest` degrees about any axis, with noise of this share of
// the limits along each axis.
fn measured(
  edit rng: Rng,
  mount: Pose<F64>,
  count: Int,
  noise: F64,
  shortest: F64 = 30.0,
  longest: F64 = 140.0,
) -> List<MotionPair> {
  exact = List.filled_by(count, _ => {
    move = turn(random_vector(edit rng), shortest + (longest - shortest) * rng.float())
    observe(mount, Pose { ..move, at: random_vector(edit rng) * 0.2 })
  })

  with_noise(edit rng, exact, noise, noise * limits.distance)
}

// What a camera reports for this move if it's wrong by five times a limit or more. Pairs that are
// barely wrong are all wrong in the same direction, and remounted ones agree with each other.
fn misread(edit rng: Rng, mount: Pose<F64>, flange: Pose<F64>, fault: Fault) -> Pose<F64> {
  exact = observe(mount, flange).camera
  match fault {
    :barely_turned => exact.times(turn(z_axis, 5.0))
    :barely_shifted => Pose { ..exact, at: exact.at + z_axis * 0.025 }
    :upside_down => exact.times(turn(z_axis, 180.0))
    :unrelated => exact
      .times(turn(random_vector(edit rng), 5.0 + 175.0 * rng.float()))
      .times(Pose { ..turn(z_axis, 0.0), at: random_vector(edit rng) })
    :far_out => Pose {
      ..exact,
      at: random_direction(edit rng) * 10.0.pow(1.0 + 307.0 * rng.float()),
    }
    :remounted => {
      other = observe(mount.times(turn(z_axis, 90.0)), flange).camera
      if (other.at - exact.at).length() >= 0.025 { other } else { exact.times(turn(z_axis, 5.0)) }
    }
  }
}

test "exactly the wrong third is set aside, wherever it stands and however wrong" (seed: u32) {
  set_time_limit(120s)
  var rng = random.new(seed)
  mount = random_pose(edit rng)
  (shortest, longest) = [(30.0, 140.0), (30.0, 140.0), (30.0, 180.0), (180.0, 180.0)][rng.below(4)]
  var pairs = measured(edit rng, mount, [12, 13, 30][rng.below(3)], 0.1, shortest, longest)

  // They're all at the start, all at the end or anywhere, and have one fault or a mix.
  var places = List.filled_by(pairs.size, index => index)
  match rng.below(3) {
    0 => {}
    1 => places.reverse()
    else => rng.shuffle(edit places)
  }

  wrong = places[..pairs.size / 3].sorted()
  faults = rng.sample(Fault.all, if rng.chance(0.7) { 1 } else { Fault.all.size })
  for index in wrong {
    pairs[index].camera =
      misread(edit rng, mount, pairs[index].flange, faults[rng.below(faults.size)])
  }

  calibration = solve(pairs, limited_in_meters)
  expect calibration.rejected.map(each => each.index) == wrong
  expect is_close(calibration.mount(), mount, 0.005)
}

test "a misread station spoils the two pairs that are made from it" (seed: u32) {
  set_time_limit(120s)
  var rng = random.new(seed)
  (mount, board) = (random_pose(edit rng), random_pose(edit rng))
  var stations = List<Station>(), flange = random_pose(edit rng)
  for move in measured(edit rng, mount, 15, 0.0) {
    flange = flange.times(move.flange)
    stations.push(Station { flange, board: flange.times(mount).inverse().times(board) })
  }

  wrong = rng.between(1, 13)
  stations[wrong].board = stations[wrong].board.times(turn(z_axis, 180.0))
  calibration = solve(
    List.filled_by(14, i => MotionPair.between(stations[i], stations[i + 1])),
    limited_in_meters,
  )
  expect calibration.rejected.map(each => each.index) == [wrong - 1, wrong]
  expect is_close(calibration.mount(), mount)
}

// Such a wide limit keeps wrong pairs, and often leaves no mount. These lists have one, but it
// takes many fits of pairs that contradict each other.
test "a short list gets all of its fits, however slow they are" {
  set_time_limit(120s)
  var rng = random.new(each(9, 15, 26))
  var pairs = measured(edit rng, random_pose(edit rng), 40, 0.0, 6.0, 40.0)
  for edit pair in pairs[22..] {
    pair.camera = pair.camera.times(turn(random_vector(edit rng), 170.0 * rng.float()))
  }

  wide = Settings { agreement_limits: AgreementLimits { ..limits, angle: 3.0 } }
  expect solve(pairs, wide) succeeds
}

fn is_within(residual: handeye.Residual?) -> Bool {
  residual is some(found) and found.angle <= limits.angle and found.distance <= limits.distance
}

// Many pairs here are near a limit, so the search has to refit, and often fails.
test "any answer follows the rules on agreement, however hard the case" (seed: u32) {
  set_time_limit(120s)
  var rng = random.new(seed)
  mount = random_pose(edit rng)
  var pairs = measured(edit rng, mount, rng.between(2, 16), 0.6 * rng.float(), shortest: 0.0)
  for edit pair in pairs {
    if rng.chance(0.2) {
      pair.camera = misread(edit rng, mount, pair.flange, Fault.all[rng.below(Fault.all.size)])
    }
  }

  usable = solve(pairs).kept catch refusal { refusal.kept }
  calibration = solve(pairs, limited_in_meters) catch refusal {
    expect refusal.kept == usable
    return
  }

  expect 2 * calibration.kept.size > usable.size
  borderline =
    calibration.rejected.filter(each => each.reason is :borderline(_)).map(each => each.index)
  expect (calibration.kept + borderline).sorted()
    == usable.filter(index => is_within(calibration.residuals[index]))
  expect borderline.all(index => {
    together = (calibration.kept + [index]).sorted()
    residuals = solve(together.map(each => pairs[each])).residuals
    not is_within(residuals[together.count(each => each < index)])
  })

  expect solve(calibration.kept.map(index => pairs[index])).mount() == calibration.mount()
  expect solve(pairs, limited_in_meters) == calibration
}

// The limits are the good pairs' own largest residuals. A mount that's fitted without the worst of
// them misses it by more, so a search could settle for the others alone.
test "a good pair isn't set aside just because it was left out of the fit" {
  set_time_limit(120s)
  var rng = random.new(each(0..20))
  mount = random_pose(edit rng)
  good = measured(edit rng, mount, 11, 0.1)
  alone = solve(good)
  residuals = alone.residuals.filter_map(each => each)
  tight = AgreementLimits {
    angle: residuals.map(each => each.angle).max() else panic("there are pairs"),
    distance: residuals.map(each => each.distance).max() else panic("there are pairs"),
  }

  wrong = MotionPair { ..good[0], camera: misread(edit rng, mount, good[0].flange, :upside_down) }
  calibration = solve(good + [wrong], Settings { agreement_limits: tight })
  expect calibration.kept == alone.kept and calibration.mount() == alone.mount()
}

// Turns about z, and then tilts. Only the first `sound_tilts` of those were measured with `mount`,
// and the others with one that sits 50 to 100 mm farther along z.
fn outvoted_cell(
  edit rng: Rng,
  mount: Pose<F64>,
  z_turns: Int,
  sound_tilts: Int,
  wrong_tilts: Int,
) -> List<MotionPair> {
  higher = Pose { ..mount, at: mount.at + z_axis * (0.05 + 0.05 * rng.float()) }
  exact = List.filled_by(z_turns + sound_tilts + wrong_tilts, index => {
    axis = if index < z_turns { z_axis } else { random_vector(edit rng).cross(z_axis) }
    move = Pose { ..turn(axis, 30.0 + 60.0 * rng.float()), at: random_vector(edit rng) * 0.1 }
    observe(if index < z_turns + sound_tilts { mount } else { higher }, move)
  })

  with_noise(edit rng, exact, 0.1, 0.1 * limits.distance)
}

test "one trusted tilt sets aside the wrong ones that tie with it or outvote it" (seed: u32) {
  set_time_limit(120s)
  var rng = random.new(seed)
  mount = random_pose(edit rng)
  sound_tilts = rng.between(1, 2)
  cell = outvoted_cell(edit rng, mount, 8, sound_tilts, 4 - sound_tilts)

  // Any of the turns about z may be trusted too, and the pairs come in any order.
  share = [0.0, 0.5, 1.0][rng.below(3)]
  marked = trusting(cell, List.filled_by(8, index => index).filter(_ => rng.chance(share)) + [8])
  var order = List.filled_by(cell.size, index => index)
  rng.shuffle(edit order)

  calibration = solve(order.map(index => marked[index]), limited_in_meters)
  expect calibration.kept.map(index => order[index]).sorted()
    == List.filled_by(8 + sound_tilts, index => index)
  expect is_close(calibration.mount(), mount, 0.01)
}

test "one trusted tilt is enough in a long and noisy list" {
  set_time_limit(120s)
  var rng = random.new(each(0..2))
  mount = random_pose(edit rng)
  cell = outvoted_cell(edit rng, mount, 1_000, 1, each(3, 900))
  sound = List.filled_by(1_001, index => index)
  calibration = solve(trusting(cell, sound[each(0, 1_000)..]), limited_in_meters)
  expect calibration.kept == sound and is_close(calibration.mount(), mount, 0.01)
}

test "any answer follows the rules on marks, whichever pairs have them" (seed: u32) {
  set_time_limit(120s)
  var rng = random.new(seed)
  mount = random_pose(edit rng)
  pairs = outvoted_cell(edit rng, mount, rng.below(9), rng.below(3), rng.below(3))
    + measured(edit rng, mount, rng.below(3), 0.6 * rng.float(), shortest: 0.0, longest: 20.0)
  marks = List.filled_by(pairs.size, index => index).filter(_ => rng.chance(0.25))
  usable = solve(pairs).kept catch refusal { refusal.kept }
  trusted = marks.filter(index => usable.has(index))

  plain = some(solve(pairs, limited_in_meters)) catch _ { none }
  marked = some(solve(trusting(pairs, marks), limited_in_meters)) catch refusal {
    expect refusal.kept == usable
    none
  }

  if plain is some(before) and trusted.all(index => before.kept.has(index)) {
    expect marked == plain
  }

  calibration = marked else return
  expect trusted.all(index => calibration.kept.has(index))
  expect 2 * calibration.kept.size > usable.size
  expect solve(calibration.kept.map(index => pairs[index])).mount() == calibration.mount()
}
