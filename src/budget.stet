// Limits the search's work. An ordinary list takes one or two fits, but a hard one takes all that
// it's given, so a long list is given fewer.
//
// The numbers come from trial, and not from theory. They're high enough for tests/most_pairs.tests
// and slow/long_lists.stet to get the right mounts, and low enough for the scripts in test/ to
// refuse 10,000 pairs in a few seconds. Changing one can change the answer for a hard list.

import extra/space { Pose }
import ./fit { fit_or_none }
import ./motion { MotionPair }
import ./residual { residual_of }
import ./settings { Settings }

// A fit's time grows with the list, so work is counted as fits times pairs. This is 32 fits of
// 10,000 pairs, which take about 0.8 s.
const work_on_guesses = 320_000

// Changing one pair matters most in a short list. This is 200 fits of 80 pairs, or 16 of 1,000.
const work_on_variations = 16_000

// Each guess is measured against every pair, which is far quicker than a fit. This is 600 guesses
// for 10,000 pairs, and measuring those takes about 0.1 s.
const work_on_anchoring = 6_000_000

// Pairs that contradict each other by this much are slow to fit, and close axes are slow to refuse.
const slow_angle = 20.0.to_radians()

// A slow fit counts once for each this many pairs. So it costs a short list nothing extra, since
// that's quick anyway, and can need all of its fits when one limit is wide open.
const pairs_per_slow_fit = 500

// A slow fit of 10,000 pairs takes as long as 3 to 25 quick ones.
const max_slow_fit_cost = 8

// The fits that one phase of the search may still make.
pub type Budget { pub readonly fits_left: Size }

pub fn Budget.for_guesses(pair_count: Int) -> Budget {
  require pair_count >= 2

  Budget { fits_left: (work_on_guesses / pair_count).clamp(32, 100) }
}

pub fn Budget.for_variations(pair_count: Int) -> Budget {
  require pair_count >= 2

  Budget { fits_left: (work_on_variations / pair_count).clamp(16, 200) }
}

pub fn Budget.is_spent(self) -> Bool { @fits_left == 0 }

// Fits the pairs, and pays for it. A fit that costs more than is left spends the rest.
pub fn Budget.fit(edit self, pairs: [MotionPair], settings: Settings) -> Pose<F64>? {
  claim identical(result, fit_or_none(pairs, settings))

  fitted = fit_or_none(pairs, settings)
  is_quick =
    fitted is some(mount) and pairs.all(pair => residual_of(pair, mount).angle <= slow_angle)
  cost = if is_quick { 1 } else { slow_fit_cost(pairs.size) }
  @fits_left -= min(cost, @fits_left)
  fitted
}

fn slow_fit_cost(pair_count: Size) -> Int {
  pair_count.ceil_div(pairs_per_slow_fit).clamp(1, max_slow_fit_cost)
}

// However long the list is, the anchors get as many guesses as there are samples.
pub fn max_anchored_guesses(pair_count: Int, sample_count: Int) -> Int {
  require pair_count >= 2

  max(work_on_anchoring / pair_count, sample_count)
}
