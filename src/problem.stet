// What a search is given. The rules in keeping.stet are stated in these terms too.

import ./agreement { AgreementLimits }
import ./motion { MotionPair }
import ./selection { indexes_of, is_selection }
import ./settings { Settings }

// The pairs are the usable ones, normalized, and `marks` says of each whether it's trusted.
// `limits` are the ones in `settings`, which a search always has.
pub data Problem { pairs: [MotionPair], marks: [Bool], limits: AgreementLimits, settings: Settings }
  where pairs.size >= 2 and marks.size == pairs.size

pub fn Problem.pairs_at(self, places: [Int]) -> List<MotionPair> {
  proved require is_selection(places, @pairs.size)

  places.map(place => @pairs[place])
}

pub fn Problem.trusted(self) -> List<MotionPair> { @pairs_at(indexes_of(@marks)) }
