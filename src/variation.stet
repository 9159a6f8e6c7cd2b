// Measures how much a shop's daily figures vary.
import ./grams { Grams }
import ./register { Entry }

pub type Positive = Int where it > 0

// The highest and the lowest tenth of the days are left out of `low` and `high`, so that one busy
// day can't hide a month of steady ones.
pub data Variation { days: List<Entry>, low: Grams, median: Positive, high: Grams }
  where low <= median <= high

pub fn measure(days: [Entry]) -> Variation {
  require not days.is_empty(), days.all(day => day.grams > 0)
  claim result.days == days

  weights = days.map(day => day.grams).sorted()
  tenth = weights.size / 10
  Variation {
    days,
    low: weights[tenth],
    median: weights[(weights.size - 1) / 2],
    high: weights[weights.size - 1 - tenth],
  }
}

// The range from low to high as a share of the median, in millionths. It's rounded down, so it's
// only for showing.
pub fn Variation.spread(self) -> i128 { i128(@high - @low) * 1_000_000 / @median }

// Whether the spread is less than a quarter of the other's, with nothing rounded.
pub fn Variation.is_far_below(self, other: Variation) -> Bool {
  claim result == (4 * (@high - @low) * other.median < (other.high - other.low) * @median)

  // Four times the first product might not fit, so the second is divided instead.
  own = i128(@high - @low) * other.median
  theirs = i128(other.high - other.low) * @median
  theirs > 0 and own <= (theirs - 1) / 4
}
