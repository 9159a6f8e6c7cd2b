// Measures how much a shop's daily figures vary.
import ./grams { Grams }
import ./register { Entry }

pub type Positive = Int where it > 0

// The highest and the lowest tenth of the days are left out of `low` and `high`, so that one busy
// day can't hide a month of steady ones.
pub data Variation { days: List<Entry>, low: Grams, median: Positive, high: Grams }

pub fn measure(days: [Entry]) -> Variation {
  require not days.is_empty(), days.all(day => day.grams > 0)
  claim result.days == days

  weights = days.map(day => day.grams).sorted()
  tenth = weights.size / 10
  Variation {
    days,
    low: weights[tenth],
    median: weights[(weights.size - 1) / 2],
    high: weights[weights.size - 1 - tenth],
  }
}

// The range from low to high as a share of the median, in millionths.
pub fn Variation.spread(self) -> i128 { i128(@high - @low) * 1_000_000 / @median }
