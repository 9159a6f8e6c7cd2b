// Measures how much a shop's daily figures vary.
import ./grams { Grams }
import ./register { Entry }

pub type Positive = Int where it > 0

// The highest and the lowest tenth of the days are left out of `low` and `high`, so that one busy
// day can't hide a month of steady ones.
pub type Variation {
  pub readonly days: List<Entry>,
  pub readonly low: Grams,
  pub readonly median: Positive,
  pub readonly high: Grams,
} where low <= median <= high
  claim is_at_rank(@days, @low, @days.size / 10)
  claim is_at_rank(@days, @median, (@days.size - 1) / 2)
  claim is_at_rank(@days, @high, @days.size - 1 - @days.size / 10)

pub Variation is Equal

// Whether this weight would have `rank` days before it, if they were lined up from the lightest.
spec fn is_at_rank(days: [Entry], grams: Int, rank: Int) -> Bool {
  days.count(day => day.grams < grams) <= rank < days.count(day => day.grams <= grams)
}

proof fn sorted_weights_are_ranked(days: [Entry], weights: [Grams], rank: Int) {
  require is_permutation(weights, days.map(day => day.grams)), 0 <= rank < weights.size
  require every j in 0..weights.size {
    every i in 0..j { weights[i] <= weights[j] }
  }

  claim is_at_rank(days, weights[rank], rank)

  grams = weights[rank]
  prove weights[rank..].count(weight => weight < grams) == 0
  prove weights[..rank + 1].count(weight => weight <= grams) == rank + 1

  // Sorting doesn't change a count, so what holds of the weights holds of the days.
  prove days.count(day => day.grams < grams) == weights.count(weight => weight < grams)

  // Likewise with the days that weigh the same.
  prove days.count(day => day.grams <= grams) == weights.count(weight => weight <= grams)
}

pub fn measure(days: [Entry]) -> Variation {
  require not days.is_empty(), days.all(day => day.grams > 0)
  claim result.days == days

  weights = days.map(day => day.grams).sorted()
  tenth = weights.size / 10
  proof sorted_weights_are_ranked(days, weights, tenth)
  proof sorted_weights_are_ranked(days, weights, (weights.size - 1) / 2)
  proof sorted_weights_are_ranked(days, weights, weights.size - 1 - tenth)
  Variation {
    days,
    low: weights[tenth],
    median: weights[(weights.size - 1) / 2],
    high: weights[weights.size - 1 - tenth],
  }
}

// The range from low to high as a share of the median, in millionths. It's rounded down, so it's
// only for showing.
pub fn Variation.spread(self) -> i128 { i128(@high - @low) * 1_000_000 / @median }

// Whether the spread is less than a quarter of the other's, with nothing rounded.
pub fn Variation.is_far_below(self, other: Variation) -> Bool {
  claim result == (4 * (@high - @low) * other.median < (other.high - other.low) * @median)

  // Four times the first product might not fit, so the second is divided instead.
  own = i128(@high - @low) * other.median
  theirs = i128(other.high - other.low) * @median
  theirs > 0 and own <= (theirs - 1) / 4
}
