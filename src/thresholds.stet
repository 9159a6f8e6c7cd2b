// How much evidence the checks need. The office can change these.
import cli
import ./book { Rate }
import ./rations { Batch }

// Fewer than three of anything show no pattern.
pub type Minimum = Int where it >= 3

pub data Thresholds {
  round_batch: Batch = 5,  // a figure is round if rations in batches of N make it up
  min_run: Minimum = 5,    // the fewest different figures that can show copying
  min_days: Minimum = 12,  // the fewest days that can show uniformity
  min_peers: Minimum = 5,  // the fewest similar shops to compare a shop with
  allowance: Rate = 5,     // the grams in each kilogram that spillage and scales may explain
}

pub Thresholds is cli.Cli
