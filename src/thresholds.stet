// How much evidence the checks need. The office can change these.
import cli
import ./rations { Batch }

pub type RunLength = Int where it >= 3

pub data Thresholds {
  round_batch: Batch = 5,  // a figure is round if rations in batches of N make it up
  min_run: RunLength = 5,  // the fewest different figures that can show copying
}

pub Thresholds is cli.Cli
