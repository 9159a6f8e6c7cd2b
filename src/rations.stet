// Decides which figures the standard entitlements explain.
import ./grams { Grams }

pub type Ration = Int where it > 0  // In grams.
pub type Batch = Int where it > 0   // How many rations make a round number of them.

spec fn divides_all(unit: Int, rations: [Ration]) -> Bool {
  unit > 0 and every ration in rations { ration % unit == 0 }
}

// The largest weight that divides every ration, or 0 if there are none.
fn common_step(rations: [Ration]) -> Grams {
  claim (result == 0) == rations.is_empty()
  claim every ration in rations { ration % result == 0 }
  claim every unit: Ration {
    if divides_all(unit, rations) { result % unit == 0 }
  }

  var step: Grams = 0
  for at, ration in rations {
    invariant (step == 0) == (at == 0)

    step = step.gcd(ration)
  }

  step
}

// A multiple of this is round in itself, as 100 kg is though it's only four rations of 25.
const round_weight = 100_000

// Whether this weight is round, and these rations can come to it in some mix. It's round if it's
// whole batches of them, or whole hundreds of kilograms.
// It errs on the shop's side: with rations of 20 and 35 kg it accepts 5 kg, which no mix gives.
pub fn explain(rations: [Ration], batch: Batch, grams: Grams) -> Bool {
  // A single ration explains its round multiples and nothing else.
  claim if rations.size == 1 {
    result
      == (grams % rations[0] == 0 and (grams / rations[0] % batch == 0 or grams % 100_000 == 0))
  }

  step = common_step(rations)
  step > 0 and grams % step == 0 and (grams / step % batch == 0 or grams % round_weight == 0)
}

// Whatever unit the rations are all made of, a round figure is whole units, in whole batches or
// whole hundreds of kilograms. So with rations of 20 and 35 kg in batches of five, only multiples
// of 25 kg are round.
pub proof fn nothing_else_is_explained(
  rations: [Ration],
  batch: Batch,
  grams: Grams,
  unit: Ration,
) {
  require explain(rations, batch, grams), divides_all(unit, rations)
  claim rations.size > 0 and grams % unit == 0
  claim grams % (unit * batch) == 0 or grams % 100_000 == 0
}

pub data Handout { ration: Ration, count: Size }

pub proof fn every_mix_is_explained(rations: [Ration], batch: Batch, mix: [Handout], grams: Grams) {
  require rations.size > 0, every handout in mix { rations.has(handout.ration) }
  require grams == mix.sum(handout => handout.ration * handout.count) * batch
  claim explain(rations, batch, grams)

  mix_in_steps(mix, common_step(rations))
}

// Nobody would deny that 100 or 700 kg is a round number, however many rations it takes.
pub proof fn whole_hundreds_are_explained(
  rations: [Ration],
  batch: Batch,
  mix: [Handout],
  grams: Grams,
) {
  require rations.size > 0, every handout in mix { rations.has(handout.ration) }
  require grams == mix.sum(handout => handout.ration * handout.count), grams % 100_000 == 0
  claim explain(rations, batch, grams)

  mix_in_steps(mix, common_step(rations))
}

proof fn mix_in_steps(mix: [Handout], step: Int) {
  require step > 0, every handout in mix { handout.ration % step == 0 }
  claim mix.sum(handout => handout.ration * handout.count)
    == mix.sum(handout => handout.ration / step * handout.count) * step

  if mix.size > 0 { mix_in_steps(mix[..mix.size - 1], step) }
}

test "a round number of rations is explained, and a gram more isn't" {
  expect explain([35_000], 5, 350_000)
  expect not explain([35_000], 5, each(350_001, 420_000, 100_000))
  expect explain([35_000], 1, 420_000)
}

test "rations can be mixed" {
  expect explain([35_000, 20_000], 5, 275_000)
  expect not explain([35_000, 20_000], 1, 276_000)
}

test "with several rations, just the batches of their common unit are round" {
  kilograms = each(1..=200)
  expect explain([35_000, 20_000], 5, kilograms * 1000) == (kilograms % 25 == 0)
}

test "with a ration of 25 kg, just its batches and the hundreds are round" {
  kilograms = each(1..=500)
  expect explain([25_000], 5, kilograms * 1000) == (kilograms % 125 == 0 or kilograms % 100 == 0)
}

test "with no rations, nothing is explained" { expect not explain([], 1, 350_000) }
