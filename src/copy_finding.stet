// Puts a copied run into words, with its figures beside their source.
import ./copies { Copied }
import ./copy_figures { Pair }
import ./evidence { Standing }
import ./finding { Finding }
import ./grams { kg }
import ./grid { Grid, left, right }
import ./rations { Batch }
import ./register { Register }

const by_chance =
  "The match may be chance, which is likelier if most households come early in the month."

pub fn describe(register: Register, copied: Copied, batch: Batch) -> Finding {
  require not copied.run.is_empty()
  claim result.shop == register.shop, result.grain == register.grain, result.kind == :copied
  claim result.days == copied.verdict.counted.size, result.explanations.size > 0

  // The odds are only an estimate, so no run is reported as though chance were ruled out.
  claim result.explanations.has(by_chance)

  first = copied.run[0]
  last = copied.run[copied.run.size - 1]
  is_own = copied.source_shop == register.shop
  whose = if is_own { "the shop's own" } else { "those of {copied.source_shop}" }
  summary = [
    "{copied.run.size} figures from {first.own.date} to {last.own.date} match {whose}",
    "from {first.source.date} to {last.source.date}, to the gram, passing over days with no",
    "issue. {copied.verdict.counted.size} of them count. The rows are in returns.csv.",
  ]

  Finding {
    shop: register.shop,
    grain: register.grain,
    kind: :copied,
    days: copied.verdict.counted.size,
    summary: summary.join(" "),
    grid: side_by_side(register, copied.run, batch),
    explanations: explanations(copied, is_own) + [by_chance],
  }
}

fn side_by_side(register: Register, run: [Pair], batch: Batch) -> Grid {
  Grid {
    // The notes have no heading.
    columns: [
      left("Date"),
      right("Row"),
      right("Issued, kg"),
      left("Same as"),
      right("Row"),
      left(""),
    ],
    rows: run.map(pair => row(pair, evidence.standing(register, pair.own, batch))),
  }
}

fn row(pair: Pair, standing: Standing) -> List<Text> {
  Pair { own, source } = pair
  ["{own.date}", "{own.row}", kg(own.grams), "{source.date}", "{source.row}", note(standing)]
}

table note(standing: Standing) -> Str {
  :closed                        => "closed, so not counted"
  :round                         => "round, so not counted"
  :whole_households or :ordinary => ""
}

fn explanations(copied: Copied, is_own: Bool) -> List<Text> {
  if is_own {
    return [
      "An old sheet may have been sent or typed in again. Compare the shop's paper register.",
      "The same households may collect on a fixed rota.",
    ]
  }

  var texts: List<Text> = [
    "One shop's sheet may have been typed in under both names. Compare their paper registers.",
    "One dealer may run both shops, and split a joint total between them.",
  ]

  if copied.run.any(pair => pair.own.date.year_month() == pair.source.date.year_month()) {
    texts.push("This shop's figures may be the originals. The dates don't show who copied whom.")
  }

  texts
}
