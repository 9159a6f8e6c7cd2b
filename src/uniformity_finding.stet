// Puts a warning of uniform figures into words, with the shops that it rests on.
import ./finding { Finding, cite }
import ./grams { kg }
import ./grid { Grid, left, right }
import ./register { Register }
import ./uniformity { Warning }
import ./variation { Variation }

const peers_shown = 5

pub fn describe(register: Register, warning: Warning) -> Finding {
  require not warning.peers.is_empty(), not warning.own.days.is_empty()
  claim result.shop == register.shop, result.grain == register.grain, result.kind == :uniform
  claim result.days == warning.own.days.size, result.explanations.size > 0

  own = warning.own
  peers = warning.peers.sorted_by(peer => peer.variation.spread())
  middle = (peers.size - 1) / 2
  shown = peers[max(middle - peers_shown / 2, 0)..].first_items(peers_shown)
  summary = [
    "The figures of {own.days.size} days ({cite(:returns, own.days)}) have a spread of",
    "{percent(own)}, where {percent(peers[middle].variation)} is typical of {peers.size} similar",
    "shops. The spread runs from low to high, leaving out the lowest and highest tenth of the days,",
    "and is a share of the median.",
    if shown.size < peers.size { "The most typical of those shops are shown." } else { "" },
  ]

  grid = Grid {
    columns: [
      left("Shop"),
      right("Days"),
      right("Low, kg"),
      right("Median, kg"),
      right("High, kg"),
      right("Spread"),
    ],
    rows: [row(register.shop, own)] + shown.map(peer => row(peer.shop, peer.variation)),
  }

  Finding {
    shop: register.shop,
    grain: register.grain,
    kind: :uniform,
    days: own.days.size,
    summary: summary.join(" "),
    grid,
    explanations: [
      "The shop may give out a fixed number of tokens, or open a fixed number of sacks, each day.",
      "A true weekly or monthly total may have been spread evenly over the days.",
      "A standard ration may be missing from entitlements.csv.",
    ],
  }
}

fn row(shop: Str, variation: Variation) -> List<Text> {
  [
    shop,
    "{variation.days.size}",
    kg(variation.low),
    kg(variation.median),
    kg(variation.high),
    percent(variation),
  ]
}

fn percent(variation: Variation) -> Text {
  tenths = (variation.spread() + 500) / 1000
  "{tenths / 10}.{tenths % 10}%"
}
