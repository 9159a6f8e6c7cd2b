// Finds shops whose figures vary far less than those of similar shops.
import time { YearMonth }
import ./evidence { is_fair_evidence }
import ./rations
import ./register { Entry, Register, returns_are_in_order }
import ./thresholds { Thresholds }
import ./variation { Variation }

const size_ratio = 2  // "A similar size" is from half to double.

// A month of one grain at a shop that others may be compared with.
pub data Peer { shop: Text, group: Text, grain: Text, variation: Variation }

pub data Warning { own: Variation, peers: List<Peer> }

pub type Outcome = usual | uniform(Warning) | too_few_days | too_few_ordinary | too_few_peers

// The month's returns that issue something on an open day.
spec fn observed(register: Register, month: YearMonth) -> [Entry] {
  register.returns
    .filter(day => day.date.year_month() == month)
    .filter(day => day.grams > 0 and register.calendar.is_open(day.date))
}

// Those of them that entitlements don't explain.
spec fn unexplained(register: Register, month: YearMonth, thresholds: Thresholds) -> [Entry] {
  observed(register, month).filter(day => {
    is_fair_evidence(register, day, thresholds.round_batch)
      and not rations.explain(register.household_rations, 1, day.grams)
  })
}

// The other shops that have the same grain and group, enough days, and a median from half to
// double.
spec fn similar(register: Register, median: Int, others: [Peer], thresholds: Thresholds) -> [Peer] {
  others.filter(peer => {
    peer.shop != register.shop
      and peer.grain == register.grain
      and peer.group == register.group
      and peer.variation.days.size >= thresholds.min_days
      and peer.variation.median <= 2 * median
      and median <= 2 * peer.variation.median
  })
}

spec fn is_far_below_most(own: Variation, peers: [Peer]) -> Bool {
  2 * peers.count(peer => own.is_far_below(peer.variation)) > peers.size
}

spec fn stands_for(peer: Peer, register: Register, month: YearMonth) -> Bool {
  peer.shop == register.shop
    and peer.group == register.group
    and peer.grain == register.grain
    and peer.variation.days == observed(register, month)
}

fn open_days(register: Register, month: YearMonth) -> List<Entry> {
  claim result == observed(register, month)
  claim result.all_distinct(day => day.date)

  proof returns_are_in_order(register)
  register.returns_in(month).filter(day => not evidence.is_closed(register, day))
}

pub fn possible_peers(
  registers: [Register],
  month: YearMonth,
  thresholds: Thresholds,
) -> List<Peer> {
  proved require registers.all_distinct(register => (register.shop, register.grain))
  claim result.all_distinct(peer => (peer.shop, peer.grain))
  claim every peer in result {
    any register in registers { stands_for(peer, register, month) }
  }

  claim every register in registers {
    if observed(register, month).size >= thresholds.min_days {
      any peer in result { stands_for(peer, register, month) }
    }
  }

  registers.filter_map(register => {
    days = open_days(register, month)
    if days.size < thresholds.min_days { return none }
    Peer {
      shop: register.shop,
      group: register.group,
      grain: register.grain,
      variation: variation.measure(days),
    }
  })
}

pub fn assess(
  register: Register,
  others: [Peer],
  month: YearMonth,
  thresholds: Thresholds,
) -> Outcome {
  proved require others.all_distinct(peer => (peer.shop, peer.grain))

  // A warning needs enough days, none of them closed or explained by entitlements.
  claim if result is :uniform(warning) {
    warning.own.days.size >= thresholds.min_days and every day in warning.own.days {
      register.returns.has(day)
        and day.date.year_month() == month
        and is_fair_evidence(register, day, thresholds.round_batch)
        and not rations.explain(register.household_rations, 1, day.grams)
    }
  }

  // It needs enough comparable shops too.
  claim if result is :uniform(warning) {
    warning.peers.size >= thresholds.min_peers and every peer in warning.peers {
      others.has(peer)
        and peer.shop != register.shop
        and peer.grain == register.grain
        and peer.group == register.group
        and peer.variation.days.size >= thresholds.min_days
        and peer.variation.median <= 2 * warning.own.median
        and warning.own.median <= 2 * peer.variation.median
    }
  }

  // A shop isn't singled out for being like most of them.
  claim if result is :uniform(warning) {
    2 * warning.peers.count(peer => warning.own.is_far_below(peer.variation)) > warning.peers.size
  }

  // No day and no shop is counted twice toward those minimums.
  claim if result is :uniform(warning) {
    warning.own.days.all_distinct(day => day.date) and warning.peers.all_distinct(peer => peer.shop)
  }

  // The check is skipped only for the reason that it gives, and otherwise names every steady shop.
  spec all_days = observed(register, month)
  spec own_days = unexplained(register, month, thresholds)
  claim (result is :too_few_days) == (all_days.size < thresholds.min_days)
  claim (result is :too_few_ordinary) == (own_days.size < thresholds.min_days <= all_days.size)
  claim if own_days.size >= thresholds.min_days {
    spec measured = variation.measure(own_days)
    spec alike = similar(register, measured.median, others, thresholds)
    if alike.size < thresholds.min_peers {
      result is :too_few_peers
    } else if is_far_below_most(measured, alike)
        and is_far_below_most(variation.measure(all_days), alike) {
      result is :uniform(warning) and warning.own == measured and warning.peers == alike
    } else {
      result is :usual
    }
  }

  open = open_days(register, month)
  if open.size < thresholds.min_days { return :too_few_days }
  days =
    open.filter(day => evidence.standing(register, day, thresholds.round_batch).may_show_uniformity)
  prove days == own_days
  prove days.all_distinct(day => day.date)
  if days.size < thresholds.min_days { return :too_few_ordinary }

  own = variation.measure(days)
  peers = others.filter(peer => is_comparable(register, own, peer, thresholds))
  prove peers == similar(register, own.median, others, thresholds)
  if peers.size < thresholds.min_peers { return :too_few_peers }

  // Setting the standard figures aside mustn't hurt a shop whose variation is in them.
  if is_far_below(own, peers) and is_far_below(variation.measure(open), peers) {
    :uniform(Warning { own, peers })
  } else {
    :usual
  }
}

// Closed days and standard figures never bring a warning on: a shop that's named would also be
// named if it had never filed them.
pub proof fn exempt_days_never_hurt(
  register: Register,
  without: Register,
  others: [Peer],
  month: YearMonth,
  thresholds: Thresholds,
) {
  require others.all_distinct(peer => (peer.shop, peer.grain))
  require without == Register { ..register, returns: without.returns }
  require without.returns == unexplained(register, month, thresholds)
  claim if assess(register, others, month, thresholds) is :uniform(_) {
    assess(without, others, month, thresholds) is :uniform(_)
  }

  prove observed(without, month) == without.returns
  prove unexplained(without, month, thresholds) == without.returns
}

fn is_comparable(register: Register, own: Variation, peer: Peer, thresholds: Thresholds) -> Bool {
  peer.shop != register.shop
    and peer.grain == register.grain
    and peer.group == register.group
    and peer.variation.days.size >= thresholds.min_days
    and peer.variation.median <= i128(own.median) * size_ratio
    and own.median <= i128(peer.variation.median) * size_ratio
}

fn is_far_below(own: Variation, peers: [Peer]) -> Bool {
  2 * peers.count(peer => own.is_far_below(peer.variation)) > peers.size
}
