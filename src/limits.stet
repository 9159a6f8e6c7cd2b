// The limits of a review: what its checks couldn't cover, or let pass. None counts against a shop.
import ./register { Register }

pub table Reason      | heading: Str {
  no_returns          | "No returns for the month"
  unfiled_days        | "Open days with no return, taken as nothing issued"
  issued_while_closed | "Issues on closed days, counted toward stock only"
  no_count            | "Stock not checked, as there's no count in stock.csv"
  late_count          | "Stock not checked before the count in stock.csv"
  unfiled_since_count | "Stock may be overstated, as open days between the count and the month have no return"
  within_allowance    | "Counts that differ from the book by no more than the allowance"
  may_be_unfiled      | "Counts under the book, which open days with no return may explain"
  too_few_figures     | "Copying may be missed, as the month has too few different figures that count"
  no_earlier_month    | "Copying may be missed, as the shop has no returns from an earlier month"
  too_few_days        | "Uniformity not checked, as grain was issued on too few open days"
  too_few_ordinary    | "Uniformity not checked, as too few days are left once standard figures are set aside"
  too_few_peers       | "Uniformity not checked, as there are too few similar shops"
}

pub data Limit { reason: Reason, shop: Text, grain: Text, detail: Text = "" }

pub spec fn is_about(limit: Limit, register: Register) -> Bool {
  limit.shop == register.shop and limit.grain == register.grain
}

pub fn of(register: Register, reason: Reason, detail: Str = "") -> Limit {
  claim result.reason == reason, is_about(result, register)

  Limit { reason, shop: register.shop, grain: register.grain, detail }
}
