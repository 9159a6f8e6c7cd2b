import ./calendar { Calendar }
import ./helpers { march, rice_shop }

fn shop(name: Str, kilograms: [Int]) -> Register { rice_shop(name, "2026-03-02", kilograms) }

// Twelve days with this median, whose range is twice `reach`.
fn around(median: Int, reach: Int) -> List<Int> {
  List.filled_by(12, at => median + (at % 3 - 1) * reach)
}

fn copies_of(register: Register, count: Size) -> List<Register> {
  List.filled_by(count, at => Register { ..register, shop: "{register.shop}{at}" })
}

fn five_peers() -> List<Register> { copies_of(shop("P", around(400, 100)), 5) }

fn outcome(subject: Register, others: [Register] = five_peers()) -> Outcome {
  proved require ([subject] + others).all_distinct(register => (register.shop, register.grain))

  assess(subject, possible_peers([subject] + others, march, Thresholds {}), march, Thresholds {})
}

test "under a quarter of the usual spread is uniform, and a quarter isn't" {
  expect outcome(shop("A", around(400, 24))) is :uniform(_)
  expect outcome(shop("A", around(400, 25))) is :usual
}

test "eleven days or four peers aren't enough" {
  expect outcome(shop("A", around(400, 1)[..11])) is :too_few_days
  expect outcome(shop("A", around(400, 1)), five_peers()[..4]) is :too_few_peers
}

test "a peer has the same grain and group, a similar size and enough days" {
  steady = shop("A", around(400, 1))
  unlike = each(
    Register { ..shop("Q", around(400, 100)), grain: "wheat" },
    Register { ..shop("Q", around(400, 100)), group: "town" },
    shop("Q", around(801, 100)),
    shop("Q", around(199, 100)),
    shop("Q", around(400, 100)[..11] + [0]),
  )
  expect outcome(steady, five_peers()[..4] + [unlike]) is :too_few_peers
  expect outcome(steady, five_peers()[..4] + [shop("Q", around(each(200, 800), 100))])
    is :uniform(_)
}

test "a shop isn't uniform if half of its peers are as steady" {
  steady = shop("A", around(400, 0))
  expect outcome(steady, five_peers() + copies_of(steady, 5)) is :usual
  expect outcome(steady, five_peers() + copies_of(steady, 4)) is :uniform(_)
}

test "a steady number of households is never uniform" {
  expect outcome(shop("A", each(around(350, 0), around(420, 0), around(700, 35))))
    is :too_few_ordinary
}

test "with rations by the person, only a round number of them is exempt" {
  by_person = Register { ..shop("A", []), rations: [5000], household_rations: [] }
  expect outcome(Register { ..by_person, returns: shop("A", around(400, 0)).returns })
    is :too_few_ordinary
  expect outcome(Register { ..by_person, returns: shop("A", around(410, 5)).returns })
    is :uniform(_)
}

test "closed days aren't observations" {
  expect outcome(shop("A", around(400, 1)[..11] + List.filled(15, 0))) is :too_few_days
  expect outcome(shop("A", around(400, 100) + List.filled(15, 0))) is :usual
  six_days = Calendar { weekdays: [1, 2, 3, 4, 5, 6] }
  expect outcome(Register { ..shop("A", around(400, 1)), calendar: six_days }) is :too_few_days
}

test "standard figures that vary count in a shop's favor" {
  expect outcome(shop("A", around(400, 1) + [175, 175, 700, 700])) is :usual
}

test "other months aren't observations" {
  expect outcome(rice_shop("A", each("2026-02-28", "2026-03-21"), around(400, 1))) is :too_few_days
}

test "exactly a quarter isn't uniform, even where the spreads don't divide evenly" {
  twelfth = shop("A", List.filled_by(12, at => 300 + at % 2 * 25))
  third = shop("P", List.filled_by(12, at => 300 + at % 2 * 100))
  expect outcome(twelfth, copies_of(third, 5)) is :usual
}
