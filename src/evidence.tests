import ./calendar { Calendar }
import ./helpers { entry }

test "each kind of return has its standing" {
  register = Register {
    shop: "A",
    grain: "rice",
    calendar: Calendar { weekdays: [1, 2, 3, 4, 5, 6] },
    rations: [35_000, 5000],
    household_rations: [35_000],
  }

  expect standing(register, entry("2026-03-01", 412_000), 5) == :closed
  expect standing(register, entry("2026-03-02", 0), 5) == :closed
  expect standing(register, entry("2026-03-02", each(350_000, 500_000, 425_000)), 5) == :round
  expect standing(register, entry("2026-03-02", 420_000), 5) == :whole_households
  expect standing(register, entry("2026-03-02", each(435_000, 412_000)), 5) == :ordinary
  expect standing(register, entry("2026-03-02", 435_000), 1) == :round
}
