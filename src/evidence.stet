// Decides which returns may count against a shop as signs of copying or of uniformity.
import ./rations { Batch }
import ./register { Entry, Register }

pub table Standing | may_show_copying: Bool | may_show_uniformity: Bool {
  closed           | false                  | false
  round            | false                  | false
  // A daily quota of households explains steady figures, but not the order of varied ones.
  whole_households | true                   | false
  ordinary         | true                   | true
}

// A day with nothing issued is treated as closed, whatever the calendar says.
pub fn is_closed(register: Register, day: Entry) -> Bool {
  day.grams == 0 or not register.calendar.is_open(day.date)
}

pub fn standing(register: Register, day: Entry, batch: Batch) -> Standing {
  claim result.may_show_copying == is_fair_evidence(register, day, batch)
  claim result.may_show_uniformity
    == (is_fair_evidence(register, day, batch)
      and not rations.explain(register.household_rations, 1, day.grams))

  if is_closed(register, day) { return :closed }
  if rations.explain(register.rations, batch, day.grams) { return :round }
  if rations.explain(register.household_rations, 1, day.grams) { return :whole_households }
  :ordinary
}

// A return that's neither from a closed day nor a round number of rations.
pub spec fn is_fair_evidence(register: Register, day: Entry, batch: Batch) -> Bool {
  day.grams > 0
    and register.calendar.is_open(day.date)
    and not rations.explain(register.rations, batch, day.grams)
}
