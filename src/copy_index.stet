// Two indexes of a district's figures, which save the search from trying every register against
// every other. Each is built from a list of figures for each register.
import time { YearMonth }
import ./copy_figures
import ./grams { Grams }
import ./register { Entry }

// One of a register's figures.
pub data Place { register: Size, at: Size }

// Finds figures that come in the same order.
pub type OrderIndex {
  window: Size,  // The fewest figures that can be looked up.
  // Where each window of figures begins, of those that some register has had recently.
  windows: Map<List<Grams>, List<Place>>,
}

pub fn OrderIndex.new(figures: [List<Entry>], window: Size, month: YearMonth) -> OrderIndex {
  var windows = Map<List<Grams>, List<Place>>()
  for days in figures {
    recent = copy_figures.recent(days, month).map(day => day.grams)
    for at in 0..=recent.size - window { _ = windows.get_or_insert(recent[at..at + window], []) }
  }

  for register, days in figures {
    grams = days.map(day => day.grams)
    for at in 0..=grams.size - window {
      if edit windows.get(grams[at..at + window]) is some(places) {
        places.push(Place { register, at })
      }
    }
  }

  OrderIndex { window, windows }
}

// Where the indexed `figures` have all of these recent ones in a row. They're looked up by their
// rarest window, since a common one, such as a week of a quota, is found all over the district.
pub fn OrderIndex.places_of(self, grams: [Grams], figures: [List<Entry>]) -> List<Place> {
  offset = List
      .filled_by(grams.size - @window + 1, at => @places_of_window(grams, at).size)
      .find_min_by(size => size)
    else panic("a run that could convince fills a window")
  @places_of_window(grams, offset).filter_map(place => {
    at = try Size.of(place.at - offset)
    source = figures[place.register]
    if source.size - at < grams.size { return none }
    for index, figure in grams {
      if source[at + index].grams != figure { return none }
    }

    Place { ..place, at }
  })
}

fn OrderIndex.places_of_window(self, grams: [Grams], at: Size) -> [Place] {
  @windows.get(grams[at..at + @window]) else panic("every recent window is indexed")
}

// A month of a register's figures.
pub data Page { register: Size, month: YearMonth }

// Finds figures that come on the same days of the month.
pub type DateIndex {
  pages: List<Page>,
  by_day_of_month: Map<(time.Day, Grams), List<Size>>,  // The pages that have a figure on a date.
}

pub fn DateIndex.new(figures: [List<Entry>]) -> DateIndex {
  var pages = List<Page>(), by_day_of_month = Map<(time.Day, Grams), List<Size>>()
  for register, days in figures {
    for day in days {
      page = Page { register, month: day.date.year_month() }
      if pages.last() != page { pages.push(page) }
      by_day_of_month.get_or_insert((day.date.day, day.grams), []).push(pages.size - 1)
    }
  }

  DateIndex { pages, by_day_of_month }
}

// The pages that share enough of these days' figures, on the same dates, for the product of their
// `factors` to reach `least_odds`.
pub fn DateIndex.pages_like(self, days: [Entry], factors: [F64], least_odds: F64) -> List<Page> {
  var odds = List.filled(@pages.size, 1.0)
  for at, day in days {
    factor = factors[at]
    if factor == 1.0 { continue }  // It can't add to any odds, and a round quota is on most pages.
    pages = @by_day_of_month.get((day.date.day, day.grams)) else panic("every figure is indexed")
    for page in pages { odds[page] *= factor }
  }

  // Hardly any page is kept, so skipping to the next one is much faster than a filter.
  var found = List<Page>(), start: Size = 0
  while odds[start..].find_where(product => product >= least_odds) is some(offset) {
    found.push(@pages[start + offset])
    start += offset + 1
  }

  found
}
