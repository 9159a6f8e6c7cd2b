// Weights. People write and read kilograms, and everything in between is whole grams.

pub type Grams = Int where it >= 0

// A sum or difference of weights. It's wide enough that no file can overflow it.
pub type Total = i128

type Kilograms = Decimal(3)

// Reads kilograms, such as "412.5". A weight that's negative or finer than a gram is refused.
pub fn parse_kg(text: Str) -> Grams? {
  claim if result is some(grams) { Kilograms.read(text)?.units == grams }
  claim every grams: Grams {
    if text == fixed_point_text(grams, 3) { result == grams }
  }

  // A spreadsheet that writes 1.23E+5 has already dropped digits.
  if text.has('e') or text.has('E') { return none }
  kilograms = try Kilograms.read(text)
  Grams.of(kilograms.units)
}

// Writes a weight in kilograms, exactly, as in "1,412.5".
pub fn kg(grams: Total) -> Text {
  sign = if grams < 0 { "-" } else { "" }
  size = grams.abs()
  "{sign}{size / 1000}.{Int(size % 1000).zero_pad(3)}".with_commas().without_trailing_zeros()
}
