test "kilograms are read as exact grams" {
  expect parse_kg("0") == 0
  expect parse_kg("412") == 412_000
  expect parse_kg("412.5") == 412_500
  expect parse_kg("0.001") == 1
  expect parse_kg("1.2500") == 1250
}

test "a weight is never rounded or guessed at" {
  expect parse_kg(each("", "-1", "0.0005", "1,500", "12 kg", "1e3", "9223372036854776")) is none
}

test "weights are written exactly" {
  expect kg(0) == "0"
  expect kg(1) == "0.001"
  expect kg(-500) == "-0.5"
  expect kg(1_000_000) == "1,000"
  expect kg(-1_412_050) == "-1,412.05"
  expect kg(18_446_744_073_709_551_614) == "18,446,744,073,709,551.614"
}

test "a weight that's written reads back the same" (grams: Grams) {
  expect parse_kg(kg(grams).replace(",", "")) == grams
}
