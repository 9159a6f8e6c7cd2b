import ./grams { Grams, kg }
import ./helpers { date, header }

table sample(which: Sheet) -> Str {
  :shops        => "shop,open_days,group\nB,Mon-Sat,Town\nA,Mon-Fri,\nC,Sun,\n"
  :closures     => "shop,from,to\n,2026-03-04,\nb,2026-03-10,2026-03-12\n"
  :entitlements => "grain,kg,per\nRice,35,\nrice,5,person\n"
  :stock        => "shop,grain,date,kg\nB,rice,2026-03-01,100\n"
  :deliveries   => "shop,grain,date,kg\nB,rice,2026-03-09,2\nB,rice,2026-03-02,1\n"
  :returns      => "shop,grain,date,kg\nB,rice,2026-03-03,7.5\nB,rice,2026-03-02,0\nA,rice,2026-03-02,1\n"
}

fn load_with(changed: Sheet, text: Str) -> District {
  load(which => if which == changed { text } else { sample(which) })
}

fn problems_with(changed: Sheet, text: Str) -> List<Text> {
  _ = load_with(changed, text) catch bad { return bad.problems }
  []
}

test "the files become registers, in order of shop and date" {
  district = load(which => sample(which))
  expect district.registers.map(register => register.shop) == ["A", "B"]
  expect district.shops_without_records == ["C"]
  expect district.registers[0].calendar.closures.size == 1
  expect district.registers[1] == Register {
    shop: "B",
    group: "town",
    grain: "Rice",
    calendar: Calendar {
      weekdays: [1, 2, 3, 4, 5, 6],
      closures: [
        Closure { first: date("2026-03-04"), last: date("2026-03-04") },
        Closure { first: date("2026-03-10"), last: date("2026-03-12") },
      ],
    },
    rations: [35_000, 5000],
    household_rations: [35_000],
    counts: [Entry { date: date("2026-03-01"), grams: 100_000, row: 2 }],
    deliveries: [
      Entry { date: date("2026-03-02"), grams: 1000, row: 3 },
      Entry { date: date("2026-03-09"), grams: 2000, row: 2 },
    ],
    returns: [
      Entry { date: date("2026-03-02"), grams: 0, row: 3 },
      Entry { date: date("2026-03-03"), grams: 7500, row: 2 },
    ],
  }
}

type Day = Int where 1 <= it <= 9

// A row of a generated file. Its names may be in capitals, and a blank row may come before it.
data Drawn {
  is_a: Bool,
  is_rice: Bool,
  is_upper: Bool,
  is_after_blank: Bool,
  day: Day,
  grams: Grams,
}

type DrawnRows = List<Drawn> where it.size <= 12

fn Drawn.key(self) -> (Text, Text) {
  (if @is_a { "a" } else { "b" }, if @is_rice { "rice" } else { "wheat" })
}

// The text of a file, and the key and entry that each of its rows should give.
fn file_of(rows: [Drawn]) -> (Text, List<((Text, Text), Entry)>) {
  var lines: List<Text> = [header.trim()], expected = List<((Text, Text), Entry)>()
  for row in rows {
    if row.is_after_blank { lines.push(",,,") }
    day = "2026-03-0{row.day}"
    line = "{row.key().0},{row.key().1},{day},{kg(row.grams).replace(",", "")}"
    lines.push(if row.is_upper { line.upper_ascii() } else { line })
    expected.push((row.key(), Entry { date: date(day), grams: row.grams, row: lines.size }))
  }

  (lines.join("\n"), expected)
}

test "each row of each file reaches its own register" (
  counts: DrawnRows,
  deliveries: DrawnRows,
  returns: DrawnRows,
) {
  // A second count or return for a day is a bad row, which other tests try.
  files = [
    file_of(counts.group_by(row => (row.key(), row.day)).map((_, same) => same[0])),
    file_of(deliveries),
    file_of(returns.group_by(row => (row.key(), row.day)).map((_, same) => same[0])),
  ]
  district = load(which => match which {
    :shops => "shop,open_days,group\nb,Tue,town\na,Mon,\n"
    :closures => "shop,from,to\nb,2026-03-03,\n"
    :entitlements => "grain,kg,per\nwheat,5,person\nrice,35,\n"
    :stock => files[0].0
    :deliveries => files[1].0
    :returns => files[2].0
  })

  keys = Set.of(files.flat_map(file => file.1.map(row => row.0))).keys().sorted()
  expect district.registers.map(register => (register.shop, register.grain)) == keys
  expect district.shops_without_records
    == ["a", "b"].map(name => "{name}").filter(name => not keys.any(key => key.0 == name))

  closure = Closure { first: date("2026-03-03"), last: date("2026-03-03") }
  for at, (shop, grain) in keys {
    own = files.map(file => {
      file.1.filter(row => row.0 == keys[at]).map(row => row.1).sorted_by(entry => entry.date)
    })

    expect district.registers[at] == Register {
      shop,
      group: if shop == "a" { "" } else { "town" },
      grain,
      calendar: if shop == "a" {
        Calendar { weekdays: [1] }
      } else {
        Calendar { weekdays: [2], closures: [closure] }
      },
      rations: if grain == "rice" { [35_000] } else { [5000] },
      household_rations: if grain == "rice" { [35_000] } else { [] },
      counts: own[0],
      deliveries: own[1],
      returns: own[2],
    }
  }
}

test "a spreadsheet's export is read, and its blank rows keep their numbers" {
  text = "\u{feff}Date, KG ,Shop,Grain,Note\r\n,,,,\r\n\r\n2026-03-02, 12.5 ,a ,RICE,\"x, y\"\r\n"
  expect load_with(:returns, text).registers[0].returns
    == [Entry { date: date("2026-03-02"), grams: 12_500, row: 4 }]
}

test "an optional column is found, whatever kind of space is beside its heading" {
  space = each(" ", "\u{a0}", "\u{3000}")
  shops = "shop,open_days,Group{space}\nA,Mon,town\nB,Mon,\n"
  expect load_with(:shops, shops).registers[0].group == "town"
  entitlements = "grain,kg,{space}per\nrice,5,person\n"
  expect load_with(:entitlements, entitlements).registers[0].household_rations.is_empty()
}

test "every bad row is reported" {
  rows = """
    Z,rice,2026-03-02,1
    A,rcie,2026-03-02,1
    A,rice,2026-02-30,1
    A,rice,2026-03-02,-1
    A,rice,2026-03-03,1
    A,rice,2026-03-03,1
    """
  expect problems_with(:returns, header + rows) == [
    `returns.csv row 2: shop should be listed in shops.csv, but is "Z"`,
    `returns.csv row 3: grain should be listed in entitlements.csv, but is "rcie"`,
    `returns.csv row 4: date should be a date such as 2026-03-31, but is "2026-02-30"`,
    `returns.csv row 5: kg should be a weight such as 412.5, in whole grams, but is "-1"`,
    "returns.csv row 7: row 6 already has a return for this shop, grain and date",
  ]
}

test "a second return for a day is refused, however far it is from the first" {
  rows = """
    A,rice,2026-03-05,1
    B,rice,2026-03-05,1
    A,rice,2026-03-02,1
    a,RICE,2026-03-05,2
    A,rice,2026-03-05,0
    """
  expect problems_with(:returns, header + rows) == [
    "returns.csv row 5: row 2 already has a return for this shop, grain and date",
    "returns.csv row 6: row 2 already has a return for this shop, grain and date",
  ]
}

test "bad shops, entitlements, closures and counts are refused" {
  expect problems_with(:shops, "shop,open_days\nA,Mon\na,Tue\n,Mon\nB,daily\n") == [
    "shops.csv row 3: a is already in row 2",
    "shops.csv row 4: shop is blank",
    `shops.csv row 5: open_days should be days such as Mon-Wed Fri, but is "daily"`,
  ]
  expect problems_with(:entitlements, "grain,kg,per\nrice,0,\nrice,5,adult\n") == [
    `entitlements.csv row 2: kg should be more than 0, but is "0"`,
    `entitlements.csv row 3: per should be household or person, but is "adult"`,
  ]
  expect problems_with(:closures, "shop,from,to\nA,2026-03-02,2026-03-01\n")
    == ["closures.csv row 2: the closure ends before it begins"]
  counts = "A,rice,2026-03-01,1\nA,rice,2026-04-01,1\nB,rice,2026-03-01,1\na,RICE,2026-03-01,1\n"
  expect problems_with(:stock, header + counts)
    == ["stock.csv row 5: row 2 already has a count for this shop, grain and date"]
}

test "a file that isn't the right table is refused" {
  expect problems_with(:stock, "shop,grain,kg\n") == ["stock.csv: there's no date column"]
  expect problems_with(each(Sheet.all), "").size > 0
  expect problems_with(:returns, header + "A,rice,2026-03-02,1,500\n")
    == ["returns.csv: a row has a different number of cells than the header, on line 2"]
}

test "damaged files are read or refused, without a panic" (which: Sheet, at: u8, byte: u8) {
  var bytes = copy sample(which).bytes
  bytes[Int(at) % bytes.size] = byte
  _ = problems_with(which, bytes.utf8_lossy())
}
