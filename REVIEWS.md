# Reviews

## 2027-01-08, of commit 2349b90

Two bugs, both in the check for copied runs.

### Bug 1: honest shops with a daily limit are named for copying in every review

**Input.** 600 honest shops, with six months of returns and a 35 kg ration. Each serves at most 24
households a day, so it's at that limit early in the month and then tails off. Every shop's figures are
drawn independently. Save this as gen.py in an empty folder, run `python3 gen.py 1` there, and then
`tmp/main FOLDER --month 2026-03`.

```python
import datetime, random, sys
random.seed(int(sys.argv[1]))
SHOPS, CAP, SHARE = 600, 24, 0.2
days = [datetime.date(2025, 10, 1) + datetime.timedelta(n) for n in range(182)]
header = "shop,grain,date,kg"
rows = [header]
for shop in range(SHOPS):
    households = random.randint(300, 450)
    for day in days:
        if day.day == 1: left = households
        if day.weekday() == 6: continue
        served = min(CAP, sum(random.random() < SHARE for _ in range(left)))
        left -= served
        rows.append(f"S{shop},rice,{day},{35 * served}")
files = dict(returns=rows, stock=[header], deliveries=[header], closures=["shop,from,to"],
             entitlements=["grain,kg", "rice,35"],
             shops=["shop,open_days"] + [f"S{n},Mon-Sat" for n in range(SHOPS)])
for name, lines in files.items(): open(f"{name}.csv", "w").write("\n".join(lines) + "\n")
```

**Right answer.** No shop is named, and the exit code is 0, for nearly every seed. NOTES.md says that
chance should give a district a run in roughly one review in a hundred. The worst that README.md admits,
and the owner accepted, is about one in ten, where the month tails off at this same rate.

**What it did.** It named 10 shops for a copied run, and exited with 1. The first, S324, has "18 figures"
that match S73's, and "18 of them count". Eleven are 840 kg, the limit that every shop reaches on those
days. With seeds 1 to 20:

| Shops | Households a day, at most | Reviews that named a shop | Shops named in a review |
|-|-|-|-|
| 600 | 24 | 20 of 20 | 1 to 10, and 6 on average |
| 100 | 24 | 15 of 20 | up to 6 |
| 30 | 24 | 11 of 20 | up to 2 |
| 600 | no limit (`CAP` of 9999) | 3 of 20 | up to 1 |
| 600 | 25, which gives a round figure | 0 of 20 | 0 |

These shops take the visits from a real case. With `S0,rice,2026-03-01,8000` added to stock.csv, S0 issues
3,410 kg more than it had, and is ranked eighth, below seven honest shops.

### Bug 2: `--min-run 3` takes minutes on a district of small shops

**Input.** 2,000 shops that open Mon-Sat, with a 35 kg ration and no counts, deliveries or closures. Each
has a return of `35 * random.randint(1, 5)` kg for every open day from 2024-04-01 to 2026-03-31, which is
1.25 million in all. Run it with `--month 2026-03 --min-run 3`. An office would try that, since by default
every one of these shops is listed as having "too few different figures".

**Right answer.** A report in seconds. README.md gives 4 to 9 for as many shops and returns, and minutes
only where every shop filed the same page.

**What it did.** It took 4 minutes, and rightly named nobody. Without the option it took under a second.
One year of shops that average three households a day took 77 seconds with the option, and 16 without.

### For the owner to decide

These follow the rules as written, but could hurt. Each was tried.

1. **Should one old typo excuse a large loss?** A shop counts 10,000 kg on 1 March and 0 on 1 April, and
   issues 175 kg on every open day but one, which has no return. A return last June says 17500. The loss
   of 5,625 kg is only listed among the limits, and the exit code is 0. The report doesn't cite the June row.
2. **Should a page that's copied weekday by weekday be found across closed days?** Among 600 shops with a
   year of returns, one filled May with its own figures from four weeks earlier. It was named in 10 trials
   of 10. With 0 on its 7th, 14th and 21st open days, and the other 23 still exact copies, it was neither
   named nor listed in any. Nor was a single six-day week that was copied to the gram. Among 30 shops,
   both were always named.
3. **Should a copy from another grain be found?** A shop's wheat for March that repeats its rice for
   February is neither named nor listed. NOTES.md has that rule, but README.md's list of what the checks
   can miss doesn't.
4. **Should a file that may be cut short get a warning?** A returns.csv that ends in `17` where it had
   `175` and a line end is read as 17 kg. A shortfall of 75 kg went unreported, with exit code 0.
5. **Should two identical deliveries on one day be listed?** With a count of 100 kg and an issue of 175,
   a delivery of 50 kg that's entered twice hides the shortfall, with no word of it.

The owner has already settled three other gaps, which behave as README.md says: a doubled copy isn't
found, 420 kg every day is only listed, and next month's delivery softens a shortfall. 2,000 shops that
all file the same page still take 3 minutes.

### What else was tried, with no bug found

- 1,200 random districts, against a separate model of stock, books, the 7-day rule, uniformity and ranks.
  Counts were at each allowance and a gram past it, and at the month's ends, with rows in any order.
- Each of those with `--top`: the same table, first sections, limits and exit code, the right number of
  shops left, and each count's difference given once.
- Odd weights, dates, names, opening days and options, including the largest numbers and years 0 and 9999.
- Files with a byte-order mark, CR or CRLF, blank lines, cells of several lines, stray quotes, repeated
  columns, too many or too few cells, or their content twice. A linked folder, a missing one and a full disk.
- Whole months copied in order or date by date, from the shop itself or from another.

## 2027-01-08, a second review, of commit 47a7ebb

One new bug, again in the check for copied runs. The code hasn't changed, so the two above are still open.

### Bug 3: of two shops that match within a month, only the honest one is named

**Input.** 30 shops whose figures are random to the gram. New opened in March, and the others have six
months of returns. New fills 16 to 21 March with Old's six figures from 2 to 7 March. Save this as gen.py
in an empty folder, run `python3 gen.py 1` there, and then `tmp/main FOLDER --month 2026-03`.

```python
import datetime, random, sys
random.seed(int(sys.argv[1]))
days = [datetime.date(2025, 10, 1) + datetime.timedelta(n) for n in range(182)]
shops = ["Old", "New"] + [f"S{n}" for n in range(28)]
kg = {(shop, day): random.randint(250_000, 650_000) / 1000 for shop in shops for day in days
      if day.weekday() < 6 and (shop != "New" or day.month == 3)}
for day in [datetime.date(2026, 3, n) for n in range(16, 22)]:
    kg["New", day] = kg["Old", day - datetime.timedelta(14)]
header = "shop,grain,date,kg"
files = dict(returns=[header] + [f"{shop},rice,{day},{it}" for (shop, day), it in kg.items()],
             stock=[header], deliveries=[header], closures=["shop,from,to"],
             entitlements=["grain,kg", "rice,35"],
             shops=["shop,open_days"] + [f"{shop},Mon-Sat" for shop in shops])
for name, lines in files.items(): open(f"{name}.csv", "w").write("\n".join(lines) + "\n")
```

**Right answer.** Both Old and New are named. NOTES.md says "Two shops that match within one month are
both named, since either may hold the originals." None of the six figures is round, and both shops were
open on all of those days.

**What it did.** It gave "Reasons for a second look at 1 shop", which is Old, whose figures "match those
of New" from two weeks later. New isn't in the table, nor under "Copying may be missed". So the visit goes
to the shop that was copied from. Seeds 1 to 20 all named Old alone.

It doesn't take a new shop. In other trials every shop had six months of returns, at 35 kg for each of
about 12 households a day (Poisson), and one shop of a pair copied the other's first 12 open days of March:

| Shops | Pairs tried | Both named | Only the honest one | Only the copier | Neither |
|-|-|-|-|-|-|
| 30 | 100 | 73 | 6 | 1 | 20 |
| 600 | 100 | 8 | 7 | 2 | 83 |

### For the owner to decide

These go on from the five above. Each was tried, and could hurt, though an owner might accept it.

6. **Should the report say when there's no earlier month to compare with?** In example/, remove February's
   returns and deliveries, and date the first counts 1 March. Belur, which copied February, is then neither
   named nor listed. README.md says to keep earlier months in, but an office that exports one month at a
   time is never told that copies of them weren't looked for. Rule 7 in NOTES.md could be read to ask for it.
7. **Should a count with an unlikely date be listed?** In example/, mistype Jalna's count of 2026-03-19 as
   2025-03-19 or 2062-03-19. Jalna was ranked first, with 625 kg missing. Now it has no finding and no
   limit, though the count is ten months before any return, or 36 years after.
8. **Should one changed figure hide a copied month?** Among 600 shops like those in the table above, 100 of
   100 were named when they filled March with their own January. With 35 kg added on just the 14th of the
   26 days, 54 were neither named nor listed. At about 4 households a day, 96 were. README.md warns only of
   a copy that's "altered every few days".
9. **Should shops with a fixed quota be a yardstick for uniformity?** A shop reports from 412 to 413 kg
   every day, and five similar ones from 250 to 650. Beside four more that always issue a round 350 kg, it's
   named. Beside five, it's neither named nor listed, and the exit code is 0.
10. **Should last month's copy be named again for one figure?** One shop copied another's February, and both
    were honest in March. In 13 of 100 such pairs, with about 4 households a day, both were named in
    March's review too, at full points. In the one that was read, 24 of the run's 25 figures were
    February's, and both shops happened to issue 140 kg on 2 March.
11. **Should a weekly rota be named?** Each of 600 honest shops has a fixed 8 to 24 households for each
    weekday, of which 97% come. Ten reviews of ten named from 1 to 6 shops for copying, and none did when
    90% came. The report gives a rota as an innocent explanation, but these shops score as much as one
    whose issues exceed stock. Try this with the fix for bug 1.
12. **Should a cell that holds a whole row get a warning?** Give example/deliveries.csv a `note` column in a
    text editor, with a ditto mark (`"`) on lines 12 and 13. That's valid CSV for one cell of two lines, so
    Chandor's delivery of 7,900 kg is lost with no word, and its shortfall goes from 869.75 to 8,769.75 kg.

### What else was tried, with no bug found

- 400 random districts with two grains, different opening days, closures, returns of 0 and overlapping
  copies, across a new year and a leap day. In all 2,295 runs reported, each cited row had the shop, grain,
  date and weight given, was rightly marked as round or closed, and was in just one of the shop's runs.
  Shuffling the returns and removing later months changed no rank or reason.
- 600 honest shops with market days, a rush in the first ten days, an outage, a slack month, or a number
  of tokens that changes. Ten reviews of each named nobody.
- Time, with the default options and three runs at once. Two years of 2,000 shops took 5 seconds with a
  quota, 22 with a quota and a tail, and 45 with about three households a day, where README.md gives 4 to 9
  for its own district of that size. Ten years of 600 shops took 14, as did 2,000 counts dated 1900.
- A file that's empty, in UTF-16, split by semicolons, padded with zero bytes, a named pipe, or the
  program's own report. Each is refused with exit code 2. So is a link to a file outside the folder, though
  with a message about package.stet that's meant for a programmer.
- A blank line before the header, one district's folder inside another's, and a reader that waits 90
  seconds before it takes a report of 2 MB.
