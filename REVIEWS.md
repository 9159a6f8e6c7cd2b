# Reviews

## 2027-01-08, of commit 2349b90

Two bugs, both in the check for copied runs.

### Bug 1: honest shops with a daily limit are named for copying in every review

**Input.** 600 honest shops, with six months of returns and a 35 kg ration. Each serves at most 24
households a day, so it's at that limit early in the month and then tails off. Every shop's figures are
drawn independently. Save this as gen.py in an empty folder, run `python3 gen.py 1` there, and then
`tmp/main FOLDER --month 2026-03`.

```python
import datetime, random, sys
random.seed(int(sys.argv[1]))
SHOPS, CAP, SHARE = 600, 24, 0.2
days = [datetime.date(2025, 10, 1) + datetime.timedelta(n) for n in range(182)]
header = "shop,grain,date,kg"
rows = [header]
for shop in range(SHOPS):
    households = random.randint(300, 450)
    for day in days:
        if day.day == 1: left = households
        if day.weekday() == 6: continue
        served = min(CAP, sum(random.random() < SHARE for _ in range(left)))
        left -= served
        rows.append(f"S{shop},rice,{day},{35 * served}")
files = dict(returns=rows, stock=[header], deliveries=[header], closures=["shop,from,to"],
             entitlements=["grain,kg", "rice,35"],
             shops=["shop,open_days"] + [f"S{n},Mon-Sat" for n in range(SHOPS)])
for name, lines in files.items(): open(f"{name}.csv", "w").write("\n".join(lines) + "\n")
```

**Right answer.** No shop is named, and the exit code is 0, for nearly every seed. NOTES.md says that
chance should give a district a run in roughly one review in a hundred. The worst that README.md admits,
and the owner accepted, is about one in ten, where the month tails off at this same rate.

**What it did.** It named 10 shops for a copied run, and exited with 1. The first, S324, has "18 figures"
that match S73's, and "18 of them count". Eleven are 840 kg, the limit that every shop reaches on those
days. With seeds 1 to 20:

| Shops | Households a day, at most | Reviews that named a shop | Shops named in a review |
|-|-|-|-|
| 600 | 24 | 20 of 20 | 1 to 10, and 6 on average |
| 100 | 24 | 15 of 20 | up to 6 |
| 30 | 24 | 11 of 20 | up to 2 |
| 600 | no limit (`CAP` of 9999) | 3 of 20 | up to 1 |
| 600 | 25, which gives a round figure | 0 of 20 | 0 |

These shops take the visits from a real case. With `S0,rice,2026-03-01,8000` added to stock.csv, S0 issues
3,410 kg more than it had, and is ranked eighth, below seven honest shops.

### Bug 2: `--min-run 3` takes minutes on a district of small shops

**Input.** 2,000 shops that open Mon-Sat, with a 35 kg ration and no counts, deliveries or closures. Each
has a return of `35 * random.randint(1, 5)` kg for every open day from 2024-04-01 to 2026-03-31, which is
1.25 million in all. Run it with `--month 2026-03 --min-run 3`. An office would try that, since by default
every one of these shops is listed as having "too few different figures".

**Right answer.** A report in seconds. README.md gives 4 to 9 for as many shops and returns, and minutes
only where every shop filed the same page.

**What it did.** It took 4 minutes, and rightly named nobody. Without the option it took under a second.
One year of shops that average three households a day took 77 seconds with the option, and 16 without.

### For the owner to decide

These follow the rules as written, but could hurt. Each was tried.

1. **Should one old typo excuse a large loss?** A shop counts 10,000 kg on 1 March and 0 on 1 April, and
   issues 175 kg on every open day but one, which has no return. A return last June says 17500. The loss
   of 5,625 kg is only listed among the limits, and the exit code is 0. The report doesn't cite the June row.
2. **Should a page that's copied weekday by weekday be found across closed days?** Among 600 shops with a
   year of returns, one filled May with its own figures from four weeks earlier. It was named in 10 trials
   of 10. With 0 on its 7th, 14th and 21st open days, and the other 23 still exact copies, it was neither
   named nor listed in any. Nor was a single six-day week that was copied to the gram. Among 30 shops,
   both were always named.
3. **Should a copy from another grain be found?** A shop's wheat for March that repeats its rice for
   February is neither named nor listed. NOTES.md has that rule, but README.md's list of what the checks
   can miss doesn't.
4. **Should a file that may be cut short get a warning?** A returns.csv that ends in `17` where it had
   `175` and a line end is read as 17 kg. A shortfall of 75 kg went unreported, with exit code 0.
5. **Should two identical deliveries on one day be listed?** With a count of 100 kg and an issue of 175,
   a delivery of 50 kg that's entered twice hides the shortfall, with no word of it.

The owner has already settled three other gaps, which behave as README.md says: a doubled copy isn't
found, 420 kg every day is only listed, and next month's delivery softens a shortfall. 2,000 shops that
all file the same page still take 3 minutes.

### What else was tried, with no bug found

- 1,200 random districts, against a separate model of stock, books, the 7-day rule, uniformity and ranks.
  Counts were at each allowance and a gram past it, and at the month's ends, with rows in any order.
- Each of those with `--top`: the same table, first sections, limits and exit code, the right number of
  shops left, and each count's difference given once.
- Odd weights, dates, names, opening days and options, including the largest numbers and years 0 and 9999.
- Files with a byte-order mark, CR or CRLF, blank lines, cells of several lines, stray quotes, repeated
  columns, too many or too few cells, or their content twice. A linked folder, a missing one and a full disk.
- Whole months copied in order or date by date, from the shop itself or from another.
