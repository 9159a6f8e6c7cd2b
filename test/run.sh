#!/bin/sh
# Tests the output and exit codes of the built program, $PROGRAM. It runs in an empty folder.
set -eu

# Runs a command, saves what it prints in the files out and err, and checks its exit code.
expect_exit() {
  expected_code=$1
  shift
  code=0
  "$@" > out 2> err || code=$?
  if [ "$code" != "$expected_code" ]; then
    echo "$*: expected exit code $expected_code, but got $code: $(cat err)"
    exit 1
  fi
}

expect_text() {
  grep -qF -- "$2" "$1" || { echo "expected '$2' in $1, but got: $(cat "$1")"; exit 1; }
}

mkdir d
printf 'shop,open_days\nA,Mon-Sat\n' > d/shops.csv
printf 'shop,from,to\n' > d/closures.csv
printf 'grain,kg\nrice,35\n' > d/entitlements.csv
printf 'shop,grain,date,kg\nA,rice,2026-03-01,100\n' > d/stock.csv
printf 'shop,grain,date,kg\n' > d/deliveries.csv
printf 'shop,grain,date,kg\nA,rice,2026-03-02,100\nA,rice,2026-04-01,0.001\n' > d/returns.csv
expect_exit 0 "$PROGRAM" d --month 2026-03

expect_exit 1 "$PROGRAM" d --month 2026-04
expect_text out 'by up to 0.001 kg'

# Gokul's steady quota and the week that Harda and Indapur were closed count against nobody.
example=$(dirname "$0")/../example
expect_exit 0 "$PROGRAM" "$example" --month 2026-02
expect_exit 1 "$PROGRAM" "$example" --month 2026-03
expect_text out 'a second look at 5 shops'
expect_text out '1  Jalna    grain missing at a count'
expect_text out '2  Belur    copied run'
expect_text out '3  Chandor  issues exceed stock'
expect_text out '4  Devli    uniform figures'
expect_text out '5  Erandol  issues ahead of a delivery'
expect_text out 'is 625 kg under the book. The allowance is 123.2 kg.'
expect_text out 'Amba (12.5 kg under on 2026-03-17)'

# With --top 2, one line takes the place of the sections from the third on.
{
  sed -e '/^Settings:/s/$/ --top 2/' -e '/^3\. Chandor$/,$d' out
  printf 'Not shown in full: 3 more shops. Run without --top to see them all.\n\n'
  sed -n '/^Limits of this review/,$p' out
} > expected
expect_exit 1 "$PROGRAM" "$example" --month 2026-03 --top 2
diff expected out

# README.md's example prints just what it shows.
sed -n '/^```text$/,/^```$/p' "$example/../README.md" | grep -v '^```' > expected
expect_exit 1 "$PROGRAM" "$example" --month 2026-03 --top 1
diff expected out

# The largest weights and the last month that can be written.
most=9223372036854775.807
printf 'shop,grain,date,kg\nA,rice,9999-12-30,%s\nA,rice,9999-12-31,%s\n' $most $most > d/returns.csv
expect_exit 1 "$PROGRAM" d --month 9999-12
expect_text out 'by up to 18,446,744,073,709,451.614 kg'

expect_exit 2 "$PROGRAM" missing --month 2026-03
expect_text err 'no such file or folder'

expect_exit 0 "$PROGRAM" --help
expect_text out usage
