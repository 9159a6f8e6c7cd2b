import ./finding { Kind }
import ./helpers { date, march }
import ./thresholds { Thresholds }

type Shop = a | b | c

fn empty_review() -> Review {
  Review {
    month: march,
    thresholds: Thresholds {},
    return_count: 1,
    shop_count: 1,
    last_day: date("2026-03-01"),
  }
}

fn review_with(drawn: [(Shop, Kind)]) -> Review {
  var review = empty_review()
  for at, (shop, kind) in drawn.first_items(8) {
    review.findings.push(Finding {
      shop: shop.name,
      grain: "grain{at}",
      kind,
      days: 1,
      summary: "summary{at}",
      grid: Grid { columns: [right("Row")], rows: [["cell{at}"]] },
      explanations: ["first{at}", "second{at}"],
    })
  }

  review
}

test "each finding is printed whole and once, under its shop" (drawn: List<(Shop, Kind)>) {
  review = review_with(drawn)

  // A shop's part of the report runs from its heading to the next line that isn't indented.
  var sections = Map<Text, Text>(), title = ""
  for line in text(review).lines() {
    if not line.is_empty() and not line.starts_with(" ") { title = line }
    sections.get_or_insert(title, "").add(line.words().map(word => "{word} ").join(""))
  }

  order = ranking.rank(review.findings).map(suspect => suspect.shop)
  for at, finding in review.findings {
    rank = order.find(finding.shop) else panic("every shop is ranked")
    whole = "grain{at}: {finding.kind.label} summary{at} Row cell{at} "
      + "Innocent explanations to check: - first{at} - second{at} "
    expect sections["{rank + 1}. {finding.shop}"].contains(whole)
    expect text(review).count("summary{at}") == 1
  }
}

test "--top takes only the later shops' sections out of the whole report" (
  drawn: List<(Shop, Kind)>,
) {
  var review = review_with(drawn)
  order = ranking.rank(review.findings).map(suspect => suspect.shop)
  review.limits = Shop.all.map(shop => Limit { reason: :no_count, shop: shop.name, grain: "rice" })
  for top in 1..=4 {
    whole = text(review).replace("--allowance 5\n", "--allowance 5 --top {top}\n")
    cut = text(review, top)
    if order.size <= top {
      expect cut == whole
      continue
    }

    (kept, _) = whole.cut_text("\n{top + 1}. {order[top]}\n")
    (_, some(limits)) = whole.cut_text("\nLimits") else panic("there are limits")
    expect cut.starts_with("{kept}\nNot shown in full: {order.size - top} more shop")
    expect cut.ends_with("\n\nLimits{limits}")

    // A count's summary gives its difference from the book, which is never left out.
    for at, finding in review.findings {
      is_shown = order[..top].has(finding.shop)
      expect cut.contains("cell{at}") == is_shown and cut.contains("first{at}") == is_shown
      expect cut.count("summary{at}")
        == if is_shown or finding.kind is :missing | :surplus { 1 } else { 0 }
    }
  }
}

test "each limit is printed under its reason" {
  reason = each(Reason.all)
  var review = empty_review()
  review.limits = [
    Limit { reason, shop: "A", grain: "rice" },
    Limit { reason, shop: "B", grain: "wheat" },
    Limit { reason, shop: "C", grain: "rice" },
  ]
  expect text(review).ends_with("any shop\n\n  {reason.heading}:\n    rice: A, C\n    wheat: B\n")
}
