import ./finding { Kind }
import ./helpers { date, march }
import ./thresholds { Thresholds }

type Shop = a | b | c

fn empty_review() -> Review {
  Review {
    month: march,
    thresholds: Thresholds {},
    return_count: 1,
    shop_count: 1,
    last_day: date("2026-03-01"),
  }
}

test "each finding is printed whole and once, under its shop" (drawn: List<(Shop, Kind)>) {
  var review = empty_review()
  for at, (shop, kind) in drawn.first_items(8) {
    review.findings.push(Finding {
      shop: shop.name,
      grain: "grain{at}",
      kind,
      days: 1,
      summary: "summary{at}",
      cells: [["Row"], ["cell{at}"]],
      explanations: ["first{at}", "second{at}"],
    })
  }

  // A shop's part of the report runs from its heading to the next line that isn't indented.
  var sections = Map<Text, Text>(), title = ""
  for line in text(review).lines() {
    if not line.is_empty() and not line.starts_with(" ") { title = line }
    sections.get_or_insert(title, "").add(line.words().map(word => "{word} ").join(""))
  }

  order = ranking.rank(review.findings).map(suspect => suspect.shop)
  for at, finding in review.findings {
    rank = order.find(finding.shop) else panic("every shop is ranked")
    whole = "grain{at}: {finding.kind.label} summary{at} Row cell{at} "
      + "Innocent explanations to check: - first{at} - second{at} "
    expect sections["{rank + 1}. {finding.shop}"].contains(whole)
    expect text(review).count("summary{at}") == 1
  }
}

test "each gap is printed under its reason" {
  reason = each(Reason.all)
  var review = empty_review()
  review.gaps = [
    Gap { reason, shop: "A", grain: "rice" },
    Gap { reason, shop: "B", grain: "wheat" },
    Gap { reason, shop: "C", grain: "rice" },
  ]
  expect text(review).ends_with("any shop\n\n  {reason.heading}:\n    rice: A, C\n    wheat: B\n")
}
