import ./grid { Grid }

fn found(shop: Str, kind: Kind, days: Size = 1) -> Finding {
  grid = Grid { columns: [], rows: [] }
  Finding { shop, grain: "rice", kind, days, summary: "", grid, explanations: [] }
}

fn order(findings: [Finding]) -> Text { rank(findings).map(suspect => suspect.shop).join(" ") }

test "stronger signs come first, and a likely late entry last" {
  expect order([found("A", :brief_shortfall, 9), found("B", :uniform), found("C", :shortfall)])
    == "C B A"
}

test "two kinds of sign outrank one kind repeated" {
  repeated = List.filled(3, found("A", :copied))
  expect order(repeated + [found("B", :uniform), found("B", :copied)]) == "B A"
}

test "ties go by days, and then by name" {
  expect order([found("B", :copied), found("A", :copied), found("C", :shortfall, 2)]) == "C A B"
}

fn lost(shop: Str, grams_missing: Total, grain: Str = "rice") -> Finding {
  Finding { ..found(shop, :missing, 0), grain, grams_missing }
}

test "equal points go first by all the grain that's missing, and only then by days" {
  with_days = [found("A", :shortfall, 9), found("A", :surplus, 0)]
  losses = [lost("B", 5), lost("C", 3), lost("C", 3, "wheat"), lost("D", 5)]
  expect order(with_days[..] + losses) == "C B D A"
  expect order([lost("A", 900), lost("B", 1), found("B", :surplus, 0)]) == "B A"
}

test "missing grain is a shop's first finding and a surplus its last, and one kind keeps its order" {
  findings = [found("A", :surplus), lost("A", 1), found("A", :brief_shortfall), lost("A", 2)]
  suspect = rank(findings)[0]
  expect suspect.kinds() == [:missing, :brief_shortfall, :surplus]
  expect suspect.findings == [findings[1], findings[3], findings[2], findings[0]]
}

test "every finding stays, under its own shop" (drawn: List<(Bool, Kind)>) {
  findings = drawn.map(((is_first, kind)) => found(if is_first { "A" } else { "B" }, kind))
  suspects = rank(findings)
  expect suspects.sum(suspect => suspect.findings.size) == findings.size
  expect suspects.all(suspect => suspect.findings.all(finding => finding.shop == suspect.shop))
}
