fn found(shop: Str, kind: Kind, days: Size = 1) -> Finding {
  Finding { shop, grain: "rice", kind, days, summary: "", cells: [], explanations: [] }
}

fn order(findings: [Finding]) -> Text { rank(findings).map(suspect => suspect.shop).join(" ") }

test "stronger signs come first, and a likely late entry last" {
  expect order([found("A", :brief_shortfall, 9), found("B", :uniform), found("C", :shortfall)])
    == "C B A"
}

test "two kinds of sign outrank one kind repeated" {
  repeated = List.filled(3, found("A", :copied))
  expect order(repeated + [found("B", :uniform), found("B", :copied)]) == "B A"
}

test "ties go by days, and then by name" {
  expect order([found("B", :copied), found("A", :copied), found("C", :shortfall, 2)]) == "C A B"
}

test "every finding stays, under its own shop" (drawn: List<(Bool, Kind)>) {
  findings = drawn.map(((is_first, kind)) => found(if is_first { "A" } else { "B" }, kind))
  suspects = rank(findings)
  expect suspects.sum(suspect => suspect.findings.size) == findings.size
  expect suspects.all(suspect => suspect.findings.all(finding => finding.shop == suspect.shop))
}
