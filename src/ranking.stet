// Puts shops in the order in which to visit them.
import ./finding { Finding, Kind }
import ./grams { Total }

pub data Suspect { shop: Text, findings: List<Finding> }

// The kinds of finding that a shop has, each one once.
pub fn Suspect.kinds(self) -> List<Kind> {
  claim every kind: Kind {
    result.has(kind) == @findings.any(finding => finding.kind == kind)
  }

  Kind.all.filter(kind => @findings.any(finding => finding.kind == kind))
}

spec fn points_for(findings: [Finding], kind: Kind, points: Int) -> Int {
  if findings.any(finding => finding.kind == kind) { points } else { 0 }
}

fn Suspect.points(self) -> Int {
  claim result
    == points_for(@findings, :missing, 4)
      + points_for(@findings, :shortfall, 3)
      + points_for(@findings, :copied, 3)
      + points_for(@findings, :uniform, 2)
      + points_for(@findings, :brief_shortfall, 1)
      + points_for(@findings, :surplus, 1)

  @kinds().sum(kind => kind.points)
}

fn Suspect.grams_missing(self) -> Total {
  claim result == @findings.sum(finding => finding.grams_missing)

  @findings.sum(finding => finding.grams_missing)
}

fn Suspect.days(self) -> Int {
  claim result == @findings.sum(finding => finding.days)

  @findings.sum(finding => finding.days)
}

// A kind counts once, since one cause often shows in several grains or runs, and different signs
// that agree say more than one sign repeated. Ties go to the shop with more grain missing, and then
// to the one with more days in question.
pub fn rank(findings: [Finding]) -> List<Suspect> {
  // Each shop that has findings is listed once, with all of its own and no others.
  claim result.all_distinct(suspect => suspect.shop)
  claim every finding in findings {
    any suspect in result { suspect.shop == finding.shop }
  }

  claim every suspect in result {
    suspect.findings.size > 0
      and is_permutation(suspect.findings, findings.filter(finding => finding.shop == suspect.shop))
  }

  claim every at in 1..result.size {
    spec above = result[at - 1]
    spec below = result[at]
    (below.points(), below.grams_missing(), below.days(), above.shop)
      <= (above.points(), above.grams_missing(), above.days(), below.shop)
  }

  var suspects = findings.group_by(finding => finding.shop).map((shop, own) => {
    Suspect { shop, findings: own.sorted_by(finding => Int(finding.kind)) }
  })

  suspects.sort_by(suspect => {
    (-suspect.points(), -suspect.grams_missing(), -suspect.days(), suspect.shop[..])
  })

  suspects
}
