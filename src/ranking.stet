// Puts shops in the order in which to visit them.
import ./finding { Finding, Kind }

pub data Suspect { shop: Text, findings: List<Finding> }

// The kinds of finding that a shop has, each one once.
pub fn Suspect.kinds(self) -> List<Kind> {
  Kind.all.filter(kind => @findings.any(finding => finding.kind == kind))
}

// A kind counts once, since one cause often shows in several grains or runs, and different signs
// that agree say more than one sign repeated. Ties go to the shop with more days in question.
pub fn rank(findings: [Finding]) -> List<Suspect> {
  var suspects = findings.group_by(finding => finding.shop).map((shop, own) => {
    Suspect { shop, findings: own.sorted_by(finding => Int(finding.kind)) }
  })

  suspects.sort_by(suspect => {
    points = suspect.kinds().sum(kind => kind.points)
    (-points, -suspect.findings.sum(finding => finding.days), suspect.shop[..])
  })

  suspects
}
