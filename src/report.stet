// Lays a review out as plain text, for a terminal or a printer.
import unicode/wrapping
import ./finding { Finding }
import ./grid { Grid, left, right }
import ./limits { Limit, Reason }
import ./ranking { Suspect }
import ./review { Review }
import ./thresholds { Thresholds }

const page_width = 96

// How many shops get their sections, from the top of the table of ranks.
pub type Top = Int where it >= 1

pub fn text(review: Review, top: Top? = none) -> Text {
  // The heading is followed by the whole table and the first sections. `top` only says how many.
  spec ranked = ranking.rank(review.findings)
  spec count = if top is some(most) { min(most, ranked.size) } else { ranked.size }
  spec opening = heading(review, top).bytes + "\n".bytes + overview(ranked).bytes
  claim result.bytes.starts_with(opening + sections(ranked[..count]).bytes)

  // Nobody's limits are cut.
  claim review.limits.is_empty() or result.bytes.ends_with(limits_text(review.limits).bytes)

  suspects = ranking.rank(review.findings)
  shown = suspects.first_items(top else suspects.size)
  rest = suspects[shown.size..]
  var out = "{heading(review, top)}\n{overview(suspects)}{sections(shown)}"
  if not rest.is_empty() { out.add("\n{not_shown(rest)}") }
  if not review.limits.is_empty() { out.add("\n{limits_text(review.limits)}") }
  out
}

fn heading(review: Review, top: Top?) -> Text {
  Thresholds { round_batch, min_run, min_days, min_peers, allowance } = review.thresholds
  top_setting = if top is some(count) { " --top {count}" } else { "" }
  [
    "Ration returns for {review.month}",
    "{review.return_count.with_noun("return", "returns")} from {review.shop_count.with_noun("shop", "shops")}, up to {review.last_day}",
    "Settings: --round-batch {round_batch} --min-run {min_run} --min-days {min_days} --min-peers {min_peers} --allowance {allowance}{top_setting}\n",
  ].join("\n")
}

fn overview(suspects: [Suspect]) -> Text {
  if suspects.is_empty() { return "The checks found no reason for a second look.\n" }

  var rows = List<List<Text>>()
  for at, suspect in suspects {
    rows.push(["{at + 1}", suspect.shop, suspect.kinds().map(kind => kind.label).join(", ")])
  }

  ranks = Grid { columns: [right("Rank"), left("Shop"), left("Reasons")], rows }
  lead = "Reasons for a second look at {suspects.size.with_noun("shop", "shops")}, strongest first."
  "{lead} None is proof of wrongdoing.\n\n{ranks.text("  ")}"
}

fn sections(suspects: [Suspect]) -> Text {
  // A shop's section depends on its rank and its own findings, and not on the shops that follow.
  claim result.bytes
    == range_list(0, suspects.size).flat_map(at => section(at + 1, suspects[at]).bytes)

  var out = ""
  for at, suspect in suspects { out.add(section(at + 1, suspect)) }
  out
}

fn section(rank: Int, suspect: Suspect) -> Text {
  var out = "\n{rank}. {suspect.shop}\n"
  for finding in suspect.findings { out.add("\n{finding_text(finding)}") }
  out
}

// Every gram by which a count differs from its book has to be in the report, so these shops'
// findings about counts keep their summaries.
fn not_shown(rest: [Suspect]) -> Text {
  shops = rest.size.with_noun("more shop", "more shops")
  var out = "Not shown in full: {shops}. Run without --top to see them all.\n"
  counts = rest.flat_map(suspect => suspect.findings).filter(finding => finding.kind.is_about_count)

  if not counts.is_empty() { out.add("\n") }
  for finding in counts {
    out.add(paragraph("  - ", "{finding.shop}, {finding.grain}: {finding.summary}"))
  }

  out
}

fn finding_text(finding: Finding) -> Text {
  var out = "  {finding.grain}: {finding.kind.label}\n"
  out.add(paragraph("    ", finding.summary))
  out.add("\n{finding.grid.text("      ")}\n")
  out.add("    Innocent explanations to check:\n")
  for explanation in finding.explanations { out.add(paragraph("    - ", explanation)) }
  out
}

fn limits_text(limits: [Limit]) -> Text {
  var out = "Limits of this review, which don't count against any shop\n"
  for reason in Reason.all {
    by_grain = limits.filter(limit => limit.reason == reason).group_by(limit => limit.grain)
    if not by_grain.is_empty() { out.add("\n  {reason.heading}:\n") }
    for grain, same in by_grain {
      out.add(paragraph("    ", "{grain}: {same.map(subject).join(", ")}"))
    }
  }

  out
}

fn subject(limit: Limit) -> Text {
  if limit.detail.is_empty() { limit.shop } else { "{limit.shop} ({limit.detail})" }
}

// Wraps the text. The first line begins with `lead`, and the rest are indented as far.
fn paragraph(lead: Str, words: Str) -> Text {
  lines = wrapping.at_spaces(words, F64(page_width - lead.size), word => F64(word.char_count()))
  "{lead}{lines.join("\n" + " ".repeat(lead.size))}\n"
}
