// Words the findings for the clerk.
import printf
import ./screening { Finding, Outline, Reason, Ticket, Verdict }

table label(verdict: Verdict) -> Str {
  :clear  => "CLEAR "
  :locate => "LOCATE"
  :review => "REVIEW"
}

// Takes one finding for each ticket.
pub fn text(tickets: [Ticket], findings: [Finding]) -> Text {
  require tickets.size == findings.size

  var lines = List<Text>()
  for at, ticket in tickets { lines.append(entry(ticket, findings[at])) }
  lines.push(summary(findings))

  // Names come from other people's files, and mustn't be able to redraw a verdict on the screen.
  lines.map(line => "{printf.replace_control_chars(line)}\n").join("")
}

fn entry(ticket: Ticket, finding: Finding) -> List<Text> {
  id = if ticket.id.is_empty() { "(no id)" } else { ticket.id }
  var lines: List<Text> = ["{label(finding.verdict())}  {id}"]
  for reason in finding.reasons_for_review { lines.push("        why: {explain(reason, ticket)}") }
  if caveat(ticket.outline) is some(note) { lines.push("        note: {note}") }
  for cable in finding.cables { lines.push("        cable: {cable}") }
  lines
}

fn explain(reason: Reason, ticket: Ticket) -> Text {
  match reason {
    :no_id => "the ticket on line {ticket.line} has no id"
    :shared_id => "the ticket on line {ticket.line} has the same id as another"
    :misshapen_outline(why) | :unreadable_outline(why) =>
      "malformed outline on line {ticket.line}: {why}"
    :beyond_coverage(spot) => "reaches beyond mapped coverage near {spot.rough_text()}"
  }
}

// Says so when the list of cables can't be relied on.
fn caveat(outline: Outline) -> Text? {
  match outline {
    :well_formed(_) => none
    :misshapen(_, _) => "cables were checked against a rectangle around its points"
    :unreadable(_) => "no cables could be checked"
  }
}

fn summary(findings: [Finding]) -> Text {
  counts = Verdict.all.map(
    verdict => "{findings.count(each => each.verdict() == verdict).with_commas()} {verdict.name}"
  )
  "{findings.size.with_noun("ticket", "tickets")}: {counts.join(", ")}"
}
