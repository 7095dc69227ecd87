// Words the findings for the clerk.
import printf
import ./screening { Finding, Outline, Reason, Ticket, Verdict }

table label(verdict: Verdict) -> Str {
  :clear  => "CLEAR "
  :locate => "LOCATE"
  :review => "REVIEW"
}

// This spells out the verdicts again, so that a slip in `label` or `verdict` can't go unnoticed.
spec fn heading(ticket: Ticket, finding: Finding) -> [u8] {
  id = if ticket.id.is_blank() { "(no id)".bytes } else { ticket.id.bytes }
  if finding.reasons_for_review.size > 0 { return "REVIEW  ".bytes + id }
  if finding.cables.size > 0 { return "LOCATE  ".bytes + id }
  "CLEAR   ".bytes + id
}

spec fn is_remark(line: Text) -> Bool {
  line.starts_with("        why: ") or line.starts_with("        note: ")
}

// The ticket's verdict and id, then any remarks, and then a line for each of its cables. A damaged
// row's last remark is its whole line.
spec fn is_entry(lines: [Text], ticket: Ticket, finding: Finding) -> Bool {
  first_cable = lines.size - finding.cables.size
  first_cable > finding.reasons_for_review.size
    and lines[0] == heading(ticket, finding)
    and (every at in 1..first_cable { is_remark(lines[at]) })
    and (if ticket.fault is some(fault) {
      lines[first_cable - 1] == "        note: the line reads: {fault.text}"
    })
    and every at, cable in finding.cables { lines[first_cable + at] == "        cable: {cable}" }
}

// One entry for each ticket, in order, and then one more line.
spec fn has_entries(lines: [Text], tickets: [Ticket], findings: [Finding]) -> Bool {
  lines.size > 0 and any entries: List<List<Text>> {
    entries.size == tickets.size
      and entries.size == findings.size
      and (every at, each in entries { is_entry(each, tickets[at], findings[at]) })
      and lines[..lines.size - 1] == entries.flat_map(each => each)
  }
}

pub spec fn is_report(report: Str, tickets: [Ticket], findings: [Finding]) -> Bool {
  any lines: List<Text> {
    has_entries(lines, tickets, findings) and report == lines.map(line => printable(line)).join("")
  }
}

// Takes one finding for each ticket.
pub fn text(tickets: [Ticket], findings: [Finding]) -> Text {
  require tickets.size == findings.size
  claim is_report(result, tickets, findings)

  entries = List.filled_by(tickets.size, at => entry(tickets[at], findings[at]))
  lines = entries.flat_map(each => each) + [summary(findings)]
  prove has_entries(lines, tickets, findings)
  lines.map(line => printable(line)).join("")
}

// Names come from other people's files, and mustn't be able to redraw a verdict on the screen.
fn printable(line: Str) -> Text {
  claim result.ends_with("\n") and every byte in result.bytes[..result.size - 1] { byte >= ' ' }
  claim result.chars.remaining()
    == line.chars.remaining().map(each => if each.is_unsafe_to_print() { '\u{fffd}' } else { each })
      + ['\n']

  "{printf.replace_control_chars(line)}\n"
}

fn entry(ticket: Ticket, finding: Finding) -> List<Text> {
  claim is_entry(result, ticket, finding)

  id = if ticket.id.is_blank() { "(no id)" } else { ticket.id }
  var remarks = finding.reasons_for_review.map(reason => "        why: {explain(reason, ticket)}")
  if caveat(ticket.outline) is some(note) { remarks.push("        note: {note}") }
  if ticket.fault is some(fault) { remarks.push("        note: the line reads: {fault.text}") }

  cables = finding.cables.map(cable => "        cable: {cable}")
  ["{label(finding.verdict())}  {id}"] + remarks + cables
}

fn explain(reason: Reason, ticket: Ticket) -> Text {
  match reason {
    :no_id => "the ticket on line {ticket.line} has no id"
    :shared_id => "the ticket on line {ticket.line} has the same id as another"
    :id_on_damaged_line(line) => "its id is also on damaged line {line}"
    :misshapen_outline(why) | :unreadable_outline(why) =>
      "malformed outline on line {ticket.line}: {why}"
    :beyond_coverage(spot) => "reaches beyond mapped coverage near {spot.rough_text()}"
  }
}

// Says so when the list of cables can't be relied on.
fn caveat(outline: Outline) -> Text? {
  match outline {
    :well_formed(_) => none
    :misshapen(_, _) => "cables were checked against a rectangle around its points"
    :unreadable(_) => "no cables could be checked"
  }
}

fn summary(findings: [Finding]) -> Text {
  counts = Verdict.all.map(
    verdict => "{findings.count(each => each.verdict() == verdict).with_commas()} {verdict.name}"
  )
  "{findings.size.with_noun("ticket", "tickets")}: {counts.join(", ")}"
}
