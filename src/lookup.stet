// Picks one id's tickets from those of a whole file, which already know whether their id is shared
// or is on a damaged line.
import ./screening { Ticket }
import ./sheet

spec fn is_asked_for(ticket: Ticket, id: Text) -> Bool {
  match ticket.fault {
    some(fault) => ticket.id == id or any piece in fault.pieces() { piece == id }
    none => ticket.id == id
  }
}

// Spaces around the id are dropped, as they are in the file.
pub fn tickets_for(id: Str, tickets: [Ticket]) -> List<Ticket> {
  // They're unchanged and in order, so each is screened just as it is for the full report.
  claim identical(result, tickets.filter(ticket => is_asked_for(ticket, sheet.trimmed(id))))

  wanted = sheet.trimmed(id)
  tickets.filter(ticket => may_have_id(ticket, wanted))
}

// The damaged rows that `tickets_for` leaves out.
pub fn other_damaged_rows(id: Str, tickets: [Ticket]) -> List<Ticket> {
  claim identical(
    result,
    tickets.filter(
      ticket => ticket.fault is not none and not is_asked_for(ticket, sheet.trimmed(id))
    ),
  )

  wanted = sheet.trimmed(id)
  tickets.filter(ticket => ticket.fault is not none and not may_have_id(ticket, wanted))
}

// A damaged row's id is only a guess, and its line may hold several tickets.
fn may_have_id(ticket: Ticket, id: Text) -> Bool {
  ticket.id == id or ticket.fault is some(fault) and fault.may_hide(id)
}
