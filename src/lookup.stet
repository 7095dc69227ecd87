// Picks one id's tickets from those of a whole file, which already know whether their id is shared.
import ./screening { Ticket }
import ./sheet

// Spaces around the id are dropped, as they are in the file.
pub fn tickets_for(id: Str, tickets: [Ticket]) -> List<Ticket> {
  wanted = sheet.trimmed(id)
  tickets.filter(ticket => ticket.id == wanted)
}
