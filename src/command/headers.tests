// Ticket files that are refused for a misnamed buffer or a second header, and some that aren't.
import server/scenarios { CommandResult }
import ../sample_files { main_cable, mid_cable, off_cable, one_sheet, square }
import ./tool { printed, refusal, run }

// It's 2 short of `mid_cable`, once that's widened.
const near_pit = `"POLYGON ((10 40, 20 40, 20 47, 10 47, 10 40))"`

fn misnamed(line: Int, name: Str) -> CommandResult {
  refusal("tickets: line {line}: the column '{name}' must be called 'buffer'")
}

test "a misnamed buffer column clears nobody" with scenarios {
  name = each("buffer_m", "Dig BUFFER (m)")
  tickets = "ticket,outline,{name}\nA,{near_pit},5\n"
  expect run(tickets, mid_cable, options: each("", "--only A", "--only B")) == misnamed(1, name)
  expect run("\n{name},ticket,outline,buffers\n", mid_cable) == misnamed(2, name)
}

test "a name that's like buffer is ignored beside a real buffer, and in a map" with scenarios {
  tickets = "ticket,outline,buffer_m,BUFFER\nA,{near_pit},5,1\n"
  cables = "buffer_m,cable,uncertainty,route\n9,C,1,\"LINESTRING (0 50, 100 50)\"\n"
  coverage = "buffer_m,area\n9,\"POLYGON ({square})\"\n"
  expect run(tickets, cables, coverage)
    == printed("CLEAR   A\n1 ticket: 1 clear, 0 locate, 0 review\n")
}

test "a misnamed buffer is refused before a second header or a bad map" with scenarios {
  tickets = "\nticket,outline,Buffer_ft,buffer_m\nA,POINT (5 5),3,1\nticket,outline\n"
  expect run(tickets, mid_cable, "{one_sheet}north\n") == misnamed(2, "Buffer_ft")
}

const first_tickets = "ticket,outline,buffer,depth\nA,POINT (5 5),1,2\n"

fn second_header(line: Int) -> CommandResult {
  refusal("tickets: line {line}: a second header; screen each file separately")
}

test "ticket files that are joined under different headers clear nobody" with scenarios {
  header = each(
    "ticket,outline,depth,buffer",
    "\u{feff}Ticket,\"Outline\",depth,buffer\r",
    "OUTLINE, ticket ,buffer",
    "ticket,outline,buffer,depth,remark",
    "ticket,outline,buffer,\"depth",
    "B,POINT (5 5),1,\"2\"ticket,outline,depth,buffer",
  )
  tickets = "{first_tickets}\n{header}\nB,POINT (5 45),1,5\nticket,outline\n"
  expect run(tickets, mid_cable, options: each("", "--only B", "--only C")) == second_header(4)
}

test "a header that's only repeated is just a malformed ticket" with scenarios {
  tickets = """
    ticket,outline,buffer,buffer_unit,source,kind
    A,POINT (5 5),1,m,ticket,outline
    ticket,Outline,BUFFER,buffer_unit,source,kind
    B,POINT (5 45),5,m,phone,pole

    """
  expected = """
    CLEAR   A
    REVIEW  ticket
            why: malformed outline on line 3: expected POLYGON, POINT, LINESTRING or a MULTI of one
            note: no cables could be checked
    LOCATE  B
            cable: Main
    3 tickets: 1 clear, 1 locate, 1 review

    """
  expect run(tickets, mid_cable) == printed(expected)
}

test "a repeated header may differ in quotes, spaces and case, if it's whole" with scenarios {
  first = "ticket,outline,Réf\nA,{off_cable},\n"
  header = each("\u{feff}\"ticket\",\"outline\",\"Réf\"\r", " Ticket , OUTLINE,RÉF")
  expect run("{first}{header}\n", main_cable).stdout.starts_with("CLEAR   A\n")
  expect run("{first}ticket,outline,Réf", main_cable) == second_header(3)
}

test "a row that only mentions a ticket and an outline isn't a header" with scenarios {
  row = each(
    "ticket,none,1,no outline",
    "my ticket,outline,1,2,3",
    "ticket,POINT (5 5),none,outline",
    "ticket,outline,1,\"two\nlines\"",
  )
  expect run("{first_tickets}{row}\n", mid_cable).stdout
    .ends_with("2 tickets: 1 clear, 0 locate, 1 review\n")
}
