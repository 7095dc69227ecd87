# Notes

## Open questions about the spec
None.

## Rules that must always hold
README.md's limits say where these fall short.

1. A cable is listed if its widened route touches any ground within a ticket's reach, even at one point, and even if it lies wholly inside the outline.
2. A ticket is never cleared if any ground within its reach is off the maps, and its known cables are still listed.
3. Neither rounding nor a greater margin ever clears a ticket or drops a cable.
4. A malformed outline always goes to review, and doesn't hold up the other tickets.
5. No ticket is left out of the full report, or out of a lookup of its id, and it has the same cables in both. In particular, a stray quote never swallows an undamaged row whose shape is readable, quoted or not.
6. Every damaged ticket line is shown in full, even in a lookup, and no ticket is cleared if its id is one of that line's pieces.
7. No dig is cleared against a map that couldn't be read in full, or against a cable file that has no cables or touches no mapped area. Nor is one cleared from a ticket file that has a misnamed buffer column or a second header.

## Other rules that a user would notice

### Cables and coverage
- A cable is listed just when its route is no farther from the shape, inside included, than the reach plus its uncertainty. So ends and bends are round, polygons grow, and their holes shrink.
- Several rows may name the same cable, each with its own uncertainty. An uncertainty may be 0, but not blank or negative. A route needs two points, which may be the same.
- An area includes its border, so a dig may end on the edge of the maps, or cross the seam between two areas that meet exactly.
- The parts of a MULTIPOLYGON may overlap, and so may mapped areas. A hole in an outline isn't dug, and a hole in an area isn't mapped, unless another area covers it.
- Each part of a shape whose dig leaves the maps gives one reason. Its spot is within the larger reach that README.md's limits allow.

### Rows and ids
- A header is one line, and a number may have an exponent.
- A file has to end with a line break or a closing quote, or else its last row may have been cut short.
- A quoted cell in an ignored column may hold line breaks and blank lines. Lines are joined only where they make an undamaged row, whose number is its first line's. Otherwise the first line is a damaged row by itself, and reading goes on at the next.
- Lines of the ticket file aren't joined if a cell that would span them has a readable shape as a piece, cutting at line breaks too, or if one of them is an undamaged row with a readable shape.
- Ids, pieces and cable names are compared exactly, apart from spaces of any kind around them, such as no-break and zero-width ones. A lookup's id can't be blank.
- A damaged ticket row counts as an unreadable outline, even if only a remark is at fault. It keeps its id whatever the order of the columns, unless the damage hides which cell that is. Its last note is `the line reads: ` and the line without its ending, with control characters shown as in names.
- An undamaged row whose id is a piece of a damaged line has `its id is also on damaged line N` as its last reason, naming the first such line. That's left out if its id is blank or shared.

### Malformed outlines
- A polygon is malformed unless each ring ends where it starts and has three or more corners, no ring crosses or touches itself or another, and each hole is inside the area.
- A line may cross itself or repeat a point. It's malformed if it has only one point, or if it's closed: it ends where it starts and has some other point, so it may be meant as an area.
- An outline that's blank or of no known kind has the reason `expected POLYGON, POINT, LINESTRING or a MULTI of one`. A map's message names only the kinds that its file takes.
- The reason is the first of these that applies to any part: the shape is unreadable, a polygon is malformed, a line has one point, a line is closed, the buffer isn't a number of 0 or more, or a point or line has no buffer above 0.
- The rectangle that stands in for a malformed part is the smallest upright one, and a bad buffer counts as 0. An outline that can't be read says that no cables were checked. A malformed outline isn't checked for coverage.

### Refusals
- A cable file touches the maps if one widened route touches one area, which includes its border but not its holes. The margin plays no part, and it isn't asked if nothing is mapped.
- A buffer is misnamed if there's no `buffer` column, but there's one whose name contains "buffer" in any case.
- A second header is a later row of one line, damaged or with no readable outline, that has both `ticket` and `outline` among its pieces, in any case. An undamaged row that repeats the first header's names in order, ignoring case, is just a malformed ticket.
- A lookup is refused just as a full report is. The first of these is the one that's given: a ticket file's bad header, its misnamed buffer, its second header, a fault in the cable file, one in the coverage file, `no ticket`, and cables that touch no mapped area. A lookup shows the damaged lines that it leaves out even before the last two.
- A coverage or ticket file with a header and no rows is valid: nothing is mapped, or there's nothing to screen.
- An option that's given twice is refused, so that a second map can't silently replace the first.

### The report
- A ticket's cables are sorted by name, and named once.
- A lookup's entries are just as in the full report, so a damaged row may be under another id. It says `no ticket` only if it has no entry, and shows each other damaged line on standard error.
