# Notes

## Open questions about the spec
None.

## Rules that must always hold
README.md's limits say where these fall short.

1. A cable is listed if its widened route touches any ground within a ticket's reach, even at one point, and even if it lies wholly inside the outline.
2. A ticket is never cleared if any ground within its reach is off the maps, and its known cables are still listed.
3. Neither rounding nor a greater margin ever clears a ticket or drops a cable.
4. A malformed outline always goes to review, and doesn't hold up the other tickets.
5. No ticket is left out of the full report, or out of a lookup of its id, and it has the same cables in both. In particular, a stray quote never swallows an undamaged row whose shape is readable, quoted or not.
6. Every damaged ticket line is shown in full, even in a lookup, and no ticket is cleared if its id is one of that line's pieces.
7. No dig is cleared against a map that couldn't be read in full, or against a cable file that has no cables or touches no mapped area. Nor is one cleared from a ticket file that has a misnamed buffer column or a second header.

## Other rules that a user would notice

### Cables and coverage
- A cable is listed just when its route is no farther from the shape, inside included, than the reach plus its uncertainty.
- Several rows may name the same cable, each with its own uncertainty. An uncertainty may be 0, but not blank or negative. A route needs two points, which may be the same.
- An area includes its border, so a dig may end on the edge of the maps, or cross the seam between two areas that meet exactly.
- The parts of a MULTIPOLYGON may overlap, and so may mapped areas. A hole in an outline isn't dug, and a hole in an area isn't mapped, unless another area covers it.
- Each part of a shape whose dig leaves the maps gives one reason, with an unmapped spot.

### Ids and damaged rows
- Ids and cable names are compared exactly, apart from spaces of any kind around them, such as no-break and zero-width ones.
- A damaged ticket row counts as an unreadable outline, even if only a remark is at fault. It keeps its id whatever the order of the columns, unless the damage hides which cell that is. Its last note is `the line reads: ` and the line without its ending, with control characters shown as in names.
- An undamaged row whose id is a piece of a damaged line has `its id is also on damaged line N` as its last reason, naming the first such line. That's left out if its id is blank or shared.
- Lines of the ticket file aren't joined if a cell that would span them has a readable shape as a piece, cutting at line breaks too, or if one of them is an undamaged row with a readable shape.

### Malformed outlines
- An outline that's blank or of no known kind has the reason `expected POLYGON, POINT, LINESTRING or a MULTI of one`. A map's message names only the kinds that its file takes.
- The reason is the first of these that applies to any part: the shape is unreadable, a polygon is malformed, a line has one point, a line is closed, the buffer isn't a number of 0 or more, or a point or line has no buffer above 0.
- The rectangle that stands in for a malformed part is the smallest upright one. A malformed outline isn't checked for coverage.

### Refusals
- The first of these is the one that's given: a ticket file's bad header, its misnamed buffer, its second header, a fault in the cable file, one in the coverage file, `no ticket`, and cables that touch no mapped area. A lookup shows the damaged lines that it leaves out even before the last two.
- A coverage or ticket file with a header and no rows is valid: nothing is mapped, or there's nothing to screen.
- An option that's given twice is refused, so that a second map can't silently replace the first.

### The report
- A ticket's cables are sorted by name, and named once.
