# Notes

## Open questions about the spec
None.

## Rules that must always hold
1. If any ground within my reach, which is my buffer plus the margin, touches a widened route, even at one point, that cable is listed.
2. A cable that lies wholly inside my outline is listed too.
3. If any ground within my reach is off the maps, I'm never cleared, and the known cables are still listed.
4. A malformed outline always goes to review, and doesn't hold up the other tickets.
5. Rounding never clears a ticket or drops a cable.
6. No ticket is left out of the full report, or out of a lookup of its id, and none is cleared against a map that couldn't be read in full. README.md's limits say where this falls short.
7. No dig is cleared against a cable file that has no cables, or that touches no mapped area.
8. Every damaged ticket line is shown in full, even in a lookup, and no ticket is cleared if its id is one of that line's pieces.
9. A stray quote never swallows an undamaged row whose shape is readable, quoted or not.
10. Raising the margin never drops a cable or clears a ticket.
11. A ticket that I look up lists the same cables as in the full report.
12. No dig is cleared from a ticket file that has a misnamed buffer column or a second header.
13. However the streets run, no cable within reach is dropped, and no dig that leaves the maps is cleared.

## Other rules that a user would notice
- Tickets are reported in the file's order. Each one's cables are sorted by name, and named once.
- A ticket whose id is blank, or the same as another's, goes to review. Ids and cable names are compared exactly, apart from spaces of any kind around them, such as no-break and zero-width ones.
- A lookup reports each ticket that has the id, and each damaged row that has it as a piece, since that line may be the ticket. Their entries are just as in the full report, so a damaged row may be under another id. It says `no ticket` only if there's neither.
- A lookup still reads all three files, so a bad map stops it. It then shows the damaged lines that it leaves out, before the report, or before it refuses the id or cables that are off the maps.
- A ticket file is refused for a bad header first, then for a misnamed buffer, and then for a second header. All of those come before a fault in a map, and before `no ticket`.
- A cable file that touches no mapped area is refused only if there's no other refusal, so even `no ticket` comes first.
- A ticket that touches a cable and leaves coverage is REVIEW, with its cables listed.
- An area includes its border, so a ticket may end on the edge of coverage, or cross the seam between two areas that meet exactly.
- A cable is listed just when its route is no farther from the shape than the reach plus its uncertainty. A polygon includes its inside.
- Each part of a shape whose dig leaves the maps gives one reason. A part with a reach may also give it if it would leave them with 2% more reach, or with 0.001 more. The spot is unmapped and within that larger reach.
- A ticket's outline that's blank or of no known kind has the reason `expected POLYGON, POINT, LINESTRING or a MULTI of one`. A map's message names only the kinds that its file takes.
- An unreadable shape or a malformed polygon keeps its reason, whatever its buffer. Otherwise the reason is the first of these that applies to any part: a line has one point, a line is closed and has some other point, the buffer isn't a number of 0 or more, or a point or line has no buffer above 0. A margin doesn't make up for that.
- A malformed outline whose points can be read lists the cables within reach of an upright rectangle around each of its parts, with a bad buffer counted as 0. One that can't be read lists none, and says so. Neither is checked for coverage.
- A damaged ticket row counts as an unreadable outline, even if only a remark is at fault. It keeps its id whatever the order of the columns, unless the damage hides which cell that is. Its last note is `the line reads: ` and the line without its ending, with control characters shown as in names. A row whose only fault is its shape, buffer or id has no such note.
- An undamaged row whose id is a piece of a damaged line has `its id is also on damaged line N` as its last reason, naming the first such line. That's left out if its id is blank or shared.
- Lines of the ticket file aren't joined if a cell that would span them has a readable shape as a piece, cutting at line breaks too, or if one of them is an undamaged row with a readable shape. The report doesn't say when lines were joined.
- Several rows may name the same cable, each with its own uncertainty. An uncertainty may be 0, but not blank or negative.
- A route needs two points, which may be the same. Its widened ends and bends are round.
- The parts of a MULTIPOLYGON may overlap, and so may mapped areas. A hole in an outline isn't dug, and a hole in an area isn't mapped, unless another area covers it.
- Any gap between areas, however thin, is beyond coverage. The spot that the report gives for it is rounded to three places.
- A coverage or ticket file with a header and no rows is valid: nothing is mapped, or there's nothing to screen.
- An option that's given twice is refused, so that a second map can't silently replace the first.
