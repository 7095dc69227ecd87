# digscreen

digscreen tells a cable owner's clerk which planned digs may hit a buried cable. Before anyone digs,
they file a *ticket* that outlines the work. The owner then decides whether to send someone to find
and mark its cables, a visit that's called a *locate*.

A cable may lie some way from its drawn route, so digscreen widens each route by that *uncertainty*.
It then gives each ticket one of three verdicts:

- **CLEAR** means that the dig is wholly on the maps, and touches no widened route.
- **LOCATE** means that it's wholly on the maps, and the listed cables have to be marked first.
- **REVIEW** means that a person has to decide, because the dig leaves the maps, its outline is
  malformed or its id is in doubt. Its known cables are still listed, if its outline can be read.

## Screening a day's tickets

Build the program, and give it the tickets, the cables and the areas that the maps cover. This
screens the files in [example/](example):

    stet build
    tmp/main --tickets example/tickets.csv --cables example/cables.csv --coverage example/coverage.csv

It prints this report:

    CLEAR   fence
    LOCATE  driveway
            cable: Main Street fiber
    LOCATE  basement
            cable: Main Street fiber
            cable: Old service loop
    REVIEW  trench
            why: reaches beyond mapped coverage near (110 70)
            cable: Mill Lane copper
    REVIEW  pond
            why: malformed outline on line 6: the sides (10 60)-(20 80) and (20 60)-(10 80) cross, touch or overlap
            note: cables were checked against a rectangle around its points
    LOCATE  pole
            cable: Main Street fiber
    6 tickets: 1 clear, 3 locate, 2 review

Add `--margin DISTANCE` for a safety distance around every dig. Add `--only ID`, as in `--only pole`,
to look up the tickets with just that id.

The exit code is 0 once the report is printed, **whatever its verdicts**. It's 2, with no report, if
an argument or a file is refused or a lookup finds no ticket. It's 3 if the report couldn't be written.

## The files

Each file is UTF-8 CSV with a header, and other columns are ignored. Shapes are in well-known text
(WKT), in quotes if they have commas, as mapping programs export them. All coordinates are flat, and
share one unit with all distances.

| File | Columns | Shape |
|-|-|-|
| tickets | `ticket`, `outline`, and optionally `buffer` | `POLYGON`, `POINT`, `LINESTRING` or a `MULTI` of one |
| cables | `cable`, `uncertainty`, `route` | `LINESTRING` or `MULTILINESTRING` |
| coverage | `area` | `POLYGON` or `MULTIPOLYGON` |

A ticket's *buffer* says how far around its outline is dug, and a blank one is 0. A pole is a point
and a trench is a line, and each needs a buffer above 0, whatever the margin. The buffer plus the
margin is the ticket's *reach*.

A row is *damaged* if it has a stray quote or CR or the wrong number of cells, or may have been cut
short. A damaged ticket row goes to review, and its line is shown in full. That line may hide another
ticket, so it's cut into *pieces* at each comma, quote and CR, and any ticket whose id is a piece goes
to review too.

A file is refused if it could clear a dig over a cable. That's so for a map with any bad row, and for
a cable file that has no cables or touches no mapped area. It's also so for a ticket file with a
misnamed buffer column, such as `buffer_m`, or with a second header, as when two files were joined.

[NOTES.md](NOTES.md) has the finer rules.

## Limits

### These can clear a dig wrongly

- A cable file that has lost only some of its rows looks like a smaller map, so digs over the lost
  cables are cleared.
- One cable on the maps lets a cable file through, even if the rest are misplaced.
- A column such as `radius` is ignored, even if it was meant as the buffer.
- A second header that's joined to other text may be missed, and the rows after it are then read by
  the first.
- Two stray quotes can look like a remark of several lines, which are then read as one row without a
  warning. That can lose a cable or a ticket, or clear one ticket on the next one's outline. The row
  that's lost is always damaged or has no readable shape, like a ticket with no outline yet.
- An id on a damaged line can't be found if it has a comma or a quote, or is joined to other text.
  Another ticket with that id may then be cleared, and a lookup may say `no ticket`. The line is still
  shown, though a lookup shows it only on standard error.
- Ids that only look alike are different, as when they differ in case, in how an accent is encoded or
  in an unseen character. So one may be CLEAR and the other LOCATE.
- A line that surrounds ground without being closed is a trench, so a cable in that ground is only
  listed if it's within reach of the line. That includes a line whose ends nearly meet, a loop with a
  tail, and a loop that's drawn in several parts.

### These err toward caution

- A dig with a reach may go to review although it's on the maps, if it would leave them with 2% more
  reach, or with 0.001 more.
- Z values, holes that touch a ring, and numbers with over 15 digits before the point or 40 after it,
  such as 7.498798913309288e-33, send a ticket to review. In a map, they stop the run.

### These only cost time

- 5,000 trenches among 820 long, slanted cables take about 15 seconds, against under one if the
  cables are upright.
- If no cable starts on the maps, finding whether any touches them can take 30 to 50 seconds, as with
  1,000 long, slanted cables beside 10,000 areas, or 100,000 short ones between slanted streets.
- 200 areas over one ticket, if none has all of it, take 15 to 30 seconds. So does one area with
  10,000 holes in a line from south to north, and both grow steeply from there. A wide site over
  thousands of overlapping areas can take a minute or more.
- A line is slow if its sides each span hundreds of areas and come near unmapped ground, by their
  length or by a huge buffer. 5,000 such sides took from 18 to over 40 seconds.
- 5,000 trenches of ten points along a slanted seam between two areas take about 15 seconds.

## What's proved

These rules hold for any files, on a run that finishes. They start from the cells, points and numbers
that were read, since the reading itself is only tested. `stet prove --list-claims` shows the claims.

- **Cables within reach are listed,** and the ticket isn't cleared. That covers a widened route that
  comes within reach of an outline's points, lines or borders, or has a segment that starts inside it.
  It's left to geometry that there's no other way to touch a dig.
- **A dig that leaves the maps goes to review,** however thin the gap. That covers each point that's
  inside it or nearer than its reach, where a point on a border counts with the ground above it and to
  its right. The spot that's given is within 10^-40 each way of unmapped ground, before it's rounded
  to three places.
- **A ticket with no reach isn't sent to review needlessly,** once its outline and id are accepted.
  If it leaves the maps, the unmapped ground at its spot is dug.
- **A malformed outline, a bad buffer or a damaged row goes to review.** If the row is undamaged and
  its points can be read, cables are listed for a rectangle around each part. Otherwise none are.
  Whether a hole is misplaced is judged by its first corner.
- **An id that's blank, shared or a piece of a damaged line goes to review.**
- **Every row is used in full.** Each line after a header that isn't blank is in just one row, and
  each shape has just the parts and sides that were drawn. Stray quotes can still hide one row
  inside another, as the limits say.
- **There's no report from files that may mislead.** That covers a map's row that can't be read, a
  malformed area, a cable file with no cables, a misnamed buffer and a second header. If anything is
  mapped, a cable also has to be found to touch it, and one that does touch it is always found.
- **The report has one entry for each ticket,** in the file's order, with its own id, verdict and
  cables, and its whole line if that's damaged. No name can start a new line or print a control
  character. Unless you ask for help, nothing else goes to standard output, and exit code 0 means that
  it was all printed.
- **A lookup picks just the tickets that have the id,** and the damaged rows that have it as a piece.
  Each has the same verdict and cables as in the full report with the same margin.

## What's only tested

- Generated text and examples test the reading: the options, cells, numbers and shapes, the spaces
  around an id, whether a row is damaged or only repeats the header, a damaged line's pieces, and
  which lines are joined.
- A separate, plain model checks that well-formed shapes and valid files are accepted, that no cable
  is listed needlessly, and that a cable off the maps is never taken to touch them. It also checks
  that a reach is drawn at most 2% or 0.001 too large, and the report's reasons, order and totals.
- Generated jobs test that raising the margin never drops a cable or clears a ticket.
- Examples test the messages, the other exit codes, and a lookup's warnings and its `no ticket`.
- Overflow and indexes are checked as the program runs, and a failed check ends it with no report.
  That none fails is tested on damaged files and the longest numbers.
- The scripts in test/ screen large jobs. After `stet build`, a city of 20,000 tickets, 500,000 cable
  segments and 10,000 areas takes about 1.3 seconds and 460 MB. 200,000 tickets among stray quotes
  take about as long, and 330 MB. Each of the others takes a few seconds at most.

`stet prove` checks the proofs, and `stet test --scripts` runs all the tests.
