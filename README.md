# digscreen

Checks planned excavations against buried cable maps. Each route is widened by its uncertainty, and
each ticket by its buffer and any margin. Each ticket gets one verdict:

- **CLEAR**: it's wholly on the maps, and touches no widened route.
- **LOCATE**: it's wholly on the maps, and the listed cables have to be marked first.
- **REVIEW**: a person has to decide, for the reason given. Known cables are still listed, unless
  the row or its outline can't be read.

## Running it

    stet build
    tmp/main --tickets example/tickets.csv --cables example/cables.csv --coverage example/coverage.csv

prints

    CLEAR   fence
    LOCATE  driveway
            cable: Main Street fiber
    LOCATE  basement
            cable: Main Street fiber
            cable: Old service loop
    REVIEW  trench
            why: reaches beyond mapped coverage near (110 70)
            cable: Mill Lane copper
    REVIEW  pond
            why: malformed outline on line 6: the sides (10 60)-(20 80) and (20 60)-(10 80) cross, touch or overlap
            note: cables were checked against a rectangle around its points
    LOCATE  pole
            cable: Main Street fiber
    6 tickets: 1 clear, 3 locate, 2 review

`--margin DISTANCE` adds a safety distance around every dig. A ticket's *reach* is its buffer plus
the margin, and its dig is all the ground within that reach of its shape. So ends and bends are
round, polygons grow, and their holes shrink.

`--only ID` reports on one ticket, and leaves the others out. Adding `--only pole` above prints

    LOCATE  pole
            cable: Main Street fiber
    1 ticket: 0 clear, 1 locate, 0 review

The id has to match whole and exactly, apart from spaces around it, and can't be blank. The entry is
just as in the full report with the same margin. If several tickets have the id, each is shown.
So is a [damaged row](#the-files) with the id as one of its pieces, since it may be that ticket. Any
other damaged line is shown in full on standard error, in case it hides the id in some other way.

The exit code is 0 once the report is printed, **whatever its verdicts**. It's 2, with no report, if
an argument or any row of a map is bad, a file is bad or [refused](#the-files), or `--only` finds no
ticket. It's 3 if the report couldn't be written.

## The files

Each is UTF-8 CSV with a header on one line. Other columns are ignored. Shapes are in well-known
text (WKT), in quotes if they have commas, as mapping programs export them. See [example/](example).

| File | Columns | Shape |
|-|-|-|
| tickets | `ticket`, `outline`, and optionally `buffer` | `POLYGON`, `POINT`, `LINESTRING` or a `MULTI` of one |
| cables | `cable`, `uncertainty`, `route` | `LINESTRING` or `MULTILINESTRING` |
| coverage | `area` | `POLYGON` or `MULTIPOLYGON` |

- A buffer is a number of 0 or more, and a blank one is 0. A pole is a point and a trench is a centre
  line, and each needs a buffer above 0, whatever the margin.
- A quoted cell in an ignored column may hold line breaks and blank lines. Lines are joined only
  where they make an undamaged row with no line break in a column that's read. In the ticket file,
  a cell of several lines also mustn't have a readable shape, such as `POINT (3 4)`, alone between
  commas, quotes or line breaks. Otherwise the first line is a damaged row by itself, and reading
  goes on at the next. A row's number is its first line's.
- A file has to end with a line break or a closing quote. Otherwise it may have been cut short, so
  its last row counts as damaged.
- A point is a flat `x y`. All three files, and all distances, have to use the same unit.
- A number may have an exponent, and up to 15 digits before the point and 40 after it. A longer
  number is treated as unreadable. The geometry is exact, apart from round edges at the edge of the
  maps, which are drawn a little too large.
- A polygon is malformed unless each ring ends where it starts and has three or more corners, no
  ring crosses or touches itself or another, and each hole is inside the area.
- A line may cross itself or repeat a point. It's malformed if it has only one point, or if it ends
  where it starts and has some other point, since it may then be meant as an area.

A row is *damaged* if it has a stray quote or CR or the wrong number of cells, or may have been cut
short. A damaged row in a map stops the run. A damaged ticket row doesn't: it goes to review, under a
best guess at its id, and its line is shown in full. Since that line may hide another ticket, it's
cut into *pieces* at every comma, double quote and CR, and the spaces around each are dropped. Any
ticket whose id is one of the pieces goes to review too.

These files are refused, in a lookup too, since they could clear a dig over a cable:

- **A cable file with no cables.**
- **A cable file that touches no mapped area,** as when it's in other coordinates. One widened route
  has to touch one area, which includes its border but not its holes. The margin plays no part. This
  isn't asked if the coverage file has no rows, since nothing is cleared then.
- **A ticket file with a misnamed buffer.** It has no `buffer` column, but has one whose name contains
  "buffer" in any case, such as `buffer_m`. Beside a real `buffer` column, such names are ignored.
- **A ticket file with a second header,** as when two files were joined. That's a later row of one
  line, damaged or with no readable outline, that has both `ticket` and `outline` among its pieces, in
  any case. Screen each file separately. An undamaged row that repeats the first header's names in
  order, ignoring case, isn't refused, and goes to review as a malformed ticket.

## Limits

- A cable file that has lost only some of its rows can't be told from a smaller map, so digs over
  the lost cables are cleared.
- One cable on the maps lets a cable file through, even if the rest are misplaced. Digs over those
  are then cleared.
- A column such as `radius` is ignored, even if it was meant as the buffer. A second header that's
  joined to other text may be missed, and the rows after it are then read by the first.
- An id on a damaged line can't be found if it has a comma or a quote, or is joined to other text.
  The line is still shown, but another ticket with that id may be cleared, and `--only` may say
  `no ticket`. A lookup shows such a line only on standard error.
- Two stray quotes can lose a cable, or clear a ticket on another's outline. They can look just like
  a remark of several lines. The lines from one to the other are then read as one row, which may have
  one ticket's id and the next one's outline, and any other row among them is lost, in a map too.
  That never happens to an undamaged row whose shape is readable, quoted or not. It can to a damaged
  row, or to one with no readable shape, such as a ticket with no outline yet. The report doesn't say
  when lines were joined.
- A line that surrounds ground without being closed is a trench, so that ground isn't dug, and a
  cable there isn't listed unless it's within reach of the line. That includes a line whose ends
  nearly meet, a loop with a tail, and a loop that's drawn in several parts.
- A dig with a reach may go to review although it's on the maps, if it would leave them with 2% more
  reach, or with 0.001 more.
- Z values, holes that touch a ring, and overlong numbers such as 7.498798913309288e-33 aren't
  accepted. Each sends a ticket to review, and stops the run if it's in a map.
- Ids that only look alike are different, as when they differ in case, in how an accent is encoded or
  in an unseen character inside them. So one may be CLEAR and the other LOCATE.
- Many long slanted cables are slow. 5,000 trenches among 820 cables that each run the length of a
  town take about 15 seconds, against under one if the town is upright. If no cable starts on the
  maps, finding out whether any touches them can be slow too. 1,000 long slanted cables beside 10,000
  areas, or 100,000 short ones between slanted streets, take 30 to 50 seconds.
- Maps that pile up are slow. 200 areas over one ticket, if none has all of it, or one area with
  10,000 holes in a line from south to north, take 15 to 30 seconds, and the time grows steeply from
  there. A wide site over thousands of overlapping areas can take a minute or more.
- So is a line whose sides each span hundreds of areas and come near unmapped ground, by their length
  or by a huge buffer. 5,000 such sides took 18 seconds in one trial, and over 40 in others.
- Digs that run along a slanted seam between two areas are slower than others. 5,000 trenches of ten
  points take about 15 seconds.

## What's proved

These hold for any files, on a run that finishes. They start from what was read, and the reading
itself is only tested: the options, the cells of a row, whether a row is damaged, the points and
numbers in a cell, dropping the spaces around an id, and cutting a damaged line into pieces.

- **No row is left out.** Each line after a header that isn't blank is in just one row. A damaged row
  has one line, and any other goes on to the next line only inside a quote. Stray quotes can still
  hide one row inside another, as [Limits](#limits) says.
- **Each row is used in full.** A ticket has its row's buffer and every part of its outline. A cable
  has its row's name and uncertainty, and every part of its route. The mapped areas are just those in
  the coverage file. Every shape has just the sides that were drawn. If any row of a map can't be
  read, or there are no cables, there's no report.
- **Misread ticket files.** There's no report if the ticket file has a misnamed buffer or a second
  header. Telling whether a row only repeats the first header is only tested.
- **Cables off the maps.** If anything is mapped, there's no report unless a cable was found to touch
  an area. A cable that does touch one, in the sense of *Cables* below, is always found. That one
  which doesn't is never found is only tested.
- **Coverage.** A ticket goes to review if any point inside its polygons, or nearer than its reach to
  its points, lines or borders, is in no mapped area, however thin the gap. Here a point on a border
  counts with the ground just above it and to its right.
- **No needless review.** A ticket with no reach doesn't go to review if it's wholly on the maps, and
  its outline and id were accepted. With a reach, that's only tested.
- **The unmapped spot** is within 10^-40 each way of unmapped ground, before the report rounds it to
  three places. With no reach, that ground is dug. With a reach, how far out it may be is only tested.
- **Cables.** A cable is listed, and the ticket isn't cleared, if its widened route comes within reach
  of the outline's points, lines or borders, or if one of its segments starts inside a polygon. It's
  left to geometry that there's no other way to touch a dig. This holds for a ticket that goes to
  review too, unless its row is damaged or its outline can't be read. Then no cables are listed.
- **Malformed outlines.** A ticket goes to review in each case below. In all but the first, the rule
  for cables holds for a rectangle around each part of its outline, with a bad buffer counted as 0.
  - Its row is damaged, or its outline can't be read.
  - A ring is open or has fewer than three sides, rings cross or touch themselves or each other, or a
    hole's first corner is outside the outer ring or inside another hole. In a mapped area, any of
    these stops the run.
  - A line has one point, or comes back to end where it started.
  - Its buffer isn't a number of 0 or more, or a point or line has no buffer above 0.
- **Ids.** A ticket goes to review if its id is blank, is another ticket's too, or is a piece of a
  damaged line.
- **Lookups.** `--only` picks just the tickets that have the id, and the damaged rows that have it as
  a piece. Each has the same verdict and cables as in the full report with the same margin. Saying
  `no ticket` when it picks none, and printing the other damaged lines, are only tested.
- **The report.** It has one entry for each ticket, or for each that a lookup picks, in the file's
  order. An entry has that ticket's own id, verdict and cables, and the whole of its line if that's
  damaged. No name or damaged line in it can start a new line or print a control character. Unless you
  ask for help, it's all that goes to standard output, and exit code 0 means that it was printed in
  full.

`stet prove --list-claims` shows the claims themselves.

## What's only tested

- Against a separate, plain model, on generated shapes with holes: that a well-formed shape is
  accepted, that no cable is listed needlessly, and that a cable that may lie at a dug spot is
  listed. Also that a round edge is at most 2% or 0.001 too large, and that the spot is within that.
- On generated jobs: that raising the margin never drops a cable or clears a ticket.
- Against that model, from the text of three generated files to the printed report: that valid files
  are accepted, that a cable file is refused just when it touches no mapped area, that cells are taken
  from the right columns, that cables are sorted and named once, that a malformed outline's
  rectangles are the smallest, which reasons and notes an undamaged row gets, and the line of totals,
  in a lookup too.
- On generated text: that numbers and WKT are read exactly and in full, that a file that's cut in
  the middle of a cell is noticed, that a slip in another cell's quotes doesn't change an id, that
  an id hidden in a damaged line is found, that lines are joined just where they should be, that
  stray quotes don't swallow an undamaged row with a readable shape, quoted or not, and that no buffer
  is lost to its column's spelling or to joining two files.
- By examples: the other ways in which a row can be damaged, a shape in a remark, the wording and
  order of mistakes, the spot as it's printed, the options, and the exit codes for a bad option and
  for lost output.
- At size: test/city.sh screens 20,000 tickets against 500,000 cable segments and 10,000 areas,
  which takes about a second and 300 MB. test/ragged.sh screens surveyed trenches and seams of up to
  50,000 corners, running in several directions, which take a few seconds each. test/damaged.sh
  screens 200,000 tickets among stray quotes and long remarks, in about two seconds and 300 MB.
  The city and the damaged file each get a lookup too.
  test/buffers.sh screens 5,000 tickets with buffers and three trenches of 5,000 points in a town of
  1,600 areas, in a second or two. test/streets.sh screens 5,000 digs on 82 long streets, at many
  angles, in about a second each. test/diagonal.sh screens a dozen long, thin digs across 10,000
  overlapping areas, in a few seconds.

## What's checked at run time

Overflow, indexes and the sizes of numbers and fractions are checked as it runs. A failed check ends
the run with no report. That none fails is only tested, on damaged files and the longest numbers.
