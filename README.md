# digscreen

Checks planned excavations against buried cable maps. Each route is widened by its uncertainty, and
each ticket gets one verdict:

- **CLEAR**: it's wholly on the maps, and touches no widened route.
- **LOCATE**: it's wholly on the maps, and the listed cables have to be marked first.
- **REVIEW**: a person has to decide, for the reason given. Known cables are still listed.

## Running it

    stet build
    tmp/main --tickets example/tickets.csv --cables example/cables.csv --coverage example/coverage.csv

prints

    CLEAR   fence
    LOCATE  driveway
            cable: Main Street fiber
    LOCATE  basement
            cable: Main Street fiber
            cable: Old service loop
    REVIEW  trench
            why: reaches beyond mapped coverage near (110 70)
            cable: Mill Lane copper
    REVIEW  pond
            why: malformed outline on line 6: the sides (10 60)-(20 80) and (20 60)-(10 80) cross, touch or overlap
            note: cables were checked against a rectangle around its points
    5 tickets: 1 clear, 2 locate, 2 review

The exit code is 0 once the report is printed, **whatever its verdicts**. It's 2, with no report, if
an argument, a file or any row of a map is bad, and 3 if the report couldn't be written.

## The files

Each is UTF-8 CSV with a header, and one row to a line. Other columns are ignored. Shapes are in
well-known text (WKT), in quotes, as mapping programs export them. See [example/](example).

| File | Columns | Shape |
|-|-|-|
| tickets | `ticket`, `outline` | `POLYGON` or `MULTIPOLYGON` |
| cables | `cable`, `uncertainty`, `route` | `LINESTRING` or `MULTILINESTRING` |
| coverage | `area` | `POLYGON` or `MULTIPOLYGON` |

- A point is a flat `x y`. All three files, and the uncertainties, have to use the same unit.
- A number may have an exponent, and up to 15 digits before the point and 40 after it. The geometry
  is exact, so no verdict depends on rounding. A longer number is treated as unreadable.
- A polygon is malformed unless each ring ends where it starts and has three or more corners, no
  ring crosses or touches itself or another, and each hole is inside the area.

## What's proved

These hold for all shapes, once they've been read:

- If any point of a route is within its uncertainty of a well-formed outline's border, the cable is
  listed and the ticket isn't cleared. The same goes for a route that lies inside the outline. This
  covers the spatial index and its rounding, and tickets that go to review.
- A ticket goes to review if its outline was found malformed, its id is blank or was found on another
  ticket, or a part of it was found to be off the maps. Finding those is only tested.

## What's only tested

- Against a separate, plain model, on generated shapes: that any unmapped part is found, that a
  malformed ring is recognized, and that no cable is listed needlessly.
- By examples: reading the files, misplaced holes, the cables near a malformed outline, the report's
  text and the exit codes.
- At size: test/city.sh screens 20,000 tickets against 500,000 cable segments and 10,000 areas,
  which takes about a second and 300 MB.

Overflow and indexes are checked at run time. A failed check ends the run with no report.
