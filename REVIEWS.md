# Reviews

## 2027-01-06, of 69a6be8
One bug, of speed. No answer was found that SPEC.md, README.md or NOTES.md rules out.

### What was tried
All of it ran on the program from `stet build`.

- The 24 given cases, and 40,000 generated tickets against a separate, exact model, with ties, seams,
  holes, margins, and units from 10^-30 to 10^12. Verdicts, cables and 1,000 lookups agreed.
- 20,000 pairs of ticket and cable files with stray quotes, CRs, odd spaces and cuts. None panicked
  or lost a sound row that was planted in it, and each lookup agreed with its full report.
- Odd ids and options, byte order marks, the longest numbers, a file cut at every byte, two files
  joined, a link, a pipe, the report fed back in, and a full or closed output.
- About 30 large jobs: county borders, street grids, holes, overlapping areas and long cables.

### Bug: one long diagonal dig over overlapping areas takes minutes
The areas overlap only their neighbors, as map sheets do. This writes the two coverage files:

```python
import math, random

def write(name, corners):
    random.seed(1)
    with open(name, "w") as file:
        print("area", file=file)
        for a in range(100):
            for b in range(100):
                ring = [f"{x:.3f} {y:.3f}" for x, y in corners(100 * a, 100 * b)]
                print('"POLYGON ((' + ", ".join(ring + ring[:1]) + '))"', file=file)

def sheet(x, y):
    return [(x + dx + random.uniform(-3, 3), y + dy + random.uniform(-3, 3))
            for dx, dy in [(-10, -10), (110, -10), (110, 110), (-10, 110)]]

def disc(x, y):
    x, y = x + random.uniform(-5, 5), y + random.uniform(-5, 5)
    return [(x + 110 * math.cos(i * math.pi / 32), y + 110 * math.sin(i * math.pi / 32))
            for i in range(64)]

write("sheets.csv", sheet)
write("discs.csv", disc)
```

The cable file has the one row `C,1,"LINESTRING (0 50, 100 50)"`, and the ticket file has just this
trench, such as a pipeline across town:

    ticket,outline,buffer
    T,"LINESTRING (500 500, 9500 9500)",1

- **The right answer** is `CLEAR   T` in a second or so. The same ground, filed as 90 short tickets,
  takes 0.1 s with sheets.csv and 1 s with discs.csv.
- **What it did:** it gave that answer after 40 to 55 s with sheets.csv, and 200 to 240 s with discs.csv.
  Nothing is printed meanwhile, so one such ticket holds up the whole report.
- With sheets.csv, a thin polygon on the same course is as slow. Half the trench takes 7 s, and one
  of 9,000 that runs east takes 0.1 s.
- README.md's limits don't cover it. No point is under more than a few areas, the ticket has one
  side, and it's over 500 from any unmapped ground. README.md gives about a second for 20,000 tickets
  on as many areas.

### For the owner to decide
Each of these was seen, and each follows the written rules. Unless it says otherwise, the map is a
square from (0 0) to (100 100), with a cable `C` along y = 50 whose uncertainty is 1. The worst are first.

1. **A buffer column under another name is ignored without a word.** With the header
   `ticket,outline,buffer_m`, the row `A,"POLYGON ((10 40, 20 40, 20 47, 10 47, 10 40))",5` is CLEAR.
   With `buffer` it needs a locate. Should a header that nearly says `buffer` be refused?
2. **Two stray quotes can lose a cable or a ticket without a word.** Say that one cable's remark is
   `"old`, and the next row is `C,1,LINESTRING (0 50, 100 50),duct 4"`. Then `A,POINT (5 50),1` is
   CLEAR, though either row alone would stop the run. Likewise, a ticket with a blank or Z outline
   between two stray quotes is left out, and `--only` says `no ticket`. Should joined lines be reported?
3. **A cable file that's cut at the end of a row clears digs over the lost cables,** even if the cut
   also took that row's line break. Should the report say how many cables it read?
4. **A lookup can say CLEAR when the digger's ticket needs a locate.** `--only A1` shows just a clear
   `A1` when `a1` is over the cable, and so for an id with an unseen direction mark after it. If the
   twin is joined to other text on a damaged line, only standard error shows it. Should a lookup
   mention ids that look alike?
5. **Ticket files that are joined are all read by the first header.** If the first has `buffer,depth`
   and the second `depth,buffer`, a dig in the second is screened with its depth as its buffer, and may
   be CLEAR. The only sign is a REVIEW entry named `ticket`, which a lookup leaves out. Should a
   second header stop the run?
6. **A closed line escapes review if it's drawn in parts.** With a buffer of 1,
   `MULTILINESTRING ((10 10, 30 10, 30 30), (30 30, 10 30, 10 10))` is CLEAR around a cable from
   (19 20) to (21 20). As one LINESTRING it would go to review, since it may be meant as an area.
7. **A lookup of a short id can show someone else's ticket.** If the only row is the damaged
   `A,POINT (5 5),1,` then `--only 1` matches its buffer, and exits 0 with `REVIEW  A`, rather than
   saying `no ticket`. That errs toward caution, but it matters if ids are small numbers.
8. **A ticket's row that's quoted in a remark becomes a ticket.** A remark with the line
   `Z,POINT (5 5),1,old` in its middle gives `CLEAR   Z`, between two damaged rows.

## 2027-01-07, a second review, of 1e7cf0e
One more bug, of speed. Again no answer was found that SPEC.md, README.md or NOTES.md rules out. The
code hasn't changed since the review above, so its bug is still open.

### What was tried
All of it ran on the program from `stet build`.

- 2,160 tickets with known answers, along a ragged seam and beside a hole as small as 10^-30. The maps
  were turned, mirrored and moved out to nearly 10^15. Reaches were 2% short, exact, or 10^-35 either
  way, and split between buffer and margin. Every verdict and cable was as expected.
- Other line endings and encodings, a cut inside a character, ditto marks, stray quotes before the
  outline, decimal commas, odd exponents, and ids that look like options.
- About 25 large jobs, most at an angle: maps of street strips, 90,000 parcels, 360 wedges and a
  ragged county, with poles, round pits and a whole site. Also long straight cables, a star of 20,000,
  a cable of 200,000 parts, and a ticket of 50,000 poles.

### Bug: ordinary tickets take over ten minutes if the mapped streets run at an angle
The town has 41 streets each way, and each is one mapped area, 10 wide. That's just 82 rectangles.
The tickets are 5,000 trenches along those streets, each 90 long, with ten points and a buffer of 1.
This writes the job twice, once with the streets running north and east, and once turned by 40 degrees:

```python
import math, random

for angle in (0, 40):
    c, s = math.cos(math.radians(angle)), math.sin(math.radians(angle))
    def wkt(points):
        return ", ".join(f"{x * c - y * s:.3f} {x * s + y * c:.3f}" for x, y in points)

    with open(f"streets{angle}.csv", "w") as file:
        print("area", file=file)
        for at in range(0, 4001, 100):
            ring = [(0, at), (4010, at), (4010, at + 10), (0, at + 10), (0, at)]
            for street in (ring, [(y, x) for x, y in ring]):
                print(f'"POLYGON (({wkt(street)}))"', file=file)

    random.seed(1)
    with open(f"tickets{angle}.csv", "w") as file:
        print("ticket,outline,buffer", file=file)
        for n in range(5000):
            x, y = random.uniform(20, 3900), 100 * random.randrange(40) + 5
            trench = [(x + 10 * i, y + random.uniform(-0.5, 0.5)) for i in range(10)]
            print(f'T{n},"LINESTRING ({wkt(trench)})",1', file=file)
```

With the one row `C,1,"LINESTRING (0 0, 1 1)"` in cables.csv, run

    tmp/main --tickets tickets40.csv --cables cables.csv --coverage streets40.csv

- **The right answer** is 5,000 CLEAR, in seconds. The owner's ticket for buffers (adfd7e8) says, "On a
  town's maps, 5,000 tickets with buffers, or one trench of 5,000 points, should take a few seconds."
  The same job unturned takes 0.2 s.
- **What it did:** it gave that answer after 775 s, which is 13 minutes. For these times, up to four
  jobs ran at once on four cores.
- Other tickets are slow on streets40.csv too. 100 round pits, with 64 corners, a radius of 2 and a
  buffer of 2.5, take 67 s. 5,000 straight trenches of 50 take 107 s. 5,000 poles take 29 s, and 5,000
  four-cornered pits with no buffer take 35 s. Unturned, each takes 0.2 s or less.
- At 10 degrees, the job above takes 60 s. With the same ground at 40 degrees drawn as one area with
  1,600 holes, it takes 17 s.
- README.md's limits don't cover it. No point is under more than two areas, no ticket touches more
  than three, and the whole map has fewer than a hundred.
- Unlike the first review's bug, it needs no long ticket and no large map, so try a cure on both.

### For the owner to decide
Each of these was seen, and each follows the written rules. The map is the first review's square and
cable, unless it says otherwise. The numbers go on from that review's, and the worst are first.

9. **Two stray quotes can clear one ticket on another's outline.** Item 2 loses a row, but if the
   quotes are in a column between the id and the outline, the verdict itself is wrong:

       ticket,remark,outline,buffer
       A,"old,LINESTRING (5 40, 5 60),1
       B,duct 4",POINT (5 5),1

   A crosses the cable, but the only entry is `CLEAR   A`, with no warning, in a lookup too. Two ditto
   marks (`"`) in a street column do the same if A's outline is `POINT Z (5 50 0)`. README.md says
   that the lines are read as one row, but not that this can clear a dig. Should a joined row go to
   review if its id and its outline are on different lines?
10. **A cable file in other coordinates clears every dig on the maps.** With the only cable at
    `LINESTRING (500000 4000050, 500100 4000050)`, or in degrees at `LINESTRING (-73.99 40.75, -73.98 40.75)`,
    `A,POINT (5 50),1` is CLEAR with no warning. That's the harm of an empty cable file, which is
    refused. Should the run stop if no cable touches any mapped area?
11. **A line that goes right round a site escapes review unless its two ends are the same.** With a
    buffer of 1 and a cable from (19 20) to (21 20), `LINESTRING (10 10, 30 10, 30 30, 10 30, 10 10.001)`
    is CLEAR. So is a loop that closes exactly but has a tail, `LINESTRING (5 10, 10 10, 30 10, 30 30, 10 30, 10 10)`.
    As in item 6, should any line whose dig surrounds some ground go to review?
12. **One byte that isn't UTF-8 holds up every ticket, and no line is named.** A remark `café` saved as
    Windows-1252 gives exit 2 and `it isn't UTF-8 text`. So does a ticket file that's cut inside the `é`,
    though another cut damages only the last row. That's safe, but hard to find among thousands of
    rows. Should just that row count as damaged?
13. **Long straight cables are slow at an angle too, even on a map of one area.** Put ten two-point
    cables along the whole of each street in the bug above. Its 5,000 trenches then take 17 s at 40
    degrees, against 0.4 s unturned. With 10,000 cables, each 10,000 long, 20,000 small pits were
    stopped after 150 s, against 1.4 s. It's not counted as a bug, since so many such cables are
    unlikely. Should it be mended with the bug, or be one of README.md's limits?
