# Reviews

## 2027-01-06, of 69a6be8
One bug, of speed. No answer was found that SPEC.md, README.md or NOTES.md rules out.

### What was tried
All of it ran on the program from `stet build`.

- The 24 given cases, and 40,000 generated tickets against a separate, exact model, with ties, seams,
  holes, margins, and units from 10^-30 to 10^12. Verdicts, cables and 1,000 lookups agreed.
- 20,000 pairs of ticket and cable files with stray quotes, CRs, odd spaces and cuts. None panicked
  or lost a sound row that was planted in it, and each lookup agreed with its full report.
- Odd ids and options, byte order marks, the longest numbers, a file cut at every byte, two files
  joined, a link, a pipe, the report fed back in, and a full or closed output.
- About 30 large jobs: county borders, street grids, holes, overlapping areas and long cables.

### Bug: one long diagonal dig over overlapping areas takes minutes
The areas overlap only their neighbors, as map sheets do. This writes the two coverage files:

```python
import math, random

def write(name, corners):
    random.seed(1)
    with open(name, "w") as file:
        print("area", file=file)
        for a in range(100):
            for b in range(100):
                ring = [f"{x:.3f} {y:.3f}" for x, y in corners(100 * a, 100 * b)]
                print('"POLYGON ((' + ", ".join(ring + ring[:1]) + '))"', file=file)

def sheet(x, y):
    return [(x + dx + random.uniform(-3, 3), y + dy + random.uniform(-3, 3))
            for dx, dy in [(-10, -10), (110, -10), (110, 110), (-10, 110)]]

def disc(x, y):
    x, y = x + random.uniform(-5, 5), y + random.uniform(-5, 5)
    return [(x + 110 * math.cos(i * math.pi / 32), y + 110 * math.sin(i * math.pi / 32))
            for i in range(64)]

write("sheets.csv", sheet)
write("discs.csv", disc)
```

The cable file has the one row `C,1,"LINESTRING (0 50, 100 50)"`, and the ticket file has just this
trench, such as a pipeline across town:

    ticket,outline,buffer
    T,"LINESTRING (500 500, 9500 9500)",1

- **The right answer** is `CLEAR   T` in a second or so. The same ground, filed as 90 short tickets,
  takes 0.1 s with sheets.csv and 1 s with discs.csv.
- **What it did:** it gave that answer after 40 to 55 s with sheets.csv, and 200 to 240 s with discs.csv.
  Nothing is printed meanwhile, so one such ticket holds up the whole report.
- With sheets.csv, a thin polygon on the same course is as slow. Half the trench takes 7 s, and one
  of 9,000 that runs east takes 0.1 s.
- README.md's limits don't cover it. No point is under more than a few areas, the ticket has one
  side, and it's over 500 from any unmapped ground. README.md gives about a second for 20,000 tickets
  on as many areas.

### For the owner to decide
Each of these was seen, and each follows the written rules. Unless it says otherwise, the map is a
square from (0 0) to (100 100), with a cable `C` along y = 50 whose uncertainty is 1. The worst are first.

1. **A buffer column under another name is ignored without a word.** With the header
   `ticket,outline,buffer_m`, the row `A,"POLYGON ((10 40, 20 40, 20 47, 10 47, 10 40))",5` is CLEAR.
   With `buffer` it needs a locate. Should a header that nearly says `buffer` be refused?
2. **Two stray quotes can lose a cable or a ticket without a word.** Say that one cable's remark is
   `"old`, and the next row is `C,1,LINESTRING (0 50, 100 50),duct 4"`. Then `A,POINT (5 50),1` is
   CLEAR, though either row alone would stop the run. Likewise, a ticket with a blank or Z outline
   between two stray quotes is left out, and `--only` says `no ticket`. Should joined lines be reported?
3. **A cable file that's cut at the end of a row clears digs over the lost cables,** even if the cut
   also took that row's line break. Should the report say how many cables it read?
4. **A lookup can say CLEAR when the digger's ticket needs a locate.** `--only A1` shows just a clear
   `A1` when `a1` is over the cable, and so for an id with an unseen direction mark after it. If the
   twin is joined to other text on a damaged line, only standard error shows it. Should a lookup
   mention ids that look alike?
5. **Ticket files that are joined are all read by the first header.** If the first has `buffer,depth`
   and the second `depth,buffer`, a dig in the second is screened with its depth as its buffer, and may
   be CLEAR. The only sign is a REVIEW entry named `ticket`, which a lookup leaves out. Should a
   second header stop the run?
6. **A closed line escapes review if it's drawn in parts.** With a buffer of 1,
   `MULTILINESTRING ((10 10, 30 10, 30 30), (30 30, 10 30, 10 10))` is CLEAR around a cable from
   (19 20) to (21 20). As one LINESTRING it would go to review, since it may be meant as an area.
7. **A lookup of a short id can show someone else's ticket.** If the only row is the damaged
   `A,POINT (5 5),1,` then `--only 1` matches its buffer, and exits 0 with `REVIEW  A`, rather than
   saying `no ticket`. That errs toward caution, but it matters if ids are small numbers.
8. **A ticket's row that's quoted in a remark becomes a ticket.** A remark with the line
   `Z,POINT (5 5),1,old` in its middle gives `CLEAR   Z`, between two damaged rows.
