# Notes

## Open questions about the spec
- **Which verdict does a ticket get when it both touches a cable and leaves coverage?** It gets REVIEW, with its known cables listed, since marking those alone doesn't make the dig safe.
- **Is a ticket that ends exactly on the edge of coverage "beyond" it?** Here it isn't. An area includes its border, so a ticket may also cross the seam between two areas that meet exactly.
- **What should happen when a map is damaged?** The run stops, and no ticket is reported. Skipping one route could clear a dig on top of it.

## Rules that must always hold
1. If my excavation touches a widened route, even at one point, that cable is listed.
2. A cable that lies wholly inside my outline is listed too.
3. If any part of my excavation is off the maps, I'm never cleared, and the known cables are still listed.
4. A malformed outline always goes to review, and doesn't hold up the other tickets.
5. Rounding never clears a ticket or drops a cable.
6. No ticket is left out of the report, and none is cleared against a map that couldn't be read in full.
