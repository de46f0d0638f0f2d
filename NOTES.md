# Notes
## Open questions
- **Should levels cover the readings, or the whole declared range?** Both lie inside the declared range. They cover the readings by default, since a field whose pH runs from 6.1 to 6.9 would get no lines from levels spread over 0 to 14. The caller can ask for the whole range.
- **Is a number of levels exact?** Round, evenly spaced levels can't cover a range in every number, so it's taken as the most that the caller wants.
- **Which side is a reading on when it equals the level?** It counts as above, so a line can pass through its point.
- **What about two records at the same place?** Both count as used, and the place gets the mean of their readings.

## Rules that must always hold
1. Every level lies inside the reading's declared range.
2. The levels are strictly increasing.
3. The points used plus the points skipped equal the number of records given.
4. A missing reading never shapes the map, and a reading that was taken at a known place is never skipped.
5. Each contour vertex lies on an edge of a triangle whose two corners fall on opposite sides of that level.
6. No line is left out or broken: each one closes on itself, or runs from one edge of the surveyed area to another.
