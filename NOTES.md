# Notes
## Open questions
- **Is a `claim` below a record part of its declared range?** It's taken not to be, since Stet only shows a library the claims of a type that some format reads, such as one that `is Json`. Those count as conditions that can't be read. For any other type, `:declared` can give levels beyond a claim. The only way to stop that is to refuse `:declared` for every record that isn't `data`.
- **Should long, thin triangles on the border be trimmed?** They're kept, so lines reach the convex hull. But a straight border that isn't along an axis is seldom straight once its coordinates are rounded, and lines then run along it through places with other readings. Turning a 20 by 20 grid and rounding it to centimeters made its lines 13% longer. Trimming would need a limit on a triangle's shape or size, and could cut off a real corner of a survey.
- **Should `:step` have a limit on the number of levels?** It has none, so time and memory grow with the range. One stray reading of 10,000,000 among 16 records, at a step of 1, takes 8 seconds and 3 GB, and a larger one can use up the memory. So can `:declared` on an i32 or a u32, or a huge `:at_most`. The alternative is a `max_levels` argument, with a refusal beyond it.
- **What about a type that allows a code for "missing", as in `it == -999.0 or 0.0 <= it <= 14.0`?** The code is contoured as a reading, and `:measured` then gives levels in the gap, such as -500, which the type rules out. The condition can't be read, so the alternative is to refuse `:measured` for all such conditions, including harmless ones like `it.abs() <= 90.0`.
- **Should levels cover the readings, or the whole declared range?** Both lie inside the declared range. They cover the readings by default, since a field whose pH runs from 6.1 to 6.9 would get no lines from levels spread over 0 to 14. The caller can ask for the whole range.
- **Is a number of levels exact?** Round, evenly spaced levels can't cover a range in every number, so it's taken as the most that the caller wants.
- **Which side is a reading on when it equals the level?** It counts as above, so a line can pass through its point.
- **What about two records at the same place?** Both count as used, and the place gets the mean of their readings.

## Rules that must always hold
1. Every level lies inside the reading's declared range. Where a `where` may limit the reading in a way that can't be read, levels stay between the readings, or the call is refused.
2. The levels are strictly increasing.
3. The points used plus the points skipped equal the number of records given.
4. A missing reading never shapes the map, and a reading that was taken at a known place is never skipped.
5. Each contour vertex lies on an edge of a triangle whose two corners fall on opposite sides of that level, at the place where the level is reached.
6. No line is left out or broken: each one closes on itself, or runs from one edge of the surveyed area to another.
7. The sites are the places of the records that were used, with the readings that were taken there.

## Other rules
- Fewer than three places, or places that are all on one line, give levels with no lines. That isn't a failure. It's judged on the coordinates as floats, so a slanting row such as (0.1, 0.3), (0.2, 0.6), (0.3, 0.9) and so on does get thin triangles and lines, even in Decimals.
- If there are no readings, or they're all equal, there are no levels between them.
- An F32 reading or coordinate is taken as the decimal that it prints as, so 6.2 isn't 6.19999981.
- A mean is taken of the decimals that the readings print as, so 6.1 and 6.3 give exactly the level 6.2.
- A peak that only just reaches a level gets no line. A ridge that does gets one that runs out and back.
- Where four places are on one circle, as in a grid, either diagonal may be used, but the same places always give the same one.
- Levels are multiples of the decimal that the step prints as, so three steps of 0.1 are 0.3, but three of 1.0 / 3.0 are 0.9999999999999999.
- A step is refused if the range reaches more than 10^15 steps from zero, or the step is below the smallest normal float.
- The limits of Int and i128, and the upper limit of u64, aren't part of a declared range.
- A bound with more digits than a float keeps becomes an open end, at the nearest float.
- Only a record's own fields can be named, and not those of a record inside it.
- A refined record, such as `Sample where it.ph <= 7.0`, has to be passed as `draw<Sample>`, and its extra condition isn't seen.
