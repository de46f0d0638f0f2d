# Notes
A condition on a reading is *unclear* if it's neither a plain bound nor just says that the reading is finite.

## Rules that must always hold
1. Every level lies inside the reading's declared range. If the reading has an unclear condition, levels stay between the readings, or the call is refused. If that condition has the word `or`, it's refused with any spacing or span. A condition that only says that the reading is finite limits nothing.
2. The levels are strictly increasing.
3. The points used plus the points skipped equal the number of records given.
4. A missing reading never shapes the map, and a reading that was taken at a known place is never skipped.
5. Each contour vertex lies on an edge of one of the map's triangles whose two corners fall on opposite sides of that level, at the place where the level is reached.
6. No line is left out or broken: each one closes on itself, or starts and ends on the outline. Trimming neither loses nor moves a line on the ground that it keeps.
7. The sites are the places of the records that were used, with the readings that were taken there.
8. A map that's drawn with a step never has more levels than `max_levels`, and a step is only refused for too many levels when it has them. That refusal's time and memory don't grow with their number.
9. A triangle is dropped exactly when it has a side longer than `max_edge`, any area outside the boundary or any area in a hole, judged exactly on the floats. No line is drawn across one that's dropped.
10. Trimming only takes whole triangles away, and never changes `sites`, `used` or `skipped`. If it drops none, it changes nothing.
11. A site is cut off exactly when it had a triangle and has none left. With `:measured`, the levels of a count or a step lie strictly between the readings of the sites that aren't.
12. The outline has each side with a triangle on one side only, once, and nothing else. Each of its polylines is closed, has the ground on its left, keeps to one piece of ground and passes through no place twice.
13. A map that's drawn from a list has just the listed levels, each once, whatever `over` and `max_levels` are.
14. A level has the same lines, whichever spacing gave it.
15. A bad `max_edge`, ring or list is refused, whatever the records are. A list is bad if it's empty, or has a number that isn't finite or is outside the declared range, and the message gives each number that's at fault.
16. A record that lends its fields as README.md says can be drawn from any module that can use its type, and its limits count there too.

## Other rules
### Refusals
- A call with several faults is refused for the first of these:
  1. A bad `max_edge`.
  2. A bad boundary, and then a bad hole, in their order. Within a ring, a coordinate that isn't finite comes first, then too few different points, and then meeting itself.
  3. A bad name for the reading.
  4. A bad list.
  5. A bad name for x, and then for y.
  6. A record with an infinite number.
  7. An unclear condition.
  8. A range that lacks an end.
  9. A bad count, a bad step or a step that's too fine.
  10. A `max_levels` below 1, and then too many levels.
- A step is too fine if the range reaches more than 10^15 steps from zero, or the step is below the smallest normal float.
- If several conditions are unclear, a refusal names the last that has an `or`. If none has, it names the last.

### Fields and conditions
- Only a record's own fields can be named, and not those of a record inside it.
- Stet only lends a record's fields to this package and to the type's own module. So another module has to call `draw` itself, and can't go through a generic `record of Field` function of its own.
- A refined record, such as `Sample where it.ph <= 7.0`, has to be passed as `draw<Sample>`, and its extra condition isn't seen.
- Stet only shows a library the claims of a type that some format reads, such as one that `is Json`. Those count as unclear conditions. Any other claim isn't seen, so `:declared` or a list can give levels beyond it.
- The word `or` and a field's name are looked for in a condition's text, so they count inside a string too, but not in a comment or the condition's message.
- The limits of Int and i128, and the upper limit of u64, aren't part of a declared range. Those of a Size are, so it runs from 0 to 2^56, and by default `:declared` gives it the levels 0, 1e16 and so on to 7e16.
- A bound with more digits than a float keeps becomes an open end, at the nearest float.

### Readings and levels
- An F32 reading or coordinate is taken as the decimal that it prints as, so 6.2 isn't 6.19999981.
- A mean is taken of the decimals that the readings print as, so 6.1 and 6.3 give exactly the level 6.2.
- If there are no readings, or they're all equal or all cut off, there are no levels between them.
- Levels are multiples of the decimal that the step prints as, so three steps of 0.1 are 0.3, but three of 1.0 / 3.0 are 0.9999999999999999. Once the step's digits times the number of steps from zero don't fit in an Int, the floats are multiplied instead, and the last digit may differ. So 2,700 steps of 1.0 / 3.0 are 899.9999999999999, but 3,000 are 1000.

### Triangles and lines
- Fewer than three places, or places that are all on one line, give levels with no lines. That isn't a failure. It's judged on the coordinates as floats, so a slanting row such as (0.1, 0.3), (0.2, 0.6), (0.3, 0.9) and so on does get thin triangles and lines, even in Decimals.
- Where four places are on one circle, as in a grid, either diagonal may be used, but the same places always give the same one.
- A peak that only just reaches a level gets no line. A ridge that does gets one that runs out and back.
- A line that passes through a site on its level stops there if it meets a dropped triangle on its lower side, even at just that corner. So two open lines may meet at a site, or one may end where it began.
