# Notes

## Open questions
None.

## Rules that must always hold
1. Without a correction, a height listed in the table returns exactly its listed flow.
2. At any one time, higher water never gives less flow.
3. Readings beyond the table are always marked as estimates, including in totals that use them.
4. A reading is converted with the table that the older C module picks for its date.
5. At each height, a correction does nothing before it begins, never overshoots as it phases in, and has
   its whole effect on the day that it's complete, unless a newer table, or a correction that takes
   effect at once, has taken over by then.
6. By either method, a bigger flood never ranks below a smaller one, or has a shorter return period.
7. Above a table, the new method's curve always goes on rising, whatever its last rows list.
8. A year in which the water was above its table never shows an unmarked peak by that method.
9. Every high reading is in exactly one listed flood, and no two floods overlap.
10. A flood that rose above its table never shows an unmarked peak or excess by that method.
11. Once a fading correction is complete, and until the next begins, water at or above its `fade_to` gets
    just the flow and the mark that it would get with no corrections.
12. A correction without a fade is the same at every height.
13. No flow is ever given for a reading more than 20 m beyond its table, as read.
14. The check for ditto marks treats every kind of line ending alike.

## Other rules
- A table needs two rows with different flows above zero, even if no reading uses it. Neighbouring rows
  may list the same flow. If no row lists a flow of zero, its heights have to be above the gauge's zero,
  and the lowest at most 5 m.
- A table whose flow barely rises is accepted, though the curve beyond it is nearly level. With the rows
  (0.2, 0), (1.2, 10) and (2.2, 10.1), the new method gives 9.056 m3/s a millimetre above the dry height,
  unmarked, and 10.201 at 4.2 m.
- Beyond the table, the old method carries on its nearest segment, even a level one, and stops at zero
  flow. The new one reaches zero at the dry height.
- A new flow between the dry height and the lowest row that flows isn't an estimate if the table lists
  the dry height.
- A new flow is an estimate if the height is beyond the table either as read or as corrected.
- The old method ignores corrections.
- Days begin at midnight UTC, for tables, corrections and water years alike.
- A fade goes by the height as read, and may reach beyond the table. A faded shift is rounded to a
  millimetre, with a half going away from zero.
- While a correction phases in, its shift and the last one's are each faded and rounded first. So water
  above its `fade_to` can still get some of the last one's shift.
- A shift may equal `fade_to - fade_from`, and then the flow is level through the fade. A negative shift
  may fade over any distance. A greater positive one is refused even if no reading would be in its fade.
- A printed shift is the one that the reading got, which also decides whether it's beyond the table.
- A correction belongs to the table in force on the day that it begins. A new table ends the last
  table's corrections, even one that's still phasing in.
- A correction that begins before every table is refused. So if old tables are left out of the ratings,
  their corrections have to be left out too.
- Corrections can't overlap, one whose two dates are equal takes effect at once, and a phased shift is
  rounded to a millimetre. Two that take effect at once on the same day are refused.
- A correction may take effect at once on the day that a gradual one is complete. That day's readings
  get the later one's shift.
- Each reading stands for the time halfway to its neighbours, and all of that counts in its own water
  year. A gap longer than `--max-gap`, 48 hours by default, adds no volume and no days.
- `compare` ranks each water year's highest flow, however few days its readings cover. So it leaves out
  a year's second flood, and a flood that spans two years can be the peak of both.
- A water year runs from October to September, and is named for the year in which it ends.
- Equal peaks share a rank. An estimated peak is ranked at its estimated size, and the mark is on the
  flow and not the rank.
- In `floods`, a reading is high if its flow by either method is at least `--threshold`, which has to be
  above zero, and is written and limited as a table's flows are.
- A high reading is in the same flood as the one before it if they're at most `--apart` apart, 120 hours
  by default, or are neighbours with no gap between them. A flood runs from its first high reading to its
  last, dips included. A new water year, table or correction doesn't end it.
- A flood is partial if there's a gap just before, between or just after its readings, or it holds the
  record's first or last reading. It counts like any other.
- Floods are listed by new peak, and the earlier first among equals. A flood's peak is marked as a year's
  is, from its own readings alone. A method whose peak is under the threshold gives no rank or return period.
- A return period is the time that the record covers, without its gaps, in years of 365.25 days, divided
  by the number of floods that are at least as big. So it's 0.00 if the record is all gaps.
- A flood's excess adds each reading's flow over the threshold, for all of the time that the reading
  stands for. It's an estimate if any of the flood's readings is, even one that adds nothing.
- Return periods and excesses are rounded once, to two places and to whole m3, with a half going up.
- The lists of largest differences have one reading from each stretch between two rows of a table,
  by the height as read. A change from no flow prints as "from 0", and counts as the largest percent.
- Heights and shifts have to be within 10,000 m of zero, and flows at most 100,000,000 m3/s, so that
  the C module can't overflow. A number with more than three places is refused, and not rounded.
- Nothing is skipped. A line that can't be read, a reading older than every table, or one whose flow
  would be over that limit stops the command before it prints anything.
- Other columns are ignored, and a quoted note may have several lines, unless it looks like the data that
  two ditto marks would hide, as README.md describes.
- Every message numbers a file's lines by its line feeds, so a lone carriage return in a note adds none.
