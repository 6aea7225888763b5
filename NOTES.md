# Notes

## Open questions
None.

## Rules that must always hold
1. Without a correction, a height listed in the table returns exactly its listed flow.
2. At any one time, higher water never gives less flow.
3. Readings beyond the table are always marked as estimates, including in the volumes and excesses that
   use them. A year or a flood that rose above its table never shows an unmarked peak by that method.
4. A reading is converted with the table that the older C module picks for its date, and gets no flow if
   it's more than 20 m beyond that table, as read.
5. Above a table, the new method's curve always goes on rising, whatever its last rows list.
6. At each height, a correction does nothing before it begins, never overshoots as it phases in, and has
   its whole effect on the day that it's complete, unless a newer table, or a correction that takes
   effect at once, has taken over by then.
7. Only a fade makes a shift depend on the height. Once a fading correction is complete, and until the next
   begins, water at or above its `fade_to` gets just the flow and the mark that it would get with no
   corrections.
8. Every high reading is in exactly one listed flood, and no two floods overlap.
9. By either method, a bigger flood never ranks below a smaller one, or has a shorter return period.
10. The check for ditto marks treats every kind of line ending alike.

## Other rules
Flows and corrections
- Beyond the table, the old method carries on its nearest segment, even a level one, and stops at zero
  flow. The new one reaches zero at the dry height.
- A correction belongs to the table in force on the day that it begins. A new table ends it, even if it's
  still phasing in.
- A correction whose two dates are equal takes effect at once, and two that do so on the same day are
  refused. One may take effect on the day that a gradual one is complete, and that day's readings get its
  shift.
- A faded shift is rounded to a millimetre, with a half going away from zero. While a correction phases
  in, its shift and the last one's are each faded and rounded first. The phased change is then rounded to
  a millimetre, with a half going to the even one.
- A fade may reach beyond the table. If its shift equals `fade_to - fade_from`, the flow is level through it.
- A printed shift is the one that the reading got, which also decides whether it's beyond the table.

Totals and ranks
- Each reading stands for the time halfway to its neighbours, and all of that counts in its own water
  year, or its own flood's excess. A gap adds no volume and no days.
- `compare` ranks a water year however few days its readings cover, and a flood that spans two years can
  be the peak of both. A peak's date is the first on which it was reached.
- Equal peaks share a rank, which is one more than the number of bigger peaks. An estimated peak is
  ranked at its estimated size, and the mark is on the flow and not the rank.
- A return period is in years of 365.25 days, and is 0.00 if the record is all gaps. Return periods and
  excesses are rounded once, to two places and to whole m3, with a half going up.
- The lists of largest differences have one reading from each stretch between two rows of a table, by the
  height as read, and are empty only if the methods agree on every reading. A change from no flow prints
  as "from 0", and counts as the largest percent.

Input
- Heights and shifts have to be within 10,000 m of zero, and flows at most 100,000,000 m3/s, so that
  the C module can't overflow. A number with more than three places is refused, and not rounded.
- `--threshold` has to be above zero, and is written and limited as a table's flows are.
- Every message numbers a file's lines by its line feeds, so a lone carriage return in a note adds none.
