# Notes

## Open questions
SPEC.md is a brief, so these were decided here. The district should confirm them.

- **Does a correction outlive its table?** Here it doesn't. A new table is taken to be measured on
  the riverbed as it then was, so it starts with no correction.
- **Is a correction the same at every height?** Here it is. Some districts taper one toward flood
  heights.
- **Which floods are ranked?** Here, the highest flow of each water year, October to September. A
  year's second flood isn't ranked, and a flood that spans two years can be the peak of both.
- **When does a day begin?** Here, at midnight UTC, for tables, corrections and water years alike.

## Rules that must always hold
1. Without a correction, a height listed in the table returns exactly its listed flow.
2. At any one time, higher water never gives less flow.
3. Readings beyond the table are always marked as estimates, including in totals that use them.
4. A reading is converted with the table that the older C module picks for its date.
5. A correction does nothing before it begins, never overshoots as it phases in, and is whole on the
   day that it's complete.
6. A bigger flood never ranks below a smaller one.
