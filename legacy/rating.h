/* The district's older conversion from gauge height to flow.
 *
 * Heights are in millimetres, flows are in litres a second, and dates are written as 19970401.
 * The arithmetic is exact for heights within 10 km of zero and listed flows up to 10^11.
 */
#ifndef RATING_H
#define RATING_H

#include <stddef.h>
#include <stdint.h>

/* A table has two rows or more. Its heights rise, and its flows never fall. */
struct rating_table {
  int64_t first_day;
  size_t row_count;
  const int64_t *heights;
  const int64_t *flows;
};

/* Returns the position of the table that began most recently on or before the day, or -1 if none
 * had begun. The tables may be in any order. */
ptrdiff_t rating_pick(const struct rating_table *tables, size_t table_count, int64_t day);

/* Returns the flow on the straight line between the rows on either side of the height, to the
 * nearest litre. Beyond the table, the line through the two nearest rows carries on, though never
 * below zero. */
int64_t rating_flow(const struct rating_table *table, int64_t height);

#endif
