#include "rating.h"

ptrdiff_t rating_pick(const struct rating_table *tables, size_t table_count, int64_t day) {
  ptrdiff_t best = -1;
  for (size_t i = 0; i < table_count; i++) {
    if (tables[i].first_day > day) continue;
    if (best < 0 || tables[i].first_day > tables[best].first_day) best = (ptrdiff_t)i;
  }
  return best;
}

int64_t rating_flow(const struct rating_table *table, int64_t height) {
  size_t i = 0;
  while (i + 2 < table->row_count && table->heights[i + 1] <= height) i++;

  int64_t run = table->heights[i + 1] - table->heights[i];
  int64_t rise = table->flows[i + 1] - table->flows[i];
  int64_t scaled = table->flows[i] * run + rise * (height - table->heights[i]);
  return scaled <= 0 ? 0 : (scaled + run / 2) / run;
}
