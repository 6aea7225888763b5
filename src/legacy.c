// The C side of legacy.stet. It only hands the values on to the module in legacy/.
// files: legacy
// cc: -Ilegacy legacy/rating.c
#include <stdlib.h>
#include "rating.h"
#include "stet.h"

static OldAnswerList legacy_convert(OldTableList tables, IntSlice days, IntSlice heights) {
  struct rating_table *ratings = calloc(tables.size, sizeof *ratings);
  if (tables.size > 0 && !ratings) abort();

  for (size_t i = 0; i < tables.size; i++) {
    const OldTable *table = &tables.data[i];
    ratings[i] = (struct rating_table){
      .first_day = table->first_day,
      .row_count = table->heights.size,
      .heights = table->heights.data,
      .flows = table->flows.data,
    };
  }

  OldAnswerList answers = {0};
  for (size_t i = 0; i < days.size; i++) {
    OldAnswer answer = {.table_index = rating_pick(ratings, tables.size, days.data[i])};
    if (answer.table_index >= 0) {
      answer.flow = rating_flow(&ratings[answer.table_index], heights.data[i]);
    }
    stet_push(&answers, answer);
  }

  free(ratings);
  return answers;
}
