// Finds where the methods differ most. The readings that differ most would nearly all come from one
// flood, so this takes just the worst reading from each stretch of each table.
import ./conversion { Conversion }
import ./rating { Table }
import ./units { Height }

// A listed height belongs to the stretch above it, or the top one to the stretch below.
pub type Stretch = under(Height) | between(Height, Height) | over(Height)

pub data Difference { stretch: Stretch, converted: Conversion }

// Floods lead by amount, and low water usually leads by share of the old flow.
pub type Measure = amount | share

fn stretch_of(table: Table, height: Height) -> Stretch {
  rows = table.rows
  top = rows[rows.size - 1].height
  if height < rows[0].height { return :under(rows[0].height) }
  if height > top { return :over(top) }

  above = rows[..rows.size - 1].partition_point(row => row.height <= height)
  :between(rows[above - 1].height, rows[above].height)
}

// A change from no flow is an infinite share, so the amount breaks ties.
fn size_of(converted: Conversion, measure: Measure) -> (F64, F64) {
  amount = F64((converted.newer.flow.value - converted.older.flow.value).units.abs())
  match measure {
    :amount => (amount, amount)
    :share => (amount / F64(converted.older.flow.value.units), amount)
  }
}

// Largest first. Of equal differences in one stretch, the earliest is kept.
pub fn largest(tables: [Table], record: [Conversion], measure: Measure) -> List<Difference> {
  // So each keeps its flows and its marks.
  claim every difference in result { record.has(difference.converted) }

  // The report says that the methods agree on every reading if this is empty.
  claim result.is_empty() == record.all(one => one.newer.flow.value == one.older.flow.value)

  var worst = Map<(Size, Stretch), Conversion>()
  for converted in record {
    if converted.newer.flow.value == converted.older.flow.value { continue }

    stretch = stretch_of(tables[converted.table_index], converted.reading.height)
    edit kept = worst.get_or_insert((converted.table_index, stretch), converted)
    if size_of(converted, measure) > size_of(kept, measure) { kept = converted }
  }

  var found = worst.map(((_, stretch), converted) => Difference { stretch, converted })
  found.sort_with((a, b) => size_of(a.converted, measure) > size_of(b.converted, measure))
  found
}
