// The new method. Each pair of neighbouring rows is joined by a straight line on logarithmic axes:
//
//     flow = low.flow * (depth / low.depth) ^ exponent
//
// where a depth is a height above the table's dry height. Zero has no logarithm, so the rows that
// flow also serve the heights below them, where the curve reaches zero just at the dry height.
//
// Beyond either end of those rows, the line goes through the end row and the nearest whose flow
// differs from it by a tenth. The slope to a closer row would be mostly the table's rounding.
import ./rating { Row, Table }
import ./units { CubicMetresPerSecond, Flow, Level, max_flow }

// Depths are in millimetres, and flows in litres a second.
type Segment { low_depth: F64, low_flow: F64, inverse_exponent: F64 }

spec fn differs_by_a_tenth(row: Row, end: Row) -> Bool {
  10 * (row.flow.units - end.flow.units).abs() >= end.flow.units
}

// Of the rows that flow, it's the nearest to `end` that differs by a tenth, or else the other end.
spec fn is_partner(partner: Row, table: Table, end: Row, other_end: Row) -> Bool {
  distance = (partner.height.units - end.height.units).abs()
  table.rows.has(partner)
    and (differs_by_a_tenth(partner, end) or partner == other_end)
    and every row in table.rows {
      if row.flow > 0 and differs_by_a_tenth(row, end) {
        (row.height.units - end.height.units).abs() >= distance
      }
    }
}

// The two rows that the curve goes through, for the heights with `rows_below` rows beneath them.
fn rows_for(table: Table, rows_below: Size) -> (Row, Row) {
  require rows_below <= table.rows.size
  spec bottom = table.rows[table.dry_rows]
  spec top = table.rows[table.rows.size - 1]
  claim if rows_below <= table.dry_rows {
    result.0 == bottom and is_partner(result.1, table, bottom, top)
  } else if rows_below == table.rows.size {
    result.1 == top and is_partner(result.0, table, top, bottom)
  } else {
    result == (table.rows[rows_below - 1], table.rows[rows_below])
  }

  // Both have a logarithm, and the curve can only be level between two rows that flow.
  claim result.0.flow > 0 and result.0.height < result.1.height
  claim result.0.flow < result.1.flow or table.dry_rows < rows_below < table.rows.size

  flowing = table.rows[table.dry_rows..]
  (lowest, highest) = (flowing[0], flowing[flowing.size - 1])
  if rows_below <= table.dry_rows {
    too_close = flowing.partition_point(row => 10 * row.flow.units < 11 * lowest.flow.units)
    (lowest, flowing.get(too_close) else highest)
  } else if rows_below == table.rows.size {
    far_enough = flowing.partition_point(row => 10 * row.flow.units <= 9 * highest.flow.units)
    (flowing[..far_enough].last() else lowest, highest)
  } else {
    (table.rows[rows_below - 1], table.rows[rows_below])
  }
}

fn segment_of(table: Table, rows_below: Size) -> Segment {
  (low, high) = rows_for(table, rows_below)
  low_depth = F64(depth_of(table, low.height))
  low_flow = F64(low.flow.units)

  // This is infinite between two rows that list the same flow, where there's nothing to search for.
  inverse_exponent =
    (F64(depth_of(table, high.height)) / low_depth).ln() / (F64(high.flow.units) / low_flow).ln()

  Segment { low_depth, low_flow, inverse_exponent }
}

fn depth_of(table: Table, height: Level) -> Int { height.units - table.dry_height().units }

// The depth above which the flow rounds to `flow` or more.
fn Segment.depth_for(self, flow: Int) -> F64 {
  @low_depth * ((F64(flow) - 0.5) / @low_flow).pow(@inverse_exponent)
}

// Finds the flow at a depth by halving the range from `least` to `most`.
//
// Working out the formula directly would be quicker, but nothing promises that `pow` never falls
// by a rounding error. In a search, a greater depth can only turn more comparisons upward, so it
// can't get less flow, however `pow` rounds.
fn Segment.search(self, depth: Int, least: Int, most: Int) -> Int {
  require 0 <= least <= most
  claim least <= result <= most
  claim result == least or @depth_for(result) < F64(depth)

  if least == most { return least }
  middle = most - (most - least) / 2
  if @depth_for(middle) < F64(depth) {
    @search(depth, middle, most)
  } else {
    @search(depth, least, middle - 1)
  }
}

fn count_rows_below(table: Table, height: Level) -> Size {
  claim result <= table.rows.size
  claim every at, row in table.rows { (row.height < height) == (at < result) }

  table.rows.partition_point(row => row.height < height)
}

// The flow in litres a second, or one more than `max_flow` if it's greater than that.
fn litres_at(table: Table, height: Level) -> Int {
  rows_below = count_rows_below(table, height)
  (least, most) = bounds_of(table, rows_below)
  if rows_below < table.rows.size and table.rows[rows_below].height == height { return most }

  segment_of(table, rows_below).search(depth_of(table, height), least, most)
}

// The flows of the rows on either side, in litres a second.
fn bounds_of(table: Table, rows_below: Size) -> (Int, Int) {
  rows = table.rows
  least = if rows_below > 0 { rows[rows_below - 1].flow.units } else { 0 }
  most = if rows_below < rows.size { rows[rows_below].flow.units } else { max_flow.units + 1 }
  (least, most)
}

// The height is so far above the table that the curve has passed `max_flow`.
pub spec fn is_flow_too_great(table: Table, height: Level) -> Bool {
  table.rows.all(row => height > row.height)
    and segment_of(table, table.rows.size).depth_for(max_flow.units + 1)
      < F64(depth_of(table, height))
}

pub fn flow_at(table: Table, height: Level) -> Flow? {
  // A listed height returns exactly its listed flow.
  claim every row in table.rows {
    if row.height == height { result == row.flow }
  }

  claim if table.rows.any(row => height <= row.height) { result is not none }
  claim if result is none { is_flow_too_great(table, height) }

  Flow.of(CubicMetresPerSecond.units(litres_at(table, height)))
}

proof fn search_never_falls(segment: Segment, shallow: Int, deep: Int, least: Int, most: Int) {
  require -100_000_000 <= shallow <= deep <= 100_000_000, 0 <= least <= most
  claim segment.search(shallow, least, most) <= segment.search(deep, least, most)
  decreases most - least

  if least < most {
    middle = most - (most - least) / 2
    search_never_falls(segment, shallow, deep, middle, most)
    search_never_falls(segment, shallow, deep, least, middle - 1)
  }
}

// Higher water never gives less flow.
pub proof fn flow_never_falls(table: Table, low: Level, high: Level) {
  require low <= high
  claim if flow_at(table, high) is some(more) { flow_at(table, low) is some(less) and less <= more }

  rows_below = count_rows_below(table, low)
  (least, most) = bounds_of(table, rows_below)
  segment = segment_of(table, rows_below)
  search_never_falls(segment, depth_of(table, low), depth_of(table, high), least, most)
}
