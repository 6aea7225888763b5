// A rating table: the flows that were measured at some heights, in force from a date.
import time
import ./units { Flow, Height, Metres }

// A table that starts any higher may be in heights above sea level, so it needs its dry row.
const max_start_without_dry_row: Metres = 5

// A reading that's any further beyond its table is likely to be a logger's code for "no reading".
pub const max_beyond: Metres = 20

pub data Row { height: Height, flow: Flow }

pub type Table {
  pub readonly from: time.Date,
  pub readonly rows: List<Row>,
  pub readonly dry_rows: Size,  // how many rows, at the bottom, list no flow
}
  claim @dry_rows + 2 <= @rows.size
  claim every at, row in @rows { (row.flow == 0) == (at < @dry_rows) }
  claim @rows[@dry_rows].flow < @rows[@rows.size - 1].flow
  claim @dry_rows > 0 or 0 < @rows[0].height <= max_start_without_dry_row
  claim every i in 0..@rows.size {
    every j in i + 1..@rows.size {
      @rows[i].height < @rows[j].height and @rows[i].flow <= @rows[j].flow
    }
  }

pub type Flaw =
  | height_does_not_rise(Height)
  | flow_falls(Height)
  | too_few_rows
  | flow_never_rises
  | starts_low_without_dry_row
  | starts_high_without_dry_row

Flaw is Shown {
  fn text(self) -> LogLine {
    match self {
      :height_does_not_rise(height) => "lists {height} m after a height that is no lower"
      :flow_falls(height) => "lists less flow at {height} m than at the height before"
      :too_few_rows => "needs at least two rows with a flow above zero"
      :flow_never_rises => "lists the same flow in every row that flows"
      :starts_low_without_dry_row =>
        "has flow at or below 0 m, so it needs a first row with a flow of zero"
      :starts_high_without_dry_row => "starts above {max_start_without_dry_row} m, so add a row for the dry height, with a flow of 0"
    }
  }
}

// The 5 is written out on purpose, so that a slip in `max_start_without_dry_row` fails the proof.
spec fn is_flawless(rows: [Row]) -> Bool {
  rows.size >= 2
    and rows[rows.size - 2].flow > 0
    and (rows[0].flow == 0 or 0 < rows[0].height <= 5)
    and rows.any(row => 0 < row.flow < rows[rows.size - 1].flow)
    and every at in 1..rows.size {
      rows[at - 1].height < rows[at].height and rows[at - 1].flow <= rows[at].flow
    }
}

pub fn Table.of(from: time.Date, rows: [Row]) -> Table {
  claim succeeds == is_flawless(rows)
  claim if succeeds { result.from == from and result.rows == rows }

  for at in 1..rows.size {
    row = rows[at]
    if row.height <= rows[at - 1].height { fail Flaw.height_does_not_rise(row.height) }
    if row.flow < rows[at - 1].flow { fail Flaw.flow_falls(row.height) }
  }

  dry_rows = rows.partition_point(row => row.flow == 0)
  if rows.size - dry_rows < 2 { fail Flaw.too_few_rows }
  if dry_rows == 0 and rows[0].height <= 0 { fail Flaw.starts_low_without_dry_row }
  if rows[dry_rows].flow == rows[rows.size - 1].flow { fail Flaw.flow_never_rises }
  if dry_rows == 0 and rows[0].height > max_start_without_dry_row {
    fail Flaw.starts_high_without_dry_row
  }

  Table { from, rows: copy rows, dry_rows }
}

// The height at which the river stops flowing. Unless the table lists it, it's the gauge's zero.
pub fn Table.dry_height(self) -> Height {
  // So each row that flows has a depth above zero, and a logarithm.
  claim every row in @rows { (row.flow > 0) == (row.height > result) }

  // Depth is never measured from far below the river, as it would be from sea level. The 5 is
  // written out on purpose, as in `is_flawless`.
  claim @rows.any(row => row.flow == 0 and row.height == result)
    or @rows.any(row => row.height - result <= 5)

  if @dry_rows == 0 { 0 } else { @rows[@dry_rows - 1].height }
}

pub fn Table.is_above(self, height: Metres) -> Bool {
  claim result == @rows.all(row => height > row.height)

  height > @rows[@rows.size - 1].height
}

pub fn Table.is_beyond(self, height: Metres) -> Bool {
  claim result == (@rows.all(row => height < row.height) or @rows.all(row => height > row.height))

  height < @rows[0].height or @is_above(height)
}

pub fn Table.is_far_beyond(self, height: Height) -> Bool {
  height < @rows[0].height - max_beyond or @is_above(height - max_beyond)
}
