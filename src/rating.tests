import ./samples { table_of }

test "heights have to rise, and flows mustn't fall" {
  expect table_of([(1, 5), (1, 6)]) fails :height_does_not_rise(1)
  expect table_of([(1, 5), (3, 6), (2, 7)]) fails :height_does_not_rise(2)
  expect table_of([(1, 5), (2, 6), (3, 5.999)]) fails :flow_falls(3)
  expect table_of([(1, 5), (2, 5), (3, 5.001)]).rows.size == 3
}

test "the rows that flow can't all list the same flow" {
  expect table_of([(1, 5), (2, 5)]) fails :flow_never_rises
  expect table_of([(0, 0), (1, 5), (2, 5), (3, 5)]) fails :flow_never_rises
}

test "a table needs two rows that flow" {
  expect table_of([]) fails :too_few_rows
  expect table_of([(1, 5)]) fails :too_few_rows
  expect table_of([(1, 0), (2, 0), (3, 5)]) fails :too_few_rows
}

test "the river is dry at the highest row with no flow, or else at the gauge's zero" {
  expect table_of([(-2, 0), (-1, 0), (0, 5), (1, 9)]).dry_height() == -1
  expect table_of([(0.001, 5), (1, 9)]).dry_height() == 0
  expect table_of([(0, 5), (1, 9)]) fails :starts_low_without_dry_row
}

test "a table with no dry row may start at 5 m, and no higher" {
  expect table_of([(5, 10), (8, 160)]).dry_height() == 0
  expect table_of([(5.001, 10), (8, 160)]) fails :starts_high_without_dry_row
  expect table_of([(250, 0), (251, 10), (254, 160)]).dry_height() == 250
}

test "a table's first and last heights are inside it" {
  table = table_of([(1, 5), (2, 9)])
  expect table.is_beyond(0.999) and table.is_beyond(2.001)
  expect not table.is_beyond(1) and not table.is_beyond(2)
}
