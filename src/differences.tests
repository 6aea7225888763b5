import ./samples { converted, table_of }
import ./units { Flow }

fn three_row_table() -> Table { table_of([(1, 10), (2, 40), (3, 90)]) }

// Each entry is a height with its old and new flow. Returns the heights of the differences found.
fn heights_found(entries: [(Height, Flow, Flow)], measure: Measure) -> List<Height> {
  record = entries.map(((height, older, newer)) => converted(Moment.epoch(), height, older, newer))
  largest([three_row_table()], record, measure).map(found => found.converted.reading.height)
}

test "every height is in one stretch" {
  heights: List<Height> = [0.999, 1, 1.999, 2, 3, 3.001]
  expect heights.map(height => stretch_of(three_row_table(), height))
    == [:under(1), :between(1, 2), :between(1, 2), :between(2, 3), :between(2, 3), :over(3)]
}

test "each stretch gives its worst reading, whichever way it differs" {
  entries: List<(Height, Flow, Flow)> = [
    (1.1, 10, 15),
    (1.5, 25, 18),
    (1.6, 28, 35),
    (2.5, 65, 73),
    (4, 140, 140),
  ]
  expect heights_found(entries, :amount) == [2.5, 1.5]
  expect heights_found(entries, :share) == [1.1, 2.5]
}

test "a change from no flow is the greatest share" {
  expect heights_found([(1.5, 1, 50), (0.4, 0, 1), (0.5, 0, 2), (0.1, 0, 0)], :share) == [0.5, 1.5]
}

test "two tables with the same heights have their own stretches" {
  first = converted(Moment.epoch(), 1.5, 25, 22)
  record = [first, Conversion { ..first, table_index: 1 }]
  expect largest([three_row_table(), three_row_table()], record, :amount).size == 2
}
