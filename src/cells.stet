// How the report shows figures. Every flow, volume and difference gets its mark from `with_mark`.
import ./marked { Marked }
import ./totals { Microlitres }
import ./units { Flow }

pub spec fn has_mark(cell: Str) -> Bool { cell.ends_with(" e") }

// The blank in place of a mark keeps a column's digits in line.
fn with_mark(figure: Str, is_estimate: Bool) -> Text {
  if is_estimate { "{figure} e" } else { "{figure}  " }
}

pub fn flow(marked_flow: Marked<Flow>) -> Text {
  claim has_mark(result) == marked_flow.is_estimate

  with_mark(marked_flow.value.text().with_commas(), marked_flow.is_estimate)
}

// In whole cubic metres.
pub fn volume(marked_volume: Marked<Microlitres>) -> Text {
  claim has_mark(result) == marked_volume.is_estimate

  cubic_metres = totals.cubic_metres(marked_volume.value)
  with_mark(cubic_metres.text().with_commas(), marked_volume.is_estimate)
}

pub fn flow_change(older: Marked<Flow>, newer: Marked<Flow>) -> Text {
  claim has_mark(result) == (older.is_estimate or newer.is_estimate)

  with_mark(
    percent_change(older.value.units, newer.value.units),
    older.is_estimate or newer.is_estimate,
  )
}

pub fn volume_change(older: Marked<Microlitres>, newer: Marked<Microlitres>) -> Text {
  claim has_mark(result) == (older.is_estimate or newer.is_estimate)

  with_mark(percent_change(older.value, newer.value), older.is_estimate or newer.is_estimate)
}

fn percent_change(older: i128, newer: i128) -> Text {
  if newer == older { return "0.0%" }
  if older == 0 { return "from 0" }

  percent = 100.0 * F64((newer - older).abs()) / F64(older)
  "{if newer > older { "+" } else { "-" }}{percent.to_fixed(1)}%"
}

pub fn movement(old_rank: Int, new_rank: Int) -> Text {
  if new_rank < old_rank { return "up {old_rank - new_rank}" }
  if new_rank > old_rank { return "down {new_rank - old_rank}" }
  ""
}
