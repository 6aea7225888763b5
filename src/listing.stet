// Writes conversions as CSV. No cell ever needs quotes.
import time
import ./conversion { Conversion }
import ./marked { Marked }
import ./rating { Table }
import ./units { Flow }

pub const header = "time,height,table,shift,old_flow,old_basis,new_flow,new_basis\n"

pub fn line(tables: [Table], converted: Conversion) -> Text {
  claim result.ends_with(",{flow_cells(converted.old_flow)},{flow_cells(converted.new_flow)}\n")

  reading = converted.reading
  from = tables[converted.table_index].from
  flows = "{flow_cells(converted.old_flow)},{flow_cells(converted.new_flow)}"
  "{time_text(reading.time)},{reading.height},{from},{converted.shift},{flows}\n"
}

fn flow_cells(flow: Marked<Flow>) -> Text {
  claim result.ends_with(",estimate") == flow.is_estimate

  if flow.is_estimate { "{flow.value},estimate" } else { "{flow.value},table" }
}

// RFC 3339 in UTC, with a fraction of a second only if there is one.
pub fn time_text(moment: Moment) -> Text { time.format(moment).replace(".000Z", "Z") }
