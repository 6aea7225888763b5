// Writes conversions and floods as CSV. No cell ever needs quotes.
import time
import ./conversion { Conversion }
import ./flooding { Figures }
import ./marked { Marked }
import ./ranking { RankedFlood, Standing }
import ./rating { Table }
import ./totals { Microlitres }
import ./units { Flow }

pub const header = "time,height,table,shift,old_flow,old_basis,new_flow,new_basis\n"

pub fn line(tables: [Table], converted: Conversion) -> Text {
  claim result.ends_with(",{flow_cells(converted.older.flow)},{flow_cells(converted.newer.flow)}\n")

  reading = converted.reading
  from = tables[converted.table_index].from
  flows = "{flow_cells(converted.older.flow)},{flow_cells(converted.newer.flow)}"
  "{time_text(reading.time)},{reading.height},{from},{converted.shift},{flows}\n"
}

fn flow_cells(flow: Marked<Flow>) -> Text {
  claim result.ends_with(",estimate") == flow.is_estimate

  if flow.is_estimate { "{flow.value},estimate" } else { "{flow.value},table" }
}

pub const flood_header = "start,end,cover,"
  + "old_time,old_peak,old_basis,old_rank,old_years,old_excess,old_excess_basis,"
  + "new_time,new_peak,new_basis,new_rank,new_years,new_excess,new_excess_basis\n"

pub fn flood_line(ranked: RankedFlood) -> Text {
  claim result.ends_with(
    ",{method_cells(ranked.flood.older, ranked.older)},{method_cells(ranked.flood.newer, ranked.newer)}\n"
  )

  flood = ranked.flood
  cover = if flood.is_partial { "partial" } else { "whole" }
  methods = "{method_cells(flood.older, ranked.older)},{method_cells(flood.newer, ranked.newer)}"
  "{time_text(flood.start)},{time_text(flood.end)},{cover},{methods}\n"
}

fn method_cells(figures: Figures, standing: Standing?) -> Text {
  claim result.starts_with("{time_text(figures.peak.time)},{flow_cells(figures.peak.flow)},")
  claim result.ends_with(",estimate") == figures.excess.is_estimate

  Figures { peak, excess } = figures
  rank_and_years = if standing is some(known) { "{known.rank},{known.return_period}" } else { "," }
  "{time_text(peak.time)},{flow_cells(peak.flow)},{rank_and_years},{excess_cells(excess)}"
}

fn excess_cells(excess: Marked<Microlitres>) -> Text {
  cubic_metres = totals.cubic_metres(excess.value)
  if excess.is_estimate { "{cubic_metres},estimate" } else { "{cubic_metres},table" }
}

// RFC 3339 in UTC, with a fraction of a second only if there is one.
pub fn time_text(moment: Moment) -> Text { time.format(moment).replace(".000Z", "Z") }
