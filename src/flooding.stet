// Finds the floods in a record, and measures each by both methods, which share one list of them.
import ./conversion { Conversion, Method }
import ./marked { Marked }
import ./totals { Microlitres, Peak, has_estimate, is_peak_of }
import ./units { Flow }

pub data Rules { threshold: Flow, apart: Duration, max_gap: Duration }

pub data Figures { peak: Peak, excess: Marked<Microlitres> }
pub data Flood { start: Moment, end: Moment, is_partial: Bool, older: Figures, newer: Figures }

pub fn Flood.old_peak(self) -> Flow { @older.peak.flow.value }
pub fn Flood.new_peak(self) -> Flow { @newer.peak.flow.value }

// The floods in order of time, and the time that the whole record covers.
pub data History { floods: List<Flood>, covered: Duration }

// The positions in the record of a flood's first and last readings.
data Extent { first: Size, last: Size }

fn is_high(converted: Conversion, threshold: Flow) -> Bool {
  claim result
    == (converted.older.flow.value >= threshold or converted.newer.flow.value >= threshold)

  max(converted.older.flow.value, converted.newer.flow.value) >= threshold
}

// Whether the high reading at `later` belongs with the high reading before it, at `earlier`.
fn is_same_flood(record: [Conversion], earlier: Size, later: Size, rules: Rules) -> Bool {
  require earlier < later < record.size
  spec micros = record[later].reading.time.micros() - record[earlier].reading.time.micros()
  claim result
    == (micros <= rules.apart.micros()
      or (later == earlier + 1 and micros <= rules.max_gap.micros()))

  interval = record[later].reading.time - record[earlier].reading.time
  interval <= rules.apart or (later == earlier + 1 and not totals.is_gap(interval, rules.max_gap))
}

// It begins and ends with a high reading, and each high reading in it belongs with the one before.
spec fn is_one_flood(extent: Extent, record: [Conversion], rules: Rules) -> Bool {
  Extent { first, last } = extent
  first <= last < record.size
    and is_high(record[first], rules.threshold)
    and is_high(record[last], rules.threshold)
    and every earlier in first..last {
      every later in earlier + 1..=last {
        not is_high(record[earlier], rules.threshold)
          or not is_high(record[later], rules.threshold)
          or (any between in earlier + 1..later { is_high(record[between], rules.threshold) })
          or is_same_flood(record, earlier, later, rules)
      }
    }
}

fn extents(record: [Conversion], rules: Rules) -> List<Extent> {
  claim every extent in result { is_one_flood(extent, record, rules) }
  claim every at in 1..result.size {
    not is_same_flood(record, result[at - 1].last, result[at].first, rules)
  }

  claim every at, converted in record {
    if is_high(converted, rules.threshold) { result.any(one => one.first <= at <= one.last) }
  }

  claim every i in 0..result.size {
    every j in i + 1..result.size { result[i].last < result[j].first }
  }

  var found = List<Extent>()
  for at, converted in record {
    if not is_high(converted, rules.threshold) { continue }

    if found.last() is some(latest) and is_same_flood(record, latest.last, at, rules) {
      found[found.size - 1].last = at
    } else {
      found.push(Extent { first: at, last: at })
    }
  }

  found
}

// The crest may have been in a gap, or beyond an end of the record.
fn may_miss_crest(extent: Extent, record: [Conversion], max_gap: Duration) -> Bool {
  require extent.first <= extent.last < record.size
  claim result
    == (extent.first == 0
      or extent.last == record.size - 1
      or any at in extent.first..=extent.last + 1 {
        record[at].reading.time.micros() - record[at - 1].reading.time.micros() > max_gap.micros()
      })

  if extent.first == 0 or extent.last == record.size - 1 { return true }

  for at in extent.first..=extent.last + 1 {
    if totals.is_gap(record[at].reading.time - record[at - 1].reading.time, max_gap) { return true }
  }

  false
}

// Its times, its peaks and its marks come from all of its own readings and no others.
spec fn is_flood_of(flood: Flood, own: [Conversion]) -> Bool {
  own.size > 0
    and flood.start == own[0].reading.time
    and flood.end == own[own.size - 1].reading.time
    and is_peak_of(flood.older.peak, own, :older)
    and is_peak_of(flood.newer.peak, own, :newer)
    and flood.older.excess.is_estimate == has_estimate(own, :older)
    and flood.newer.excess.is_estimate == has_estimate(own, :newer)
}

fn flood_of(own: [Conversion], spans: [Duration], threshold: Flow, is_partial: Bool) -> Flood {
  require own.size > 0, spans.size == own.size
  claim is_flood_of(result, own) and result.is_partial == is_partial

  Flood {
    start: own[0].reading.time,
    end: own[own.size - 1].reading.time,
    is_partial,
    older: figures_of(own, spans, :older, threshold),
    newer: figures_of(own, spans, :newer, threshold),
  }
}

fn figures_of(own: [Conversion], spans: [Duration], method: Method, threshold: Flow) -> Figures {
  Figures { peak: totals.peak(own, method), excess: totals.excess(own, spans, method, threshold) }
}

spec fn is_during(flood: Flood, one: Conversion) -> Bool {
  flood.start <= one.reading.time <= flood.end
}

// A flood that rose above its table never has an unmarked peak or excess by that method.
spec fn is_marked_for_high_water(flood: Flood, record: [Conversion]) -> Bool {
  Flood { older, newer, .. } = flood
  every one in record {
    if is_during(flood, one) {
      (not one.older.is_above_table or (older.peak.flow.is_estimate and older.excess.is_estimate))
        and (not one.newer.is_above_table
          or (newer.peak.flow.is_estimate and newer.excess.is_estimate))
    }
  }
}

pub fn history(record: [Conversion], rules: Rules) -> History {
  proved require conversion.is_in_order(record.map(converted => converted.reading))
  proved require every one in record { conversion.is_marked_if_above(one) }
  claim result.floods.size == extents(record, rules).size
  claim every at, extent in extents(record, rules) {
    is_flood_of(result.floods[at], record[extent.first..extent.last + 1])
      and result.floods[at].is_partial == may_miss_crest(extent, record, rules.max_gap)
  }

  // Every high reading is in a flood, and no two floods overlap, so it's in exactly one.
  claim every one in record {
    if is_high(one, rules.threshold) { result.floods.any(flood => is_during(flood, one)) }
  }

  claim every i in 0..result.floods.size {
    every j in i + 1..result.floods.size { result.floods[i].end < result.floods[j].start }
  }

  claim every flood in result.floods { is_marked_for_high_water(flood, record) }

  spans = totals.spans(record.map(converted => converted.reading.time), rules.max_gap)
  found = extents(record, rules)
  floods = found.map(extent => {
    (start, end) = (extent.first, extent.last + 1)
    is_partial = may_miss_crest(extent, record, rules.max_gap)
    flood_of(record[start..end], spans[start..end], rules.threshold, is_partial)
  })

  prove every at, flood in floods {
    flood.start == record[found[at].first].reading.time
      and flood.end == record[found[at].last].reading.time
  }

  prove every at, flood in floods { is_marked_for_high_water(flood, record) } by {
    high_water_marks_a_flood(flood, found[at], record)
  }

  History { floods, covered: totals.covered(spans) }
}

proof fn high_water_marks_a_flood(flood: Flood, extent: Extent, record: [Conversion]) {
  require conversion.is_in_order(record.map(converted => converted.reading))
  require every one in record { conversion.is_marked_if_above(one) }
  require extent.first <= extent.last < record.size
  require is_flood_of(flood, record[extent.first..extent.last + 1])
  claim is_marked_for_high_water(flood, record)

  // The record is in order, so the readings during the flood are just its own.
  prove every at, one in record { is_during(flood, one) == (extent.first <= at <= extent.last) }
}
