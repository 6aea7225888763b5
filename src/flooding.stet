// Finds the floods in a record. Both methods share one list of them.
import ./conversion { Conversion }
import ./totals
import ./units { Flow }

pub data Rules { threshold: Flow, apart: Duration, max_gap: Duration }

// The positions in the record of a flood's first and last readings.
data Extent { first: Size, last: Size }

fn is_high(converted: Conversion, threshold: Flow) -> Bool {
  claim result == (converted.old_flow.value >= threshold or converted.new_flow.value >= threshold)

  max(converted.old_flow.value, converted.new_flow.value) >= threshold
}

// Whether the high reading at `later` belongs with the high reading before it, at `earlier`.
fn is_same_flood(record: [Conversion], earlier: Size, later: Size, rules: Rules) -> Bool {
  require earlier < later < record.size
  spec micros = record[later].reading.time.micros() - record[earlier].reading.time.micros()
  claim result
    == (micros <= rules.apart.micros()
      or (later == earlier + 1 and micros <= rules.max_gap.micros()))

  interval = record[later].reading.time - record[earlier].reading.time
  interval <= rules.apart or (later == earlier + 1 and not totals.is_gap(interval, rules.max_gap))
}

// It begins and ends with a high reading, and each high reading in it belongs with the one before.
spec fn is_one_flood(extent: Extent, record: [Conversion], rules: Rules) -> Bool {
  Extent { first, last } = extent
  first <= last < record.size
    and is_high(record[first], rules.threshold)
    and is_high(record[last], rules.threshold)
    and every earlier in first..last {
      every later in earlier + 1..=last {
        not is_high(record[earlier], rules.threshold)
          or not is_high(record[later], rules.threshold)
          or (any between in earlier + 1..later { is_high(record[between], rules.threshold) })
          or is_same_flood(record, earlier, later, rules)
      }
    }
}

fn extents(record: [Conversion], rules: Rules) -> List<Extent> {
  claim every extent in result { is_one_flood(extent, record, rules) }
  claim every at in 1..result.size {
    not is_same_flood(record, result[at - 1].last, result[at].first, rules)
  }

  // Every high reading is in a flood, and no two floods overlap, so it's in exactly one.
  claim every at, converted in record {
    if is_high(converted, rules.threshold) { result.any(one => one.first <= at <= one.last) }
  }

  claim every i in 0..result.size {
    every j in i + 1..result.size { result[i].last < result[j].first }
  }

  var found = List<Extent>()
  for at, converted in record {
    if not is_high(converted, rules.threshold) { continue }

    if found.last() is some(latest) and is_same_flood(record, latest.last, at, rules) {
      found[found.size - 1].last = at
    } else {
      found.push(Extent { first: at, last: at })
    }
  }

  found
}
