// The list of floods is compared with a plain version, which uses none of the code that it checks.
import ./conversion { MethodResult }
import ./flooding { Rules }
import ./ranking
import ./samples { Few, converted }
import ./units { CubicMetresPerSecond }

type Basis = listed | also_listed | below | above

// A flow in tenths of a cubic metre a second, so that an excess often ends in a half.
data Gauged { tenths: Few, basis: Basis }

data DrawnReading { ticks_skipped: Few, older: Gauged, newer: Gauged }
data PlainReading { second: Int, older: Gauged, newer: Gauged }
data Limits { tenths: Int, apart_seconds: Int, gap_seconds: Int }

fn is_estimate(gauged: Gauged) -> Bool { gauged.basis is :below | :above }
fn flow_in_tenths(tenths: Int) -> Flow { CubicMetresPerSecond.units(100 * tenths) }

fn method_result(gauged: Gauged) -> MethodResult {
  MethodResult {
    flow: Marked { value: flow_in_tenths(gauged.tenths), is_estimate: is_estimate(gauged) },
    is_above_table: gauged.basis == :above,
  }
}

fn conversion_of(point: PlainReading) -> Conversion {
  Conversion {
    ..converted(Moment.from_seconds(point.second), 1, 0, 0),
    older: method_result(point.older),
    newer: method_result(point.newer),
  }
}

// The seconds since the reading before, or none after a gap and at either end of the record.
fn bridge_to(at: Int, points: [PlainReading], limits: Limits) -> Int? {
  seconds = (try points.get(at)).second - (try points.get(at - 1)).second
  if seconds <= limits.gap_seconds { seconds } else { none }
}

// The positions of each flood's readings.
fn plain_floods(points: [PlainReading], limits: Limits) -> List<List<Int>> {
  all = List.filled_by(points.size, at => at)
  high = all.filter(at => [points[at].older, points[at].newer].any(g => g.tenths >= limits.tenths))
  firsts = high.filter(at => {
    before = high.last_where(other => other < at) else return true
    is_close = points[at].second - points[before].second <= limits.apart_seconds
    not (is_close or (before == at - 1 and bridge_to(at, points, limits) is not none))
  })

  firsts.map(first => {
    next = firsts.first_where(other => other > first) else points.size
    all.filter(at => at >= first and high.any(other => at <= other < next))
  })
}

fn plain_time(point: PlainReading) -> Text {
  "{time.format(Moment.from_seconds(point.second))[..19]}Z"
}

fn plain_basis(is_marked: Bool) -> Str {
  if is_marked { "estimate" } else { "table" }
}

fn plain_flood_peak(own: [Int], flows: [Gauged]) -> Int {
  own.map(at => Int(flows[at].tenths)).max() else panic("a flood has a reading")
}

fn plain_cells(own: [Int], flows: [Gauged], points: [PlainReading], limits: Limits) -> Text {
  peak = plain_flood_peak(own, flows)
  crest = own.filter(at => flows[at].tenths == peak)
  is_marked = crest.any(at => is_estimate(flows[at])) or own.any(at => flows[at].basis == :above)

  peaks = plain_floods(points, limits).map(other => plain_flood_peak(other, flows))
  bridges = List.filled_by(points.size + 1, at => bridge_to(at, points, limits) else 0)
  thousandths = 1000 * bridges.sum() / (31_557_600 * peaks.count(other => other >= peak))
  hundredths = (thousandths + 5) / 10
  years = "{hundredths / 100}.{(hundredths % 100).zero_pad(2)}"
  rank = 1 + peaks.count(other => other > peak)

  twentieths = own
    .filter(at => flows[at].tenths > limits.tenths)
    .sum(at => (flows[at].tenths - limits.tenths) * (bridges[at] + bridges[at + 1]))
  cells: List<Text> = [
    plain_time(points[crest[0]]),
    "0.{peak}00",
    plain_basis(is_marked),
    if peak < limits.tenths { "," } else { "{rank},{years}" },
    "{(twentieths + 10) / 20}",
    plain_basis(own.any(at => is_estimate(flows[at]))),
  ]
  cells.join(",")
}

fn plain_lines(points: [PlainReading], limits: Limits) -> List<Text> {
  (older, newer) = (points.map(point => point.older), points.map(point => point.newer))
  plain_floods(points, limits)
    .sorted_by(own => (-plain_flood_peak(own, newer), own[0]))
    .map(own => {
      times = "{plain_time(points[own[0]])},{plain_time(points[own[own.size - 1]])}"
      is_whole = own.all(at => [at, at + 1].all(to => bridge_to(to, points, limits) is not none))
      both = "{plain_cells(own, older, points, limits)},{plain_cells(own, newer, points, limits)}"
      "{times},{if is_whole { "whole" } else { "partial" }},{both}\n"
    })
}

test "every flood's line is the plain version's" (
  entries: List<DrawnReading>,
  threshold: Few,
  apart: Few,
  max_gap: Few,
) {
  tick = each(1, 3_944_700)  // The second is an eighth of a year, so years often end in a half too.
  var points = List<PlainReading>(), second = 0
  for entry in entries {
    second += tick * (1 + entry.ticks_skipped)
    points.push(PlainReading { second, older: entry.older, newer: entry.newer })
  }

  limits = Limits {
    tenths: 1 + threshold,
    apart_seconds: 2 * tick * apart,
    gap_seconds: tick * max_gap,
  }

  rules = Rules {
    threshold: flow_in_tenths(limits.tenths),
    apart: 1s * limits.apart_seconds,
    max_gap: 1s * limits.gap_seconds,
  }

  listed = ranking.rank_floods(flooding.history(points.map(conversion_of), rules), rules.threshold)
  expect listed.map(flood_line) == plain_lines(points, limits)
}
