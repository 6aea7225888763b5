// Reads the command line and the files, and prints what the other modules work out.
import cli
import io
import system
import time
import ./conversion { Conversion }
import ./corrections { Schedule }
import ./csv_file { BadFile }
import ./files
import ./flooding { Rules }
import ./listing
import ./made_up { River }
import ./ranking
import ./rating { Table }
import ./report { Top }
import ./units { Flow }

// Converts gauge heights to river flows, by the district's old method and by the new one.
data Options { command: Command }

type Command =
  | convert(Inputs)   // print each reading's old and new flow, as CSV
  | compare(Compare)  // report on peaks, volumes and the largest differences
  | floods(Floods)    // list every flood, with its rank and return period, as CSV
  | make_up(MakeUp)   // print made-up gauge readings, as CSV

data Inputs {
  ratings: cli.File,         // rating tables, with the columns from, height and flow
  readings: cli.FileOrDash,  // gauge readings, with the columns time and height
  // corrections, with the columns begins, complete and shift, and optionally fade_from and fade_to
  corrections: cli.File?,
}

data Compare {
  inputs: Inputs,
  max_gap: Duration = 48h,  // leave longer gaps between readings out of the volumes
  top: Top = 5,             // how many of the largest differences to list
}

data Floods {
  inputs: Inputs,
  threshold: Threshold,     // the least flow that is a flood, in m3/s
  apart: Duration = 120h,   // high readings that are no further apart are one flood
  max_gap: Duration = 48h,  // a longer time between readings is a gap in the record
}

data Threshold { flow: Flow }

Threshold is Shown {
  fn text(self) -> Text { @flow.text() }
}

Threshold is FromText {
  misfit = "has to be a flow from 0.001 to 100000000, with at most three places"

  fn read(text: Str) -> Threshold? {
    flow = try files.parse_flow(text)
    if flow > 0 { Threshold { flow } } else { none }
  }
}

data MakeUp {
  from: time.Date,          // the first day
  to: time.Date,            // the last day
  interval: Interval = 1h,  // the time between readings
  seed: u64 = 1,            // another seed gives other storms
} where from <= to, "--to is before --from"

type Interval = Duration where it > 0s, "has to be more than zero"

Options is cli.Cli { command as "COMMAND" }
Inputs is cli.Cli { ratings as "RATINGS", readings as "READINGS" }
Floods is cli.Cli { threshold as "--threshold FLOW" }

// Each case holds the message for the user.
type Failure = bad_data(Text) | read_failed(Text) | write_failed(Text)

// Reads and parses a file, or standard input if there's none.
fn load<T: Owned>(file: cli.File?, parse: fn(Str) -> T fails BadFile) -> T {
  name = if file is some(named) { "{named}" } else { "standard input" }
  bytes = io.reader_or_stdin(file?.path()).read_all() catch e { fail Failure.read_failed("{e}") }
  text = bytes.utf8() else fail Failure.bad_data("{name}: the text isn't UTF-8")
  parse(text) catch bad { fail Failure.bad_data("{name}: {bad}") }
}

fn recalculate(inputs: Inputs) -> (List<Table>, List<Conversion>) {
  tables = load(inputs.ratings, files.parse_tables)
  schedule = if inputs.corrections is some(file) {
    load(file, text => files.parse_corrections(text, tables))
  } else {
    Schedule()
  }

  readings = load(inputs.readings.file(), files.parse_readings)
  conversions = conversion.convert(tables, schedule, readings) catch e {
    fail Failure.bad_data("{e}")
  }

  (tables, conversions)
}

fn print_conversions(inputs: Inputs) {
  (tables, conversions) = recalculate(inputs)
  io.with_stdout(add => {
    add(listing.header)
    for converted in conversions { add(listing.line(tables, converted)) }
  })
}

fn print_report(options: Compare) {
  (tables, conversions) = recalculate(options.inputs)
  if conversions.is_empty() { fail Failure.bad_data("there are no readings to compare") }
  io.with_stdout(add => add(report.text(tables, conversions, options.max_gap, options.top)))
}

fn print_floods(options: Floods) {
  (_, conversions) = recalculate(options.inputs)
  rules = Rules {
    threshold: options.threshold.flow,
    apart: options.apart,
    max_gap: options.max_gap,
  }

  listed = ranking.rank_floods(flooding.history(conversions, rules), rules.threshold)
  io.with_stdout(add => {
    add(listing.flood_header)
    for ranked in listed { add(listing.flood_line(ranked)) }
  })
}

fn print_made_up(options: MakeUp) {
  var now = options.from.start_of_day()
  end = options.to.start_of_day() + 24h
  var river = River(options.seed, now)
  io.with_stdout(add => {
    add("time,height\n")
    while now < end {
      add("{listing.time_text(now)},{river.read_at(now).height}\n")
      now += options.interval
    }
  })
}

fn run(command: Command) {
  {
    match command {
      :convert(inputs) => print_conversions(inputs)
      :compare(options) => print_report(options)
      :floods(options) => print_floods(options)
      :make_up(options) => print_made_up(options)
    }
  } catch io.Error(e) {
    fail Failure.write_failed("the output is incomplete: {e}")
  }
}

fn report_error(exit_code: u8, message: Str) -> u8 {
  io.report(exit_code, "riverflow: {system.unquoted_line(message)}")
}

fn main() -> u8 {
  options = cli.read<Options>("riverflow") catch e { return cli.report(e) }
  run(options.command) catch failure {
    return match failure {
      :bad_data(message) => report_error(1, message)
      :read_failed(message) => report_error(2, message)
      :write_failed(message) => report_error(3, message)
    }
  }

  0
}
