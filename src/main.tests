// Runs the real main, and the real C code, on a simulated machine. The tests in commands/ share the
// files and `run_tool` from here, and the ones below are of the command line itself.
import server/scenarios { CommandResult, run_command, start_command }

with scenarios

// The first table follows `flow = 10 * height ^ 2`, and the second is half as much again.
pub const two_tables = """
  from,height,flow
  2000-01-01,1,10
  2000-01-01,4,160
  2002-10-01,1,15
  2002-10-01,4,240
  """

pub const scoured = """
  begins,complete,shift
  2001-01-01,2001-01-11,0.5
  """

pub const five_readings = """
  time,height
  2000-06-01T00:00:00Z,1
  2000-06-01T06:00:00.25+02:00,2
  2001-01-06T00:00:00Z,2
  2001-06-01T00:00:00Z,3.6
  2002-10-01T00:00:00Z,0.5
  """

pub const usual_files = Files { ratings: two_tables, readings: five_readings, corrections: scoured }

pub const square_law = """
  from,height,flow
  2000-10-01,1,10
  2000-10-01,2,40
  2000-10-01,4,160
  """

pub const six_rows = """
  from,height,flow
  2005-10-01,0.20,0
  2005-10-01,0.80,8.68
  2005-10-01,1.50,35.5
  2005-10-01,2.50,100
  2005-10-01,3.50,193
  2005-10-01,5.00,491
  """

pub const dredged = """
  begins,complete,shift,fade_from,fade_to
  2008-12-01,2009-02-01,0.18,1.5,3.5
  """

// Each is saved under its field's name, for a command line to use.
pub data Files {
  ratings: [u8] = [],
  readings: [u8] = [],
  corrections: [u8] = "begins,complete,shift",
}

fn with_files(files: Files, scene: fn()) {
  Files { ratings, readings, corrections } = files
  saved: [(Str, [u8])] = [
    ("ratings", ratings),
    ("readings", readings),
    ("corrections", corrections),
  ]
  scenarios.run(main, autostart: false, files: saved, scene)
}

// If the command line has a `-`, the readings are on standard input, and not in their file.
pub fn run_tool(command_line: Str, files: Files = Files {}) -> CommandResult {
  is_piped = command_line.words().has("-")
  input = if is_piped { files.readings } else { [] }
  saved = if is_piped { Files { ..files, readings: [] } } else { files }

  var outcome: CommandResult? = none
  with_files(saved, () => { outcome = run_command(command_line, input) })
  outcome else panic("the command was run")
}

pub fn error_exit(exit_code: u8, message: Str) -> CommandResult {
  CommandResult { exit_code, stderr: "riverflow: {message}\n" }
}

test "made-up readings run from the first day through the last, and can be compared" {
  made = run_tool("make-up --from 2000-02-28 --to 2000-03-01 --interval 6h").stdout
  expect run_tool("compare ratings -", Files { ratings: two_tables, readings: made }).stdout
    .starts_with("Readings: 12, from 2000-02-28 to 2000-03-01\n")
  expect run_tool("make-up --from 2000-01-02 --to 2000-01-01").exit_code == 2
  expect run_tool("make-up --from 2000-01-01 --to 2000-01-01 --interval 0s").exit_code == 2
}

test "a seed always makes up the same readings" {
  expected = """
    time,height
    2000-02-28T00:00:00Z,0.995
    2000-02-28T10:00:00Z,1.950
    2000-02-28T20:00:00Z,2.022
    2000-02-29T06:00:00Z,1.930
    2000-02-29T16:00:00Z,1.802
    2000-03-01T02:00:00Z,1.674
    2000-03-01T12:00:00Z,1.559
    2000-03-01T22:00:00Z,2.313

    """
  expect run_tool("make-up --from 2000-02-28 --to 2000-03-01 --interval 10h --seed 7")
    == CommandResult { stdout: expected }
}

test "a missing file or a wrong command line ends with 2" {
  expect run_tool("convert ratings x", usual_files)
    == error_exit(2, "\"x\": no such file or folder")
  expect run_tool("floods ratings readings --corrections x --threshold 50", usual_files)
    == error_exit(2, "\"x\": no such file or folder")
  expect run_tool("convert ratings", usual_files).exit_code == 2
}

test "a reader that goes away ends the tool with 141" {
  with_files(usual_files, () => {
    process = start_command("convert ratings readings")
    process.close_output()
    expect process.wait_for_exit(1m) == 141
  })
}

test "--help gives the columns of a fade" {
  help = run_tool("{each("convert", "compare", "floods")} --help").stdout
  expect help.contains("fade_from") and help.contains("fade_to")
}
