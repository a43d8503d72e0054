// Reads changes from text, a line for each, in the words of the command line.
import ./density { OrderNumber, ReportNumber }
import ./grid { Area, Coordinate, Point }
import ./history { Change, JobNumber }

// `line` is none for a change from the command line.
pub data Request { change: Change, line: Int? = none }

pub table Flaw | message: Str {
  not_a_change | "expected add REPORT X Y, close REPORT, dispatch JOB ORDER, sweep JOB X1 Y1 X2 Y2, finish JOB or cancel JOB, with numbers in range"
  backward     | "X1 can't be above X2, or Y1 above Y2"
  unfinished   | "the last line is unfinished, as it has no line end"
}

pub data BadLine { line: Int, flaw: Flaw }

fn parse_point(x: [u8], y: [u8]) -> Point? {
  Point { x: try Coordinate.of(try x.to_int()), y: try Coordinate.of(try y.to_int()) }
}

fn parse_change(line: [u8]) -> Change? {
  match line.words().list() {
    ["add", number, x, y] => :add(try ReportNumber.of(try number.to_int()), try parse_point(x, y))
    ["close", number] => :close(try ReportNumber.of(try number.to_int()))
    ["dispatch", job, order] =>
      :dispatch(try JobNumber.of(try job.to_int()), try OrderNumber.of(try order.to_int()))
    ["sweep", job, x1, y1, x2, y2] => {
      (low, high) = (try parse_point(x1, y1), try parse_point(x2, y2))
      :sweep(try JobNumber.of(try job.to_int()), Area.between(low, high) else fail Flaw.backward)
    }
    ["finish", job] => :finish(try JobNumber.of(try job.to_int()))
    ["cancel", job] => :cancel(try JobNumber.of(try job.to_int()))
    else => none
  }
}

// Skips blank lines. Any other needs its line feed, since half of a line can read as another
// change.
pub fn parse(input: [u8]) -> List<Request> {
  var requests = List<Request>()
  lines = input.lines()
  for at, text in lines {
    if text.trim().is_empty() { continue }
    line = at + 1
    if line == lines.size and not input.ends_with("\n") { fail BadLine { line, flaw: :unfinished } }
    parsed = parse_change(text) catch flaw { fail BadLine { line, flaw } }
    change = parsed else fail BadLine { line, flaw: :not_a_change }
    requests.push(Request { change, line })
  }

  requests
}

test "a change reads back as the log prints it" (change: Change) {
  expect parse("\n{change}\r\n") == [Request { change, line: 2 }]
}

test "a line that's no change is named" {
  text = each(
    "add 1 2",
    "add 1 2 3 4",
    "add 0 0 0",
    "add 1 0 -1000000001",
    "close x",
    "open 1",
    "dispatch 1",
    "dispatch 0 1",
    "dispatch 1 0",
    "sweep 1 0 0 0",
    "sweep 0 0 0 0 0",
    "sweep 1 0 0 0 1000000001",
    "finish 0",
    "cancel 1 1",
  )
  expect parse("close 1\n{text}\n") fails BadLine { line: 2, flaw: :not_a_change }
  expect parse("close 1\n{text}") fails BadLine { line: 2, flaw: :unfinished }
}

test "a sweep's lowest X and Y have to come first" {
  corners = each("1 0 0 5", "0 1 5 0", "-1 -1 -2 -2")
  expect parse("close 1\nsweep 1 {corners}\n") fails BadLine { line: 2, flaw: :backward }
}

test "a blank last line needs no line end" {
  expect parse("close 1\n{each("", " \t", "\r")}") == [Request { change: :close(1), line: 1 }]
}

test "wherever input is cut, it's refused or gives just the lines that came whole" (
  lines: List<(Change, Bool)>,
) {
  var input = "", whole = List<Request>()
  for at, (change, has_return) in lines.first_items(4) {
    start = input.size
    input.add(if has_return { "{change}\r\n" } else { "{change}\n" })
    for end in start + 1..input.size { expect parse(input[..end]) fails BadLine { .. } }
    whole.push(Request { change, line: at + 1 })
    expect parse(input) == whole
  }
}
