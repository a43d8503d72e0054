// The log of changes and their announcements.
part of store

// change, line | kind, and up to three values. Line 0 is the change, and the rest announce.
// Each corner of a sweep is packed into one value.
const log = Tree { root: 6, key_columns: 2, columns: 6 }

// The codes are on the disk, so a kind keeps its code for good, and a new kind takes the next one.
table LineKind | code: Int {
  add          | 1
  close        | 2
  dispatch     | 7
  sweep        | 13
  finish       | 9
  cancel       | 11

  created      | 3
  merged       | 4
  divided      | 5
  dissolved    | 6
  assigned     | 8
  closed       | 10
  released     | 12
}

// No two kinds share a code.
claim every one: LineKind {
  every other: LineKind { (one.code == other.code) == (one == other) }
}

fn kind_of(row: [Int]) -> LineKind? {
  for kind in LineKind.all {
    if kind.code == row[2] { return kind }
  }

  none
}

// A row of the log, without its key.
data Line { kind: LineKind, values: [Int; 3] }

fn Line.row(self, change: ChangeNumber, line: Size) -> [Int; 6] {
  [change, line, @kind.code, @values[0], @values[1], @values[2]]
}

const map_side = 2 * max_coordinate + 1

fn pack(point: Point) -> Int {
  (point.x + max_coordinate) * map_side + (point.y + max_coordinate)
}

fn unpack(packed: Int) -> Point? {
  point_of(packed.floor_div(map_side) - max_coordinate, packed.floor_mod(map_side) - max_coordinate)
}

pub proof fn a_corner_reads_back(point: Point) { claim unpack(pack(point)) == point }

fn line_of_change(change: Change) -> Line {
  match change {
    :add(report, at) => Line { kind: :add, values: [report, at.x, at.y] }
    :close(report) => Line { kind: :close, values: [report, 0, 0] }
    :dispatch(job, order) => Line { kind: :dispatch, values: [job, order, 0] }
    :sweep(job, area) => Line { kind: :sweep, values: [job, pack(area.low), pack(area.high)] }
    :finish(job) => Line { kind: :finish, values: [job, 0, 0] }
    :cancel(job) => Line { kind: :cancel, values: [job, 0, 0] }
  }
}

fn change_of(row: [Int]) -> Change? {
  match try kind_of(row) {
    :add => :add(try ReportNumber.of(row[3]), try point_of(row[4], row[5]))
    :close => :close(try ReportNumber.of(row[3]))
    :dispatch => :dispatch(try JobNumber.of(row[3]), try OrderNumber.of(row[4]))
    :sweep =>
      :sweep(try JobNumber.of(row[3]), try Area.between(try unpack(row[4]), try unpack(row[5])))
    :finish => :finish(try JobNumber.of(row[3]))
    :cancel => :cancel(try JobNumber.of(row[3]))
    else => none
  }
}

fn line_of_announcement(announcement: Announcement) -> Line {
  match announcement {
    :created(order) => Line { kind: :created, values: [order, 0, 0] }
    :merged(order, into) => Line { kind: :merged, values: [order, into, 0] }
    :divided(order, out_of) => Line { kind: :divided, values: [order, out_of, 0] }
    :dissolved(order) => Line { kind: :dissolved, values: [order, 0, 0] }
    :assigned(report) => Line { kind: :assigned, values: [report, 0, 0] }
    :closed(report) => Line { kind: :closed, values: [report, 0, 0] }
    :released(report) => Line { kind: :released, values: [report, 0, 0] }
  }
}

fn announcement_of(row: [Int]) -> Announcement? {
  match try kind_of(row) {
    :created => :created(try OrderNumber.of(row[3]))
    :merged => :merged(try OrderNumber.of(row[3]), try OrderNumber.of(row[4]))
    :divided => :divided(try OrderNumber.of(row[3]), try OrderNumber.of(row[4]))
    :dissolved => :dissolved(try OrderNumber.of(row[3]))
    :assigned => :assigned(try ReportNumber.of(row[3]))
    :closed => :closed(try ReportNumber.of(row[3]))
    :released => :released(try ReportNumber.of(row[3]))
    else => none
  }
}

pub fn Store.append_to_log(edit self, change: Change, announcements: [Announcement]) -> Entry {
  claim if succeeds {
    result.number == old @changes_made + 1 and @changes_made == result.number
  }

  @changes_made += 1
  @put_summary()
  number = @changes_made
  log.put(edit @file, line_of_change(change).row(number, 0))
  for at, announcement in announcements {
    log.put(edit @file, line_of_announcement(announcement).row(number, at + 1))
  }

  Entry { number, change, announcements }
}

// Visits the changes that came after this many. Only the start of the next change, or the end of
// the log, shows that a change is whole. So the one just before any damage isn't visited.
pub fn Store.scan_log(edit self, count: Int, visit: fn(Entry)) {
  // An empty answer says that the caller is up to date, so it can't be given to one who's ahead.
  proved require 0 <= count <= @changes_made

  if count == @changes_made { return }
  var latest: Entry? = none
  log.scan(edit @file, [count + 1], [], row => {
    number = ChangeNumber.of(row[0]) else fail bad_row("change {row[0]}")
    if row[1] == 0 {
      next = Entry { number, change: change_of(row) else fail bad_row("change {number}") }
      if replace(edit latest, next) is some(whole) { visit(whole) }
    } else if edit latest is some(entry) and entry.number == number {
      entry.announcements.push(announcement_of(row) else fail bad_row("change {number}"))
    } else {
      fail bad_row("change {number}")
    }
  })

  if latest is some(whole) { visit(whole) }
}

pub fn Store.log_after(edit self, count: Int) -> List<Entry> {
  proved require 0 <= count <= @changes_made

  var entries = List<Entry>()
  @scan_log(count, entry => entries.push(entry))
  entries
}
