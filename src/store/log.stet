// The log of changes and their announcements.
part of store

// change, line | kind, and up to three values. Line 0 is the change, and the rest announce.
// Each corner of a sweep is packed into one value.
const log = Tree { root: 6, key_columns: 2, columns: 6 }

const map_side = 2 * max_coordinate + 1

fn pack(point: Point) -> Int {
  (point.x + max_coordinate) * map_side + (point.y + max_coordinate)
}

fn unpack(packed: Int) -> Point? {
  point_of(packed.floor_div(map_side) - max_coordinate, packed.floor_mod(map_side) - max_coordinate)
}

pub proof fn a_corner_reads_back(point: Point) { claim unpack(pack(point)) == point }

pub fn Store.append_to_log(edit self, change: Change, announcements: [Announcement]) -> Entry {
  claim if succeeds {
    result.number == old @changes_made + 1 and @changes_made == result.number
  }

  @changes_made += 1
  @put_summary()
  number = @changes_made
  log.put(edit @file, match change {
    :add(report, at) => [number, 0, 1, report, at.x, at.y]
    :close(report) => [number, 0, 2, report, 0, 0]
    :dispatch(job, order) => [number, 0, 7, job, order, 0]
    :sweep(job, area) => [number, 0, 13, job, pack(area.low), pack(area.high)]
    :finish(job) => [number, 0, 9, job, 0, 0]
    :cancel(job) => [number, 0, 11, job, 0, 0]
  })

  for at, announcement in announcements {
    log.put(edit @file, match announcement {
      :created(order) => [number, at + 1, 3, order, 0, 0]
      :merged(order, into) => [number, at + 1, 4, order, into, 0]
      :divided(order, out_of) => [number, at + 1, 5, order, out_of, 0]
      :dissolved(order) => [number, at + 1, 6, order, 0, 0]
      :assigned(report) => [number, at + 1, 8, report, 0, 0]
      :closed(report) => [number, at + 1, 10, report, 0, 0]
      :released(report) => [number, at + 1, 12, report, 0, 0]
    })
  }

  Entry { number, change, announcements }
}

fn change_of(row: [Int]) -> Change? {
  match row[2] {
    1 => :add(try ReportNumber.of(row[3]), try point_of(row[4], row[5]))
    2 => :close(try ReportNumber.of(row[3]))
    7 => :dispatch(try JobNumber.of(row[3]), try OrderNumber.of(row[4]))
    9 => :finish(try JobNumber.of(row[3]))
    11 => :cancel(try JobNumber.of(row[3]))
    13 => :sweep(try JobNumber.of(row[3]), try Area.between(try unpack(row[4]), try unpack(row[5])))
    else => none
  }
}

fn announcement_of(row: [Int]) -> Announcement? {
  match row[2] {
    3 => :created(try OrderNumber.of(row[3]))
    4 => :merged(try OrderNumber.of(row[3]), try OrderNumber.of(row[4]))
    5 => :divided(try OrderNumber.of(row[3]), try OrderNumber.of(row[4]))
    6 => :dissolved(try OrderNumber.of(row[3]))
    8 => :assigned(try ReportNumber.of(row[3]))
    10 => :closed(try ReportNumber.of(row[3]))
    12 => :released(try ReportNumber.of(row[3]))
    else => none
  }
}

// Visits the changes that came after this many. Only the start of the next change, or the end of
// the log, shows that a change is whole. So the one just before any damage isn't visited.
pub fn Store.scan_log(edit self, count: Int, visit: fn(Entry)) {
  // An empty answer says that the caller is up to date, so it can't be given to one who's ahead.
  proved require 0 <= count <= @changes_made

  if count == @changes_made { return }
  var latest: Entry? = none
  log.scan(edit @file, [count + 1], [], row => {
    number = ChangeNumber.of(row[0]) else fail bad_row("change {row[0]}")
    if row[1] == 0 {
      next = Entry { number, change: change_of(row) else fail bad_row("change {number}") }
      if replace(edit latest, next) is some(whole) { visit(whole) }
    } else if edit latest is some(entry) and entry.number == number {
      entry.announcements.push(announcement_of(row) else fail bad_row("change {number}"))
    } else {
      fail bad_row("change {number}")
    }
  })

  if latest is some(whole) { visit(whole) }
}

pub fn Store.log_after(edit self, count: Int) -> List<Entry> {
  proved require 0 <= count <= @changes_made

  var entries = List<Entry>()
  @scan_log(count, entry => entries.push(entry))
  entries
}
