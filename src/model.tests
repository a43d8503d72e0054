// A slow, plain version of the spec, which works everything out afresh after each change. It uses
// the program's types to give its answers, but none of its code.
import ./density { Membership, Report }
import ./grid { Point }
import ./history { Announcement }
import ./store { Order }
import ./waiting { Waiting }

pub data Model {
  radius: Int,
  min_neighbors: Int,
  places: Map<Int, Point> = Map(),
  order_of_core: Map<Int, Int> = Map(),
  orders_made: Int = 0,
  jobs_out: Map<Int, List<Int>> = Map(),  // all that each was given, even what's closed by now
}

fn distance(a: Point, b: Point) -> Int { (a.x - b.x).pow(2) + (a.y - b.y).pow(2) }

fn Model.place(self, number: Int) -> Point { @places.get(number) else panic("it's open") }

fn Model.neighbors(self, number: Int) -> List<Int> {
  here = @place(number)
  @places.filter_map((other, there) => {
    if other != number and distance(here, there) <= @radius.pow(2) { other } else { none }
  })
}

// Each cluster's cores, by number, and the clusters by their first core.
fn Model.clusters(self) -> List<List<Int>> {
  cores = @places.keys().sorted().filter(number => @neighbors(number).size >= @min_neighbors)
  var left = Set.of(cores), clusters = List<List<Int>>()
  for first in cores {
    if not left.has(first) { continue }
    _ = left.swap_remove(first)
    var cluster: List<Int> = [first], at = 0
    while at < cluster.size {
      for other in @neighbors(cluster[at]) {
        if left.has(other) {
          _ = left.swap_remove(other)
          cluster.push(other)
        }
      }

      at += 1
    }

    clusters.push(cluster.sorted())
  }

  clusters
}

fn Model.next_order(edit self) -> Int {
  @orders_made += 1
  @orders_made
}

pub fn Model.add(edit self, number: Int, at: Point) -> List<Announcement> {
  before = copy @order_of_core
  @places[number] = at
  var announcements = List<Announcement>()
  for cluster in @clusters()
      .sorted_by(cores => cores.first_where(core => not before.has(core)) else 0) {
    earlier = cluster.filter_map(core => before.get(core))
    orders = Set.of(earlier).keys().sorted()
    kept = orders.min_by(order => (-earlier.count(each => each == order), order)) else @next_order()
    if orders.is_empty() { announcements.push(:created(kept)) }
    for order in orders {
      if order != kept { announcements.push(:merged(order, kept)) }
    }

    for core in cluster { @order_of_core[core] = kept }
  }

  announcements
}

pub fn Model.close(edit self, number: Int) -> List<Announcement> { @close_all([number]) }

pub fn Model.close_all(edit self, numbers: [Int]) -> List<Announcement> {
  before = replace(edit @order_of_core, Map())
  for number in numbers { _ = @places.swap_remove(number) }
  clusters = @clusters()
  var announcements = List<Announcement>()
  for order in Set.of(before.values()).keys().sorted() {
    pieces = clusters.filter(cores => before.get(cores[0]) == order)
    if pieces.is_empty() { announcements.push(:dissolved(order)) }
    for at, cores in pieces {
      stays = pieces.find_min_by(each => (-each.size, each[0])) == at
      piece_order = if stays { order } else { @next_order() }
      if not stays { announcements.push(:divided(piece_order, order)) }
      for core in cores { @order_of_core[core] = piece_order }
    }
  }

  announcements
}

pub fn Model.reports(self) -> List<Report> {
  @places.keys().sorted().map(number => {
    at = @place(number)
    neighbors = @neighbors(number)
    nearest = if @order_of_core.has(number) {
      number
    } else {
      neighbors
        .filter(other => @order_of_core.has(other))
        .min_by(core => (distance(at, @place(core)), core))
    }

    membership = nearest.map(core => Membership {
      order: @order_of_core.get(core) else panic("it's a core"),
      core,
    })

    Report { number, at, neighbors: neighbors.size, membership }
  })
}

pub fn Model.orders(self) -> List<Order> {
  reports = @reports()
  Set.of(@order_of_core.values()).keys().sorted().map(number => Order {
    number,
    reports: reports.count(report => report.membership?.order == number),
    cores: @order_of_core.count((_, order) => order == number),
  })
}

pub fn Model.reports_in(self, job: Int) -> List<Int> {
  given = @jobs_out.get(job) else return []
  given.filter(number => @places.has(number))
}

pub fn Model.job_of(self, number: Int) -> Int? {
  @jobs_out.keys().first_where(job => @reports_in(job).has(number))
}

fn Model.free_reports(self) -> List<Report> {
  @reports().filter(report => @job_of(report.number) is none)
}

// Returns nothing if it's refused.
pub fn Model.dispatch(edit self, job: Int, order: Int) -> List<Announcement> {
  @give(job, @free_reports().filter(each => each.membership?.order == order))
}

// Returns nothing if it's refused.
pub fn Model.sweep(edit self, job: Int, low: Point, high: Point) -> List<Announcement> {
  @give(job, @free_reports().filter(each => {
    each.at.x.clamp(low.x, high.x) == each.at.x and each.at.y.clamp(low.y, high.y) == each.at.y
  }))
}

fn Model.give(edit self, job: Int, reports: [Report]) -> List<Announcement> {
  given = reports.map(each => Int(each.number))
  if not given.is_empty() { @jobs_out[job] = given }
  given.map(number => Announcement.assigned(number))
}

pub fn Model.finish(edit self, job: Int) -> List<Announcement> {
  closing = @reports_in(job)
  _ = @jobs_out.swap_remove(job)
  closing.map(number => Announcement.closed(number)) + @close_all(closing)
}

pub fn Model.cancel(edit self, job: Int) -> List<Announcement> {
  freed = @reports_in(job)
  _ = @jobs_out.swap_remove(job)
  freed.map(number => Announcement.released(number))
}

pub fn Model.waiting(self) -> List<Waiting> {
  free = @free_reports()
  var found = List<Waiting>()
  for order in Set.of(@order_of_core.values()).keys().sorted() {
    places = free.filter(each => each.membership?.order == order).map(each => each.at)
    if places.is_empty() { continue }
    (xs, ys) = (places.map(at => at.x).sorted(), places.map(at => at.y).sorted())
    last = places.size - 1
    (low, high) = (Point { x: xs[0], y: ys[0] }, Point { x: xs[last], y: ys[last] })
    found.push(Waiting { order, reports: places.size, low, high })
  }

  found.sorted_by(each => -each.reports)
}
