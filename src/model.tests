// A slow, plain version of the spec, which works everything out afresh after each change. It uses
// the program's types to give its answers, but none of its code.
import ./density { Membership, Report }
import ./grid { Point }
import ./history { Announcement }
import ./store { Order }

pub data Model {
  radius: Int,
  min_neighbors: Int,
  places: Map<Int, Point> = Map(),
  order_of_core: Map<Int, Int> = Map(),
  orders_made: Int = 0,
}

fn distance(a: Point, b: Point) -> Int { (a.x - b.x).pow(2) + (a.y - b.y).pow(2) }

fn Model.place(self, number: Int) -> Point { @places.get(number) else panic("it's open") }

fn Model.neighbors(self, number: Int) -> List<Int> {
  here = @place(number)
  @places.filter_map((other, there) => {
    if other != number and distance(here, there) <= @radius.pow(2) { other } else { none }
  })
}

// Each cluster's cores, by number, and the clusters by their first core.
fn Model.clusters(self) -> List<List<Int>> {
  cores = @places.keys().sorted().filter(number => @neighbors(number).size >= @min_neighbors)
  var left = Set.of(cores), clusters = List<List<Int>>()
  for first in cores {
    if not left.has(first) { continue }
    _ = left.swap_remove(first)
    var cluster: List<Int> = [first], at = 0
    while at < cluster.size {
      for other in @neighbors(cluster[at]) {
        if left.has(other) {
          _ = left.swap_remove(other)
          cluster.push(other)
        }
      }

      at += 1
    }

    clusters.push(cluster.sorted())
  }

  clusters
}

fn Model.next_order(edit self) -> Int {
  @orders_made += 1
  @orders_made
}

pub fn Model.add(edit self, number: Int, at: Point) -> List<Announcement> {
  before = copy @order_of_core
  @places[number] = at
  var announcements = List<Announcement>()
  for cluster in @clusters()
      .sorted_by(cores => cores.first_where(core => not before.has(core)) else 0) {
    earlier = cluster.filter_map(core => before.get(core))
    orders = Set.of(earlier).keys().sorted()
    kept = orders.min_by(order => (-earlier.count(each => each == order), order)) else @next_order()
    if orders.is_empty() { announcements.push(:created(kept)) }
    for order in orders {
      if order != kept { announcements.push(:merged(order, kept)) }
    }

    for core in cluster { @order_of_core[core] = kept }
  }

  announcements
}

pub fn Model.close(edit self, number: Int) -> List<Announcement> { @close_all([number]) }

pub fn Model.close_all(edit self, numbers: [Int]) -> List<Announcement> {
  before = replace(edit @order_of_core, Map())
  for number in numbers { _ = @places.swap_remove(number) }
  clusters = @clusters()
  var announcements = List<Announcement>()
  for order in Set.of(before.values()).keys().sorted() {
    pieces = clusters.filter(cores => before.get(cores[0]) == order)
    if pieces.is_empty() { announcements.push(:dissolved(order)) }
    for at, cores in pieces {
      stays = pieces.find_min_by(each => (-each.size, each[0])) == at
      piece_order = if stays { order } else { @next_order() }
      if not stays { announcements.push(:divided(piece_order, order)) }
      for core in cores { @order_of_core[core] = piece_order }
    }
  }

  announcements
}

pub fn Model.reports(self) -> List<Report> {
  @places.keys().sorted().map(number => {
    at = @place(number)
    neighbors = @neighbors(number)
    nearest = if @order_of_core.has(number) {
      number
    } else {
      neighbors
        .filter(other => @order_of_core.has(other))
        .min_by(core => (distance(at, @place(core)), core))
    }

    membership = nearest.map(core => Membership {
      order: @order_of_core.get(core) else panic("it's a core"),
      core,
    })

    Report { number, at, neighbors: neighbors.size, membership }
  })
}

pub fn Model.orders(self) -> List<Order> {
  reports = @reports()
  Set.of(@order_of_core.values()).keys().sorted().map(number => Order {
    number,
    reports: reports.count(report => report.membership?.order == number),
    cores: @order_of_core.count((_, order) => order == number),
  })
}
