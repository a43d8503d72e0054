import random
import system { FakeDisk }
import ./model { Model }
import ./samples { new_store }

with Fs, Disk, FileInfo, FileControl = FakeDisk.new()

// Adds reports along a street, numbered from `first`, and returns all that was announced.
fn add_along(edit db: Store, first: Int, xs: [Int]) -> List<Announcement> {
  var announcements = List<Announcement>()
  for at, x in xs {
    announcements.append(add(edit db, first + at, Point { x, y: 0 }))
  }

  announcements
}

test "an order is created by the report that makes its first core" {
  var db = new_store(10, 2)
  expect add_along(edit db, 1, [0, 10]).is_empty()
  expect add_along(edit db, 3, [20]) == [:created(1)]
  expect db.orders() == [store.Order { number: 1, reports: 3, cores: 1 }]
}

test "in a merger the order with more cores stays, and of two equal ones, the older" {
  var db = new_store(10, 1)
  expect add_along(edit db, 1, [0, 1, 20, 21, 22, 60, 61, 80, 81]).size == 4
  expect add_along(edit db, 10, [10, 70]) == [:merged(1, 2), :merged(4, 3)]
}

test "a report that's no core can create two orders, and it goes to the lower of its tied cores" {
  var db = new_store(10, 3)
  expect add_along(edit db, 1, [10, 15, 16, -10, -15, -16]).is_empty()
  expect add_along(edit db, 7, [0]) == [:created(1), :created(2)]
  expect db.report(7, Point { x: 0, y: 0 }).membership == Membership { order: 1, core: 1 }
}

// The reports without their orders' numbers, with each order named by its first core instead.
fn clusters_of(edit db: Store) -> List<Report> {
  db.reports().map(report => Report {
    ..report,
    membership: report.membership.map(was => {
      first = db.members(was.order).first_where(each => db.density.is_core(each))
        else panic("it has a core")
      Membership { ..was, order: first.number }
    }),
  })
}

test "additions agree with the model, and another order of arrival gives the same clusters" (
  seed: u16,
) {
  var rng = random.new(seed)
  (radius, min_neighbors) = (1 + rng.below(12), rng.below(6))
  var reports = List.filled_by(40, at => {
    (at + 1, Point { x: rng.below(6 * radius) - 3 * radius, y: rng.below(5 * radius) - radius })
  })

  var db = new_store(radius, min_neighbors), plain = Model { radius, min_neighbors }
  rng.shuffle(edit reports)
  for (number, at) in reports {
    expect add(edit db, number, at) == plain.add(number, at)
    expect db.reports() == plain.reports() and db.orders() == plain.orders()
  }

  var other = new_store(radius, min_neighbors, folder: "other")
  rng.shuffle(edit reports)
  for (number, at) in reports { _ = add(edit other, number, at) }
  expect clusters_of(edit other) == clusters_of(edit db)
}
