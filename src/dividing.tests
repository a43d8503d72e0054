import random
import system { FakeDisk }
import ./joining
import ./model { Model }
import ./samples { new_store }

with Fs, Disk, FileInfo, FileControl = FakeDisk.new()

fn close_number(edit db: Store, number: Int) -> List<Announcement> {
  close_numbers(edit db, [number])
}

fn close_numbers(edit db: Store, numbers: [Int]) -> List<Announcement> {
  closing = db.reports().filter(each => numbers.has(each.number))
  expect closing.size == numbers.size
  close(edit db, Map.of(closing, report => (report.number, report.at)))
}

fn orders_of(edit db: Store) -> List<Int> {
  db.reports().map(each => each.membership?.order else 0)
}

test "a street that's cut divides, and the longer end keeps the order" {
  var db = new_store(10, 1, [(0, 0), (10, 0), (20, 0), (30, 0), (40, 0), (50, 0)])
  expect close_number(edit db, 3) == [:divided(2, 1)]
  expect orders_of(edit db) == [2, 2, 1, 1, 1]
  expect close_number(edit db, 1) == [:dissolved(2)]
  expect orders_of(edit db) == [0, 1, 1, 1]
}

test "a short, crowded end keeps the order from a long, thin one, by its size or by a tie" {
  crowd = each(5, 6)
  street = List.filled_by(8, at => (10 * at, 0))
  var db = new_store(10, 1, street + List.filled(crowd, (0, 0)))
  expect close_number(edit db, 2) == [:divided(2, 1)]
  expect orders_of(edit db) == [1] + List.filled(6, 2) + List.filled(crowd, 1)
}

test "a crossing divides in four, and of equal arms the one with the first core keeps the order" {
  arms = [(20, 0), (10, 0), (-10, 0), (-20, 0), (0, 10), (0, 20), (0, -10), (0, -20)]
  var db = new_store(10, 1, [(0, 0)] + arms)
  expect close_number(edit db, 1) == [:divided(2, 1), :divided(3, 1), :divided(4, 1)]
  expect orders_of(edit db) == [1, 1, 2, 2, 3, 3, 4, 4]
}

test "a ring road holds after one cut, and divides at the second" {
  ring = List
    .filled_by(20, at => 10 * at)
    .flat_map(n => [(n, 0), (200, n), (200 - n, 200), (0, 200 - n)])
  var db = new_store(10, 1, ring)
  first = db.orders()[0].number
  expect close_number(edit db, 41).is_empty()
  expect close_number(edit db, 43) == [:divided(db.orders_made, first)]
  expect db.orders().map(order => Int(order.cores)) == [39, 39]
}

test "closing a report that's no core can dissolve two orders" {
  var db = new_store(10, 3, [(10, 0), (15, 0), (16, 0), (-10, 0), (-15, 0), (-16, 0), (0, 0)])
  expect close_number(edit db, 7) == [:dissolved(1), :dissolved(2)]
  expect db.orders().is_empty()
}

test "additions and closures agree with the model" (seed: u16) {
  var rng = random.new(seed)
  (radius, min_neighbors) = (1 + rng.below(12), rng.below(6))
  (width, height) = (1 + rng.below(12 * radius), 1 + rng.below(4 * radius))
  left = rng.choice([-grid.max_coordinate, -radius, grid.max_coordinate - width]) else 0
  var db = new_store(radius, min_neighbors), plain = Model { radius, min_neighbors }

  // The numbers are shuffled, so that a lower number isn't always an earlier report.
  var numbers = List.filled_by(120, at => at + 1)
  rng.shuffle(edit numbers)
  while not (numbers.is_empty() and plain.places.is_empty()) {
    if rng.below(60) >= plain.places.size and numbers.pop() is some(number) {
      at = Point { x: left + rng.below(width), y: rng.below(height) - radius }
      expect joining.add(edit db, number, at) == plain.add(number, at)
    } else if rng.choice(plain.places.keys()) is some(number) {
      expect close_number(edit db, number) == plain.close(number)
    }

    expect db.reports() == plain.reports() and db.orders() == plain.orders()
  }
}

test "reports that are closed together announce no order for a step in between" {
  var db = new_store(10, 1, List.filled_by(9, at => (10 * at, 0)))
  expect close_numbers(edit db, []).is_empty()
  expect close_numbers(edit db, [1, 2, 3, 4]).is_empty()
  expect close_numbers(edit db, [5, 6, 7, 8, 9]) == [:dissolved(1)]
  expect db.orders_made == 1 and db.orders().is_empty()
}

test "the piece with the most cores after the whole change keeps the order" {
  var db = new_store(10, 1, List.filled_by(10, at => (10 * at, 0)))
  expect close_numbers(edit db, [4, 7, 8, 9, 10]) == [:divided(2, 1)]
  expect orders_of(edit db) == [1, 1, 1, 2, 2]
}

test "orders that lose cores together are taken by number" {
  streets = [200, 100, 0].flat_map(y => List.filled_by(5, at => (10 * at, y)))
  var db = new_store(10, 1, streets)
  expect close_numbers(edit db, [13, 9, 7, 3]) == [:divided(4, 1), :dissolved(2), :divided(5, 3)]
}

test "closing any share of a town at once agrees with the model" (seed: u16) {
  var rng = random.new(seed)
  (radius, min_neighbors) = (1 + rng.below(12), rng.below(6))
  (width, height) = (1 + rng.below(16 * radius), 1 + rng.below(4 * radius))
  var db = new_store(radius, min_neighbors), plain = Model { radius, min_neighbors }
  var numbers = List.filled_by(150, at => at + 1)
  rng.shuffle(edit numbers)
  while not numbers.is_empty() {
    while plain.places.size < 70 and numbers.pop() is some(number) {
      at = Point { x: rng.below(width) - radius, y: rng.below(height) - radius }
      expect joining.add(edit db, number, at) == plain.add(number, at)
    }

    share = 1 + rng.below(10)
    closing = plain.places.keys().filter(_ => rng.below(10) < share)
    expect close_numbers(edit db, closing) == plain.close_all(closing)
    expect db.reports() == plain.reports() and db.orders() == plain.orders()
  }
}
