import random
import system { FakeDisk }

with Fs, Disk, FileInfo, FileControl = FakeDisk.new()

// Only 4 rows fit in a leaf and 5 in a branch, so a few hundred rows make a deep tree.
const wide = Tree { root: 1, key_columns: 100, columns: 120 }

fn new_file() -> Pager {
  pager.create("db", [wide.page([])])
  pager.open("db", :writing)
}

fn key_of(n: Int) -> List<Int> { [n.floor_div(10), n.floor_mod(10)] + List.filled(98, 0) }
fn row_of(n: Int, value: Int) -> List<Int> { key_of(n) + List.filled(20, value) }

fn scanned(edit file: Pager, low: [Int], high: [Int]) -> List<(Int, Int)> {
  var found = List<(Int, Int)>()
  wide.scan(edit file, low, high, row => found.push((row[0] * 10 + row[1], row[119])))
  found
}

fn expect_every_page_is_used_or_free(edit file: Pager) {
  var seen = file.free_pages()
  wide.check(edit file, edit seen)
  expect seen.size == file.page_count() - 1
}

test "a tree agrees with a map, as it grows and shrinks to nothing" (seed: u8) {
  var rng = random.new(seed), file = new_file(), model = Map<Int, Int>()
  for step in 0..600 {
    n = rng.below(200) - 100
    if rng.below(600) > step {
      wide.put(edit file, row_of(n, step))
      model[n] = step
    } else {
      wide.remove(edit file, key_of(n))
      _ = model.swap_remove(n)
    }

    other = rng.below(200) - 100
    expect wide.get(edit file, key_of(other)) == model.get(other).map(value => row_of(other, value))
    if step % 50 == 0 {
      expect_every_page_is_used_or_free(edit file)
      rows = model.map((key, value) => (key, value)).sorted()
      expect scanned(edit file, [], []) == rows
      expect scanned(edit file, [-3, 5], [4]) == rows.filter(row => -25 <= row.0 < 50)
    }
  }

  for n, _ in model { wide.remove(edit file, key_of(n)) }
  expect scanned(edit file, [], []).is_empty()
  expect file.free_pages().size == file.page_count() - 2
}

test "rows that come in order fill their pages" {
  var file = new_file()
  for n in 0..100 { wide.put(edit file, row_of(n, n)) }
  expect_every_page_is_used_or_free(edit file)
  expect file.page_count() == 1 + 25 + 5 + 1
}

test "a branch that leads back to itself is damage, and not an endless walk" {
  var file = new_file()
  file.put(1, wide.page(key_of(0) + [1], level: 1))
  expect wide.get(edit file, key_of(0)) fails Damaged { what: "page 1 doesn't fit in its table" }
}

test "check finds rows that are out of order" {
  var file = new_file(), seen = Set<Int>()
  file.put(1, wide.page(row_of(2, 0) + row_of(1, 0)))
  expect wide.check(edit file, edit seen) fails Damaged { what: "page 1 is out of order" }
}

test "another table's page is damage, and not a source of rows" {
  var file = new_file()
  file.put(1, Tree { ..wide, root: 2 }.page(row_of(0, 0)))
  expect wide.get(edit file, key_of(0)) fails Damaged { what: "page 1 doesn't fit in its table" }
}

// Its root has the keys below 5 on page 2, and the rest on page `right`.
fn checked_with_leaves(left_key: Int, right_key: Int, right: Int) {
  var file = new_file(), seen = Set<Int>()
  for key in [left_key, right_key] { _ = file.allocate(wide.page(row_of(key, 0))) }
  file.put(1, wide.page(key_of(0) + [2] + key_of(5) + [right], level: 1))
  wide.check(edit file, edit seen)
}

expect checked_with_leaves(4, 5, right: 3) succeeds
expect checked_with_leaves(5, 5, right: 3) fails Damaged { what: "page 2 is out of order" }
expect checked_with_leaves(4, 4, right: 3) fails Damaged { what: "page 3 is out of order" }
expect checked_with_leaves(4, 5, right: 2) fails Damaged { what: "page 2 is used twice" }
