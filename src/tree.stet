// A table of rows of numbers, sorted by their leading columns, as a B+ tree of pages.
//
// A page holds its table's root, its level (0 for a leaf), its number of rows, and then the rows.
// A branch's row is a key and a child, which has the keys from there to the next row's. The first
// row's key is ignored. A page is freed when it's empty, and half-empty ones aren't joined.
import ./pager { Pager }
import ./pages { Damaged, Page, page_words }

// The root never moves, so it also names the table.
pub data Tree { root: Int, key_columns: Size, columns: Size }

const level_at = 1
const count_at = 2
const rows_at = 3
const max_levels = 64

// A view of a page.
type Node { level: Int, width: Size, count: Size, words: [Int] }

// The way to a page. Levels only go down, so that no damage can make a walk go in circles.
data Link { number: Int, above: Int }

fn Tree.top(self) -> Link { Link { number: @root, above: max_levels } }

fn Tree.width(self, level: Int) -> Size {
  if level == 0 { @columns } else { @key_columns + 1 }
}

// Returns a page with these rows, which are laid end to end.
pub fn Tree.page(self, rows: [Int], level: Int = 0) -> Page {
  var page = pages.blank()
  page[..rows_at].copy_from([@root, level, rows.size / @width(level)])
  page[rows_at..rows_at + rows.size].copy_from(rows)
  page
}

// Returns the first row of the page, if that's one of this table's leaves.
pub fn Tree.first_row(self, page: Page) -> List<Int>? {
  if page[0] != @root or page[level_at] != 0 or page[count_at] < 1 { return none }
  page[rows_at..rows_at + @columns].list()
}

// Makes an empty table in a free page, and returns its root.
pub fn plant(edit file: Pager) -> Int {
  var page = pages.blank()
  root = file.allocate(page)
  page[0] = root
  file.put(root, page)
  root
}

fn Tree.view<R: Owned, E>(
  self,
  edit file: Pager,
  link: Link,
  look: fn(Node) -> R fails E | Damaged,
) -> R {
  file.read(link.number, page => {
    (level, count) = (page[level_at], page[count_at])
    width = @width(level)
    if page[0] != @root
        or not 0 <= level < link.above
        or not Int(level > 0) <= count <= (page_words - rows_at) / width {
      fail Damaged { what: "page {link.number} doesn't fit in its table" }
    }

    look(Node { level, width, count, words: page[rows_at..rows_at + count * width] })
  })
}

fn Node.row(self, at: Int) -> [Int] { @words[at * @width..(at + 1) * @width] }

fn Node.child(self, at: Int) -> Link { Link { number: @row(at)[@width - 1], above: @level } }

// Returns the first row that's at or after `key`, or with `is_past`, the first that's after it.
// Only as many columns as the key has are compared.
fn Node.search(self, key: [Int], is_past: Bool) -> Size {
  var low = Int(@level > 0), high = @count
  while low < high {
    middle = (low + high) / 2
    start = @row(middle)[..key.size]
    if start < key or (is_past and start == key) { low = middle + 1 } else { high = middle }
  }

  low
}

// Where a key leads within one page.
type Step = down(at: Size, child: Link, is_last: Bool) | found(at: Size) | absent(at: Size)

fn Tree.step(self, edit file: Pager, link: Link, key: [Int]) -> Step {
  @view(edit file, link, node => {
    after = node.search(key, is_past: true)
    if node.level > 0 {
      return Step.down(after - 1, node.child(after - 1), after == node.count)
    }

    if after > 0 and node.row(after - 1).starts_with(key) {
      :found(after - 1)
    } else {
      :absent(after)
    }
  })
}

pub fn Tree.get(self, edit file: Pager, key: [Int]) -> List<Int>? {
  require key.size == @key_columns

  var link = @top()
  loop {
    match @step(edit file, link, key) {
      :down(_, child, _) => link = child
      :found(at) => return @view(edit file, link, node => node.row(at).list())
      :absent(_) => return none
    }
  }
}

// Visits the rows from `low` to `high` in order, with both included. A bound may have only the
// first columns of a key, or none of them.
pub fn Tree.scan<E>(
  self,
  edit file: Pager,
  low: [Int],
  high: [Int],
  visit: fn([Int]) fails E | Damaged,
) {
  var waiting: List<Link> = [@top()]
  while waiting.pop() is some(link) {
    @view(edit file, link, node => {
      (first, end) = (node.search(low, is_past: false), node.search(high, is_past: true))
      if node.level == 0 {
        for at in first..end { visit(node.row(at)) }
      } else {
        for at in reverse first - 1..end { waiting.push(node.child(at)) }
      }
    })
  }
}

// Adds the row, or replaces the one with its key.
pub fn Tree.put(self, edit file: Pager, row: [Int]) {
  require row.size == @columns

  right = @put_below(edit file, @top(), row, is_rightmost: true) else return

  // The root has split, so its left half moves out, and it becomes a branch above both halves.
  left = file.read(@root, page => copy page)
  level = left[level_at]
  var rows = copy left[rows_at..rows_at + @key_columns]
  rows.push(file.allocate(left))
  rows.extend(right)
  file.put(@root, @page(rows, level + 1))
}

// If the page splits, this returns the parent's row for the new half.
fn Tree.put_below(
  self,
  edit file: Pager,
  link: Link,
  row: [Int],
  is_rightmost: Bool,
) -> List<Int>? {
  match @step(edit file, link, row[..@key_columns]) {
    :found(at) => {
      start = rows_at + at * @columns
      file.change(link.number)[start..start + @columns].copy_from(row)
      none
    }
    :absent(at) => @insert(edit file, link.number, at, row, is_rightmost)
    :down(at, child, is_last) => {
      right = try @put_below(edit file, child, row, is_rightmost and is_last)
      @insert(edit file, link.number, at + 1, right, is_rightmost)
    }
  }
}

fn Tree.insert(
  self,
  edit file: Pager,
  number: Int,
  at: Size,
  row: [Int],
  is_rightmost: Bool,
) -> List<Int>? {
  edit page = file.change(number)
  (level, count) = (page[level_at], page[count_at])
  (start, end) = (rows_at + at * row.size, rows_at + count * row.size)
  if end + row.size <= page_words {
    page.copy_items(start, start + row.size, end - start)
    page[start..start + row.size].copy_from(row)
    page[count_at] += 1
    return none
  }

  var rows = copy page[rows_at..start]
  rows.extend(row)
  rows.extend(page[start..end])

  // A table that only grows at its end, as the log does, keeps its pages full.
  cut = row.size * if is_rightmost and at == count { count } else { (count + 1) / 2 }
  page = @page(rows[..cut], level)
  var parents_row = copy rows[cut..cut + @key_columns]
  parents_row.push(file.allocate(@page(rows[cut..], level)))
  parents_row
}

// Removes the row with this key, if there is one.
pub fn Tree.remove(self, edit file: Pager, key: [Int]) {
  require key.size == @key_columns

  if @remove_below(edit file, @top(), key) { file.put(@root, @page([])) }
}

// Returns whether that left the page empty.
fn Tree.remove_below(self, edit file: Pager, link: Link, key: [Int]) -> Bool {
  match @step(edit file, link, key) {
    :absent(_) => false
    :found(at) => @delete(edit file, link.number, at)
    :down(at, child, _) => {
      if not @remove_below(edit file, child, key) { return false }
      file.free(child.number)
      @delete(edit file, link.number, at)
    }
  }
}

fn Tree.delete(self, edit file: Pager, number: Int, at: Size) -> Bool {
  edit page = file.change(number)
  width = @width(page[level_at])
  (start, end) = (rows_at + at * width, rows_at + page[count_at] * width)
  page.copy_items(start + width, start, end - start - width)
  page[end - width..end].fill(0)
  page[count_at] -= 1
  page[count_at] == 0
}

// Checks that each row is where a search would look for it, and adds the table's pages to `seen`.
pub fn Tree.check(self, edit file: Pager, edit seen: Set<Int>) {
  @check_below(edit file, edit seen, @top(), [], none)
}

fn Tree.check_below(
  self,
  edit file: Pager,
  edit seen: Set<Int>,
  link: Link,
  low: [Int],
  high: [Int]?,
) {
  if seen.has(link.number) { fail Damaged { what: "page {link.number} is used twice" } }
  seen.add(link.number)
  (keys, children) = @view(
    edit file,
    link,
    node => (
      List.filled_by(node.count, at => node.row(at)[..@key_columns].list()),
      List.filled_by(if node.level > 0 { node.count } else { 0 }, at => node.child(at)),
    ),
  )

  first = Int(not children.is_empty())
  for at in first..keys.size {
    is_rising = if at == first { low <= keys[at][..] } else { keys[at - 1] < keys[at] }
    if not is_rising or (high is some(limit) and keys[at][..] >= limit) {
      fail Damaged { what: "page {link.number} is out of order" }
    }
  }

  for at, child in children {
    next: [Int]? = if at + 1 < keys.size { keys[at + 1][..] } else { high }
    @check_below(edit file, edit seen, child, if at == 0 { low } else { keys[at][..] }, next)
  }
}
