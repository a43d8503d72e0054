import ./samples { filled }

const head = Head { salt: 77, commits: 10, page_count: 4 }

// Each commit writes page 1 and a page of its own.
fn pages_of(commit: Int) -> Map<Int, Page> {
  Map.of_pairs([(1, filled(commit)), (commit, filled(-commit))])
}

// Commits 11, 12 and 13.
fn sample(confirmed: Int = 12) -> List<u8> {
  var out = begin(head, [1, 11], pages_of(11))
  for commit in 12..=13 {
    put_commit(edit out, head, commit, 2 * (commit - 11), [1, commit], pages_of(commit))
    (at, bytes) = confirmation(head, commit)
    if commit <= confirmed { out[at..at + bytes.size].copy_from(bytes) }
  }

  out
}

// The same commits, as a build from before the confirmations wrote them.
fn old_sample() -> List<u8> {
  var out = List<u8>()
  pages.seal(edit out, [77, 10, 4], 0)
  for commit in 11..=13 {
    pages.seal(edit out, [commit, 0, 1] + filled(commit), 77)
    pages.seal(edit out, [commit, 1, commit] + filled(-commit), 77)
  }

  out
}

// Either of them, with commit 13 not yet confirmed.
fn each_sample() -> List<u8> {
  if each(false, true) { old_sample() } else { sample() }
}

// Where a whole sample's record begins.
fn record_start(bytes: [u8], index: Int) -> Int { bytes.size - (6 - index) * record_bytes }

test "the latest copy of each page is read back" {
  contents = read(each_sample())
  expect contents.head == head and contents.commits == 13
  expect contents.pages.keys() == [1, 11, 12, 13]
  expect contents.pages.get(1) == filled(13) and contents.pages.get(12) == filled(-12)
  expect read(sample(confirmed: 13)) == contents
}

test "only a commit that's still to be confirmed is left out on request" {
  expect read(sample(), only_confirmed: true).pages.keys() == [1, 11, 12]
  bytes = each(sample(confirmed: 13), old_sample())
  expect read(bytes, only_confirmed: true) == read(bytes)
}

test "a last commit that's cut short is left out whole" {
  bytes = each_sample()
  contents = read(bytes[..record_start(bytes, each(4, 5)) + each(0, 1, 512, record_bytes - 1)])
  expect contents.commits == 12
  expect contents.pages.get(1) == filled(12) and not contents.pages.has(13)
}

test "a last commit with a hole in it is left out, even if its end is there" {
  var bytes = each_sample()
  bytes[record_start(bytes, 4) + 100] ^= 1
  expect read(bytes).commits == 12
}

test "damage before the last commit isn't taken for a crash" {
  var bytes = each_sample()
  bytes[record_start(bytes, each(0..4))] ^= 1
  expect read(bytes) fails Damaged { .. }
}

test "a journal with no readable head is damaged" {
  var bytes = each_sample()
  for at in [0, page_bytes] { bytes[at] ^= 1 }
  expect read(bytes) fails Damaged { what: "the journal's head is unreadable" }
}

test "a journal without its first commit is damaged" {
  bytes = each_sample()
  end = each(0, page_bytes, record_start(bytes, 0), record_start(bytes, 1))
  expect read(bytes[..end]) fails Damaged { .. }
}

test "a record from an older journal is ignored" {
  var bytes = sample(confirmed: 13)
  put_commit(edit bytes, Head { ..head, salt: 76 }, 14, 6, [1], pages_of(14))
  expect read(bytes).commits == 13
}

test "a head from another journal is damage" {
  var bytes = sample()
  (at, other) = confirmation(Head { ..head, salt: 76 }, each(10, 11))
  bytes[at..at + other.size].copy_from(other)
  expect read(bytes) fails Damaged { what: "the journal's head is unreadable" }
}

test "a head that's torn as it confirms a commit loses nothing" {
  commit = each(12, 13)
  var bytes = sample(confirmed: commit)
  bytes.truncate(record_start(bytes, 2 * (commit - 10)))
  bytes[confirmation(head, commit).0] ^= 1
  expect read(bytes).commits == commit
}

test "a confirmed commit that's cut off is damage, even if either head is unreadable too" {
  var bytes = sample(confirmed: 13)
  bytes.truncate(record_start(bytes, each(4, 5)))
  if each(false, true) { bytes[each(0, page_bytes)] ^= 1 }
  expect read(bytes) fails Damaged { what: "commit 13 in the journal is unreadable" }
}
