const head = Head { salt: 77, commits: 10, page_count: 4 }

fn filled(word: Int) -> Page { List.filled(pages.page_words, word) }

// Commits 11, 12 and 13, each of which writes page 1 and a page of its own.
fn sample() -> List<u8> {
  var out = List<u8>()
  put_head(edit out, head)
  for commit in 11..=13 {
    put_page(edit out, head, commit, false, 1, filled(commit))
    put_page(edit out, head, commit, true, commit, filled(-commit))
  }

  out
}

fn record_start(index: Int) -> Int { head_bytes + index * record_bytes }

test "the latest copy of each page is read back" {
  contents = read(sample())
  expect contents.head == head and contents.commits == 13 and contents.size == sample().size
  expect contents.pages.keys() == [1, 11, 12, 13]
  expect contents.pages.get(1) == filled(13) and contents.pages.get(12) == filled(-12)
}

test "a last commit that's cut short is left out whole" {
  contents = read(sample()[..record_start(each(4, 5)) + each(0, 1, 512, record_bytes - 1)])
  expect contents.commits == 12 and contents.size == record_start(4)
  expect contents.pages.get(1) == filled(12) and not contents.pages.has(13)
}

test "a last commit with a hole in it is left out, even if its end is there" {
  var bytes = sample()
  bytes[record_start(4) + 100] ^= 1
  expect read(bytes).commits == 12
}

test "damage before the last commit isn't taken for a crash" {
  var bytes = sample()
  bytes[each(0, record_start(0), record_start(1), record_start(2), record_start(3))] ^= 1
  expect read(bytes) fails Damaged { .. }
}

test "a journal without its first commit is damaged" {
  expect read(sample()[..each(0, head_bytes, record_start(1))]) fails Damaged { .. }
}

test "a record from an older journal is ignored" {
  var bytes = sample()
  put_page(edit bytes, Head { ..head, salt: 76 }, 14, true, 1, filled(14))
  expect read(bytes).commits == 13
}
