// The format of the journal: two copies of a head, and then each commit's pages in full.
//
// The heads and the first commit are saved together, atomically. Each later commit is appended and
// synced, and then confirmed in one of the heads, which take turns. That's synced too before anyone
// is told. So a crash can tear a commit that isn't confirmed yet, or the head that was confirming a
// whole one, and anything else that's missing is damage.
import ./pages { Damaged, Page, page_bytes }

// `commits` and `page_count` describe the page file when the journal began. `salt` seeds the
// records' checksums, so that a disk block left from an older journal doesn't pass for this one's.
pub data Head { salt: Int, commits: Size, page_count: Size }

// What the whole commits add up to: the latest copy of each page.
pub data Contents { head: Head, commits: Size, pages: Map<Int, Page> }

// What comes before the records, and how to read those. It has all that differs between formats.
data Start {
  head: Head,
  size: Size,           // in bytes
  seals_places: Bool,   // whether a record's checksum depends on its place, as well as on the salt
  last_required: Int,   // A journal that lacks this commit is damaged.
  last_confirmed: Int,  // Nobody has been told of a commit after this one.
}

data Record { commit: Int, is_last: Bool, number: Int, page: Page }

const heads_bytes = 2 * page_bytes
const old_head_bytes = 32
const record_bytes = 24 + page_bytes

// Each head has a page of its own, so that a torn write reaches nothing else.
fn put_head(edit out: List<u8>, head: Head, confirmed: Int, side: Int) {
  var page = pages.blank()
  page[..4].copy_from([head.salt, head.commits, head.page_count, confirmed])
  pages.seal(edit out, page, side)
}

// Returns a journal with one commit, of the pages that have these numbers.
pub fn begin(head: Head, numbers: [Int], changed: Map<Int, Page>) -> List<u8> {
  var out = List<u8>()
  for side in 0..2 { put_head(edit out, head, head.commits + 1, side) }
  put_commit(edit out, head, head.commits + 1, 0, numbers, changed)
  out
}

// `earlier` counts the records before this commit's. Each is sealed with its place.
pub fn put_commit(
  edit out: List<u8>,
  head: Head,
  commit: Int,
  earlier: Size,
  numbers: [Int],
  changed: Map<Int, Page>,
) {
  for at, number in numbers {
    var words: List<Int> = [commit, Int(at == numbers.size - 1), number]
    words.extend(changed.get(number) else panic("a page stays in memory until its checkpoint"))
    pages.seal(edit out, words, head.salt ^ (earlier + at))
  }
}

// Returns where to write, and what, to say that this commit is on the disk.
pub fn confirmation(head: Head, commit: Size) -> (Size, List<u8>) {
  var out = List<u8>()
  side = commit % 2
  put_head(edit out, head, commit, side)
  (side * page_bytes, out)
}

fn head_of(words: [Int]) -> Head? {
  Head { salt: words[0], commits: try Size.of(words[1]), page_count: try Size.of(words[2]) }
}

// Returns the head, and the commit that it confirms.
fn read_head(bytes: [u8], side: Int) -> (Head, Size)? {
  heads = try bytes.slice(0, heads_bytes)
  words = try pages.unseal(heads[side * page_bytes..][..page_bytes], side)
  (try head_of(words), try Size.of(words[3]))
}

fn read_start(bytes: [u8]) -> Start? {
  match (read_head(bytes, 0), read_head(bytes, 1)) {
    (some((head, first)), some((other, second))) => {
      if head != other { return none }
      start_confirming(head, max(first, second))
    }

    // The one that's unreadable may have confirmed the next commit.
    (some((head, commit)), none) | (none, some((head, commit))) => {
      start_confirming(head, try Size.of(commit + 1))
    }
    (none, none) => read_old_start(bytes)
  }
}

fn start_confirming(head: Head, commit: Size) -> Start {
  Start {
    head,
    size: heads_bytes,
    seals_places: true,
    last_required: commit,
    last_confirmed: commit,
  }
}

// Builds from before the confirmations wrote one short head. Only the commit that was saved with it
// is sure to be there, but any whole one may have been printed, so each counts as confirmed.
fn read_old_start(bytes: [u8]) -> Start? {
  words = try pages.unseal(try bytes.slice(0, old_head_bytes), 0)
  head = try head_of(words)
  Start {
    head,
    size: old_head_bytes,
    seals_places: false,
    last_required: head.commits + 1,
    last_confirmed: Int.max_value(),
  }
}

fn Start.seed(self, place: Size) -> Int {
  if @seals_places { @head.salt ^ place } else { @head.salt }
}

fn read_record(bytes: [u8], seed: Int) -> Record? {
  if bytes.size != record_bytes { return none }
  words = try pages.unseal(bytes, seed)
  Record { commit: words[0], is_last: words[1] == 1, number: words[2], page: copy words[3..] }
}

// Leaves out a torn last commit, or with `only_confirmed` any that's still to be confirmed. Fails
// for any damage that a crash can't have caused.
pub fn read(bytes: [u8], only_confirmed: Bool = false) -> Contents {
  start = read_start(bytes) else fail Damaged { what: "the journal's head is unreadable" }
  var contents = Contents { head: start.head, commits: start.head.commits, pages: Map() }
  var pending = List<Record>(), is_torn = false
  for place, chunk in bytes[start.size..].chunks(record_bytes) {
    if only_confirmed and contents.commits == start.last_confirmed { break }
    record = read_record(chunk, start.seed(place)) else {
      is_torn = true
      continue
    }

    if record.commit != contents.commits + 1 { fail missing(contents.commits + 1) }
    is_whole = record.is_last and not is_torn
    pending.push(record)
    if is_whole {
      for each in replace(edit pending, []) { contents.pages[each.number] = each.page }
      contents.commits += 1
    }
  }

  if contents.commits < start.last_required { fail missing(contents.commits + 1) }
  contents
}

fn missing(commit: Int) -> Damaged {
  Damaged { what: "commit {commit} in the journal is unreadable" }
}
