// The format of the journal: a head, and then each commit's pages in full.
//
// The head and the first commit are saved together, atomically. Each later commit is appended and
// synced before the next begins, so a crash can tear only the last.
import ./pages { Damaged, Page, page_bytes }

// `commits` and `page_count` describe the page file when the journal began. `salt` seeds the
// records' checksums, so that a disk block left from an older journal doesn't pass for this one's.
pub data Head { salt: Int, commits: Size, page_count: Size }

// What the whole commits add up to: the latest copy of each page. They end at the byte `size`.
pub data Contents { head: Head, commits: Size, pages: Map<Int, Page>, size: Size }

data Record { commit: Int, is_last: Bool, number: Int, page: Page }

const head_bytes = 32
const record_bytes = 24 + page_bytes

pub fn put_head(edit out: List<u8>, head: Head) {
  pages.seal(edit out, [head.salt, head.commits, head.page_count], 0)
}

// `is_last` marks the page that completes the commit.
pub fn put_page(
  edit out: List<u8>,
  head: Head,
  commit: Int,
  is_last: Bool,
  number: Int,
  page: Page,
) {
  var words: List<Int> = [commit, Int(is_last), number]
  words.extend(page)
  pages.seal(edit out, words, head.salt)
}

fn read_head(bytes: [u8]) -> Head? {
  [salt, commits, page_count] = try pages.unseal(try bytes.slice(0, head_bytes), 0) else return none
  Head { salt, commits: try Size.of(commits), page_count: try Size.of(page_count) }
}

fn read_record(bytes: [u8], head: Head) -> Record? {
  if bytes.size != record_bytes { return none }
  words = try pages.unseal(bytes, head.salt)
  Record { commit: words[0], is_last: words[1] == 1, number: words[2], page: copy words[3..] }
}

// Leaves out a torn last commit. Fails for any damage that a crash can't have caused.
pub fn read(bytes: [u8]) -> Contents {
  head = read_head(bytes) else fail Damaged { what: "the journal's head is unreadable" }
  var contents = Contents { head, commits: head.commits, pages: Map(), size: head_bytes }
  var pending = List<Record>(), is_torn = false, end = head_bytes
  for chunk in bytes[head_bytes..].chunks(record_bytes) {
    end += chunk.size
    record = read_record(chunk, head) else {
      is_torn = true
      continue
    }

    if record.commit != contents.commits + 1 { fail missing(contents.commits + 1) }
    is_whole = record.is_last and not is_torn
    pending.push(record)
    if is_whole {
      for each in replace(edit pending, []) { contents.pages[each.number] = each.page }
      contents.commits += 1
      contents.size = end
    }
  }

  if contents.commits == head.commits { fail missing(head.commits + 1) }
  contents
}

fn missing(commit: Int) -> Damaged {
  Damaged { what: "commit {commit} in the journal is unreadable" }
}
