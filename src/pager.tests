import random
import system { FakeDisk }
import ./samples { filled }

with Fs, Disk, FileInfo, FileControl = FakeDisk.new()

fn first_words(access: Access) -> List<Int> {
  var pager = open("db", access, Limits { cache: 1 })
  range_of(1, pager.page_count()).map(number => pager.read(number, page => page[0]))
}

fn range_of(low: Int, high: Int) -> List<Int> { List.filled_by(high - low, at => low + at) }

// Leaves two commits in the journal and a third change unfinished, as a killed run would.
fn crash_after_two_commits() {
  create("db", [filled(1)])
  var pager = open("db", :writing)
  pager.change(1)[0] = 2
  pager.commit()
  _ = pager.allocate(filled(3))
  pager.commit()
  pager.change(1)[0] = 4
}

test "a reader or a writer recovers what was committed, and nothing else" {
  crash_after_two_commits()
  Disk.restart(each(0..4))
  expect first_words(each(Access.all)) == [2, 3]
  expect not io.exists("db/journal")
  expect first_words(:reading) == [2, 3]
}

test "on a full disk, a reader answers from the journal and a writer fails" {
  crash_after_two_commits()
  Fs.free_bytes = 0
  expect first_words(:reading) == [2, 3]
  expect first_words(:writing) fails io.Error { reason: :full, .. }
}

test "a power cut at any point leaves a whole commit, and no older than the last that returned" {
  create("db", [filled(0)])
  Disk.garbles_torn_writes = true
  Disk.power_loss_after = each(0..40)
  var done = 0
  {
    var pager = open("db", :writing, Limits { journal: 6 })
    for round in 1..=4 {
      pager.put(1, filled(round))
      _ = pager.allocate(filled(round))
      pager.commit()
      done = round
      if pager.is_checkpoint_due() { pager.checkpoint() }
    }
  } catch io.Error(_) {}

  Disk.restart(each(0..6))
  words = first_words(:reading)
  expect done <= words[0] <= done + 1
  expect words[1..] == range_of(1, words[0] + 1)
}

test "a freed page is used again" {
  create("db", [filled(1), filled(2), filled(3)])
  var pager = open("db", :writing)
  pager.free(1)
  pager.free(3)
  expect pager.free_pages() == Set.of([1, 3])
  expect [pager.allocate(filled(5)), pager.allocate(filled(6)), pager.allocate(filled(7))]
    == [3, 1, 4]
}

test "a journal isn't replayed onto a later page file" {
  crash_after_two_commits()
  stale = io.read("db/journal")
  {
    var pager = open("db", :writing)
    pager.put(1, filled(9))
    pager.commit()
    pager.checkpoint()
  }

  io.save("db/journal", stale)
  expect first_words(:reading) fails Damaged { what: "the journal doesn't belong to the page file" }
}

test "a store isn't made over another, or opened where there's none" {
  expect first_words(:reading) fails Problem.no_store
  create("db", [filled(1)])
  expect create("db", [filled(2)]) fails Problem.already_a_store
  expect first_words(:reading) == [1]
}

test "after a checkpoint's sync has failed, recovery makes the new pages durable" {
  create("db", [filled(1)])
  {
    var pager = open("db", :writing)
    _ = pager.allocate(filled(2))
    pager.commit()
    Disk.failing_syncs = 1
    expect pager.checkpoint() fails io.Error { .. }
  }

  expect first_words(:reading) == [1, 2]
  Disk.restart(each(0..4))
  expect first_words(:reading) == [1, 2]
}

test "a commit whose sync has failed is recovered whole or not at all, even through a power cut" {
  create("db", [filled(1), filled(1)])
  {
    var pager = open("db", :writing)
    pager.put(1, filled(2))
    pager.commit()
    for number in [1, 2] { pager.put(number, filled(3)) }
    Disk.failing_syncs = 1
    expect pager.commit() fails io.Error { .. }
  }

  Disk.power_loss_after = each(0..14)
  _ = first_words(:reading) catch io.Error(_) { [] }
  Disk.restart(each(0..6))
  words = first_words(:reading)
  expect words == [2, 1] or words == [3, 3]
}

test "a page file of a later version is refused" {
  create("db", [])
  var page = pages.blank(), bytes = List<u8>()
  page[..5].copy_from([magic, newest_version + 1, 0, 1, 0])
  pages.seal(edit bytes, page, 0)
  io.save("db/pages", bytes)
  expect first_words(:writing) fails Problem.unknown_version
}

type Step = allocate | free | put | change | read | commit | checkpoint | kill | power_cut

// Takes random steps in a run of the pager, until one ends it. The maps have each page's first
// word.
fn run_against_map(edit rng: random.Rng, limits: Limits, edit committed: Map<Int, Int>) -> Step {
  var pager = open("db", :writing, limits), words = copy committed
  loop {
    (number, word) = (rng.choice(words.keys()) else 1, rng.below(1_000_000))
    step = rng.choice(Step.all) else panic("there are steps")
    match step {
      :allocate => expect words.put(pager.allocate(filled(word)), word) is none
      :free => if number != 1 {
        pager.free(number)
        _ = words.swap_remove(number)
      }
      :put => {
        pager.put(number, filled(word))
        words[number] = word
      }
      :change => {
        pager.change(number)[0] = word
        words[number] = word
      }
      :read => for used, expected in words { expect pager.read(used, page => page[0]) == expected }
      :commit | :checkpoint => {
        pager.commit()
        committed = copy words
        if step is :checkpoint { pager.checkpoint() }
      }
      :kill | :power_cut => if rng.below(8) == 0 { return step }
    }

    expect pager.page_count() == 1 + words.size + pager.free_pages().size
  }
}

test "pages agree with a map, through reuse, checkpoints and crashes, in any size of cache" (
  seed: u16,
) {
  create("db", [filled(0)])
  var rng = random.new(seed), committed = Map.of_pairs([(1, 0)])
  limits = Limits { cache: rng.choice([1, 3, 100]) else panic("there are sizes") }
  for _ in 0..6 {
    if run_against_map(edit rng, limits, edit committed) is :power_cut { Disk.restart(seed) }
  }
}

test "a freed page that's used again is read as new after a checkpoint" {
  create("db", [filled(1)])
  var pager = open("db", :writing)
  pager.free(1)
  pager.commit()
  pager.checkpoint()
  expect pager.allocate(filled(2)) == 1
  pager.commit()
  pager.checkpoint()
  expect pager.read(1, page => page[0]) == 2
}

test "a checkpoint is due once the journal reaches its limit, and each journal counts anew" {
  create("db", [filled(0)])
  var pager = open("db", :writing, Limits { journal: 6 })
  for round in 1..=9 {
    pager.put(1, filled(round))
    pager.commit()  // That's two pages, with the header.
    expect pager.is_checkpoint_due() == (round % 3 == 0)
    if pager.is_checkpoint_due() { pager.checkpoint() }
    expect io.exists("db/journal") == (round % 3 != 0)
  }
}

// Commits each word to page 1, and returns the journal.
fn journal_after(words: [Int]) -> List<u8> {
  var pager = open("db", :writing)
  for word in words {
    pager.put(1, filled(word))
    pager.commit()
  }

  io.read("db/journal")
}

// After a power cut, a file that was growing can end in blocks that a removed file had.
test "blocks of an older journal at the end of this one are ignored" {
  create("db", [filled(1)])
  older = journal_after([2, 3])

  // If the older journal is lost and not replayed, the next has commits with the same numbers.
  if each(false, true) { io.remove("db/journal") }

  newer = journal_after([4])
  io.save("db/journal", newer + older[newer.size..])
  expect first_words(:reading) == [4]
}

test "a flipped bit in a last commit that has returned is damage" {
  create("db", [filled(1)])
  var bytes = journal_after([2, 3])
  bytes[bytes.size - 100] ^= 1
  io.save("db/journal", bytes)
  access = each(Access.all)
  expect first_words(access) fails Damaged { what: "commit 2 in the journal is unreadable" }
}

test "a journal isn't replayed onto an earlier page file, such as a backup's" {
  create("db", [filled(1)])
  backup = io.read("db/pages")
  _ = journal_after([2])
  _ = journal_after([3])
  io.save("db/pages", backup)
  expect first_words(:reading) fails Damaged { what: "the journal doesn't belong to the page file" }
}

test "a store isn't made beside another's journal" {
  crash_after_two_commits()
  io.remove("db/pages")
  expect create("db", [filled(1)]) fails Problem.already_a_store
}

test "whichever files are left, opening says that there's no store just if one can be made" {
  crash_after_two_commits()
  for name in ["pages", "journal"] {
    if each(false, true) { io.remove("db/{name}") }
  }

  is_missing = {
    _ = first_words(each(Access.all))
    false
  } catch e {
    e is Problem(:no_store)
  }

  if is_missing {
    create("db", [filled(1)])
  } else {
    expect create("db", [filled(1)]) fails Problem.already_a_store
  }
}

test "a page that's in use isn't given out, even if the chain of free pages leads to it" {
  create("db", [filled(1)])
  var pager = open("db", :writing)
  pager.free(1)
  pager.put(1, filled(0))
  expect pager.allocate(filled(2)) fails Damaged { what: "page 1 is both free and in use" }
}

test "a chain of free pages that leads back to itself is damage" {
  create("db", [filled(1)])
  var pager = open("db", :writing)
  pager.free(1)
  pager.free(1)
  expect pager.free_pages() fails Damaged { what: "page 1 is free twice" }
}

test "the header and what's past the last page can't be read as pages" {
  create("db", [filled(1)])
  var pager = open("db", :reading)
  number = each(-1, 0, 2)
  expect pager.read(number, page => page[0]) fails Damaged { what: "there's no page {number}" }
}

test "a run stays with its store when another store takes the folder's name" {
  create("db", [filled(1)])
  create("other", [filled(7)])
  {
    var pager = open("db", :writing)
    pager.put(1, filled(2))
    pager.commit()
    io.rename("db", "moved")
    io.rename("other", "db")
    for word in [3, 4] {
      pager.checkpoint()
      pager.put(1, filled(word))
      pager.commit()
    }
  }

  var moved = open("moved", :reading)
  expect moved.read(1, page => page[0]) == 4
  expect first_words(:reading) == [7]
}

test "a journal isn't replayed onto another store's page file that has had as many commits" {
  crash_after_two_commits()
  create("other", [filled(7), filled(8), filled(9)])
  io.rename("other/pages", "db/pages")
  expect first_words(:reading) fails Damaged { what: "the journal doesn't belong to the page file" }
  io.remove("db/journal")
  expect first_words(:reading) == [7, 8, 9]
}

// Commits a few random changes in one run, which leaves its journal unless it's to `finish`.
fn random_run(edit rng: random.Rng, folder: Path, finish: Bool) {
  var pager = open(folder, :writing)
  for _ in 0..=rng.below(2) {
    page = filled(rng.below(1_000_000))
    if rng.below(4) == 0 { _ = pager.allocate(page) } else { pager.put(1 + rng.below(2), page) }
    pager.commit()
  }

  if finish { pager.checkpoint() }
}

test "a journal is replayed onto just the page file that it began with or led to" (seed: u16) {
  // The other store is either new or a copy, and each may then go its own way.
  var rng = random.new(seed)
  for folder in ["db", "other"] { create("./{folder}", [filled(0), filled(rng.below(2))]) }
  if rng.below(2) == 0 {
    random_run(edit rng, "db", finish: true)
    io.copy_file("db/pages", "other/pages")
  }

  for _ in 0..rng.below(2) { random_run(edit rng, "db", finish: true) }
  for _ in 0..rng.below(3) { random_run(edit rng, "other", finish: true) }
  random_run(edit rng, "db", finish: false)
  (before, left) = (io.read("db/pages"), io.read("db/journal"))
  words = first_words(:reading)
  after = io.read("db/pages")

  for file in [before, after, io.read("other/pages")] {
    io.save("db/pages", file)
    io.save("db/journal", left)
    if file == before or file == after {
      expect first_words(:reading) == words
    } else {
      expect first_words(:reading) fails Damaged { .. }
      expect io.read("db/pages") == file and io.read("db/journal") == left
    }
  }
}

test "a journal is replayed just if the page file's size is one that its own run went through" (
  seed: u16,
) {
  var rng = random.new(seed)
  create("db", [filled(0), filled(0)])
  for _ in 0..rng.below(4) { random_run(edit rng, "db", finish: true) }
  {
    var pager = open("db", :writing)
    for _ in 0..=rng.below(3) {
      pager.put(1, filled(rng.below(1_000_000)))
      for _ in 0..rng.below(3) { _ = pager.allocate(filled(1)) }
      pager.commit()
    }
  }

  (before, left) = (io.read("db/pages"), io.read("db/journal"))
  words = first_words(:reading)
  after = io.read("db/pages")

  edges = [before.size - 1, before.size, after.size, after.size + 1]
  for size in edges.list() + List.filled_by(6, _ => rng.below(2 * after.size)) {
    // Its first page is the old one, the new one or unreadable.
    var file = if rng.below(2) == 0 { copy before } else { copy after }
    if rng.below(2) == 0 { file[..16].fill(0) }
    file.grow_to(size, 7)
    file.truncate(size)
    io.save("db/pages", file)
    io.save("db/journal", left)

    access = rng.choice(Access.all) else panic("there are two")
    if before.size <= size <= after.size {
      expect first_words(access) == words and io.read("db/pages") == after
    } else {
      expect first_words(access) fails Damaged { .. }
      expect io.read("db/pages") == file and io.read("db/journal") == left
    }
  }
}

test "a journal from a build without fingerprints is replayed" {
  create("db", [filled(1)])
  var bytes = List<u8>()
  pages.seal(edit bytes, [5, 0, 2], 0)
  pages.seal(edit bytes, [1, 0, 1] + filled(2), 5)
  pages.seal(edit bytes, [1, 1, 0] + Header { commits: 1, page_count: 2, first_free: 0 }.page(), 5)
  io.save("db/journal", bytes)
  expect first_words(:reading) == [2]
}

// Makes up to four commits in a store whose page 1 has 0, and returns how many of them returned.
// Each counts itself in page 1, and adds a page.
fn commit_until_failure() -> Int {
  var done = 0
  {
    var pager = open("db", :writing)
    for round in 1..=4 {
      pager.put(1, filled(round))
      _ = pager.allocate(filled(round))
      pager.commit()
      done = round
    }

    pager.checkpoint()
  } catch io.Error(_) {}

  done
}

// Returns how many of those commits the store has, each of which has to be whole.
fn commits_found(access: Access) -> Int {
  words = first_words(access)
  expect words[1..] == range_of(1, words[0] + 1)
  words[0]
}

type Harm = cut | cut_at_record | lost_record | zeros | flipped_bit | misplaced_block

fn harm(edit rng: random.Rng, edit bytes: List<u8>) {
  if bytes.size < page_bytes { return }
  (at, blocks) = (rng.below(bytes.size), bytes.size / page_bytes)
  record_bytes = page_bytes + 24
  record = max(0, bytes.size - (1 + rng.below(6)) * record_bytes)
  match rng.choice(Harm.all) else panic("there are harms") {
    :cut => bytes.truncate(at)
    :cut_at_record => bytes.truncate(record)
    :lost_record => bytes.remove_range(record, min(record + record_bytes, bytes.size))
    :zeros => bytes[at..=at + rng.below(bytes.size - at)].fill(0)
    :flipped_bit => bytes[at] ^= 1 << rng.below(8)
    :misplaced_block => {
      (from, to) = (rng.below(blocks) * page_bytes, rng.below(blocks) * page_bytes)
      block = copy bytes[from..from + page_bytes]
      bytes[to..to + page_bytes].copy_from(block)
    }
  }
}

test "whatever harms a journal, what returned is kept, or the store is damaged and untouched" (
  seed: u16,
) {
  // The power may fail in the run, and again in its recovery.
  create("db", [filled(0)])
  var rng = random.new(seed)
  Disk.garbles_torn_writes = true
  Disk.power_loss_after = rng.below(28)
  done = commit_until_failure()
  Disk.restart(rng.below(100))
  Disk.power_loss_after = rng.below(14)
  _ = first_words(:writing) catch io.Error(_) { [] }
  Disk.restart(rng.below(100))
  if not io.exists("db/journal") { return }

  (file, left) = (io.read("db/pages"), io.read("db/journal"))
  expect commits_found(:reading) >= done
  for _ in 0..20 {
    var harmed = copy left
    for _ in 0..=rng.below(3) { harm(edit rng, edit harmed) }
    io.save("db/pages", file)
    io.save("db/journal", harmed)
    found = commits_found(rng.choice(Access.all) else panic("there are two")) catch Damaged(_) {
      expect io.read("db/pages") == file and io.read("db/journal") == harmed
      continue
    }

    expect found >= done
  }
}

test "on a full disk, a reader isn't shown a commit that a failed sync has left off the disk" {
  create("db", [filled(1)])
  {
    var pager = open("db", :writing)
    pager.put(1, filled(2))
    pager.commit()
    pager.put(1, filled(3))
    Disk.failing_syncs = 1
    expect pager.commit() fails io.Error { .. }
  }

  Fs.free_bytes = 0
  shown = first_words(:reading)
  Disk.restart(0)
  expect first_words(:reading) == shown
}

test "whatever failed, what a reader is shown on a full disk isn't lost in silence" {
  create("db", [filled(0)])
  if each(false, true) {
    Disk.failing_changes = [each(0..30)]
  } else {
    Disk.syncs_before_failure = each(0..12)
  }

  done = commit_until_failure()
  (Disk.failing_changes, Disk.syncs_before_failure) = ([], none)

  // There may be room for a new journal, and none for the page file.
  Fs.free_bytes = each(0..12) * page_bytes
  shown = commits_found(:reading)
  expect shown >= done

  Fs.free_bytes = 1_000_000
  if each(false, true) {
    Disk.restart(0)
    expect commits_found(:reading) >= shown
  } else if io.exists("db/journal") {
    bytes = io.read("db/journal")
    io.save("db/journal", bytes[..bytes.size - 1])
    expect (commits_found(:reading) catch Damaged(_) { return }) >= shown
  }
}

test "if the disk fills once a replay has confirmed a commit, a reader is shown all of it" {
  create("db", [filled(0)])
  Disk.syncs_before_failure = 2  // The first commit's save has two.
  expect commit_until_failure() == 1
  Disk.syncs_before_failure = none

  Disk.resize.answer_next(:failed(:full))
  expect commits_found(:reading) == 2 and io.exists("db/journal")
}
