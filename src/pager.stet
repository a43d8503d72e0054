// A file of pages that changes by atomic, durable commits.
//
// A commit goes to the journal. A checkpoint later copies the journal's pages into the page file,
// and then removes the journal. So a journal that's there at the start means that a run was cut
// short, and it's replayed.
//
// A run reaches its files only through the open folder that it has locked. The folder's path could
// come to mean another store at any time.
part turns

import file_details
import io
import system { Disk }
import tasks
import ./journal
import ./pages { Damaged, Page, page_bytes }

pub type Access = reading | writing
pub type Problem = no_store | already_a_store | unknown_version | hard_linked

// Both are counts of pages. Uncommitted pages stay in memory, however many there are.
pub data Limits { cache: Size = 16_384, journal: Size = 16_384 }

// Page 0, which is in every commit. Builds from before the fingerprints leave both of them 0.
data Header {
  commits: Size,
  page_count: Size,
  first_free: Size,              // starts a chain of free pages, or is 0
  fingerprint: Int = 0,          // of every page that has been committed, to tell page files apart
  old_fingerprint: Int = 0,      // the page file's, when this commit's journal began
  version: Int = first_version,  // the oldest format that can hold this store
}

const magic = 0x706f_7468_6f6c_6573  // "potholes"

// A store's version is only raised once it needs to be, so that earlier builds can open it until
// then.
const first_version = 1
pub const version_with_jobs = 2    // Earlier builds wouldn't keep the tables of jobs in step.
pub const version_with_sweeps = 3  // Earlier builds would call a sweep's rows damaged.
const newest_version = version_with_sweeps

const free_mark = -1
const page_file = "pages"
const journal_file = "journal"

// The journal that this run is writing, and how many pages it has written there.
type OpenJournal { head: journal.Head, file: io.File, page_count: Size }

// After a call fails, drop the pager. The next one to be opened recovers.
pub type Pager {
  folder: io.Folder,
  lock: io.Lock,
  file: io.File,
  limits: Limits,
  header: Header,
  checkpointed: Header,
  clean: Map<Int, Page> = Map(),    // the same as in the page file
  changed: Map<Int, Page> = Map(),  // newer than the page file
  uncommitted: Set<Int> = Set(),
  journal: OpenJournal? = none,
}
  // The cache has no copy of a page that has changed, since a checkpoint would uncover it.
  claim every number, _ in @changed { not @clean.has(number) }

  // The cache keeps to its limit, though it always has room for one page.
  claim @clean.size <= max(@limits.cache, 1)

  // A page that's waiting for its commit stays in memory.
  claim every number in @uncommitted { @changed.has(number) }

fn Header.page(self) -> Page {
  var page = pages.blank()
  page[..7].copy_from([
    magic,
    @version,
    @commits,
    @page_count,
    @first_free,
    @fingerprint,
    @old_fingerprint,
  ])
  page
}

fn refuse_unknown_version(page: Page) {
  if page[0] != magic or not first_version <= page[1] <= newest_version {
    fail Problem.unknown_version
  }
}

fn header_of(page: Page) -> Header {
  refuse_unknown_version(page)
  if not 0 <= page[4] < page[3] <= 1 << 48 { fail unreadable(0) }
  Header {
    commits: Size.of(page[2]) else fail unreadable(0),
    page_count: page[3],
    first_free: page[4],
    fingerprint: page[5],
    old_fingerprint: page[6],
    version: page[1],
  }
}

fn unreadable(number: Int) -> Damaged { Damaged { what: "page {number} is unreadable" } }

// Returns none if the page is missing or fails its checksum.
fn load(file: io.File, number: Size) -> Page? {
  bytes = try file.read_exact(number * page_bytes, page_bytes)
  try pages.unseal(bytes, number)
}

fn has_store(folder: io.Folder) -> Bool { folder.exists(page_file) or folder.exists(journal_file) }

fn refuse_second_store(folder: io.Folder) {
  if has_store(folder) {
    folder.sync()  // The run that made it may have been killed before it synced the name.
    fail Problem.already_a_store
  }
}

// Makes a store whose pages, from page 1 on, are these.
pub fn create(path: Path, first_pages: [Page]) {
  // Whoever is told that there's a store can count on it after a power cut.
  claim if fails Problem(_) { io.Folder.sync returned _ }

  folder = io.Folder.open_or_create(path)
  refuse_second_store(folder)  // A store's lock may never be free for a run that doesn't queue.
  _lock = folder.lock()
  refuse_second_store(folder)

  var header = Header { commits: 0, page_count: first_pages.size + 1, first_free: 0 }
  for at, page in first_pages {
    header.fingerprint = pages.fingerprint(header.fingerprint, at + 1, page)
  }

  var bytes = List<u8>()
  pages.seal(edit bytes, header.page(), 0)
  for at, page in first_pages { pages.seal(edit bytes, page, at + 1) }
  folder.save(page_file, bytes)
}

pub fn open(path: Path, access: Access, limits: Limits = Limits {}) -> Pager {
  wait_for_turn(path, access).open(limits)
}

// A run's hold on a store, before any of that has been read or checked.
pub type Turn { access: Access, folder: io.Folder, lock: io.Lock, file: io.File, has_journal: Bool }

// Readers share the store, and a writer has it alone. So does a reader that finds a journal, since
// recovery writes.
pub fn wait_for_turn(path: Path, access: Access) -> Turn {
  if access is :reading {
    folder = open_folder(path, :reading)
    lock = lock_in_turn(folder, :reading)
    if not folder.exists(journal_file) {
      file = folder.open(page_file)
      return Turn { access, folder, lock, file, has_journal: false }
    }
  }

  folder = open_folder(path, :writing)
  lock = lock_in_turn(folder, :writing)
  file = folder.open_to_write(page_file, create: false)
  has_journal = folder.exists(journal_file)
  Turn { access, folder, lock, file, has_journal }
}

// Returns the page file's own copy of a page, if that's readable, however damaged the rest of the
// store is. The journal may have a later copy.
pub fn Turn.salvage(self, number: Size) -> Page? {
  if load(@file, 0) is some(page) { refuse_unknown_version(page) }
  load(@file, number)
}

pub fn Turn.open(take self, limits: Limits = Limits {}) -> Pager {
  if @has_journal { return recover(self, limits) }
  if @access is :writing { refuse_hard_link(@file) }
  Turn { folder, lock, file, .. } = take self
  header = header_of(load(file, 0) else fail unreadable(0))
  Pager { folder, lock, file, limits, header, checkpointed: header }
}

// Another folder that links to the page file has its own lock and journal. A link can be made at
// any time, so this comes before each write.
fn refuse_hard_link(file: io.File) {
  if file_details.metadata_of(file).links > 1 { fail Problem.hard_linked }
}

fn open_folder(path: Path, access: Access) -> io.Folder {
  folder = match access {
    :reading => io.Folder.open_to_read(path)
    :writing => io.Folder.open_to_edit(path)
  } catch io.Error { reason: :missing | :not_folder, .. } {
    fail Problem.no_store
  }

  if not has_store(folder) { fail Problem.no_store }
  if not folder.exists(page_file) { fail Damaged { what: "the page file is missing" } }
  folder
}

fn recover(take turn: Turn, limits: Limits) -> Pager {
  // No answer comes from a commit that a power cut could still take away.
  claim if succeeds {
    Pager.replay returned _
      or any io.Folder.sync_all(_, paths) returned _ { paths.has(journal_file) and paths.has("") }
  }

  Turn { access, folder, lock, file, .. } = take turn
  journal.Contents { head, pages: changed, .. } = journal.read(folder.read(journal_file))
  header = header_among(changed)
  refuse_foreign_journal(file, head, header)

  var pager = Pager { folder, lock, file, limits, header, checkpointed: header, changed }
  pager.replay(head) catch io.Error(e) {
    if access is :writing or e.reason is not :full { fail e }
    pager.answer_from_journal()
  }

  pager
}

fn header_among(journaled: Map<Int, Page>) -> Header {
  header_of(journaled.get(0) else fail unreadable(0))
}

// Fails unless a crash of the journal's own store could have left this page file. `last` is the
// header in the journal's last commit.
fn refuse_foreign_journal(file: io.File, head: journal.Head, last: Header) {
  // A checkpoint that was cut short may have torn page 0, and then there's nothing to compare.
  if load(file, 0) is some(page) and not fits_journal(header_of(page), head, last) {
    fail Damaged { what: "the journal doesn't belong to the page file" }
  }

  // The journal's own page file only grows, from its size at the start to that of the last commit.
  if not head.page_count * page_bytes <= file.size() <= last.page_count * page_bytes {
    fail Damaged { what: "the page file's size doesn't fit the journal" }
  }
}

// Whether a page file is the one that the journal began with, or the one that its last commit
// gives.
fn fits_journal(found: Header, head: journal.Head, last: Header) -> Bool {
  if found.commits != head.commits { return found == last }

  // A build from before the fingerprints didn't note the page file's, even if that had one. So for
  // its journal, the count of commits has to do.
  is_from_before_fingerprints = last.fingerprint == 0
  is_from_before_fingerprints or found.fingerprint == last.old_fingerprint
}

// On a full disk, the journal can't be replayed, but a reader can still answer from its pages.
fn Pager.answer_from_journal(edit self) {
  proved require @uncommitted.is_empty() and @clean.is_empty()

  @folder.sync_all([journal_file, ""])

  // Only confirmed commits are sure to be on the disk. The replay may have confirmed one more, and
  // begun to write it to the page file, so this reads the journal as it is now.
  @changed = journal.read(@folder.read(journal_file), only_confirmed: true).pages
  @header = header_among(@changed)
}

// Whether the latest look at a file's links found no other name, and nothing has been written
// since.
spec fn has_just_seen_one_name() -> Bool {
  (last file_details.metadata_of<io.File> returned found and found.links <= 1)
    and after io.File.write_at(_, _, _) returned _ { file_details.metadata_of<io.File> returned _ }
}

// After a failed sync, bytes can read back without being on the disk, and no later sync saves them.
// So this saves the journal anew, as one confirmed commit, and cuts off the pages that it adds to
// the page file.
fn Pager.replay(edit self, head: journal.Head) {
  proved require @uncommitted.is_empty()
  claim before io.File.resize(_, _) { io.Folder.save(durable: true) returned _ }
  claim before io.File.write_at(_, _, _) { io.Folder.save(durable: true) returned _ }

  // It never changes a page file that another name also links to.
  claim before io.File.resize(_, _) { has_just_seen_one_name() }

  refuse_hard_link(@file)
  @folder.save(journal_file, journal.begin(head, @changed.keys(), @changed))
  refuse_hard_link(@file)
  @file.resize(head.page_count * page_bytes)
  @write_back()
}

pub fn Pager.page_count(self) -> Size { @header.page_count }

// From the next commit on, builds that only know an earlier version refuse the store.
pub fn Pager.raise_version(edit self, needed: Int) {
  @header.version = max(@header.version, needed)
}

// Lends the page to `look`, and returns its answer.
pub fn Pager.read<R: Owned, E>(edit self, number: Int, look: fn(Page) -> R fails E) -> R {
  if @changed.get(number) is some(page) { return look(page) }
  if @clean.get(number) is some(page) { return look(page) }
  if @clean.size >= @limits.cache { @clean.clear() }
  page = @load(number)
  answer = look(page)
  @clean[number] = page
  answer
}

fn Pager.load(self, number: Int) -> Page {
  if not 0 < number < @header.page_count { fail Damaged { what: "there's no page {number}" } }
  load(@file, number) else fail unreadable(number)
}

// Returns the page to be changed as part of the next commit.
pub fn Pager.change(edit self, number: Int) -> edit Page fails Damaged | io.Error {
  if not @changed.has(number) {
    @changed[number] = @clean.swap_remove(number) else @load(number)
  }

  @uncommitted.add(number)
  @changed.get(number) else panic("the page was just added")
}

// Stores the page in a free place, and returns its number. A first word of -1 marks a free page.
pub fn Pager.allocate(edit self, take page: Page) -> Int {
  require page[0] != free_mark

  var number = @header.first_free
  if number == 0 {
    number = @header.page_count
    @header.page_count += 1
  } else {
    @header.first_free = @next_free(number)
  }

  @put(number, page)
  number
}

pub fn Pager.free(edit self, number: Size) {
  var page = pages.blank()
  (page[0], page[1]) = (free_mark, @header.first_free)
  @put(number, page)
  @header.first_free = number
}

pub fn Pager.put(edit self, number: Int, take page: Page) {
  _ = @clean.swap_remove(number)
  @changed[number] = page
  @uncommitted.add(number)
}

fn Pager.next_free(edit self, number: Int) -> Size {
  (mark, next) = @read(number, page => (page[0], page[1]))
  if mark != free_mark {
    fail Damaged { what: "page {number} is both free and in use" }
  }

  Size.of(next) else fail unreadable(number)
}

pub fn Pager.free_pages(edit self) -> Set<Int> {
  var found = Set<Int>(), number = @header.first_free
  while number != 0 {
    if found.has(number) { fail Damaged { what: "page {number} is free twice" } }
    found.add(number)
    number = @next_free(number)
  }

  found
}

// Makes all the changes since the last commit durable, as one.
pub fn Pager.commit(edit self) {
  // It doesn't return before the journal is on the disk.
  claim if succeeds and not (old @uncommitted).is_empty() {
    io.Folder.save(durable: true) returned _ or io.File.sync returned _
  }

  claim if succeeds {
    after io.File.add(_, _) returned _ { io.File.sync returned _ and io.File.write_at returned _ }
  }

  // What it appends is confirmed only once it's on the disk, and then so is the confirmation.
  claim before io.File.write_at(_, _, _) {
    io.File.add returned _ and after io.File.add(_, _) returned _ { io.File.sync returned _ }
  }

  claim if succeeds {
    after io.File.write_at(_, _, _) returned _ { io.File.sync returned _ }
  }

  if @uncommitted.is_empty() { return }
  refuse_hard_link(@file)
  @header.commits += 1
  @header.old_fingerprint = @checkpointed.fingerprint
  for number in @uncommitted {
    page = @changed.get(number) else panic("an uncommitted page stays in memory")
    @header.fingerprint = pages.fingerprint(@header.fingerprint, number, page)
  }

  @put(0, @header.page())
  if edit @journal is some(current) {
    var bytes = List<u8>()
    (commit, numbers) = (@header.commits, @uncommitted.keys())
    journal.put_commit(edit bytes, current.head, commit, current.page_count, numbers, @changed)
    current.file.add(bytes)
    current.file.sync()
    current.page_count += numbers.size

    (at, confirmation) = journal.confirmation(current.head, commit)
    current.file.write_at(at, confirmation)
    current.file.sync()
  } else {
    @start_journal()
  }

  @uncommitted.clear()
}

fn Pager.start_journal(edit self) {
  // Each journal draws its own salt, from all that there are.
  claim before journal.begin(head, _, _) {
    any Random.below(limit) returned salt { limit == Int.max_value() and head.salt == salt }
  }

  head = journal.Head {
    salt: Random.below(Int.max_value()),
    commits: @checkpointed.commits,
    page_count: @checkpointed.page_count,
  }

  @folder.save(journal_file, journal.begin(head, @uncommitted.keys(), @changed))
  file = @folder.open_to_write(journal_file, create: false)
  @journal = OpenJournal { head, file, page_count: @uncommitted.size }
}

pub fn Pager.is_checkpoint_due(self) -> Bool {
  @journal is some(current) and current.page_count >= @limits.journal
}

// Moves the committed pages from the journal to the page file.
pub fn Pager.checkpoint(edit self) {
  require @uncommitted.is_empty()

  if @journal.take() is not none { @write_back() }
}

fn Pager.write_back(edit self) {
  proved require @uncommitted.is_empty()

  // The journal is only removed once all that was written to the page file is on the disk.
  claim before io.Folder.remove(_, _, _) { io.File.sync returned _ }
  claim before io.File.write_at(_, _, _) { io.File.sync never called }

  // It never changes a page file that another name also links to.
  claim before io.File.write_at(_, _, _) { has_just_seen_one_name() }

  var bytes = List<u8>()
  for number in @changed.keys().sorted() {
    bytes.clear()
    pages.seal(edit bytes, @changed.get(number) else panic("it's one of the keys"), number)
    refuse_hard_link(@file)
    @file.write_at(number * page_bytes, bytes)
  }

  @file.sync()
  @folder.remove(journal_file)
  @changed.clear()
  @checkpointed = @header
}
