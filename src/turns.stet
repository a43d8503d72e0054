// Runs get the store in the order they came.
//
// The folder's lock is all that keeps runs apart, here as in earlier builds. But it serves nobody
// in order, so runs queue for it. A run holds its place in the queue by a shared lock on one byte
// of the page file, far past its end. That needs only permission to read, no run can refuse it to
// another, and it ends with the process.
part of pager

const places = 1 << 60
type Place = Int where 0 <= it < places

// Readers and writers each have a band of bytes, with one for every place. A page file has at most
// 1 << 60 bytes, and a lock can't start beyond 1 << 62, so these are the last two bands that fit.
// Builds can only see each other's places while they agree on these numbers.
const readers_band = 2 * places
const writers_band = 3 * places

const near_places = 8
const time_before_notice = 10s  // The folder's lock gives its own notice after as long.

fn byte_of(access: Access, place: Place) -> Int {
  match access {
    :reading => readers_band + place
    :writing => writers_band + place
  }
}

// Whether another run with this access has a place from `start` up to, but not including, `end`.
fn is_queued(queue: io.File, access: Access, start: Place, end: Int) -> Bool {
  if start >= end { return false }
  match Disk.is_locked(queue.handle, byte_of(access, start), end - start) {
    :locked => true
    :unlocked => false
    :failed(reason) => fail queue.error(reason)
  }
}

fn is_anyone_from(queue: io.File, start: Place) -> Bool {
  Access.all.any(access => is_queued(queue, access, start, places))
}

// Whether a run that can't share the store with this access is waiting before that place.
fn is_held_up(queue: io.File, access: Access, place: Int) -> Bool {
  is_queued(queue, :writing, 0, place)
    or (access is :writing and is_queued(queue, :reading, 0, place))
}

// Returns the first place behind all who are waiting. Runs that come together may get the same one.
//
// A run can only ask whether any byte of a range is locked, and not which, so it has to search.
// Places start from 0 again whenever the queue empties, so the back is nearly always close to that.
// Doubling finds an upper bound there in a step or two, where halving all the places would take 60.
fn back_of(queue: io.File) -> Place {
  var low: Place = 0, high: Place = 0
  while high < places - 1 and is_anyone_from(queue, high) { (low, high) = (high + 1, 2 * high + 1) }

  // Someone is at `low - 1` or later, unless `low` is 0, and nobody is at `high` or later.
  while low < high {
    middle = (low + high) / 2
    if is_anyone_from(queue, middle) { low = middle + 1 } else { high = middle }
  }

  high
}

// Locks the folder, once the earlier runs that this one can't share it with have had their turns.
fn lock_in_turn(folder: io.Folder, access: Access) -> io.Lock {
  queue = folder.open(page_file)  // The place is given up when this closes, as the call ends.
  place = back_of(queue)
  if Disk.lock(queue.handle, byte_of(access, place), 1, :shared) is :failed(reason) {
    fail queue.error(reason)
  }

  var notice: MonotonicTime? = Clock.monotonic() + time_before_notice
  while is_held_up(queue, access, place) {
    // Those far back look less often, or a long queue would slow the run that it's waiting for.
    pause = if is_held_up(queue, access, place - near_places) { 16ms } else { 1ms }
    if tasks.sleep(pause) is not :woke { fail queue.error(:canceled) }
    if notice is some(due) and Clock.monotonic() >= due {
      Log.line("waiting for the commands that came before this one")
      notice = none
    }
  }

  folder.lock(shared: access is :reading)
}
