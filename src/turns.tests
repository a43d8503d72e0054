import random
import system { FakeDisk }
import ./samples { filled }

with Fs, Disk, FileInfo, FileControl = FakeDisk.new()

// When a run asked for the store, when it got it and when it let it go.
data Visit { access: Access, asked: MonotonicTime, entered: MonotonicTime, left: MonotonicTime }

fn visit(access: Access, stay: Duration) -> Visit {
  asked = Clock.monotonic()
  _pager = open("db", access)
  entered = Clock.monotonic()
  _ = tasks.sleep(stay)
  Visit { access, asked, entered, left: Clock.monotonic() }
}

const time_to_notice = 100ms

test "a run waits for just the earlier ones that it can't share the store with" (seed: u16) {
  create("db", [filled(1)])
  var rng = random.new(seed), plan = List<(Duration, Access, Duration)>(), start = 0s
  for _ in 0..2 + rng.below(7) {
    start += 10ms * (1 + rng.below(20))
    plan.push(
      (start, if rng.below(3) == 0 { :writing } else { :reading }, 150ms * (1 + rng.below(3)))
    )
  }

  visits = tasks.map(plan, ((delay, access, stay)) => {
    _ = tasks.sleep(delay)
    visit(access, stay)
  })

  for at, later in visits {
    var free = later.asked
    for earlier in visits[..at] {
      if earlier.access is :writing or later.access is :writing { free = max(free, earlier.left) }
    }

    expect free <= later.entered <= free + time_to_notice
  }
}

// Returns how long `work` took, while three callers had one turn after another for longer.
fn time_among_callers<E>(access: Access, work: concurrent fn() fails E) -> Duration {
  end = Clock.monotonic() + 3s
  (_, time) = tasks.all(
    () => tasks.map_index(3, at => {
      _ = tasks.sleep(70ms * at)
      while Clock.monotonic() < end { _ = visit(access, 200ms) }
    }),
    () => {
      _ = tasks.sleep(250ms)
      start = Clock.monotonic()
      work()
      Clock.monotonic() - start
    },
  )

  time
}

test "callers that keep coming hold up no reader, writer or init for more than a turn each" {
  create("db", [filled(1)])
  (callers, access) = (each(Access.all), each(Access.reading, :writing, none))
  time = time_among_callers(callers, () => {
    if access is some(wanted) {
      _ = open("db", wanted)
    } else {
      expect create("db", [filled(2)]) fails Problem.already_a_store
    }
  })

  expect time <= 3 * 200ms + time_to_notice
}

test "readers that keep coming don't hold up one that has found a journal" {
  crash_after_two_commits()
  start = Clock.monotonic()
  (_, waits) = tasks.all(
    () => {
      _lock = io.lock("db/", shared: true)  // So they all find it before any can recover.
      _ = tasks.sleep(500ms)
    },
    () => tasks.map_index(6, at => {
      _ = tasks.sleep(100ms + 10ms * at)
      var longest = 0s
      while Clock.monotonic() < start + 5s {
        made = visit(:reading, 130ms + 20ms * at)
        longest = max(longest, made.entered - made.asked)
      }

      longest
    }),
  )

  expect waits.all(wait => wait <= 6 * 250ms + 500ms)
}

test "a reader queues with no permission to write, and leaves no file" {
  create("db", [filled(1)])
  file_details.chmod("db/pages", 0o444)
  file_details.chmod("db", 0o555)
  expect first_words(:reading) == [1] and io.list_names("db") == ["pages"]
  expect first_words(:writing) fails io.Error { reason: :denied, .. }
}

test "a run is kept apart from an earlier build, which takes just the folder's lock" {
  create("db", [filled(1)])
  (access, is_shared, goes_first) = (each(Access.all), each(false, true), each(false, true))
  (new, earlier) = tasks.all(
    () => {
      if not goes_first { _ = tasks.sleep(100ms) }
      visit(access, 500ms)
    },
    () => {
      if goes_first { _ = tasks.sleep(100ms) }
      _lock = io.lock("db/", shared: is_shared)
      entered = Clock.monotonic()
      _ = tasks.sleep(500ms)
      (entered, Clock.monotonic())
    },
  )

  expect (new.entered < earlier.1 and earlier.0 < new.left) == (access is :reading and is_shared)
}
