// Stores that are damaged, and what can still be read from them.
import random
import server/scenarios { CommandResult, run_command, write_file }
import ../grid { Point }
import ../main {
  after_five_commits, bytes_of, failure, files_of, kill_apply_at, leave_journal, ok, page_file,
  twenty_adds, with_no_store, with_two_orders,
}
import ../pages { page_bytes }

fn unreadable(page: Int, stdout: Str = "") -> CommandResult {
  failure(4, "the store is damaged: page {page} is unreadable", stdout)
}

fn flip_bit(path: Str, at: Int) {
  var bytes = bytes_of(path)
  bytes[at] ^= 1
  write_file(path, bytes)
}

fn spoil_page(number: Int) { flip_bit("db/pages", number * page_bytes + 40) }

type JournalState = absent | garbled | foreign

// A page that holds rows of the log, and the change and line that it starts with.
data LogPage { number: Int, change: Int, line: Int }

fn log_pages(bytes: [u8]) -> List<LogPage> {
  var found = List<LogPage>()
  for number, sealed in bytes.chunks(page_bytes) {
    words = pages.unseal(sealed, number) else panic("the store is sound")
    if words[..2] == [6, 0] {
      found.push(LogPage { number, change: words[3], line: words[4] })
    }
  }

  found.sorted_by(page => (page.change, page.line))
}

// Some of its changes have one line, some have two, and some have more than fit in a page.
fn random_changes(edit rng: random.Rng) -> Text {
  var changes = "", reports = 0
  for job in 1..=3 {
    for _ in 0..10 + rng.below(100) {
      reports += 1
      changes.add("add {reports} {20 * rng.below(200)} {100 * job}\n")
    }

    changes.add(
      "sweep {job} 0 0 9999 9999\n{if rng.below(2) == 0 { "finish" } else { "cancel" }} {job}\n"
    )
  }

  changes
}

fn change_of_line(line: Str) -> Int {
  line.trim_prefix("change ").cut(':').0.to_int() else panic("each line names its change")
}

test "whichever page is damaged, check says so, and no query gives a wrong answer" with scenarios {
  with_two_orders(() => {
    expect ok("check") == "ok: 6 open reports, 2 orders, 6 changes\n"
    queries = ["orders", "order 1", "reports", "report 2", "log"]
    answers = queries.map(command => ok(command))

    page = each(0..7)
    if each(false, true) {
      spoil_page(page)
    } else {
      write_file("db/pages", page_file()[..page * page_bytes + 40])
    }

    expect run_command("db check") == unreadable(page)
    for at, command in queries {
      result = run_command("db {command}")
      expect result == CommandResult { stdout: answers[at] }
        or (result.exit_code == 4 and result.stdout == "")
    }
  })
}

test "whichever page of the jobs is damaged, a command that needs it says so" with scenarios {
  with_two_orders(() => {
    _ = ok("dispatch 1 2")
    page = each(7..10)
    spoil_page(page)
    before = page_file()
    for command in ["check", "job 1", "finish 1", "cancel 1"] {
      expect run_command("db {command}") == unreadable(page)
    }

    expect page_file() == before
  })
}

test "if the page of the sweeps' rectangles is damaged, a command that needs it says so"
    with scenarios {
  with_two_orders(() => {
    _ = ok("sweep 1 0 0 99 0")
    spoil_page(10)
    for command in ["check", "job 1", "finish 1", "sweep 1 0 0 99 0"] {
      expect run_command("db {command}") == unreadable(10)
    }
  })
}

test "a store that has lost its page file is damaged" with scenarios {
  with_two_orders(() => {
    leave_journal("db", :close(1))
    scenarios.remove_file("db/pages")
    expect run_command("db {each("check", "add 7 0 0")}")
      == failure(4, "the store is damaged: the page file is missing")
  })
}

test "if printed changes are lost from the journal, each command says so and alters no file"
    with scenarios {
  with_two_orders(() => {
    printed = kill_apply_at(after_five_commits, twenty_adds)
      else panic("there are more operations than that")
    expect printed.lines().size >= 4

    var harmed = bytes_of("db/journal")
    if each(false, true) {
      harmed.truncate(harmed.size / 2)
    } else {
      for at in harmed.size / 2..harmed.size { harmed[at] = 0 }
    }

    write_file("db/journal", harmed)
    before = page_file()
    queries = ["check", "log", "orders", "order 1", "reports", "report 1"]
    for command in queries.list() + ["add 99 0 0", "close 1", "apply"] {
      result = run_command("db {command}", input: "close 1\n")
      expect result.exit_code == 4 and result.stdout == ""
      expect result.stderr.starts_with("potholes: the store is damaged: commit ")
      expect bytes_of("db/journal") == harmed and page_file() == before
    }
  })
}

test "a small store's journal isn't replayed over a large store whose first page is unreadable"
    with scenarios {
  with_two_orders(() => {
    _ = ok("apply --group 300", List.filled_by(300, at => "add {at + 7} {5 * at} 0\n").join(""))
    expect run_command("small init --radius 10 --neighbors 2").exit_code == 0
    leave_journal("small", :add(1, Point { x: 0, y: 0 }))
    write_file("db/journal", bytes_of("small/journal"))
    flip_bit("db/pages", 0)

    before = files_of("db")
    expect run_command("db {each("check", "add 999 0 0")}")
      == failure(4, "the store is damaged: the page file's size doesn't fit the journal")
    expect files_of("db") == before
  })
}

test "a bad page at the end of the log doesn't hide the changes before it" with scenarios {
  with_no_store(() => {
    _ = ok("init --radius 10 --neighbors 1")
    changes = List.filled_by(200, at => "add {at + 1} {100 * at} 0\n").join("")
    printed = ok("apply --group 200", changes).lines().map(line => "{line}\n")
    last = log_pages(page_file()).last() else panic("it has some")
    spoil_page(last.number)

    // Two pages have 168 changes, but the last of those might go on in the third.
    expect run_command("db log") == unreadable(last.number, stdout: printed[..167].join(""))
  })
}

test "whichever page is bad, log prints just the whole changes that come before it" with scenarios {
  set_time_limit(120s)
  with_no_store(() => {
    var rng = random.new(each(0..6))
    _ = ok("init --radius 10 --neighbors 1")
    sound = ok("apply --group 999", random_changes(edit rng)).lines().map(line => "{line}\n")
    bytes = page_file()
    of_log = log_pages(bytes)
    for number in 0..bytes.size / page_bytes {
      write_file("db/pages", bytes)
      flip_bit("db/pages", number * page_bytes + rng.below(page_bytes))

      // The line before a bad page may or may not end its change, so that change is left out.
      first_lost = match of_log.first_where(page => page.number == number) {
        some(page) => page.change - Int(page.line == 0)
        none if number is 0 | 1 | 6 => 0  // These are the header, the summary and the log's root.
        none => {
          expect ok("log") == sound.join("")
          continue
        }
      }

      for after in [0, rng.below(max(first_lost, 1))] {
        whole = sound.filter(line => after < change_of_line(line) < first_lost).join("")
        expect run_command("db log --after {after}") == unreadable(number, stdout: whole)
      }
    }
  })
}

test "whatever is damaged, settings prints them if their page is readable, and alters no file"
    with scenarios {
  with_two_orders(() => {
    (left, bad_page) = (each(JournalState.all), each(none, 0, 1, 2))
    match left {
      :absent => {}
      :garbled => {
        leave_journal("db", :close(1))
        flip_bit("db/journal", 3 * page_bytes)
      }
      :foreign => {
        expect run_command("other init --radius 77 --neighbors 7").exit_code == 0
        expect run_command("other apply", input: "add 1 0 0\nsweep 1 0 0 0 0\n").exit_code == 0
        leave_journal("other", :close(1))
        write_file("db/journal", bytes_of("other/journal"))
      }
    }

    if bad_page is some(page) { spoil_page(page) }
    before = files_of("db")
    result = run_command("db settings")
    expect result.stdout == if bad_page == 1 { "" } else { "--radius 10 --neighbors 2\n" }
    if left is :absent and bad_page is none | some(2) {
      expect result.exit_code == 0 and result.stderr == ""
    } else {
      expect result
        == failure(4, run_command("db log").stderr.trim().trim_prefix("potholes: "), result.stdout)
    }

    expect files_of("db") == before
  })
}
