// What the tests in commands/ share. They run the real main on a simulated machine.
import crc
import file_details
import random
import sim
import tasks
import server/scenarios {
  CommandResult, check_all_or_nothing, check_concurrent, main_host, power_loss, read_file_bytes,
  run_command, start_command, write_file,
}
import ./history
import ./journal
import ./pages { page_bytes }

// Runs a command that has to succeed, and returns what it prints.
pub fn ok(command: Str, input: Str = "") -> Text {
  result = run_command("db {command}", input: input)
  expect result.exit_code == 0 and result.stderr == ""
  result.stdout
}

pub fn failure(exit_code: u8, message: Str, stdout: Str = "") -> CommandResult {
  CommandResult { exit_code, stdout, stderr: "potholes: {message}\n" }
}

fn unreadable(page: Int, stdout: Str = "") -> CommandResult {
  failure(4, "the store is damaged: page {page} is unreadable", stdout)
}

// Scenes

pub fn with_no_store(scene: fn()) { scenarios.run(main, autostart: false, scene) }

// Starts with two orders along a street, which a report at 0 0 would merge.
pub fn with_two_orders(scene: fn()) {
  with_no_store(() => {
    _ = ok("init --radius 10 --neighbors 2")
    for at, x in [-30, -20, -10, 10, 20, 30] { _ = ok("add {at + 1} {x} 0") }
    scene()
  })
}

// After `with_two_orders`, these merge, divide and dissolve an order, with a repeat among them.
pub const street = "add 7 0 0\n\nclose 7\nadd 8 0 5\nadd 8 0 5\nclose 1\n"

// After `with_two_orders`, each of these stands alone, and so prints just one line.
pub const twenty_adds = List.filled_by(20, at => "add {at + 7} {100 * (at + 1)} 0\n").join("")

// The queries that show all that a change can alter.
const state: [Text] = ["db log", "db reports", "db check"]
const state_with_jobs: [Text] = ["db log", "db reports", "db jobs", "db check"]

// Files

fn bytes_of(path: Str) -> List<u8> { read_file_bytes(path) else panic("{path} is missing") }

pub fn page_file() -> List<u8> { bytes_of("db/pages") }

// `read_file_bytes` would find a hard-linked file by only one of its names.
fn files_of(folder: Str) -> List<(Text, List<u8>)> {
  main_host().run_function(() => {
    io.list_names("./{folder}").map(name => (copy name, io.read("./{folder}/{name}")))
  })
}

// Mishaps

fn flip_bit(path: Str, at: Int) {
  var bytes = bytes_of(path)
  bytes[at] ^= 1
  write_file(path, bytes)
}

fn spoil_page(number: Int) { flip_bit("db/pages", number * page_bytes + 40) }

// Leaves the change in the store's journal, as a run does that's killed before its checkpoint.
pub fn leave_journal(folder: Path, change: history.Change) {
  main_host().run_function(() => {
    var db = store.open(folder, :writing)
    _ = engine.record(edit db, change)
    db.commit()
  })
}

// An apply prints its first change after about 35 file operations, and each later commit takes 6.
// So at this one, an apply of `twenty_adds` has five commits in its journal, and most are still to
// come.
const after_five_commits = 60

// Returns what apply printed before it was killed at this file operation, or none if it finished.
fn kill_apply_at(operation: Int, changes: Str) -> Text? {
  (result, killed) = sim.pause_at_file_operation(
    operation,
    1m,
    () => run_command("db apply", input: changes),
    caller => sim.kill(caller),
  )

  _ = try killed
  result.stdout
}

fn swap_folders() {
  main_host().run_function(() => {
    io.rename("db", "spare")
    io.rename("other", "db")
    io.rename("spare", "other")
  })
}

test "whichever page is damaged, check says so, and no query gives a wrong answer" with scenarios {
  with_two_orders(() => {
    expect ok("check") == "ok: 6 open reports, 2 orders, 6 changes\n"
    queries = ["orders", "order 1", "reports", "report 2", "log"]
    answers = queries.map(command => ok(command))

    page = each(0..7)
    if each(false, true) {
      spoil_page(page)
    } else {
      write_file("db/pages", page_file()[..page * page_bytes + 40])
    }

    expect run_command("db check") == unreadable(page)
    for at, command in queries {
      result = run_command("db {command}")
      expect result == CommandResult { stdout: answers[at] }
        or (result.exit_code == 4 and result.stdout == "")
    }
  })
}

test "whichever page of the jobs is damaged, a command that needs it says so" with scenarios {
  with_two_orders(() => {
    _ = ok("dispatch 1 2")
    page = each(7..10)
    spoil_page(page)
    before = page_file()
    for command in ["check", "job 1", "finish 1", "cancel 1"] {
      expect run_command("db {command}") == unreadable(page)
    }

    expect page_file() == before
  })
}

test "if the page of the sweeps' rectangles is damaged, a command that needs it says so"
    with scenarios {
  with_two_orders(() => {
    _ = ok("sweep 1 0 0 99 0")
    spoil_page(10)
    for command in ["check", "job 1", "finish 1", "sweep 1 0 0 99 0"] {
      expect run_command("db {command}") == unreadable(10)
    }
  })
}

test "whatever fails, a store is made whole or not at all" with scenarios {
  with_no_store(() => {
    check_all_or_nothing("db init --radius 10 --neighbors 2", reads: ["db check"])
  })
}

test "whatever fails, a merger happens whole or not at all" with scenarios {
  with_two_orders(() => check_all_or_nothing("db add 7 0 0", reads: state))
}

test "whatever fails, a division happens whole or not at all" with scenarios {
  with_two_orders(() => {
    _ = ok("add 7 0 0")
    check_all_or_nothing("db close 7", reads: state)
  })
}

test "whatever fails, a store's first job is made whole or not at all" with scenarios {
  with_two_orders(() => check_all_or_nothing("db dispatch 1 2", reads: state_with_jobs))
}

test "whatever fails, a store's first sweep is made whole or not at all" with scenarios {
  set_time_limit(120s)
  with_two_orders(() => {
    if each(false, true) { _ = ok("dispatch 1 2") }
    check_all_or_nothing("db sweep 2 -20 0 20 0", reads: state_with_jobs)
  })
}

test "whatever fails, a job ends whole or not at all" with scenarios {
  set_time_limit(120s)
  with_two_orders(() => {
    _ = ok("apply", "dispatch 1 2\nadd 7 0 0\nadd 8 40 0\nadd 9 45 0\nadd 10 50 0\n")
    check_all_or_nothing("db {each("finish", "cancel")} 1", reads: state_with_jobs)
  })
}

test "whatever fails, a commit that adds pages happens whole or not at all" with scenarios {
  with_two_orders(() => {
    changes = List.filled_by(70, at => "add {at + 7} {5 * at} 0\n").join("")
    check_all_or_nothing("db apply --group 70", input: changes, reads: state)
  })
}

test "whatever fails in a batch, what was shown is kept, and a second try logs each once"
    with scenarios {
  with_two_orders(() => {
    changes = "add 7 0 0\nclose 7\nclose 1\n"
    printed = simulate(() => run_command("db apply", input: changes)).stdout
    shown = ok("log --after 6")
    power_loss()
    expect shown.starts_with(printed) and ok("log --after 6") == shown
    _ = ok("check")

    _ = ok("apply", changes)
    power_loss()
    expect ok("log --after 6") == """
      change 7: add 7 0 0
      change 7: order 2 merged into order 1
      change 8: close 7
      change 8: order 3 divided from order 1
      change 9: close 1
      change 9: order 1 dissolved

      """
    expect ok("check") == "ok: 5 open reports, 1 order, 9 changes\n"
  })
}

table Concurrent | arguments: Str {
  merge          | "db add 7 0 0"
  dissolve       | "db close 2"
  read           | "db reports"
}

test "two commands at once act as if one ran after the other" with scenarios {
  set_time_limit(120s)
  (first, second) = (each(Concurrent.all), each(Concurrent.all))
  with_two_orders(() => check_concurrent(first.arguments, second.arguments, reads: state))
}

test "of two inits at once, one makes the store" with scenarios {
  with_no_store(() => {
    check_concurrent("db init --radius 1 --neighbors 1", "db init --radius 2 --neighbors 2")
  })
}

test "when three callers send one change at once, one of them announces it" with scenarios {
  with_two_orders(() => {
    printed = simulate(only: [], () => tasks.map_index(3, _ => ok("add 7 0 0")))
    merger = "change 7: add 7 0 0\nchange 7: order 2 merged into order 1\n"
    repeat = "repeat of change 7: add 7 0 0\n"
    expect printed.sorted() == [merger, repeat, repeat] and ok("log --after 6") == merger
  })
}

test "of three crews that are sent to one order at once, one gets it" with scenarios {
  with_two_orders(() => {
    results =
      simulate(only: [], () => tasks.map_index(3, at => run_command("db dispatch {at + 1} 2")))
    winner = results.find_where(result => result.exit_code == 0) else panic("one gets it")
    expect results.count(result => result == failure(1, "order 2 has no free report")) == 2
    expect ok("jobs") == "job {winner + 1}: out since change 7, 3 reports\n"
    expect ok("log --after 6") == results[winner].stdout
  })
}

test "a sweep and another change to its reports act as if one ran after the other" with scenarios {
  set_time_limit(120s)
  with_two_orders(() => {
    other = each("db sweep 2 10 0 30 0", "db dispatch 1 2", "db close 4")
    check_concurrent("db sweep 1 -20 0 20 0", other, reads: state_with_jobs)
  })
}

test "a finish and another change to its job act as if one ran after the other" with scenarios {
  set_time_limit(120s)
  with_two_orders(() => {
    _ = ok("dispatch 1 2")
    other = each("db finish 1", "db cancel 1", "db close 5")
    check_concurrent("db finish 1", other, reads: state_with_jobs)
  })
}

test "a command that's killed while it waits holds nobody up" with scenarios {
  with_two_orders(() => {
    (_, results) = tasks.all(
      () => main_host().run_function(() => {
        _lock = io.lock("db/", shared: true)  // This stands for a long query.
        _ = tasks.sleep(3s)
      }),
      () => {
        commands = ["add 7 0 0", "report 7", "close 1", "orders"].map(command => {
          _ = tasks.sleep(100ms)
          start_command("db {command}")
        })

        expect commands[3].wait_for_exit(200ms) is none
        for at in [0, 1, 2] { commands[at].signal(:kill) }
        (commands[3].wait_for_exit(200ms), commands[3].stdout())
      },
    )

    expect results == (0, ok("orders")) and ok("add 7 99 0") == "change 7: add 7 99 0\n"
  })
}

test "each command that has waited for ten seconds says so" with scenarios {
  with_two_orders(() => {
    (_, results) = tasks.all(
      () => main_host().run_function(() => {
        _lock = io.lock("db/", shared: true)
        _ = tasks.sleep(11s)
      }),
      () => tasks.map(["add 7 99 0", "log --after 6"], command => {
        _ = tasks.sleep(if command.starts_with("add") { 100ms } else { 200ms })
        run_command("db {command}")
      }),
    )

    for result in results {
      expect result.stdout == "change 7: add 7 99 0\n" and result.stderr.count("waiting for") == 1
    }
  })
}

test "two commands that find a journal at once act as if one ran after the other" with scenarios {
  set_time_limit(120s)
  (first, second) = (each("db check", "db close 2"), each("db check", "db close 2"))
  with_two_orders(() => {
    leave_journal("db", :add(7, Point { x: 0, y: 0 }))
    check_concurrent(first, second, reads: state)
  })
}

test "a store that has lost its page file is damaged" with scenarios {
  with_two_orders(() => {
    leave_journal("db", :close(1))
    scenarios.remove_file("db/pages")
    expect run_command("db {each("check", "add 7 0 0")}")
      == failure(4, "the store is damaged: the page file is missing")
  })
}

test "if printed changes are lost from the journal, each command says so and alters no file"
    with scenarios {
  with_two_orders(() => {
    printed = kill_apply_at(after_five_commits, twenty_adds)
      else panic("there are more operations than that")
    expect printed.lines().size >= 4

    var harmed = bytes_of("db/journal")
    if each(false, true) {
      harmed.truncate(harmed.size / 2)
    } else {
      for at in harmed.size / 2..harmed.size { harmed[at] = 0 }
    }

    write_file("db/journal", harmed)
    before = page_file()
    queries = ["check", "log", "orders", "order 1", "reports", "report 1"]
    for command in queries.list() + ["add 99 0 0", "close 1", "apply"] {
      result = run_command("db {command}", input: "close 1\n")
      expect result.exit_code == 4 and result.stdout == ""
      expect result.stderr.starts_with("potholes: the store is damaged: commit ")
      expect bytes_of("db/journal") == harmed and page_file() == before
    }
  })
}

test "whenever a writer is killed, what a query then shows on a full disk outlasts a power cut"
    with scenarios {
  with_two_orders(() => {
    past_the_end = 60  // The run has fewer file operations than this, so each is tried.
    operation = each(1..=past_the_end)
    printed = kill_apply_at(operation, "add 7 0 0\nclose 7\n")
    if operation == past_the_end { expect printed is none }

    main_host().edit_disk(disk => { disk.free_bytes = 0 })
    shown = ok("log --after 6")
    power_loss()
    expect shown.starts_with(printed else "") and ok("log --after 6") == shown
  })
}

test "whenever two stores swap names, a command works on one of them and leaves the other alone"
    with scenarios {
  set_time_limit(120s)
  with_no_store(() => {
    has_journals = each(false, true)
    for (folder, number) in [("db", 1), ("other", 2)] {
      expect run_command("{folder} init --radius 10 --neighbors 1").exit_code == 0
      leave_journal("./{folder}", :add(number, Point { x: 0, y: 0 }))
      if not has_journals { expect run_command("{folder} check").exit_code == 0 }
    }

    past_the_end = 90  // The run has fewer file operations than this, so each is tried.
    (command, operation) = (each("add 3 50 0", "log"), each(1..=past_the_end))
    (printed, swapped) =
      sim.pause_at_file_operation(operation, 1m, () => ok(command), _ => swap_folders())
    if operation == past_the_end { expect swapped is none }

    (one, two) = ("change 1: add 1 0 0\n", "change 1: add 2 0 0\n")
    logs = ["db", "other"].map(folder => run_command("{folder} log").stdout).sorted()
    if command == "log" {
      expect logs == [one, two] and logs.has(printed)
    } else {
      expect printed == "change 2: add 3 50 0\n"
      expect logs == [one + printed, two] or logs == [one, two + printed]
    }
  })
}

// Copies the store to `backup` as `cp -al` does.
fn link_backup(names: [Str] = ["pages", "journal"]) {
  main_host().run_function(() => {
    io.make_folders("backup")
    for name in names {
      if io.exists("db/{name}") { file_details.make_hard_link("db/{name}", "backup/{name}") }
    }
  })
}

fn unlink_backup() { main_host().run_function(() => io.remove_tree("backup")) }

const hard_linked = "the file pages has another hard link, so it can't be changed. Make a real copy of the store's folder, as cp -R does, and use that"

test "neither a store nor its hard-linked copy takes a change, until one is removed"
    with scenarios {
  with_two_orders(() => {
    _ = ok("dispatch 1 1")
    link_backup()
    before = files_of("db")
    for folder in ["db", "backup"] {
      for change in [
        "add 7 0 0", "close 1", "dispatch 2 2", "sweep 2 0 0 99 0", "finish 1", "cancel 1", "apply",
      ] {
        expect run_command("{folder} {change}", input: "close 1\n") == failure(3, hard_linked)
      }

      expect run_command("{folder} check").stdout == "ok: 6 open reports, 2 orders, 7 changes\n"
      expect files_of(folder) == before
    }

    unlink_backup()
    expect ok("add 7 99 0") == "change 8: add 7 99 0\n"
  })
}

test "a query doesn't recover a hard-linked store" with scenarios {
  with_two_orders(() => {
    leave_journal("db", :close(1))
    link_backup()
    before = files_of("db")
    expect run_command("{each("db", "backup")} check") == failure(3, hard_linked)
    expect files_of("db") == before and files_of("backup") == before
  })
}

test "a run that's hard-linked between its commits adds nothing to the journal that they share"
    with scenarios {
  with_two_orders(() => {
    (result, linked) = sim.pause_at_file_operation(
      each(after_five_commits - 10..after_five_commits),  // That's more than one whole commit.
      1m,
      () => run_command("db apply", input: twenty_adds),
      _ => {
        link_backup()
        bytes_of("db/journal")
      },
    )

    expect result == failure(3, hard_linked, stdout: result.stdout)
    before = linked else panic("there are more operations than that")
    after = bytes_of("db/journal")
    expect journal.read(after).commits <= journal.read(before).commits + 1
  })
}

// Counts the pages that differ, with any that only one of the files has.
fn pages_apart(one: [u8], other: [u8]) -> Int {
  (these, those) = (one.chunks(page_bytes).list(), other.chunks(page_bytes).list())
  List
    .filled_by(max(these.size, those.size), at => these.get(at) != those.get(at))
    .count(is_apart => is_apart)
}

test "whenever the page file is hard-linked, it's left alone from then on, and nothing printed is lost"
    with scenarios {
  set_time_limit(120s)
  with_two_orders(() => {
    if each(false, true) { leave_journal("db", :close(1)) }
    past_the_end = 120  // The run has fewer file operations than this, so each is tried.
    (command, operation) = (each("apply", "log"), each(1..=past_the_end))
    (result, linked) = sim.pause_at_file_operation(
      operation,
      1m,
      () => run_command("db {command}", input: "add 7 0 0\nclose 7\n"),
      _ => {
        link_backup(["pages"])
        page_file()
      },
    )

    if operation == past_the_end { expect linked is none }
    before = linked else return

    // No program can stop the one write that it was about to make.
    expect pages_apart(before, page_file()) <= 1
    expect result == CommandResult { stdout: result.stdout }
      or result == failure(3, hard_linked, stdout: result.stdout)

    unlink_backup()
    expect ok("log").contains(result.stdout) and ok("check").starts_with("ok: ")
  })
}

test "a small store's journal isn't replayed over a large store whose first page is unreadable"
    with scenarios {
  with_two_orders(() => {
    _ = ok("apply --group 300", List.filled_by(300, at => "add {at + 7} {5 * at} 0\n").join(""))
    expect run_command("small init --radius 10 --neighbors 2").exit_code == 0
    leave_journal("small", :add(1, Point { x: 0, y: 0 }))
    write_file("db/journal", bytes_of("small/journal"))
    flip_bit("db/pages", 0)

    before = files_of("db")
    expect run_command("db {each("check", "add 999 0 0")}")
      == failure(4, "the store is damaged: the page file's size doesn't fit the journal")
    expect files_of("db") == before
  })
}

// A page that holds rows of the log, and the change and line that it starts with.
data LogPage { number: Int, change: Int, line: Int }

fn log_pages(bytes: [u8]) -> List<LogPage> {
  var found = List<LogPage>()
  for number, sealed in bytes.chunks(page_bytes) {
    words = pages.unseal(sealed, number) else panic("the store is sound")
    if words[..2] == [6, 0] {
      found.push(LogPage { number, change: words[3], line: words[4] })
    }
  }

  found.sorted_by(page => (page.change, page.line))
}

test "a bad page at the end of the log doesn't hide the changes before it" with scenarios {
  with_no_store(() => {
    _ = ok("init --radius 10 --neighbors 1")
    changes = List.filled_by(200, at => "add {at + 1} {100 * at} 0\n").join("")
    printed = ok("apply --group 200", changes).lines().map(line => "{line}\n")
    last = log_pages(page_file()).last() else panic("it has some")
    spoil_page(last.number)

    // Two pages have 168 changes, but the last of those might go on in the third.
    expect run_command("db log") == unreadable(last.number, stdout: printed[..167].join(""))
  })
}

// Some of its changes have one line, some have two, and some have more than fit in a page.
fn random_changes(edit rng: random.Rng) -> Text {
  var changes = "", reports = 0
  for job in 1..=3 {
    for _ in 0..10 + rng.below(100) {
      reports += 1
      changes.add("add {reports} {20 * rng.below(200)} {100 * job}\n")
    }

    changes.add(
      "sweep {job} 0 0 9999 9999\n{if rng.below(2) == 0 { "finish" } else { "cancel" }} {job}\n"
    )
  }

  changes
}

fn change_of_line(line: Str) -> Int {
  line.trim_prefix("change ").cut(':').0.to_int() else panic("each line names its change")
}

test "whichever page is bad, log prints just the whole changes that come before it" with scenarios {
  set_time_limit(120s)
  with_no_store(() => {
    var rng = random.new(each(0..6))
    _ = ok("init --radius 10 --neighbors 1")
    sound = ok("apply --group 999", random_changes(edit rng)).lines().map(line => "{line}\n")
    bytes = page_file()
    of_log = log_pages(bytes)
    for number in 0..bytes.size / page_bytes {
      write_file("db/pages", bytes)
      flip_bit("db/pages", number * page_bytes + rng.below(page_bytes))

      // The line before a bad page may or may not end its change, so that change is left out.
      first_lost = match of_log.first_where(page => page.number == number) {
        some(page) => page.change - Int(page.line == 0)
        none if number is 0 | 1 | 6 => 0  // These are the header, the summary and the log's root.
        none => {
          expect ok("log") == sound.join("")
          continue
        }
      }

      for after in [0, rng.below(max(first_lost, 1))] {
        whole = sound.filter(line => after < change_of_line(line) < first_lost).join("")
        expect run_command("db log --after {after}") == unreadable(number, stdout: whole)
      }
    }
  })
}

type JournalState = absent | garbled | foreign

test "whatever is damaged, settings prints them if their page is readable, and alters no file"
    with scenarios {
  with_two_orders(() => {
    (left, bad_page) = (each(JournalState.all), each(none, 0, 1, 2))
    match left {
      :absent => {}
      :garbled => {
        leave_journal("db", :close(1))
        flip_bit("db/journal", 3 * page_bytes)
      }
      :foreign => {
        expect run_command("other init --radius 77 --neighbors 7").exit_code == 0
        expect run_command("other apply", input: "add 1 0 0\nsweep 1 0 0 0 0\n").exit_code == 0
        leave_journal("other", :close(1))
        write_file("db/journal", bytes_of("other/journal"))
      }
    }

    if bad_page is some(page) { spoil_page(page) }
    before = files_of("db")
    result = run_command("db settings")
    expect result.stdout == if bad_page == 1 { "" } else { "--radius 10 --neighbors 2\n" }
    if left is :absent and bad_page is none | some(2) {
      expect result.exit_code == 0 and result.stderr == ""
    } else {
      expect result
        == failure(4, run_command("db log").stderr.trim().trim_prefix("potholes: "), result.stdout)
    }

    expect files_of("db") == before
  })
}

test "settings reads nothing from a store of a later format, even beside a journal" with scenarios {
  with_two_orders(() => {
    bytes = page_file()
    var header = pages.unseal(bytes[..page_bytes], 0) else panic("the header is sound")
    var later = List<u8>()
    header[1] = 99
    pages.seal(edit later, header, 0)
    write_file("db/pages", later + bytes[page_bytes..])
    if each(false, true) { write_file("db/journal", "of a later format") }
    expect run_command("db settings") == failure(4, "the store's format is unknown")
  })
}

test "whenever a damaged store swaps names with a sound one, settings speaks of just one"
    with scenarios {
  with_no_store(() => {
    (damaged, sound) = ("--radius 1 --neighbors 1", "--radius 2 --neighbors 2")
    _ = ok("init {damaged}")
    write_file("db/journal", "garbled")
    expect run_command("other init {sound}").exit_code == 0

    past_the_end = 40  // The run has fewer file operations than this, so each is tried.
    operation = each(1..=past_the_end)
    (result, swapped) = sim.pause_at_file_operation(
      operation,
      1m,
      () => run_command("db settings"),
      _ => swap_folders(),
    )
    if operation == past_the_end { expect swapped is none }
    expect [(4, "{damaged}\n"), (0, "{sound}\n")].has((Int(result.exit_code), result.stdout))
  })
}

// If this fails, stores that already exist may be misread. Raise the pager's version.
test "the page file's format hasn't changed" with scenarios {
  with_two_orders(() => {
    _ = ok("apply", street)
    bytes = page_file()
    expect crc.crc32(0, bytes) == 256970984
    expect crc.crc32(0, without_fingerprints(bytes)) == 3509786075
  })
}

// With the test above, this covers every table, and every kind of line in the log.
test "the format of jobs and sweeps hasn't changed" with scenarios {
  with_two_orders(() => {
    _ = ok("apply", "dispatch 1 1\ncancel 1\nsweep 2 -30 -1 10 2\nfinish 2\nsweep 3 20 0 30 0\n")
    bytes = page_file()
    expect crc.crc32(0, bytes) == 3218363502
  })
}

// Returns the page file as a build from before the fingerprints would have written it.
fn without_fingerprints(bytes: [u8]) -> List<u8> {
  header = pages.unseal(bytes[..page_bytes], 0) else panic("the header is sound")
  var earlier = List<u8>()
  pages.seal(edit earlier, header[..5].list() + [0, 0] + header[7..].list(), 0)
  earlier.extend(bytes[page_bytes..])
  earlier
}

test "whatever fails, a store that has no fingerprint yet takes a change whole or not at all"
    with scenarios {
  with_two_orders(() => {
    write_file("db/pages", without_fingerprints(page_file()))
    expect ok("check") == "ok: 6 open reports, 2 orders, 6 changes\n"
    check_all_or_nothing("db add 7 0 0", reads: state)
  })
}
