// A store whose folder is renamed, or whose page file gets a second name by a hard link.
import file_details
import io
import sim
import server/scenarios { CommandResult, main_host, run_command, write_file }
import ../grid { Point }
import ../journal
import ../main {
  after_five_commits, bytes_of, failure, files_of, leave_journal, ok, page_file, twenty_adds,
  with_no_store, with_two_orders,
}
import ../pages { page_bytes }

const hard_linked = "the file pages has another hard link, so it can't be changed. Make a real copy of the store's folder, as cp -R does, and use that"

fn swap_folders() {
  main_host().run_function(() => {
    io.rename("db", "spare")
    io.rename("other", "db")
    io.rename("spare", "other")
  })
}

// Copies the store to `backup` as `cp -al` does.
fn link_backup(names: [Str] = ["pages", "journal"]) {
  main_host().run_function(() => {
    io.make_folders("backup")
    for name in names {
      if io.exists("db/{name}") { file_details.make_hard_link("db/{name}", "backup/{name}") }
    }
  })
}

fn unlink_backup() { main_host().run_function(() => io.remove_tree("backup")) }

// Counts the pages that differ, with any that only one of the files has.
fn pages_apart(one: [u8], other: [u8]) -> Int {
  (these, those) = (one.chunks(page_bytes).list(), other.chunks(page_bytes).list())
  List
    .filled_by(max(these.size, those.size), at => these.get(at) != those.get(at))
    .count(is_apart => is_apart)
}

test "whenever two stores swap names, a command works on one of them and leaves the other alone"
    with scenarios {
  set_time_limit(120s)
  with_no_store(() => {
    has_journals = each(false, true)
    for (folder, number) in [("db", 1), ("other", 2)] {
      expect run_command("{folder} init --radius 10 --neighbors 1").exit_code == 0
      leave_journal("./{folder}", :add(number, Point { x: 0, y: 0 }))
      if not has_journals { expect run_command("{folder} check").exit_code == 0 }
    }

    past_the_end = 90  // The run has fewer file operations than this, so each is tried.
    (command, operation) = (each("add 3 50 0", "log"), each(1..=past_the_end))
    (printed, swapped) =
      sim.pause_at_file_operation(operation, 1m, () => ok(command), _ => swap_folders())
    if operation == past_the_end { expect swapped is none }

    (one, two) = ("change 1: add 1 0 0\n", "change 1: add 2 0 0\n")
    logs = ["db", "other"].map(folder => run_command("{folder} log").stdout).sorted()
    if command == "log" {
      expect logs == [one, two] and logs.has(printed)
    } else {
      expect printed == "change 2: add 3 50 0\n"
      expect logs == [one + printed, two] or logs == [one, two + printed]
    }
  })
}

test "whenever a damaged store swaps names with a sound one, settings speaks of just one"
    with scenarios {
  with_no_store(() => {
    (damaged, sound) = ("--radius 1 --neighbors 1", "--radius 2 --neighbors 2")
    _ = ok("init {damaged}")
    write_file("db/journal", "garbled")
    expect run_command("other init {sound}").exit_code == 0

    past_the_end = 40  // The run has fewer file operations than this, so each is tried.
    operation = each(1..=past_the_end)
    (result, swapped) = sim.pause_at_file_operation(
      operation,
      1m,
      () => run_command("db settings"),
      _ => swap_folders(),
    )
    if operation == past_the_end { expect swapped is none }
    expect [(4, "{damaged}\n"), (0, "{sound}\n")].has((Int(result.exit_code), result.stdout))
  })
}

test "neither a store nor its hard-linked copy takes a change, until one is removed"
    with scenarios {
  with_two_orders(() => {
    _ = ok("dispatch 1 1")
    link_backup()
    before = files_of("db")
    for folder in ["db", "backup"] {
      for change in [
        "add 7 0 0", "close 1", "dispatch 2 2", "sweep 2 0 0 99 0", "finish 1", "cancel 1", "apply",
      ] {
        expect run_command("{folder} {change}", input: "close 1\n") == failure(3, hard_linked)
      }

      expect run_command("{folder} check").stdout == "ok: 6 open reports, 2 orders, 7 changes\n"
      expect files_of(folder) == before
    }

    unlink_backup()
    expect ok("add 7 99 0") == "change 8: add 7 99 0\n"
  })
}

test "a query doesn't recover a hard-linked store" with scenarios {
  with_two_orders(() => {
    leave_journal("db", :close(1))
    link_backup()
    before = files_of("db")
    expect run_command("{each("db", "backup")} check") == failure(3, hard_linked)
    expect files_of("db") == before and files_of("backup") == before
  })
}

test "a run that's hard-linked between its commits adds nothing to the journal that they share"
    with scenarios {
  with_two_orders(() => {
    (result, linked) = sim.pause_at_file_operation(
      each(after_five_commits - 10..after_five_commits),  // That's more than one whole commit.
      1m,
      () => run_command("db apply", input: twenty_adds),
      _ => {
        link_backup()
        bytes_of("db/journal")
      },
    )

    expect result == failure(3, hard_linked, stdout: result.stdout)
    before = linked else panic("there are more operations than that")
    after = bytes_of("db/journal")
    expect journal.read(after).commits <= journal.read(before).commits + 1
  })
}

test "whenever the page file is hard-linked, it's left alone from then on, and nothing printed is lost"
    with scenarios {
  set_time_limit(120s)
  with_two_orders(() => {
    if each(false, true) { leave_journal("db", :close(1)) }
    past_the_end = 120  // The run has fewer file operations than this, so each is tried.
    (command, operation) = (each("apply", "log"), each(1..=past_the_end))
    (result, linked) = sim.pause_at_file_operation(
      operation,
      1m,
      () => run_command("db {command}", input: "add 7 0 0\nclose 7\n"),
      _ => {
        link_backup(["pages"])
        page_file()
      },
    )

    if operation == past_the_end { expect linked is none }
    before = linked else return

    // No program can stop the one write that it was about to make.
    expect pages_apart(before, page_file()) <= 1
    expect result == CommandResult { stdout: result.stdout }
      or result == failure(3, hard_linked, stdout: result.stdout)

    unlink_backup()
    expect ok("log").contains(result.stdout) and ok("check").starts_with("ok: ")
  })
}
