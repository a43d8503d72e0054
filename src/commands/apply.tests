// Making many changes with `apply`.
import server/scenarios { run_command, start_command }
import ../main { failure, ok, street, twenty_adds, with_no_store, with_two_orders }

const not_a_change = "expected add REPORT X Y, close REPORT, dispatch JOB ORDER, sweep JOB X1 Y1 X2 Y2, finish JOB or cancel JOB, with numbers in range"

fn expect_closed_output(changes: Str) {
  process = start_command("db apply")
  process.close_output()
  process.type_text(changes)
  process.close_input()
  expect process.wait_for_exit(1m) == 3
  expect process.stderr() == "potholes: \"standard output\": it's closed\n"
}

test "apply records what the single commands would, however its changes are grouped"
    with scenarios {
  with_two_orders(() => {
    printed = ok("apply --group {each(1, 2, Int.max_value())}", street)
    expect printed == """
      change 7: add 7 0 0
      change 7: order 2 merged into order 1
      change 8: close 7
      change 8: order 3 divided from order 1
      change 9: add 8 0 5
      repeat of change 9: add 8 0 5
      change 10: close 1
      change 10: order 1 dissolved

      """

    log = ok("log")
    expect ok("apply", street).lines().all(line => line.starts_with("repeat of change"))
    expect ok("apply", "") == "" and ok("log") == log
  })
}

test "apply keeps what came before a refused line, and nothing after it" with scenarios {
  with_two_orders(() => {
    kept = "change 7: add 7 99 0\n"
    expect run_command("db apply --group {each(1, 9)}", input: "add 7 99 0\nclose 8\nadd 8 0 0\n")
      == failure(1, "line 2: there's no report 8", stdout: kept)
    expect ok("log --after 6") == kept
  })
}

test "apply changes nothing if a line can't be read" with scenarios {
  with_two_orders(() => {
    expect run_command("db apply", input: "add 7 0 0\nadd 8\n")
      == failure(2, "line 2: {not_a_change}")
    expect ok("log --after 6") == ""
  })
}

test "apply changes nothing if its last line is unfinished" with scenarios {
  with_no_store(() => {
    _ = ok("init --radius 10 --neighbors 1")
    expect ok("apply", "add 12 0 0\r\nadd 13 5 0\n\nadd 123 500 500\n  ") == """
      change 1: add 12 0 0
      change 2: add 13 5 0
      change 2: order 1 created
      change 3: add 123 500 500

      """

    for (command, input, line) in [
      ("apply", "close 12", 1),
      ("apply --group 2", "add 5 9 0\nclose 13\nadd 7 100 25", 3),
      ("apply", "close 13\r\nclose 123\r", 2),
      ("apply", "close 13\n\nclo", 3),
    ] {
      expect run_command("db {command}", input: input)
        == failure(2, "line {line}: the last line is unfinished, as it has no line end")
    }

    expect run_command("db apply", input: "add 8\nclose 12") == failure(2, "line 1: {not_a_change}")
    expect ok("apply", "add 5 9 0\nadd 7 100 2500\nclose 123\n")
      == "change 4: add 5 9 0\nchange 5: add 7 100 2500\nchange 6: close 123\n"
    expect ok("check") == "ok: 4 open reports, 1 order, 6 changes\n"
  })
}

test "a refused line doesn't hide that output was lost" with scenarios {
  with_two_orders(() => expect_closed_output("add 7 0 0\nclose 99\n"))
}

test "apply stops soon after its output is closed, and a second try makes the rest" with scenarios {
  with_two_orders(() => {
    expect_closed_output(twenty_adds)
    expect ok("check") == "ok: 8 open reports, 2 orders, 8 changes\n"
    _ = ok("apply", twenty_adds)
    expect ok("check") == "ok: 26 open reports, 2 orders, 26 changes\n"
  })
}
