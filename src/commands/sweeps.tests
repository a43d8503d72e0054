// Jobs that are made from a rectangle.
import server/scenarios { run_command }
import ../main { failure, ok, with_no_store, with_two_orders }

test "a sweep takes a stretch of street, and its job is like any other" with scenarios {
  with_no_store(() => {
    _ = ok("init --radius 10 --neighbors 2")
    avenue = List.filled_by(9, at => "add {at + 1} {10 * at} 0\n").join("")
    others = "add 20 35 -30\nadd 21 40 -31\nadd 22 45 -20\nclose 22\nadd 30 -500 -500\n"
    expect ok("apply", avenue + others) == """
      change 1: add 1 0 0
      change 2: add 2 10 0
      change 3: add 3 20 0
      change 3: order 1 created
      change 4: add 4 30 0
      change 5: add 5 40 0
      change 6: add 6 50 0
      change 7: add 7 60 0
      change 8: add 8 70 0
      change 9: add 9 80 0
      change 10: add 20 35 -30
      change 11: add 21 40 -31
      change 12: add 22 45 -20
      change 13: close 22
      change 14: add 30 -500 -500

      """

    expect ok("sweep 4 30 -30 50 0") == """
      change 15: sweep 4 30 -30 50 0
      change 15: report 4 assigned
      change 15: report 5 assigned
      change 15: report 6 assigned
      change 15: report 20 assigned

      """

    expect ok("job 4") == """
      job 4: out since change 15, 4 reports
      report 4 at 30 0: 2 neighbors, core of order 1, in job 4
      report 5 at 40 0: 2 neighbors, core of order 1, in job 4
      report 6 at 50 0: 2 neighbors, core of order 1, in job 4
      report 20 at 35 -30: 1 neighbor, alone, in job 4

      """

    evening = """
      add 23 40 -15
      sweep 4 30 -30 50 0
      sweep 5 -500 -500 -500 -500
      cancel 5
      finish 4
      sweep 4 30 -30 50 0
      dispatch 6 2
      finish 6
      sweep 7 -1000000000 -1000000000 1000000000 1000000000
      sweep 4 30 -30 50 1
      finish 7

      """

    printed = """
      change 16: add 23 40 -15
      repeat of change 15: sweep 4 30 -30 50 0
      change 17: sweep 5 -500 -500 -500 -500
      change 17: report 30 assigned
      change 18: cancel 5
      change 18: report 30 released
      change 19: finish 4
      change 19: report 4 closed
      change 19: report 5 closed
      change 19: report 6 closed
      change 19: report 20 closed
      change 19: order 2 divided from order 1
      repeat of change 15: sweep 4 30 -30 50 0
      change 20: dispatch 6 2
      change 20: report 7 assigned
      change 20: report 8 assigned
      change 20: report 9 assigned
      change 21: finish 6
      change 21: report 7 closed
      change 21: report 8 closed
      change 21: report 9 closed
      change 21: order 2 dissolved
      change 22: sweep 7 -1000000000 -1000000000 1000000000 1000000000
      change 22: report 1 assigned
      change 22: report 2 assigned
      change 22: report 3 assigned
      change 22: report 21 assigned
      change 22: report 23 assigned
      change 22: report 30 assigned

      """

    taken = "job 4 was already dispatched, to sweep from 30 -30 to 50 0"
    expect run_command("db apply --group 4", input: evening)
      == failure(1, "line 10: {taken}", stdout: printed)
    expect run_command("db sweep 8 60 0 80 0")
      == failure(1, "there's no free report from 60 0 to 80 0")
    expect run_command("db apply", input: "finish 7\nsweep 8 10 0 0 0\n")
      == failure(2, "line 2: X1 can't be above X2, or Y1 above Y2")
    expect ok("check") == "ok: 6 open reports, 1 order, 22 changes\n"
  })
}

test "a sweep leaves the reports of another job in that job" with scenarios {
  with_two_orders(() => {
    _ = ok("dispatch 1 2")
    expect run_command("db sweep 2 0 0 99 0")
      == failure(1, "there's no free report from 0 0 to 99 0")
    expect ok("sweep 2 -10 0 99 0") == "change 8: sweep 2 -10 0 99 0\nchange 8: report 3 assigned\n"
    expect ok("dispatch 3 1")
      == "change 9: dispatch 3 1\nchange 9: report 1 assigned\nchange 9: report 2 assigned\n"
    expect run_command("db sweep 4 -10 0 99 0").exit_code == 1
    expect ok("jobs") == """
      job 1: out since change 7, 3 reports
      job 2: out since change 8, 1 report
      job 3: out since change 9, 2 reports

      """

    _ = ok("apply", "cancel 1\nclose 5\nadd 7 50 0\n")
    expect ok("job 2") == """
      job 2: out since change 8, 1 report
      report 3 at -10 0: 1 neighbor, attached to core 2 of order 1, in job 2

      """

    expect ok("apply", "sweep 2 -10 0 99 0\nsweep 4 -10 0 99 0\n") == """
      repeat of change 8: sweep 2 -10 0 99 0
      change 13: sweep 4 -10 0 99 0
      change 13: report 4 assigned
      change 13: report 6 assigned
      change 13: report 7 assigned

      """

    expect ok("check") == "ok: 6 open reports, 1 order, 13 changes\n"
  })
}

test "sweeps and dispatches share the job numbers, even once a job has ended" with scenarios {
  with_two_orders(() => {
    _ = ok("apply", "dispatch 1 1\nsweep 2 10 0 20 0\n")
    if each(false, true) { _ = ok("apply", "cancel 1\nfinish 2\n") }
    log = ok("log")
    expect run_command("db sweep 1 30 0 30 0")
      == failure(1, "job 1 was already dispatched, to order 1")
    for command in ["dispatch 2 2", "sweep 2 9 0 20 0", "sweep 2 10 -1 20 0", "sweep 2 10 0 30 0"] {
      expect run_command("db {command}")
        == failure(1, "job 2 was already dispatched, to sweep from 10 0 to 20 0")
    }

    expect ok("sweep 2 10 0 20 0") == "repeat of change 8: sweep 2 10 0 20 0\n" and ok("log") == log
  })
}

test "a sweep with a backward rectangle is a bad command, even for a known job" with scenarios {
  with_two_orders(() => {
    _ = ok("sweep 1 10 0 20 0")
    for operands in [
      "1 20 0 10 0", "2 30 1 30 0", "0 30 0 30 0", "2 30 0 30", "2 0 0 1000000001 0",
    ] {
      expect run_command("db sweep {operands}").exit_code == 2
    }

    expect ok("log --after 7") == ""
  })
}

test "a sweep of the whole map reaches its corners, whatever the radius" with scenarios {
  with_no_store(() => {
    _ = ok("init --radius {each(1, 1_000_000_000)} --neighbors 1")
    (low, high, last) = (-1_000_000_000, 1_000_000_000, Int.max_value())
    _ = ok("apply", "add {last} {low} {low}\nadd 2 {high} {high}\nadd 1 {low} {high}\n")
    printed = ok("sweep {last} {low} {low} {high} {high}")
    expect printed == """
      change 4: sweep {last} {low} {low} {high} {high}
      change 4: report 1 assigned
      change 4: report 2 assigned
      change 4: report {last} assigned

      """

    expect ok("log --after 3") == printed
      and ok("check") == "ok: 3 open reports, 0 orders, 4 changes\n"
  })
}
