// Dispatching, showing and ending jobs.
import server/scenarios { run_command }
import ../main { failure, ok, with_no_store, with_two_orders }

test "a dispatch takes the order's free reports, and a refused one doesn't use up its number"
    with scenarios {
  with_two_orders(() => {
    first = ok("dispatch 5 2")
    expect first == """
      change 7: dispatch 5 2
      change 7: report 4 assigned
      change 7: report 5 assigned
      change 7: report 6 assigned

      """

    expect run_command("db dispatch 5 1") == failure(1, "job 5 was already dispatched, to order 2")
    expect run_command("db dispatch 6 2") == failure(1, "order 2 has no free report")
    expect run_command("db dispatch 6 3") == failure(1, "there's no open order 3")
    expect run_command("db dispatch 0 1").exit_code == 2
    expect ok("log --after 6") == first

    expect ok("apply", "add 7 0 0\ndispatch 5 2\ndispatch 6 1\n") == """
      change 8: add 7 0 0
      change 8: order 2 merged into order 1
      repeat of change 7: dispatch 5 2
      change 9: dispatch 6 1
      change 9: report 1 assigned
      change 9: report 2 assigned
      change 9: report 3 assigned
      change 9: report 7 assigned

      """

    expect run_command("db dispatch 7 2") == failure(1, "there's no open order 2")
    expect ok("check") == "ok: 7 open reports, 1 order, 9 changes\n"
  })
}

test "a job is shown with its open reports, and stays out when none is left" with scenarios {
  with_two_orders(() => {
    expect ok("jobs") == "" and run_command("db job 9") == failure(1, "there's no job 9")
    _ = ok("apply", "dispatch 9 1\ndispatch 2 2\nadd 7 35 0\nclose 2\n")
    (two, nine) =
      ("job 2: out since change 8, 3 reports\n", "job 9: out since change 7, 2 reports\n")
    expect ok("jobs") == two + nine

    alone = """
      report 1 at -30 0: 0 neighbors, alone, in job 9
      report 3 at -10 0: 0 neighbors, alone, in job 9

      """

    members = """
      report 4 at 10 0: 1 neighbor, attached to core 5 of order 2, in job 2
      report 5 at 20 0: 2 neighbors, core of order 2, in job 2
      report 6 at 30 0: 2 neighbors, core of order 2, in job 2

      """

    free = "report 7 at 35 0: 1 neighbor, attached to core 6 of order 2\n"
    expect ok("job 9") == nine + alone and ok("job 2") == two + members
    expect ok("reports") == alone + members + free
    expect ok("order 2") == "order 2: 4 reports, 2 cores\n" + members + free
    expect ok("report 3") == "report 3 at -10 0: 0 neighbors, alone, in job 9\n"
    expect ok("report 2") == "report 2 at -20 0: closed by change 10\n"

    _ = ok("close 1")
    expect ok("jobs") == two + "job 9: out since change 7, 1 report\n"
    _ = ok("close 3")
    expect ok("job 9") == "job 9: out since change 7, 0 reports\n"
    expect ok("jobs") == two + ok("job 9")
  })
}

test "a job ends just once, and in just one way" with scenarios {
  with_two_orders(() => {
    _ = ok("apply", "dispatch 1 1\ndispatch 2 2\nclose 4\n")
    (finish, cancel) = (ok("finish 1"), ok("cancel 2"))
    expect finish == """
      change 10: finish 1
      change 10: report 1 closed
      change 10: report 2 closed
      change 10: report 3 closed
      change 10: order 1 dissolved

      """

    expect cancel
      == "change 11: cancel 2\nchange 11: report 5 released\nchange 11: report 6 released\n"
    expect ok("apply", "finish 1\ncancel 2\ndispatch 1 1\nclose 2\nadd 2 -20 0\n") == """
      repeat of change 10: finish 1
      repeat of change 11: cancel 2
      repeat of change 7: dispatch 1 1
      repeat of change 10: close 2
      repeat of change 2: add 2 -20 0

      """

    expect run_command("db cancel 1") == failure(1, "job 1 was finished by change 10")
    expect run_command("db finish 2") == failure(1, "job 2 was canceled by change 11")
    expect run_command("db dispatch 1 2") == failure(1, "job 1 was already dispatched, to order 1")
    for command in ["finish 3", "cancel 3"] {
      expect run_command("db {command}") == failure(1, "there's no job 3")
    }

    expect ok("log --after 9") == finish + cancel and ok("jobs") == ""
    expect ok("job 1") == "job 1: finished by change 10\n"
    expect ok("job 2") == "job 2: canceled by change 11\n"
    expect ok("report 2") == "report 2 at -20 0: closed by change 10\n"
    expect ok("report 5") == "report 5 at 20 0: 1 neighbor, alone\n"
    expect ok("check") == "ok: 2 open reports, 0 orders, 11 changes\n"
  })
}

test "a job with no open report left can still be ended" with scenarios {
  with_two_orders(() => {
    _ = ok("apply", "dispatch 1 1\nclose 1\nclose 2\nclose 3\n")
    ending = "{each("finish", "cancel")} 1"
    expect ok(ending) == "change 11: {ending}\n" and ok("jobs") == ""
    expect ok("check") == "ok: 3 open reports, 1 order, 11 changes\n"
  })
}

test "waiting has the orders with the most free reports first, and then by number" with scenarios {
  with_two_orders(() => {
    (one, two) =
      ("order 1: 3 waiting, from -30 0 to -10 0\n", "order 2: 3 waiting, from 10 0 to 30 0\n")
    _ = ok("add 7 500 500")
    expect ok("waiting") == one + two
    _ = ok("add 8 22 -9")
    expect ok("waiting") == "order 2: 4 waiting, from 10 -9 to 30 0\n" + one
    _ = ok("dispatch 1 2")
    expect ok("waiting") == one
    _ = ok("apply", "cancel 1\nclose 8\n")
    expect ok("waiting") == one + two
  })
}

test "jobs keep their reports while orders grow, merge and divide" with scenarios {
  with_no_store(() => {
    _ = ok("init --radius 10 --neighbors 2")
    morning = """
      add 1 0 0
      add 2 10 0
      add 3 20 0
      add 4 30 0
      add 5 40 0
      add 6 20 5
      dispatch 7 1
      add 10 60 0
      add 11 55 5
      add 12 55 -5
      dispatch 2 2
      add 9 50 0
      add 13 -10 0
      add 14 -20 0
      add 15 -15 5
      add 21 500 500
      add 22 505 490
      add 23 503 495
      close 6

      """

    expect ok("apply", morning) == """
      change 1: add 1 0 0
      change 2: add 2 10 0
      change 3: add 3 20 0
      change 3: order 1 created
      change 4: add 4 30 0
      change 5: add 5 40 0
      change 6: add 6 20 5
      change 7: dispatch 7 1
      change 7: report 1 assigned
      change 7: report 2 assigned
      change 7: report 3 assigned
      change 7: report 4 assigned
      change 7: report 5 assigned
      change 7: report 6 assigned
      change 8: add 10 60 0
      change 9: add 11 55 5
      change 10: add 12 55 -5
      change 10: order 2 created
      change 11: dispatch 2 2
      change 11: report 10 assigned
      change 11: report 11 assigned
      change 11: report 12 assigned
      change 12: add 9 50 0
      change 12: order 2 merged into order 1
      change 13: add 13 -10 0
      change 14: add 14 -20 0
      change 15: add 15 -15 5
      change 16: add 21 500 500
      change 17: add 22 505 490
      change 18: add 23 503 495
      change 18: order 3 created
      change 19: close 6

      """

    expect ok("waiting") == """
      order 1: 4 waiting, from -20 0 to 50 5
      order 3: 3 waiting, from 500 490 to 505 500

      """

    expect ok("job 7") == """
      job 7: out since change 7, 5 reports
      report 1 at 0 0: 2 neighbors, core of order 1, in job 7
      report 2 at 10 0: 2 neighbors, core of order 1, in job 7
      report 3 at 20 0: 2 neighbors, core of order 1, in job 7
      report 4 at 30 0: 2 neighbors, core of order 1, in job 7
      report 5 at 40 0: 2 neighbors, core of order 1, in job 7

      """

    evening = """
      dispatch 2 2
      cancel 2
      dispatch 5 3
      finish 7
      finish 7
      close 3
      dispatch 7 1
      cancel 2
      dispatch 3 1
      dispatch 1 4
      close 9
      finish 5
      finish 2
      finish 3

      """

    printed = """
      repeat of change 11: dispatch 2 2
      change 20: cancel 2
      change 20: report 10 released
      change 20: report 11 released
      change 20: report 12 released
      change 21: dispatch 5 3
      change 21: report 21 assigned
      change 21: report 22 assigned
      change 21: report 23 assigned
      change 22: finish 7
      change 22: report 1 closed
      change 22: report 2 closed
      change 22: report 3 closed
      change 22: report 4 closed
      change 22: report 5 closed
      change 22: order 4 divided from order 1
      repeat of change 22: finish 7
      repeat of change 22: close 3
      repeat of change 7: dispatch 7 1
      repeat of change 20: cancel 2
      change 23: dispatch 3 1
      change 23: report 9 assigned
      change 23: report 10 assigned
      change 23: report 11 assigned
      change 23: report 12 assigned
      change 24: dispatch 1 4
      change 24: report 13 assigned
      change 24: report 14 assigned
      change 24: report 15 assigned
      change 25: close 9
      change 26: finish 5
      change 26: report 21 closed
      change 26: report 22 closed
      change 26: report 23 closed
      change 26: order 3 dissolved

      """

    expect run_command("db apply --group 3", input: evening)
      == failure(1, "line 13: job 2 was canceled by change 20", stdout: printed)
    expect ok("jobs")
      == "job 1: out since change 24, 3 reports\njob 3: out since change 23, 3 reports\n"
    expect run_command("db dispatch 4 1") == failure(1, "order 1 has no free report")
    expect ok("check") == "ok: 6 open reports, 2 orders, 26 changes\n"
  })
}
