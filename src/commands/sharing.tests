// Commands that run at the same time, and wait for each other.
import io
import tasks
import server/scenarios { check_concurrent, main_host, run_command, start_command }
import ../grid { Point }
import ../main {
  failure, leave_journal, ok, state, state_with_jobs, with_no_store, with_two_orders,
}

table Concurrent | arguments: Str {
  merge          | "db add 7 0 0"
  dissolve       | "db close 2"
  read           | "db reports"
}

test "two commands at once act as if one ran after the other" with scenarios {
  set_time_limit(120s)
  (first, second) = (each(Concurrent.all), each(Concurrent.all))
  with_two_orders(() => check_concurrent(first.arguments, second.arguments, reads: state))
}

test "of two inits at once, one makes the store" with scenarios {
  with_no_store(() => {
    check_concurrent("db init --radius 1 --neighbors 1", "db init --radius 2 --neighbors 2")
  })
}

test "when three callers send one change at once, one of them announces it" with scenarios {
  with_two_orders(() => {
    printed = simulate(only: [], () => tasks.map_index(3, _ => ok("add 7 0 0")))
    merger = "change 7: add 7 0 0\nchange 7: order 2 merged into order 1\n"
    repeat = "repeat of change 7: add 7 0 0\n"
    expect printed.sorted() == [merger, repeat, repeat] and ok("log --after 6") == merger
  })
}

test "of three crews that are sent to one order at once, one gets it" with scenarios {
  with_two_orders(() => {
    results =
      simulate(only: [], () => tasks.map_index(3, at => run_command("db dispatch {at + 1} 2")))
    winner = results.find_where(result => result.exit_code == 0) else panic("one gets it")
    expect results.count(result => result == failure(1, "order 2 has no free report")) == 2
    expect ok("jobs") == "job {winner + 1}: out since change 7, 3 reports\n"
    expect ok("log --after 6") == results[winner].stdout
  })
}

test "a sweep and another change to its reports act as if one ran after the other" with scenarios {
  set_time_limit(120s)
  with_two_orders(() => {
    other = each("db sweep 2 10 0 30 0", "db dispatch 1 2", "db close 4")
    check_concurrent("db sweep 1 -20 0 20 0", other, reads: state_with_jobs)
  })
}

test "a finish and another change to its job act as if one ran after the other" with scenarios {
  set_time_limit(120s)
  with_two_orders(() => {
    _ = ok("dispatch 1 2")
    other = each("db finish 1", "db cancel 1", "db close 5")
    check_concurrent("db finish 1", other, reads: state_with_jobs)
  })
}

test "two commands that find a journal at once act as if one ran after the other" with scenarios {
  set_time_limit(120s)
  (first, second) = (each("db check", "db close 2"), each("db check", "db close 2"))
  with_two_orders(() => {
    leave_journal("db", :add(7, Point { x: 0, y: 0 }))
    check_concurrent(first, second, reads: state)
  })
}

test "a command that's killed while it waits holds nobody up" with scenarios {
  with_two_orders(() => {
    (_, results) = tasks.all(
      () => main_host().run_function(() => {
        _lock = io.lock("db/", shared: true)  // This stands for a long query.
        _ = tasks.sleep(3s)
      }),
      () => {
        commands = ["add 7 0 0", "report 7", "close 1", "orders"].map(command => {
          _ = tasks.sleep(100ms)
          start_command("db {command}")
        })

        expect commands[3].wait_for_exit(200ms) is none
        for at in [0, 1, 2] { commands[at].signal(:kill) }
        (commands[3].wait_for_exit(200ms), commands[3].stdout())
      },
    )

    expect results == (0, ok("orders")) and ok("add 7 99 0") == "change 7: add 7 99 0\n"
  })
}

test "each command that has waited for ten seconds says so" with scenarios {
  with_two_orders(() => {
    (_, results) = tasks.all(
      () => main_host().run_function(() => {
        _lock = io.lock("db/", shared: true)
        _ = tasks.sleep(11s)
      }),
      () => tasks.map(["add 7 99 0", "log --after 6"], command => {
        _ = tasks.sleep(if command.starts_with("add") { 100ms } else { 200ms })
        run_command("db {command}")
      }),
    )

    for result in results {
      expect result.stdout == "change 7: add 7 99 0\n" and result.stderr.count("waiting for") == 1
    }
  })
}
