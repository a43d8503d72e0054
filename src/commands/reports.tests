// Adding, closing and showing reports, and reading the log.
import server/scenarios { read_file_bytes, run_command, write_file }
import ../main { failure, leave_journal, ok, page_file, with_no_store, with_two_orders }

test "two orders merge, divide and dissolve, and the log has each announcement" with scenarios {
  with_two_orders(() => {
    expect ok("orders") == "order 1: 3 reports, 1 core\norder 2: 3 reports, 1 core\n"
    merger = ok("add 7 0 0")
    expect merger == "change 7: add 7 0 0\nchange 7: order 2 merged into order 1\n"
    expect ok("orders") == "order 1: 7 reports, 5 cores\n"
    division = ok("close 7")
    expect division == "change 8: close 7\nchange 8: order 3 divided from order 1\n"
    ending = ok("close 1")
    expect ending == "change 9: close 1\nchange 9: order 1 dissolved\n"

    expect ok("close 7") == "repeat of change 8: close 7\n"
    expect ok("log --after 6") == merger + division + ending
    expect ok("log").starts_with("""
      change 1: add 1 -30 0
      change 2: add 2 -20 0
      change 3: add 3 -10 0
      change 3: order 1 created
      change 4: add 4 10 0
      """)
  })
}

test "reports are shown as cores, attached, alone or closed" with scenarios {
  with_two_orders(() => {
    _ = ok("close 1")
    members = """
      report 4 at 10 0: 1 neighbor, attached to core 5 of order 2
      report 5 at 20 0: 2 neighbors, core of order 2
      report 6 at 30 0: 1 neighbor, attached to core 5 of order 2

      """

    alone = "report 2 at -20 0: 1 neighbor, alone\nreport 3 at -10 0: 1 neighbor, alone\n"
    expect ok("reports") == alone + members
    expect ok("order 2") == "order 2: 3 reports, 1 core\n" + members
    expect ok("report 5") == "report 5 at 20 0: 2 neighbors, core of order 2\n"
    expect ok("report 1") == "report 1 at -30 0: closed by change 7\n"
  })
}

test "a report between two orders goes to the lower of its tied cores, and not the older order"
    with scenarios {
  with_no_store(() => {
    _ = ok("init --radius 10 --neighbors 3")
    east = "add 5 10 0\nadd 6 15 0\nadd 7 16 0\nadd 8 20 0\n"
    west = "add 2 -10 0\nadd 3 -15 0\nadd 4 -16 0\n"
    expect ok("apply", east + west + "add 9 0 0\nadd 1 500 500\nadd 10 -500 0\nclose 10\n") == """
      change 1: add 5 10 0
      change 2: add 6 15 0
      change 3: add 7 16 0
      change 4: add 8 20 0
      change 4: order 1 created
      change 5: add 2 -10 0
      change 6: add 3 -15 0
      change 7: add 4 -16 0
      change 8: add 9 0 0
      change 8: order 2 created
      change 9: add 1 500 500
      change 10: add 10 -500 0
      change 11: close 10

      """

    expect run_command("db add 10 -500 1") == failure(1, "report 10 was already added, at -500 0")
    expect run_command("db init --radius 10 --neighbors 3")
      == failure(1, "there's a store there already")
    expect ok("reports") == """
      report 1 at 500 500: 0 neighbors, alone
      report 2 at -10 0: 3 neighbors, core of order 2
      report 3 at -15 0: 2 neighbors, attached to core 2 of order 2
      report 4 at -16 0: 2 neighbors, attached to core 2 of order 2
      report 5 at 10 0: 4 neighbors, core of order 1
      report 6 at 15 0: 3 neighbors, core of order 1
      report 7 at 16 0: 3 neighbors, core of order 1
      report 8 at 20 0: 3 neighbors, core of order 1
      report 9 at 0 0: 2 neighbors, attached to core 2 of order 2

      """

    expect ok("orders") == "order 1: 4 reports, 4 cores\norder 2: 4 reports, 1 core\n"
    expect ok("order 2") == """
      order 2: 4 reports, 1 core
      report 2 at -10 0: 3 neighbors, core of order 2
      report 3 at -15 0: 2 neighbors, attached to core 2 of order 2
      report 4 at -16 0: 2 neighbors, attached to core 2 of order 2
      report 9 at 0 0: 2 neighbors, attached to core 2 of order 2

      """

    expect ok("report 10") == "report 10 at -500 0: closed by change 11\n"
  })
}

test "a command that's refused says why, and changes nothing" with scenarios {
  with_two_orders(() => {
    before = ok("log")
    expect run_command("db add 1 5 5") == failure(1, "report 1 was already added, at -30 0")
    expect run_command("db close 9") == failure(1, "there's no report 9")
    expect run_command("db report 9") == failure(1, "there's no report 9")
    expect run_command("db order 9") == failure(1, "there's no open order 9")
    expect run_command("db init --radius 1 --neighbors 1")
      == failure(1, "there's a store there already")
    expect run_command("elsewhere orders")
      == failure(2, "there's no store there. Make one with init")
    for arguments in [
      "db add 0 0 0",
      "db add 9 1000000001 0",
      "db add 9 0 1.5",
      "db log --after -1",
      "new init --radius 0 --neighbors 1",
      "new init --radius 1 --neighbors -1",
    ] {
      expect run_command(arguments).exit_code == 2
    }

    expect ok("log") == before
  })
}

test "a follower of the log is told when the store is behind it, as after a restore"
    with scenarios {
  with_no_store(() => {
    _ = ok("init --radius 25 --neighbors 2")
    expect run_command("db log --after 1") == failure(1, "the store's last change is 0")
    expect ok("log --after 0") == ""

    _ = ok("apply", "add 1 0 0\nadd 2 15 20\n")
    backup = page_file()
    _ = ok("apply", "add 3 30 40\nadd 2 15 20\nsweep 1 0 0 15 20\nfinish 1\n")
    expect ok("log --after 4") == """
      change 5: finish 1
      change 5: report 1 closed
      change 5: report 2 closed
      change 5: order 1 dissolved

      """

    expect ok("log --after 5") == ""
    for after in [6, Int.max_value()] {
      expect run_command("db log --after {after}") == failure(1, "the store's last change is 5")
    }

    write_file("db/pages", backup)
    expect run_command("db log --after 5") == failure(1, "the store's last change is 2")
    expect ok("log --after 2") == ""
  })
}

test "the largest numbers work" with scenarios {
  with_no_store(() => {
    last = Int.max_value()
    _ = ok("init --radius 1000000000 --neighbors 1")
    _ = ok("add {last} 1000000000 1000000000")
    _ = ok("add 1 -1000000000 -1000000000")
    expect ok("add 2 0 1000000000") == "change 3: add 2 0 1000000000\nchange 3: order 1 created\n"
    expect ok("close {last}") == "change 4: close {last}\nchange 4: order 1 dissolved\n"
  })
}

test "settings prints what init was given" with scenarios {
  with_no_store(() => {
    expect run_command("db settings") == failure(2, "there's no store there. Make one with init")
    options = each(
      "--radius 25 --neighbors 2",
      "--radius 1 --neighbors 0",
      "--radius 1000000000 --neighbors 5000",
    )
    _ = ok("init {options}")
    expect ok("settings") == "{options}\n"

    _ = ok("apply", "add 1 0 0\nsweep 1 0 0 0 0\n")
    leave_journal("db", :finish(1))
    expect ok("settings") == "{options}\n" and read_file_bytes("db/journal") is none
  })
}
