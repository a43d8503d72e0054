// Kills, power cuts and failing disks, none of which may damage a store.
import server/scenarios { check_all_or_nothing, main_host, power_loss, run_command }
import ../main { kill_apply_at, ok, state, state_with_jobs, with_no_store, with_two_orders }

test "whatever fails, a store is made whole or not at all" with scenarios {
  with_no_store(() => {
    check_all_or_nothing("db init --radius 10 --neighbors 2", reads: ["db check"])
  })
}

test "whatever fails, a merger happens whole or not at all" with scenarios {
  with_two_orders(() => check_all_or_nothing("db add 7 0 0", reads: state))
}

test "whatever fails, a division happens whole or not at all" with scenarios {
  with_two_orders(() => {
    _ = ok("add 7 0 0")
    check_all_or_nothing("db close 7", reads: state)
  })
}

test "whatever fails, a store's first job is made whole or not at all" with scenarios {
  with_two_orders(() => check_all_or_nothing("db dispatch 1 2", reads: state_with_jobs))
}

test "whatever fails, a store's first sweep is made whole or not at all" with scenarios {
  set_time_limit(120s)
  with_two_orders(() => {
    if each(false, true) { _ = ok("dispatch 1 2") }
    check_all_or_nothing("db sweep 2 -20 0 20 0", reads: state_with_jobs)
  })
}

test "whatever fails, a job ends whole or not at all" with scenarios {
  set_time_limit(120s)
  with_two_orders(() => {
    _ = ok("apply", "dispatch 1 2\nadd 7 0 0\nadd 8 40 0\nadd 9 45 0\nadd 10 50 0\n")
    check_all_or_nothing("db {each("finish", "cancel")} 1", reads: state_with_jobs)
  })
}

test "whatever fails, a commit that adds pages happens whole or not at all" with scenarios {
  with_two_orders(() => {
    changes = List.filled_by(70, at => "add {at + 7} {5 * at} 0\n").join("")
    check_all_or_nothing("db apply --group 70", input: changes, reads: state)
  })
}

test "whatever fails in a batch, what was shown is kept, and a second try logs each once"
    with scenarios {
  with_two_orders(() => {
    changes = "add 7 0 0\nclose 7\nclose 1\n"
    printed = simulate(() => run_command("db apply", input: changes)).stdout
    shown = ok("log --after 6")
    power_loss()
    expect shown.starts_with(printed) and ok("log --after 6") == shown
    _ = ok("check")

    _ = ok("apply", changes)
    power_loss()
    expect ok("log --after 6") == """
      change 7: add 7 0 0
      change 7: order 2 merged into order 1
      change 8: close 7
      change 8: order 3 divided from order 1
      change 9: close 1
      change 9: order 1 dissolved

      """
    expect ok("check") == "ok: 5 open reports, 1 order, 9 changes\n"
  })
}

test "whenever a writer is killed, what a query then shows on a full disk outlasts a power cut"
    with scenarios {
  with_two_orders(() => {
    past_the_end = 60  // The run has fewer file operations than this, so each is tried.
    operation = each(1..=past_the_end)
    printed = kill_apply_at(operation, "add 7 0 0\nclose 7\n")
    if operation == past_the_end { expect printed is none }

    main_host().edit_disk(disk => { disk.free_bytes = 0 })
    shown = ok("log --after 6")
    power_loss()
    expect shown.starts_with(printed else "") and ok("log --after 6") == shown
  })
}
