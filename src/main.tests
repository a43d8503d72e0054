// What the tests in commands/ share. They run the real main on a simulated machine.
import sim
import server/scenarios { CommandResult, main_host, read_file_bytes, run_command }
import ./history

// Runs a command that has to succeed, and returns what it prints.
pub fn ok(command: Str, input: Str = "") -> Text {
  result = run_command("db {command}", input: input)
  expect result.exit_code == 0 and result.stderr == ""
  result.stdout
}

pub fn failure(exit_code: u8, message: Str, stdout: Str = "") -> CommandResult {
  CommandResult { exit_code, stdout, stderr: "potholes: {message}\n" }
}

// Scenes

pub fn with_no_store(scene: fn()) { scenarios.run(main, autostart: false, scene) }

// Starts with two orders along a street, which a report at 0 0 would merge.
pub fn with_two_orders(scene: fn()) {
  with_no_store(() => {
    _ = ok("init --radius 10 --neighbors 2")
    for at, x in [-30, -20, -10, 10, 20, 30] { _ = ok("add {at + 1} {x} 0") }
    scene()
  })
}

// After `with_two_orders`, these merge, divide and dissolve an order, with a repeat among them.
pub const street = "add 7 0 0\n\nclose 7\nadd 8 0 5\nadd 8 0 5\nclose 1\n"

// After `with_two_orders`, each of these stands alone, and so prints just one line.
pub const twenty_adds = List.filled_by(20, at => "add {at + 7} {100 * (at + 1)} 0\n").join("")

// The queries that show all that a change can alter.
pub const state: [Text] = ["db log", "db reports", "db check"]
pub const state_with_jobs: [Text] = ["db log", "db reports", "db jobs", "db check"]

// Files

pub fn bytes_of(path: Str) -> List<u8> { read_file_bytes(path) else panic("{path} is missing") }

pub fn page_file() -> List<u8> { bytes_of("db/pages") }

// `read_file_bytes` would find a hard-linked file by only one of its names.
pub fn files_of(folder: Str) -> List<(Text, List<u8>)> {
  main_host().run_function(() => {
    io.list_names("./{folder}").map(name => (copy name, io.read("./{folder}/{name}")))
  })
}

// Mishaps

// Leaves the change in the store's journal, as a run does that's killed before its checkpoint.
pub fn leave_journal(folder: Path, change: history.Change) {
  main_host().run_function(() => {
    var db = store.open(folder, :writing)
    _ = engine.record(edit db, change)
    db.commit()
  })
}

// An apply prints its first change after about 35 file operations, and each later commit takes 6.
// So at this one, an apply of `twenty_adds` has five commits in its journal, and most are still to
// come.
pub const after_five_commits = 60

// Returns what apply printed before it was killed at this file operation, or none if it finished.
pub fn kill_apply_at(operation: Int, changes: Str) -> Text? {
  (result, killed) = sim.pause_at_file_operation(
    operation,
    1m,
    () => run_command("db apply", input: changes),
    caller => sim.kill(caller),
  )

  _ = try killed
  result.stdout
}
