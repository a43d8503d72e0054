// Prints in a task of its own, so that work which holds the store never waits for a reader. The
// reader may be waiting for the store.
import io
import queue { Queue }
import system
import tasks

// The texts that haven't been written yet. It's closed if the output fails.
pub shared port Backlog = Queue<Text> { handle }

pub fn new_backlog() -> Queue<Text> { Queue<Text>.new(system.no_limit) }

fn backlog(take request: queue.Request<Text>) -> queue.Response<Text> { Backlog.handle(request) }

// All that `work` prints is written before this ends, even if `work` fails.
pub fn run<R: Owned, E>(work: fn() -> R fails E | io.Error) -> R {
  (answer, failure) = tasks.all(
    () => {
      result = work() catch e {
        queue.close(backlog)
        fail e
      }

      queue.close(backlog)
      result
    },
    () => tasks.uncanceled(forever, () => write_backlog()),
  )

  if failure is some(error) { fail error }
  answer
}

// Never waits for the reader. Returns false if earlier output has failed.
pub fn print(take text: Text) -> Bool {
  is_open = queue.put(backlog, text)
  _ = tasks.sleep(0s)  // This gives the other task its turn.
  is_open
}

fn write_backlog() -> io.Error? {
  while queue.pop_many(backlog, system.no_limit) is :ok(texts) {
    io.write_stdout(texts.join("")) catch e {
      queue.close(backlog)
      return e
    }
  }

  none
}
