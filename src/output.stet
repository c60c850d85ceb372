// What a runner prints. It only adds to a queue, and another task prints that, so the firing never
// waits for a reader, or hears that printing has failed.
import exec { Exec }
import net { Net }
import queue { Queue, Request, Response }
import system { FsError }
import tasks
import unix { Stderr }

// How long a stalled reader may hold up a runner that has to stop. It's well within the time that
// main allows after a signal.
const patience = 2s

pub shared port Backlog = Queue<Text> { handle }

pub fn empty_backlog() -> Queue<Text> { Queue<Text>.new(Size.largest()) }

fn backlog(take request: Request<Text>) -> Response<Text> { Backlog.handle(request) }

// Never waits. The text is printed later, by the `while_printing` that this is called inside.
pub fn print(text: Str) {
  if not queue.try_put(backlog, text) { panic("the backlog is open until the work ends") }
}

// Runs the work, and then waits until all that it printed has been read. If the work fails or is
// canceled, it only waits briefly.
pub fn while_printing<E>(work: fn() -> u8 fails E) -> u8 {
  (exit_code, _) = tasks.all(() => close_after(work), print_backlog)
  exit_code
}

fn close_after<E>(work: fn() -> u8 fails E) -> u8 {
  exit_code = work() catch failure {
    queue.close(backlog)
    fail failure
  }

  queue.close(backlog)
  exit_code
}

fn print_backlog() {
  // Any other way to print would hold up every task, and so the firing.
  claim never uses Console except [Stdout.write_unbuffered]
  claim never uses Log
  claim never uses Stderr

  while next_text() is some(text) {
    match write(text) {
      :done => {}
      :failed(reason) => return say_where_the_rest_is(reason)
      :torn(_) | :canceled | :timed_out | :malformed => return
    }
  }
}

// Returns none once the work has ended. Work that's canceled still has its summary to print.
fn next_text() -> Text? {
  if tasks.uncanceled(forever, () => queue.pop(backlog)) is :ok(text) { text } else { none }
}

fn write(text: Str) -> Stdout.write_unbuffered {
  outcome = Stdout.write_unbuffered(text, patience.ms())
  if outcome is not :canceled { return outcome }

  // None of it was written, so a second try repeats nothing.
  tasks.uncanceled(patience, () => Stdout.write_unbuffered(text, 0))
}

// Standard error may be stalled too, so it only has until shortly after the work ends.
fn say_where_the_rest_is(reason: FsError) {
  :ok(stderr) = Exec.standard_stream(:error) else return
  notice = "kiln: standard output: {reason}. The rest is in account.txt.\n"
  tasks.uncanceled(forever, () => {
    _ = tasks.cancel_when(() => Net.write(stderr, notice), outlast_work)
  })
}

fn outlast_work() {
  while queue.pop(backlog) is :ok(_) {}
  _ = tasks.sleep(patience)
}
