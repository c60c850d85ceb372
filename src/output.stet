// What a runner prints. It only adds to a queue, and another task prints that, so the firing never
// waits for a reader, or hears that printing has failed.
import exec { Exec }
import net { Net }
import queue { Queue, Request, Response }
import system { FsError }
import tasks
import unix { Stderr }

// How long a stalled reader may hold up a runner that has to stop. It's well within the time that
// main allows after a signal.
const patience = 2s

pub shared port Backlog = Queue<Text> { handle }

pub fn empty_backlog() -> Queue<Text> { Queue<Text>.new(Size.largest()) }

fn backlog(take request: Request<Text>) -> Response<Text> { Backlog.handle(request) }

// Why account.txt couldn't be written. Only the first reason is ever told.
pub shared port AccountTrouble = Queue<FsError> { handle }

pub fn no_trouble() -> Queue<FsError> { Queue<FsError>.new(1) }

fn trouble(take request: Request<FsError>) -> Response<FsError> { AccountTrouble.handle(request) }

// Never waits. The text is printed later, by the `while_printing` that this is called inside.
pub fn print(text: Str) {
  if not queue.try_put(backlog, text) { panic("the backlog is open until the work ends") }
}

// Like `print`, it never waits.
pub fn report_unwritten_account(reason: FsError) { _ = queue.try_put(trouble, reason) }

// Runs the work, and then waits until all that it printed has been read. If the work fails or is
// canceled, it only waits briefly.
pub fn while_printing<E>(work: fn() -> u8 fails E) -> u8 {
  // Each stream has its own task, so a stall of one doesn't hold up the other.
  (exit_code, _) = tasks.all(
    () => close_after(() => with_backlog_printed(work), () => queue.close(trouble)),
    tell_first_trouble,
  )
  exit_code
}

fn with_backlog_printed<E>(work: fn() -> u8 fails E) -> u8 {
  (exit_code, _) = tasks.all(() => close_after(work, () => queue.close(backlog)), print_backlog)
  exit_code
}

fn close_after<E>(work: fn() -> u8 fails E, close: fn()) -> u8 {
  exit_code = work() catch failure {
    close()
    fail failure
  }

  close()
  exit_code
}

fn print_backlog() {
  // Any other way to print would hold up every task, and so the firing.
  claim never uses Console except [Stdout.write_unbuffered]
  claim never uses Log
  claim never uses Stderr

  while next_text() is some(text) {
    match write(text) {
      :done => {}
      :failed(reason) => return say_where_the_rest_is(reason)
      :torn(_) | :canceled | :timed_out | :malformed => return
    }
  }
}

// Returns none once the work has ended. Work that's canceled still has its summary to print.
fn next_text() -> Text? {
  if tasks.uncanceled(forever, () => queue.pop(backlog)) is :ok(text) { text } else { none }
}

fn write(text: Str) -> Stdout.write_unbuffered {
  outcome = Stdout.write_unbuffered(text, patience.ms())
  if outcome is not :canceled { return outcome }

  // None of it was written, so a second try repeats nothing.
  tasks.uncanceled(patience, () => Stdout.write_unbuffered(text, 0))
}

fn say_where_the_rest_is(reason: FsError) {
  notice = "kiln: standard output: {reason}. The rest is in account.txt.\n"
  warn(notice, () => {
    while queue.pop(backlog) is :ok(_) {}
  })
}

fn tell_first_trouble() {
  claim warn.calls.size <= 1
  claim never uses Console
  claim never uses Log
  claim never uses Stderr

  :ok(reason) = tasks.uncanceled(forever, () => queue.pop(trouble)) else return
  notice = "kiln: account.txt couldn't be written: {reason}. Use 'kiln account' instead.\n"
  warn(notice, () => {
    while queue.pop(trouble) is :ok(_) {}
  })
}

// Standard error may be stalled too, so it only has until shortly after `wait_for_end` returns.
fn warn(notice: Str, wait_for_end: concurrent fn()) {
  :ok(stderr) = Exec.standard_stream(:error) else return
  tasks.uncanceled(forever, () => {
    _ = tasks.cancel_when(
      () => Net.write(stderr, notice),
      () => {
        wait_for_end()
        _ = tasks.sleep(patience)
      },
    )
  })
}
