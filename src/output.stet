// What a runner prints. It only adds to two queues: entries for standard output, and trouble with
// account.txt for standard error. Each is read by a task of its own, so the firing never waits for
// a reader or hears that printing has failed, and a stall of one stream doesn't hold up the other.
import exec { Exec }
import net { Net }
import queue { Queue, Request, Response }
import system { FsError }
import tasks
import unix { Stderr }

// How long a stalled reader may hold up a runner that has to stop. It's well within the time that
// main allows after a signal.
const patience = 2s

pub shared port Outbox = Queues { backlog, trouble }

pub type Queues {
  texts: Queue<Text>,
  reasons: Queue<FsError>,  // why account.txt couldn't be written. Only the first is ever told
}

pub fn Queues.new() -> Queues {
  Queues { texts: Queue<Text>.new(Size.largest()), reasons: Queue<FsError>.new(1) }
}

fn Queues.backlog(edit self, take request: Request<Text>) -> Response<Text> {
  @texts.handle(request)
}

fn Queues.trouble(edit self, take request: Request<FsError>) -> Response<FsError> {
  @reasons.handle(request)
}

// Never waits. The text is printed later, by the `while_printing` that this is called inside.
pub fn print(text: Str) {
  if not queue.try_put<Text>(Outbox.backlog, text) {
    panic("the backlog is open until the work ends")
  }
}

// Like `print`, it never waits.
pub fn report_unwritten_account(reason: FsError) {
  _ = queue.try_put<FsError>(Outbox.trouble, reason)
}

// Runs the work, and then waits until all that it printed has been read. If the work fails or is
// canceled, it only waits briefly. The backlog closes when the work ends, and the other queue when
// the printing does, so a slow reader of both streams still gets the notice.
pub fn while_printing<E>(work: fn() -> u8 fails E) -> u8 {
  with_consumer<FsError, E>(Outbox.trouble, tell_first_trouble, () => {
    with_consumer<Text, E>(Outbox.backlog, print_backlog, work)
  })
}

// Runs the work beside a task that reads the queue. However the work ends, this then closes the
// queue and waits for that task.
fn with_consumer<T: Owned, E>(
  items: fn(take Request<T>) -> Response<T>,
  consumer: concurrent fn(),
  work: fn() -> u8 fails E,
) -> u8 {
  (exit_code, _) = tasks.all(() => {
    code = work() catch failure {
      queue.close(items)
      fail failure
    }

    queue.close(items)
    code
  }, consumer)

  exit_code
}

fn print_backlog() {
  // Any other way to print would hold up every task, and so the firing.
  claim never uses Console except [Stdout.write_unbuffered]
  claim never uses Log
  claim never uses Stderr

  while next_text() is some(text) {
    match write(text) {
      :done => {}
      :failed(reason) => return say_where_the_rest_is(reason)
      :torn(_) | :canceled | :timed_out | :malformed => return
    }
  }
}

// Returns none once the work has ended. Work that's canceled still has its summary to print.
fn next_text() -> Text? {
  :ok(text) = tasks.uncanceled(forever, () => queue.pop<Text>(Outbox.backlog)) else return none
  text
}

fn write(text: Str) -> Stdout.write_unbuffered {
  outcome = Stdout.write_unbuffered(text, patience.ms())
  if outcome is not :canceled { return outcome }

  // None of it was written, so a second try repeats nothing.
  tasks.uncanceled(patience, () => Stdout.write_unbuffered(text, 0))
}

fn say_where_the_rest_is(reason: FsError) {
  notice = "kiln: standard output: {reason}. The rest is in account.txt.\n"
  warn(notice, () => wait_until_closed<Text>(Outbox.backlog))
}

fn tell_first_trouble() {
  claim warn.calls.size <= 1
  claim never uses Console
  claim never uses Log
  claim never uses Stderr

  :ok(reason) = tasks.uncanceled(forever, () => queue.pop<FsError>(Outbox.trouble)) else return
  notice = "kiln: account.txt couldn't be written: {reason}. Use 'kiln account' instead.\n"
  warn(notice, () => wait_until_closed<FsError>(Outbox.trouble))
}

// Standard error may be stalled too, so it only has until shortly after `wait_for_end` returns.
fn warn(notice: Str, wait_for_end: concurrent fn()) {
  :ok(stderr) = Exec.standard_stream(:error) else return
  tasks.uncanceled(forever, () => {
    _ = tasks.cancel_when(
      () => Net.write(stderr, notice),
      () => {
        wait_for_end()
        _ = tasks.sleep(patience)
      },
    )
  })
}

// A queue only says that it's closed once it's empty, so this drops the items that won't be told.
fn wait_until_closed<T: Owned>(items: fn(take Request<T>) -> Response<T>) {
  while queue.pop(items) is :ok(_) {}
}
