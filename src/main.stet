// The command line. README.md describes the commands and their exit codes.
import cli
import error
import io
import sockets
import system
import ./account
import ./course { Course }
import ./firing { Firing }
import ./folder { Folder }
import ./kiln { Kiln, Speed }
import ./output { Outbox }
import ./plan { Plan }
import ./plan_file
import ./runner
import ./stamp { Elapsed }
import ./units { Celsius }

// The kiln is only ever given the target that has just been saved.
claim before Kiln.set_target(_, reading, target) {
  last Folder.save(_, saved) returned _
    and not saved.firing.is_over()
    and saved.firing.course.target == target
    and saved.last_reading == reading.stamp
}

// Nothing else writes a file, so there's no other way to change the progress or the kiln.
claim never uses files except [
  files.read,
  Folder.open_or_create,
  Folder.open_to_edit,
  Folder.lock,
  Folder.save,
  Folder.save_account,
  Kiln.set_up,
  Kiln.set_target,
  Kiln.switch_off,
]

// What's saved has taken the latest reading, so the next gap is measured from there.
claim before Folder.save(_, saved) {
  last Kiln.read returned reading
    and saved.last_reading == reading.stamp
    and saved.firing.temperature == reading.temperature
}

// No save has less heat work than the one before it, even if that was by a runner that was killed.
claim before Folder.save(_, saved) {
  if Folder.save called {
    last Folder.save(_, earlier) returned _ and earlier.firing.heat_work <= saved.firing.heat_work
  } else if Folder.load called {
    last Folder.load returned loaded and loaded.firing.heat_work == saved.firing.heat_work
  }
}

// Nor has it less forgiven time, so a restart never wins any of that back.
claim before Folder.save(_, saved) {
  if Folder.save called {
    last Folder.save(_, earlier) returned _
      and earlier.firing.time_forgiven <= saved.firing.time_forgiven
  } else if Folder.load called {
    last Folder.load returned loaded and loaded.firing.time_forgiven <= saved.firing.time_forgiven
  }
}

// The firing only hears of the latest reading, with the time from the one before it. If that time
// isn't known, it's an outage.
claim before Firing.follow(_, temperature, time) {
  is_latest_reading(temperature, Elapsed { time, is_known: true })
}

claim before Firing.resume(_, temperature, away) { is_latest_reading(temperature, away) }

spec fn is_latest_reading(temperature: Celsius, elapsed: Elapsed) -> Bool {
  last Kiln.read returned reading
    and reading.temperature == temperature
    and last Kiln.time_between(_, earlier, later) returned measured
    and measured == elapsed
    and later == reading.stamp
    and if Folder.save called {
      last Folder.save(_, saved) returned _ and saved.last_reading == earlier
    } else {
      last Folder.load returned loaded and loaded.last_reading == earlier
    }
}

// Runs a kiln schedule, and picks it up again after an outage.
data Options { command: Command }

type Command =
  | check(schedule: cli.File)                         // check a schedule, and show its steps
  | fire(schedule: cli.File, folder: cli.File, Fire)  // start a firing, and keep it in a folder
  | resume(folder: cli.File)                          // pick a firing up after an outage
  | account(folder: cli.File)                         // show a firing's account so far

data Fire {
  speed: Speed = 1,  // run the kiln N times faster than real time
}

Options is cli.Cli { command as "COMMAND" }

const max_schedule_bytes = 2_000_000

data BadSchedule { message: Text }

fn read_plan(file: cli.File) -> Plan {
  text = io.read_text(file.path(), max_bytes: max_schedule_bytes) catch e {
    fail BadSchedule { message: e.unquoted() }
  }

  plan_file.parse(text) catch mistake { fail BadSchedule { message: "{file}: {mistake}" } }
}

fn run(command: Command) -> u8 {
  // Once a firing has its exit code, nothing that becomes of the output changes it.
  claim every conclude(_) returned exit_code { succeeds and result == exit_code }

  match command {
    :check(schedule) => {
      lines = account.schedule_with_forecast(Course { target: units.room }, read_plan(schedule), 0s)
      io.write_stdout(lines.join("\n") + "\n")
      0
    }
    :fire(schedule, folder, Fire { speed }) => {
      plan = read_plan(schedule)
      output.while_printing(() => {
        conclude(runner.fire(Folder.open_or_create(folder.path()), plan, speed))
      })
    }
    :resume(folder) => {
      output.while_printing(() => conclude(runner.resume(Folder.open_to_edit(folder.path()))))
    }
    :account(folder) => {
      io.write_stdout(Folder.open_to_read(folder.path()).load().account())
      0
    }
  }
}

fn conclude(firing: Firing) -> u8 {
  claim succeeds and result == if firing.ending() == :fired { 0 } else { 3 }

  output.print(account.summary(firing))
  if firing.ending() == :fired { 0 } else { 3 }
}

fn complain(exit_code: u8, message: Str) -> u8 {
  io.report(exit_code, "kiln: {system.unquoted_line(message)}")
}

fn run_and_report(command: Command) -> u8 {
  run(command) catch failure {
    match failure {
      BadSchedule { message } => complain(2, message)
      // A signal cancels any file call that's under way, which isn't worth reporting.
      io.Error(e) => if e.reason is :canceled { 1 } else { complain(1, e.unquoted()) }
      error.Error(e) => complain(1, "{e}")
    }
  }
}

fn main() -> u8 {
  options = cli.read<Options>("kiln") catch e { return cli.report(e) }
  (exit_code, received) = with Outbox = output.Queues.new() {
    sockets.until_signal([:int, :term, :hup], 5s, () => run_and_report(options.command))
  }

  if received is some(signal) { Signals.exit_with_signal(signal) }
  exit_code
}
