// The command line. README.md describes the commands and their exit codes.
import cli
import io
import system
import ./account
import ./course { Course }
import ./plan { Plan }
import ./plan_file
import ./units

// Runs a kiln schedule, and picks it up again after an outage.
data Options { command: Command }

type Command =
  | check(schedule: cli.File)  // check a schedule, and show its steps

Options is cli.Cli { command as "COMMAND" }

data BadSchedule { message: Text }

fn read_plan(file: cli.File) -> Plan {
  text = io.read_text(file.path()) catch e { fail BadSchedule { message: e.unquoted() } }
  plan_file.parse(text) catch mistake { fail BadSchedule { message: "{file}: {mistake}" } }
}

fn run(command: Command) -> u8 {
  match command {
    :check(schedule) => {
      plan = read_plan(schedule)
      steps = Course { target: units.room }.schedule(plan)
      for line in account.schedule_lines(steps) { Console.print(line) }
      0
    }
  }
}

fn complain(exit_code: u8, message: Str) -> u8 {
  io.report(exit_code, "kiln: {system.unquoted_line(message)}")
}

fn main() -> u8 {
  options = cli.read<Options>("kiln") catch e { return cli.report(e) }
  run(options.command) catch BadSchedule { message } { complain(2, message) }
}
