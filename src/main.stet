// The command line. README.md describes the commands and their exit codes.
import cli
import io
import system
import ./plan { Plan }
import ./plan_file

// Runs a kiln schedule, and picks it up again after an outage.
data Options { command: Command }

type Command =
  | check(schedule: cli.File)  // check a schedule

Options is cli.Cli { command as "COMMAND" }

data BadSchedule { message: Text }

fn read_plan(file: cli.File) -> Plan {
  text = io.read_text(file.path()) catch e { fail BadSchedule { message: e.unquoted() } }
  plan_file.parse(text) catch mistake { fail BadSchedule { message: "{file}: {mistake}" } }
}

fn run(command: Command) -> u8 {
  match command {
    :check(schedule) => {
      plan = read_plan(schedule)
      Console.print("{plan.stages.size} stages, all within the limits")
      0
    }
  }
}

fn complain(exit_code: u8, message: Str) -> u8 {
  io.report(exit_code, "kiln: {system.unquoted_line(message)}")
}

fn main() -> u8 {
  options = cli.read<Options>("kiln") catch e { return cli.report(e) }
  run(options.command) catch BadSchedule { message } { complain(2, message) }
}
