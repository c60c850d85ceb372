// Two runners never drive one kiln.
import tasks
import server/scenarios { CommandResult, run_command, start_command, wait }
import ../samples { limit_lines }
import ./workshop { account_file, fire_and_cut_power, in_workshop, resume_to_end, short_schedule }

with scenarios

test "of two runners that start together, only one drives the kiln" {
  in_workshop(() => {
    results =
      simulate(only: [], () => tasks.map_index(2, _ => run_command("fire short.txt f --speed 60")))
    expect results.map(result => result.exit_code).sorted() == [0, 1]
    expect results.any(result => result.stderr == "kiln: another runner is driving the kiln in f\n")
  })
}

test "of three runners that resume together, only one drives the kiln" {
  in_workshop(() => {
    fire_and_cut_power("ramp to 31 at 150/h\nramp to 30 at 150/h\n{limit_lines()}", after: 4m)
    results = simulate(only: [], () => tasks.map_index(3, _ => resume_to_end()))
    expect results.map(result => result.exit_code).sorted() == [0, 1, 1]
    expect results.count(result => result.stderr.contains("another runner is driving")) == 2
    expect account_file().contains("\n1 outage, ")
  })
}

test "a firing that's running can be looked at, but not resumed" {
  in_workshop(() => {
    _ = start_command("fire short.txt f")
    wait(5m + 15s)
    expect run_command("account f").stdout.contains("Unfinished after 5m")
    expect run_command("resume f")
      == CommandResult { exit_code: 1, stderr: "kiln: another runner is driving the kiln in f\n" }
  })
}

test "a resumed runner keeps others out for as long as it runs, even while it's frozen" {
  in_workshop(() => {
    fire_and_cut_power(short_schedule(), after: 1m)
    runner = start_command("resume f")
    wait(5m + 15s)
    if each(false, true) { runner.signal(:stop) }
    wait(10m)
    expect run_command(each("resume f", "fire short.txt f"))
      == CommandResult { exit_code: 1, stderr: "kiln: another runner is driving the kiln in f\n" }
  })
}
