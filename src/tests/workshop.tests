// Helpers for tests that run the real main on a simulated machine. Firings are kept in folder f.
import server/scenarios {
  CommandResult, HostProcess, main_host, read_file, run_command, start_command, wait, write_file,
}
import ../main
import ../samples { glaze_file }

pub const boot_id = "/proc/sys/kernel/random/boot_id"

// This takes 40 minutes. It soaks from 10m to 20m, and then begins its final cooling.
pub fn short_schedule(give_up_after: Str = "3h") -> Text {
  """
    ramp to 70 at 300/h
    soak 10m
    ramp to 67 at 9/h
    heat at most 300/h
    tolerance 1 degrees
    continue within 2 degrees and 10m
    reheat at 60/h
    give up past 20 degrees or {give_up_after}
    """
}

// Its only soak is in the final cooling, from 14m to 24m.
pub const cooling_soak_schedule = """
  ramp to 60 at 300/h
  ramp to 59 at 10/h
  soak 10m
  ramp to 55 at 10/h
  heat at most 300/h
  tolerance 2 degrees
  continue within 15 degrees and 10m
  reheat at 80/h
  give up past 300 degrees or 15m
  """

// No test changes glaze.txt or short.txt. Any other schedule goes in schedule.txt.
pub fn in_workshop(scene: fn()) {
  short = short_schedule()
  files: List<(Str, [u8])> = [
    ("glaze.txt", glaze_file),
    ("short.txt", short),
    (boot_id, "first boot\n"),
  ]
  scenarios.run(main.main, autostart: false, files: files, scene)
}

pub fn account_file() -> Text { read_file("f/account.txt") else panic("there's no account") }

pub fn elements_are_on() -> Bool { (read_file("f/kiln.json") else "").contains(`"target"`) }

pub fn run_on(schedule: Str, command: Str = "check schedule.txt") -> CommandResult {
  write_file("schedule.txt", schedule)
  run_command(command)
}

pub fn start_firing(schedule: Str) -> HostProcess {
  write_file("schedule.txt", schedule)
  start_command("fire schedule.txt f")
}

// The machine comes straight back, with no runner.
pub fn fire_and_cut_power(schedule: Str, after: Duration) {
  _ = start_firing(schedule)
  wait(after, jumps: 1000)
  main_host().power_loss()
  main_host().start()
}

pub fn resume_and_kill(times: Int, alive_for: Duration, dead_for: Duration) {
  for _ in 0..times {
    runner = start_command("resume f")
    wait(alive_for)
    runner.signal(:kill)
    wait(dead_for)
  }
}

pub fn resume_to_end() -> CommandResult {
  runner = start_command("resume f")
  exit_code = runner.wait_for_exit(5h) else panic("the firing didn't end")
  CommandResult { exit_code, stdout: runner.stdout(), stderr: runner.stderr() }
}

// Runs a command on a folder that holds just this firing.json.
pub fn expect_of_saved(saved: [u8], command: Str, expected: CommandResult) {
  in_workshop(() => {
    write_file("f/firing.json", saved)
    expect run_command("{command} f") == expected
  })
}
