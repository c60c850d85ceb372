// These tests run the real main on a simulated machine.
import sim
import server/scenarios {
  CommandResult, main_host, move_clock, read_file, remove_file, run_command, set_disk_fault,
  start_command, wait, write_file,
}
import ./samples { limit_lines }
import ./tests/workshop {
  account_file, boot_id, cooling_soak_schedule, fire_and_cut_power, in_workshop, resume_and_kill,
  resume_to_end, short_schedule, start_firing,
}

with scenarios

test "a bad command line ends with 2, and starts nothing" {
  in_workshop(() => {
    result = run_command(each("bake", "fire short.txt", "fire short.txt f --speed 3601"))
    expect result.exit_code == 2 and read_file("f/firing.json") is none
  })
}

test "a firing runs to its end, and prints the account that it writes" {
  in_workshop(() => {
    result = run_command("fire short.txt f --speed 60")
    expect result.exit_code == 0 and result.stderr == ""
    expect result.stdout.contains("Stage 2 ended: soaked 10m")
    expect result.stdout.contains("Fired, with every soak held in full")
    expect not result.stdout.contains("OUTAGE")
    expect account_file()
      == "Firing begun 2027-03-01 09:00 UTC, at 60 times real speed\n\n{result.stdout}"

    expect run_command("fire short.txt f")
      == CommandResult { exit_code: 1, stderr: "kiln: there's already a firing in f\n" }
  })
}

test "a runner that's frozen has an outage" {
  in_workshop(() => {
    runner = start_command("fire short.txt f")
    wait(5m)
    main_host().pause(30m)
    expect runner.wait_for_exit(2h) == 0
    expect account_file().contains("OUTAGE: no readings for 30m")
    expect account_file().contains("Reheating gently")
  })
}

test "a late reading is an outage only if it's over two minutes after the last" {
  (pause, is_outage) = each((104s, false), (106s, true))
  in_workshop(() => {
    runner = start_command("fire short.txt f")
    wait(5m + 15s)
    main_host().pause(pause)
    expect runner.wait_for_exit(1h) == 0
    expect account_file().contains("OUTAGE") == is_outage
  })
}

test "missed readings earn no soak time, though they're no outage" {
  in_workshop(() => {
    stages = "ramp to 40 at 300/h\nsoak 20m\nramp to 35 at 300/h"
    runner = start_firing("{stages}\n{limit_lines(heat_at_most: "300/h")}")
    wait(4m + 35s)

    // It takes one reading between each freeze and the next.
    for _ in 0..13 {
      runner.signal(:stop)
      wait(94s)
      runner.signal(:cont)
      wait(5s)
    }

    expect run_command("account f").stdout.ends_with("in stage 2 with 6m30s of 20m soaked.\n")
    expect runner.wait_for_exit(1h) == 0 and not account_file().contains("OUTAGE")
  })
}

test "the time that a save takes doesn't put off the next reading" {
  in_workshop(() => {
    _ = start_command("fire short.txt f")
    wait(15s)
    set_disk_fault(:slow(1s))
    wait(5m + 10s)
    expect run_command("account f").stdout.contains("Unfinished after 5m,")
  })
}

test "setting the date doesn't hurry a soak, or make an outage" {
  in_workshop(() => {
    runner = start_command("fire short.txt f")
    wait(12m)
    move_clock(each(5h, -5h))
    wait(5m)
    expect not account_file().contains("Stage 2")
    expect runner.wait_for_exit(1h) == 0
    expect not account_file().contains("OUTAGE")
  })
}

test "a gap of unknown length is an outage, even if it looks short and the runner never died" {
  in_workshop(() => {
    // A machine that has just booted can only vouch for the minute that it has been up.
    runner = start_command("fire short.txt f")
    wait(45s)
    write_file(boot_id, "second boot\n")
    move_clock(-1h)
    expect runner.wait_for_exit(1h) == 3
    expect account_file().contains("OUTAGE: no readings for at least 1m.")
    expect account_file().contains("Giving up: the clock has gone back")
  })
}

test "what a resumed firing does depends on how long it was left" {
  (away, exit_code, verdict) = each(
    (10s, 0, "Continuing"),
    (1h, 0, "Reheating gently"),
    (150m, 3, "degrees, and the limit is 20."),
    (4h, 3, "and the limit is 3h."),
  )
  in_workshop(() => {
    fire_and_cut_power(short_schedule(), after: 14m + 45s)
    wait(away)
    result = resume_to_end()
    expect result.exit_code == exit_code and result.stderr == ""
    expect result.stdout.contains("It was at 70 °C, in stage 2 with 4m of 10m soaked.")
    expect result.stdout.contains(verdict)
    expect account_file().ends_with(result.stdout)
    expect run_command("account f") == CommandResult { stdout: account_file() }
  })
}

test "an outage goes by the firing's speed, both for its length and for the heat lost" {
  sim.set_max_delay(0ms)  // The speed would multiply the time that the fakes take.
  (speed, away) = (each(1, 60), 1h + 10.5s)
  in_workshop(() => {
    runner = start_command("fire short.txt f --speed {speed}")
    wait((14m + 45s) / speed)
    runner.signal(:kill)
    wait(away / speed)
    result = resume_to_end()
    expect result.stdout.contains("59.2 °C  OUTAGE: no readings for 1h25s.")
    expect result.exit_code == 0
  })
}

test "a restart earns no soak time, however quick it is" {
  in_workshop(() => {
    fire_and_cut_power(short_schedule(), after: 14m + 45s)
    resume_and_kill(times: 20, alive_for: 25s, dead_for: 20s)
    expect run_command("account f").stdout.contains("in stage 2 with 4m of 10m soaked.\n20 outages")
  })
}

test "a firing that's resumed in its final cooling isn't reheated" {
  in_workshop(() => {
    fire_and_cut_power(short_schedule(), after: 22m)
    wait(10m)
    result = resume_to_end()
    expect result.exit_code == 0 and result.stdout.contains("Cooling on from here")
    expect not result.stdout.contains("heat")
  })
}

test "a firing that's given up cools, even if its runner is killed again and again" {
  in_workshop(() => {
    fire_and_cut_power(short_schedule(give_up_after: "1m"), after: 14m + 45s)

    // No runner lives to take a second reading, and no order lapses.
    resume_and_kill(times: 50, alive_for: 25s, dead_for: 5s)
    expect run_command("account f").stdout.contains("\nGiven up, and cooled after")
  })
}

test "a soak in the final cooling that's cut short ends with 3" {
  in_workshop(() => {
    fire_and_cut_power("{short_schedule()}\nsoak 30m", after: 45m)
    wait(30m)
    result = resume_to_end()
    expect result.exit_code == 3 and result.stdout.contains("Stage 4 was cut short")
  })
}

test "restarts can't hold a soak in the final cooling past the time for giving up" {
  in_workshop(() => {
    fire_and_cut_power(cooling_soak_schedule, after: 15m + 5s)

    // Each outage is 70 s, so the 13th takes the total past 15m.
    wait(65s)
    resume_and_kill(times: 12, alive_for: 5s, dead_for: 65s)
    expect not account_file().contains("cut short")

    resume_and_kill(times: 1, alive_for: 5s, dead_for: 0s)
    expect account_file().contains("Stage 3 was cut short: soaked 0s of 10m at 59 °C.")
    result = resume_to_end()
    expect result.exit_code == 3 and result.stdout.contains("final cooling was cut short.")
  })
}

test "a reboot that sets the date back gives the firing up" {
  in_workshop(() => {
    fire_and_cut_power(short_schedule(), after: 15m)
    write_file(boot_id, "second boot\n")
    move_clock(-1h)
    result = resume_to_end()
    expect result.exit_code == 3 and result.stdout.contains("the clock has gone back")
  })
}

test "resuming a firing that's over only writes its account again" {
  in_workshop(() => {
    _ = run_command("fire short.txt f --speed 60")
    (written, saved) = (account_file(), read_file("f/firing.json"))
    remove_file("f/account.txt")
    result = run_command("resume f")
    expect result.exit_code == 0 and result.stdout.starts_with("\nFired, ")
    expect account_file() == written and read_file("f/firing.json") == saved
  })
}
