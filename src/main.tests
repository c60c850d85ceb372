// These tests run the real main on a simulated machine.
import sim
import server/scenarios {
  CommandResult, main_host, move_clock, read_file, remove_file, run_command, set_disk_fault,
  start_command, wait, write_file,
}
import ./tests/workshop {
  account_file, boot_id, fire_and_cut_power, in_workshop, resume_to_end, short_schedule,
}

with scenarios

test "a bad command line ends with 2, and starts nothing" {
  in_workshop(() => {
    result = run_command(each("bake", "fire short.txt", "fire short.txt f --speed 3601"))
    expect result.exit_code == 2 and read_file("f/firing.json") is none
  })
}

test "a firing runs to its end, and prints the account that it writes" {
  in_workshop(() => {
    result = run_command("fire short.txt f --speed 60")
    expect result.exit_code == 0 and result.stderr == ""
    expect result.stdout.contains("Stage 2 ended: soaked 10m")
    expect result.stdout.contains("Fired, with every soak held in full")
    expect not result.stdout.contains("OUTAGE")
    expect account_file()
      == "Firing begun 2027-03-01 09:00 UTC, at 60 times real speed\n\n{result.stdout}"

    expect run_command("fire short.txt f")
      == CommandResult { exit_code: 1, stderr: "kiln: there's already a firing in f\n" }
  })
}

test "a runner that's frozen has an outage" {
  in_workshop(() => {
    runner = start_command("fire short.txt f")
    wait(5m)
    main_host().pause(30m)
    expect runner.wait_for_exit(2h) == 0
    expect account_file().contains("OUTAGE: no readings for 30m")
    expect account_file().contains("Reheating gently")
  })
}

test "a late reading is an outage only if it's over two minutes after the last" {
  (pause, is_outage) = each((104s, false), (106s, true))
  in_workshop(() => {
    runner = start_command("fire short.txt f")
    wait(5m + 15s)
    main_host().pause(pause)
    expect runner.wait_for_exit(1h) == 0
    expect account_file().contains("OUTAGE") == is_outage
  })
}

test "the time that a save takes doesn't put off the next reading" {
  in_workshop(() => {
    _ = start_command("fire short.txt f")
    wait(15s)
    set_disk_fault(:slow(1s))
    wait(5m + 10s)
    expect run_command("account f").stdout.contains("Unfinished after 5m,")
  })
}

test "setting the date doesn't hurry a soak, or make an outage" {
  in_workshop(() => {
    runner = start_command("fire short.txt f")
    wait(12m)
    move_clock(each(5h, -5h))
    wait(5m)
    expect not account_file().contains("Stage 2")
    expect runner.wait_for_exit(1h) == 0
    expect not account_file().contains("OUTAGE")
  })
}

test "a gap of unknown length is an outage, even if it looks short and the runner never died" {
  in_workshop(() => {
    // A machine that has just booted can only vouch for the minute that it has been up.
    runner = start_command("fire short.txt f")
    wait(45s)
    write_file(boot_id, "second boot\n")
    move_clock(-1h)
    expect runner.wait_for_exit(1h) == 3
    expect account_file().contains("OUTAGE: no readings for at least 1m.")
    expect account_file().contains("Giving up: the clock has gone back")
  })
}

test "what a resumed firing does depends on how long it was left" {
  (away, exit_code, verdict) = each(
    (10s, 0, "Continuing"),
    (1h, 0, "Reheating gently"),
    (150m, 3, "degrees, and the limit is 20."),
    (4h, 3, "and the limit is 3h."),
  )
  in_workshop(() => {
    fire_and_cut_power(short_schedule(), after: 14m + 45s)
    wait(away)
    result = resume_to_end()
    expect result.exit_code == exit_code and result.stderr == ""
    expect result.stdout.contains("It was at 70 °C, in stage 2 with 4m of 10m soaked.")
    expect result.stdout.contains(verdict)
    expect account_file().ends_with(result.stdout)
    expect run_command("account f") == CommandResult { stdout: account_file() }
  })
}

test "an outage goes by the firing's speed, both for its length and for the heat lost" {
  sim.set_max_delay(0ms)  // The speed would multiply the time that the fakes take.
  (speed, away) = (each(1, 60), 1h + 10.5s)
  in_workshop(() => {
    runner = start_command("fire short.txt f --speed {speed}")
    wait((14m + 45s) / speed)
    runner.signal(:kill)
    wait(away / speed)
    result = resume_to_end()
    expect result.stdout.contains("59.2 °C  OUTAGE: no readings for 1h25s.")
    expect result.exit_code == 0
  })
}

test "a reboot that sets the date back gives the firing up" {
  in_workshop(() => {
    fire_and_cut_power(short_schedule(), after: 15m)
    write_file(boot_id, "second boot\n")
    move_clock(-1h)
    result = resume_to_end()
    expect result.exit_code == 3 and result.stdout.contains("the clock has gone back")
  })
}

test "resuming a firing that's over only writes its account again" {
  in_workshop(() => {
    _ = run_command("fire short.txt f --speed 60")
    (written, saved) = (account_file(), read_file("f/firing.json"))
    remove_file("f/account.txt")
    result = run_command("resume f")
    expect result.exit_code == 0 and result.stdout.starts_with("\nFired, ")
    expect account_file() == written and read_file("f/firing.json") == saved
  })
}
