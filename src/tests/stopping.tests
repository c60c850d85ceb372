// A signal or a failure switches the elements off, and never loses the firing.
import unix
import server/scenarios {
  CommandResult, main_host, read_file, remove_file, run_command, set_disk_fault, start_command,
  wait, write_file,
}
import ../samples { limit_lines }
import ./workshop {
  account_file, boot_id, elements_are_on, fire_and_cut_power, in_workshop, resume_to_end,
  short_schedule,
}

with scenarios

test "a signal switches the elements off, and the firing can be resumed" {
  (signal, exit_code) = each((unix.SignalKind.int, 130), (:term, 143), (:hup, 129))
  in_workshop(() => {
    runner = start_command("fire short.txt f")
    wait(5m + 15s)
    expect elements_are_on()
    runner.signal(signal)
    expect runner.wait_for_exit(1s) == exit_code and runner.stderr() == ""
    expect not elements_are_on()
    expect runner.stdout().contains("Unfinished after 5m")
    expect account_file().ends_with(runner.stdout())

    expect resume_to_end().exit_code == 0 and not elements_are_on()
  })
}

test "a runner that can't read the kiln switches the elements off, and can be resumed" {
  in_workshop(() => {
    runner = start_command("fire short.txt f")
    wait(5m + 15s)
    remove_file(boot_id)
    expect runner.wait_for_exit(1m) == 1 and runner.stderr().contains("boot_id")
    expect not elements_are_on()

    write_file(boot_id, "first boot\n")
    result = resume_to_end()
    expect result.exit_code == 0 and result.stdout.contains("Continuing: it lost 0 degrees")
  })
}

test "a runner whose kiln's file goes stops, and is resumed from its last reading" {
  in_workshop(() => {
    runner = start_command("fire short.txt f")
    wait(12m + 15s)
    remove_file("f/kiln.json")
    expect runner.wait_for_exit(1m) == 1 and runner.stderr().contains("kiln.json")
    expect not elements_are_on()

    result = resume_to_end()
    expect result.exit_code == 0 and result.stdout.contains("Continuing: it lost 0.1 degrees")
  })
}

test "a kiln that can't be read isn't taken for a cold one" {
  in_workshop(() => {
    fire_and_cut_power(short_schedule(), after: 12m)
    saved = read_file("f/firing.json")
    remove_file("f/kiln.json")
    write_file("f/kiln.json/in the way", "")
    result = run_command("resume f")
    expect result.exit_code == 1 and result.stderr.starts_with("kiln: f/kiln.json: ")
    expect read_file("f/firing.json") == saved
  })
}

test "a kiln whose file has gone isn't taken for a cold one either" {
  in_workshop(() => {
    fire_and_cut_power(short_schedule(), after: 12m)
    saved = read_file("f/firing.json")
    remove_file("f/kiln.json")
    expect resume_to_end()
      == CommandResult { exit_code: 1, stderr: "kiln: f/kiln.json: no such file or folder\n" }
    expect read_file("f/firing.json") == saved
  })
}

test "a runner that can't save stops, and the firing can be resumed" {
  in_workshop(() => {
    runner = start_command("fire short.txt f")
    wait(5m)
    set_disk_fault(:full)
    expect runner.wait_for_exit(1m) == 1 and runner.stderr().starts_with("kiln: f/firing.json: ")
    set_disk_fault(:ok)
    expect resume_to_end().exit_code == 0
  })
}

test "whatever fails, the firing isn't lost, and its soak is held in full" {
  in_workshop(() => {
    write_file("schedule.txt", "ramp to 31 at 150/h\nsoak 1m\nramp to 30 at 150/h\n{limit_lines()}")
    _ = simulate(() => run_command("fire schedule.txt f"))

    is_saved = read_file("f/firing.json") is not none
    expect is_saved or not elements_are_on()
    if not is_saved { _ = run_command("fire schedule.txt f") }
    expect resume_to_end().exit_code == 0

    main_host().power_loss()
    main_host().start()
    expect account_file().contains("Stage 2 ended: soaked 1m")
    expect run_command("account f") == CommandResult { stdout: account_file() }
  })
}
