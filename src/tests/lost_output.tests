// What becomes of the output, or of account.txt, never changes a firing.
import sim
import server/scenarios {
  main_host, read_file, remove_file, run_command, start_command, wait, write_file,
}
import ./workshop {
  account_file, elements_are_on, fire_and_cut_power, in_workshop, resume_to_end, short_schedule,
}

with scenarios

test "check and account end with 1 if they can't print" {
  in_workshop(() => {
    _ = run_command("fire short.txt f --speed 60")
    command = start_command(each("check short.txt", "account f"))
    command.close_output()
    expect command.wait_for_exit(1m) == 1
    expect command.stderr() == "kiln: standard output: it's closed\n"
  })
}

// This machine has no `Exec.standard_stream`, so test/output.py checks what the runner says of it.
test "a runner that can't print fires just as one that can" {
  sim.set_max_delay(0ms)  // The two firings are compared to the second.
  in_workshop(() => {
    runner = start_command("fire short.txt f")
    heard = start_command("fire short.txt g")
    wait(each(1m, 15m))
    runner.close_output()
    expect runner.wait_for_exit(1h) == 0 and heard.wait_for_exit(1m) == 0
    expect account_file() == read_file("g/account.txt") and not elements_are_on()
  })
}

test "a resume that can't print ends with how the firing went, even if it was already over" {
  (away, exit_code) = each((10s, 0), (4h, 3))
  in_workshop(() => {
    fire_and_cut_power(short_schedule(), after: 14m + 45s)
    wait(away)
    for _ in 0..2 {
      runner = start_command("resume f")
      runner.close_output()
      expect runner.wait_for_exit(5h) == exit_code and not elements_are_on()
    }
  })
}

// Puts a folder in account.txt's place. test/output.py checks what the runner says of that.
fn block_account() {
  remove_file("f/account.txt")
  write_file("f/account.txt/notes", "mine\n")
}

test "a firing goes on when account.txt can't be written, and ends with how it went" {
  (away, exit_code) = each((10s, 0), (4h, 3))
  in_workshop(() => {
    runner = start_command("fire short.txt f")
    wait(5m)
    block_account()
    wait(9m + 45s)
    expect runner.exit_code() is none and elements_are_on()

    runner.signal(:kill)
    wait(away)
    for _ in 0..2 {
      result = resume_to_end()
      expect result.exit_code == exit_code and result.stdout.contains("\n1 outage, ")
      expect run_command("account f").stdout.ends_with(result.stdout) and not elements_are_on()
    }

    expect read_file("f/account.txt/notes") == "mine\n"
  })
}

test "account.txt is tried again at each event, and the firing is just as it would have been" {
  sim.set_max_delay(0ms)  // The two firings are compared to the second.
  in_workshop(() => {
    write_file("f/account.txt", "mine\n")
    main_host().edit_disk(disk => { disk.denied = ["f/account.txt"] })
    runner = start_command("fire short.txt f")
    untroubled = start_command("fire short.txt g")
    wait(15m)
    expect account_file() == "mine\n"

    main_host().edit_disk(disk => { disk.denied = [] })
    wait(10m)
    expect account_file().contains("Stage 2 ended")
    expect runner.wait_for_exit(1h) == 0 and untroubled.wait_for_exit(1m) == 0
    expect runner.stdout() == untroubled.stdout() and account_file() == read_file("g/account.txt")
  })
}
