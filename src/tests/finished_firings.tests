// What each command makes of a saved firing that's over.
import server/scenarios { CommandResult, read_file, remove_file, run_command, write_file }
import ../samples { cone_line, glaze_file }
import ./workshop { account_file, expect_of_saved, in_workshop, run_on }

with scenarios

const cone_down_after_reheat: [u8] = embed "../golden/cone_down_after_reheat.json"
const cooled_early: [u8] = embed "../golden/cooled_early.json"
const given_up_after_dip: [u8] = embed "../golden/given_up_after_dip.json"
const underfired: [u8] = embed "../golden/underfired.json"

test "the account of a reheat through the slow band, and then the cone coming down" {
  stdout = """
    Firing begun 2027-01-06 06:00 UTC

      0:00      20 °C  Started. The schedule:
                         stage 1: heat from 20 to 540 °C at 150/h
                         stage 2: heat from 540 to 600 °C at 60/h
                         stage 3: heat from 600 to 1220 °C at 100/h
                         stage 4: soak at 1220 °C for 20m
                         stage 5: cool from 1220 to 1000 °C at 150/h
                         stage 6: soak at 1000 °C for 30m
                         stage 7: cool from 1000 to 800 °C at 100/h
                         about 14h58m in all
                         cone 6 is due in stage 4, after about 10h53m
      3:28     540 °C  Stage 1 ended: the ramp to 540 °C.
      4:28     600 °C  Stage 2 ended: the ramp to 600 °C.
      5:59     516 °C  OUTAGE: no readings for 1h.
                       It was at 650.8 °C, in stage 3.
                       Heat work: 0% of cone 6.
                       Reheating gently: it lost 134.8 degrees.
                         stage 3: heat from 516 to 540 °C at 80/h
                         stage 3: heat from 540 to 600 °C at 60/h
                         stage 3: heat from 600 to 650.8 °C at 80/h
                         stage 3: heat from 650.8 to 1220 °C at 100/h
                         stage 4: soak at 1220 °C for 20m
                         stage 5: cool from 1220 to 1000 °C at 150/h
                         stage 6: soak at 1000 °C for 30m
                         stage 7: cool from 1000 to 800 °C at 100/h
                         about 11h56m in all
                         cone 6 is due in stage 4, after about 7h51m
     13:37    1220 °C  Stage 3 ended: the ramp to 1220 °C.
     13:50    1220 °C  Cone 6 is down, in stage 4 with 13m of 20m soaked.
                         stage 5: cool from 1220 to 1000 °C at 150/h
                         stage 6: soak at 1000 °C for 30m
                         stage 7: cool from 1000 to 800 °C at 100/h
                         about 3h58m in all
     15:18    1000 °C  Stage 5 ended: the ramp to 1000 °C.
     15:48    1000 °C  Stage 6 ended: soaked 30m of 30m at 1000 °C.
     17:49     800 °C  Stage 7 ended: the ramp to 800 °C.

    Fired in 17h49m.
    Heat work: 101% of cone 6.
    1 outage, with 1h away.

    """
  expect_of_saved(cone_down_after_reheat, "account", CommandResult { stdout })
}

test "the account of an outage that ends the heating, and one that cuts a soak short" {
  stdout = """
    Firing begun 2027-01-06 06:00 UTC

      0:00      20 °C  Started. The schedule:
                         stage 1: heat from 20 to 540 °C at 150/h
                         stage 2: heat from 540 to 600 °C at 60/h
                         stage 3: heat from 600 to 1220 °C at 100/h
                         stage 4: soak at 1220 °C for 20m
                         stage 5: cool from 1220 to 1000 °C at 150/h
                         stage 6: soak at 1000 °C for 30m
                         stage 7: cool from 1000 to 800 °C at 100/h
                         about 14h58m in all
                         cone 6 is due in stage 4, after about 10h53m
      3:28     540 °C  Stage 1 ended: the ramp to 540 °C.
      4:28     600 °C  Stage 2 ended: the ramp to 600 °C.
     10:41    1220 °C  Stage 3 ended: the ramp to 1220 °C.
     11:12  1133.3 °C  OUTAGE: no readings for 20m.
                       It was at 1220 °C, in stage 4 with 11m of 20m soaked.
                       Heat work: 95% of cone 6.
                       Cooling from here: 95% of cone 6 is enough.
                         stage 5: cool from 1133.3 to 1000 °C at 150/h
                         stage 6: soak at 1000 °C for 30m
                         stage 7: cool from 1000 to 800 °C at 100/h
                         about 3h24m in all
     12:06    1000 °C  Stage 5 ended: the ramp to 1000 °C.
     12:17    1000 °C  OUTAGE: no readings for 1m.
                       It was at 1000 °C, in stage 6 with 10m of 30m soaked.
                       Cutting the soak short: the time away comes to 21m, and the limit is 20m.
                         stage 7: cool from 1000 to 800 °C at 100/h
                         about 2h in all
     12:17    1000 °C  Stage 6 was cut short: soaked 10m of 30m at 1000 °C.
     14:17     800 °C  Stage 7 ended: the ramp to 800 °C.

    Fired in 14h17m30s, but a soak in the final cooling was cut short.
    Heat work: 95% of cone 6.
    2 outages, with 21m away.

    """
  expect_of_saved(cooled_early, "account", CommandResult { stdout })
}

test "the account of an outage in a dip, and one of unknown length, which counts as its least" {
  stdout = """
    Firing begun 2027-01-06 06:00 UTC

      0:00      20 °C  Started. The schedule:
                         stage 1: heat from 20 to 500 °C at 150/h
                         stage 2: cool from 500 to 400 °C at 60/h
                         stage 3: heat from 400 to 530 °C at 150/h
                         stage 4: soak at 530 °C for 1h
                         stage 5: cool from 530 to 450 °C at 60/h
                         stage 6: soak at 450 °C for 30m
                         stage 7: cool from 450 to 400 °C at 60/h
                         about 9h24m in all
      3:12     500 °C  Stage 1 ended: the ramp to 500 °C.
      4:02   428.9 °C  OUTAGE: no readings for 30m.
                       It was at 480 °C, in stage 2.
                       Continuing: it lost no heat that it needs.
                         stage 2: cool from 428.9 to 400 °C at 60/h
                         stage 3: heat from 400 to 530 °C at 150/h
                         stage 4: soak at 530 °C for 1h
                         stage 5: cool from 530 to 450 °C at 60/h
                         stage 6: soak at 450 °C for 30m
                         stage 7: cool from 450 to 400 °C at 60/h
                         about 5h1m in all
      4:32     400 °C  Stage 2 ended: the ramp to 400 °C.
      5:24     530 °C  Stage 3 ended: the ramp to 530 °C.
      5:44   523.7 °C  OUTAGE: no readings for at least 5m.
                       It was at 530 °C, in stage 4 with 15m of 1h soaked.
                       Giving up: the clock has gone back, so the time away isn't known.
                         stage 5: cool from 523.7 to 450 °C at 60/h
                         stage 7: cool from 450 to 400 °C at 60/h
                         about 2h4m in all
      6:58     450 °C  Stage 5 ended: the ramp to 450 °C.
      6:58     450 °C  Stage 6 was cut short: soaked 0s of 30m at 450 °C.
      7:48     400 °C  Stage 7 ended: the ramp to 400 °C.

    Given up, and cooled after 7h48m30s.
    2 outages, with 35m away.

    """
  expect_of_saved(given_up_after_dip, "account", CommandResult { stdout })
}

test "a firing that accepts only 100% is underfired at 99%, though it had no outage" {
  stdout = "\nUnderfired, and cooled after 12h21m30s.\nHeat work: 99% of cone 6.\n"
  expect_of_saved(underfired, "resume", CommandResult { exit_code: 3, stdout })
}

test "resuming a firing that's over only writes its account again" {
  in_workshop(() => {
    _ = run_command("fire short.txt f --speed 60")
    (written, saved) = (account_file(), read_file("f/firing.json"))
    remove_file("f/account.txt")
    result = run_command("resume f")
    expect result.exit_code == 0 and result.stdout.starts_with("\nFired, ")
    expect account_file() == written and read_file("f/firing.json") == saved
  })
}

test "fire leaves a firing that's over as it is" {
  in_workshop(() => {
    write_file("f/firing.json", cone_down_after_reheat)
    expect run_on("{glaze_file.utf8_lossy()}{cone_line}", "fire schedule.txt f")
      == CommandResult { exit_code: 1, stderr: "kiln: there's already a firing in f\n" }
    expect read_file("f/firing.json") == cone_down_after_reheat.utf8_lossy()
  })
}

test "a firing that's over is still refused if it's damaged, and is left as it is" {
  damaged = cone_down_after_reheat.utf8_lossy().replace(`"time_away":3600.0`, `"time_away":0.0`)
  in_workshop(() => {
    write_file("f/firing.json", damaged)
    result = run_command("resume f")
    expect result.exit_code == 1 and result.stdout == "" and result.stderr.contains("damaged")
    expect read_file("f/firing.json") == damaged
  })
}
