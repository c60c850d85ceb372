// Firings that older versions saved still open, read as they did, and can be finished. The oldest
// come first.
import server/scenarios { CommandResult, run_command, write_file }
import ../account
import ../folder { progress_in }
import ../stamp { Elapsed }
import ../units { Celsius }
import ./workshop {
  account_file, cooling_soak_schedule, expect_of_saved, fire_and_cut_power, in_workshop,
  resume_to_end,
}

with scenarios

// The first release saved these, for the workshop's short schedule.
const reheated: [u8] = embed "../golden/reheated.json"
const given_up: [u8] = embed "../golden/given_up.json"

test "firings that the first release saved are still read" {
  expect account.summary(progress_in(reheated).firing) == """

    Unfinished after 40m40s, at 70 °C in stage 2 with 6m6s of 10m soaked.
    1 outage, with 20m18s away.

    """
  expect progress_in(given_up).firing.ending() == :given_up
}

// These were saved when a reading could earn 2 minutes, and time away cut no soak short.
const long_readings: [u8] = embed "../golden/long_readings.json"
const held_soak: [u8] = embed "../golden/held_soak.json"
const cooled_past_soak: [u8] = embed "../golden/cooled_past_soak.json"
const mid_soak: [u8] = embed "../golden/mid_soak.json"

test "an older firing keeps the soak time that its late readings earned" {
  stdout = """
    Firing begun 2027-01-06 09:00 UTC

      0:00      20 °C  Started. The schedule:
                         stage 1: heat from 20 to 40 °C at 300/h
                         stage 2: soak at 40 °C for 20m
                         stage 3: cool from 40 to 35 °C at 300/h
                         about 25m in all
      0:04      40 °C  Stage 1 ended: the ramp to 40 °C.
      0:24      40 °C  Stage 2 ended: soaked 20m23s of 20m at 40 °C.
      0:26    39.8 °C  Stage 3 ended: the ramp to 35 °C.

    Fired, with every soak held in full, in 26m24s.

    """
  expect_of_saved(long_readings, "account", CommandResult { stdout })
}

test "an older firing's soak isn't said to be cut short by outages that it went on after" {
  stdout = """
    Firing begun 2027-01-06 09:00 UTC

      0:00      20 °C  Started. The schedule:
                         stage 1: heat from 20 to 60 °C at 300/h
                         stage 2: cool from 60 to 59 °C at 10/h
                         stage 3: soak at 59 °C for 10m
                         stage 4: cool from 59 to 55 °C at 10/h
                         about 48m in all
      0:08      60 °C  Stage 1 ended: the ramp to 60 °C.
      0:14      59 °C  Stage 2 ended: the ramp to 59 °C.
      0:15      59 °C  OUTAGE: no readings for 1m10s.
                       It was at 59 °C, in stage 3 with 0s of 10m soaked.
                       Cooling on from here: the final cooling had begun.
                         stage 3: soak at 59 °C for 10m
                         stage 4: cool from 59 to 55 °C at 10/h
                         about 34m in all
      0:16      59 °C  OUTAGE: no readings for 1m10s.
                       It was at 59 °C, in stage 3 with 0s of 10m soaked.
                       Cooling on from here: the final cooling had begun.
                         stage 3: soak at 59 °C for 10m
                         stage 4: cool from 59 to 55 °C at 10/h
                         about 34m in all

    Unfinished after 16m50s, at 59 °C in stage 3 with 0s of 10m soaked.
    2 outages, with 2m20s away.

    """
  expect_of_saved(held_soak, "account", CommandResult { stdout })
}

test "an older firing that's in a soak says where it stands" {
  stdout = """
    Firing begun 2027-01-06 09:00 UTC

      0:00      20 °C  Started. The schedule:
                         stage 1: heat from 20 to 40 °C at 300/h
                         stage 2: soak at 40 °C for 2h
                         stage 3: cool from 40 to 35 °C at 300/h
                         about 2h5m in all
      0:04      40 °C  Stage 1 ended: the ramp to 40 °C.

    Unfinished after 14m30s, at 40 °C in stage 2 with 10m of 2h soaked.

    """
  expect_of_saved(mid_soak, "account", CommandResult { stdout })
}

test "an older firing that's over still ends as it did" {
  fired = "\nFired, with every soak held in full, in 26m24s.\n"
  cut_short = """

    Fired in 1h14m30s, but a soak in the final cooling was cut short.
    1 outage, with 1h away.

    """
  (saved, exit_code, stdout) = each((long_readings, 0, fired), (cooled_past_soak, 3, cut_short))
  expect_of_saved(saved, "resume", CommandResult { exit_code, stdout })
}

test "an older firing that's held in a soak past the limit is moved on by its next outage" {
  in_workshop(() => {
    fire_and_cut_power(cooling_soak_schedule, after: 15m + 5s)  // This leaves a kiln at 59 °C.
    write_file("f/firing.json", held_soak)
    past_entries = run_command("account f").stdout.cut_text("\nUnfinished").0
    result = resume_to_end()
    expect result.exit_code == 3 and result.stdout.contains("Cutting the soak short")
    expect account_file() == past_entries + result.stdout
  })
}

// This was saved before any outage could be forgiven.
const dried_and_given_up: [u8] = embed "../golden/dried_and_given_up.json"

test "an older firing that was given up while it was cool reads as it did" {
  stdout = """
    Firing begun 2027-01-06 18:00 UTC

      0:00      20 °C  Started. The schedule:
                         stage 1: heat from 20 to 90 °C at 60/h
                         stage 2: soak at 90 °C for 8h
                         stage 3: cool from 90 to 80 °C at 10/h
                         about 10h10m in all
      1:10      90 °C  Stage 1 ended: the ramp to 90 °C.
      8:10      46 °C  OUTAGE: no readings for 4h.
                       It was at 90 °C, in stage 2 with 3h of 8h soaked.
                       Giving up: the time away comes to 4h, and the limit is 3h.
      8:10      46 °C  Stage 3 was overtaken: the kiln was already below 80 °C.

    Given up, and cooled after 8h10m30s.
    1 outage, with 4h away.

    """
  expect_of_saved(dried_and_given_up, "account", CommandResult { stdout })
}

// These were saved when a soak counted during the climb back, a finished reheat could slow a later
// climb, and heat that a forgiven outage lost was charged to the next.
const forgiven_in_cooling: [u8] = embed "../golden/forgiven_in_cooling.json"
const forgiven_after_giving_up: [u8] = embed "../golden/forgiven_after_giving_up.json"
const soak_ran_out: [u8] = embed "../golden/soak_ran_out.json"
const slowed_by_old_reheat: [u8] = embed "../golden/slowed_by_old_reheat.json"
const charged_for_forgiven: [u8] = embed "../golden/charged_for_forgiven.json"

test "an outage that was forgiven in the final cooling says that it's cooling on" {
  stdout = """
    Firing begun 2027-01-06 18:00 UTC

      0:00      20 °C  Started. The schedule:
                         stage 1: heat from 20 to 500 °C at 300/h
                         stage 2: cool from 500 to 480 °C at 100/h
                         stage 3: soak at 480 °C for 4h
                         stage 4: cool from 480 to 450 °C at 100/h
                         about 6h6m in all
      1:20   100.5 °C  OUTAGE: no readings for 1h.
                       It was at 120 °C, in stage 1.
                       Continuing: an outage below 600 °C is forgiven.
                         stage 1: heat from 100.5 to 500 °C at 300/h
                         stage 2: cool from 500 to 480 °C at 100/h
                         stage 3: soak at 480 °C for 4h
                         stage 4: cool from 480 to 450 °C at 100/h
                         about 5h50m in all
      2:41     500 °C  Stage 1 ended: the ramp to 500 °C.
      2:53     480 °C  Stage 2 ended: the ramp to 480 °C.
      3:46   468.6 °C  OUTAGE: no readings for 8m.
                       It was at 480 °C, in stage 3 with 45m of 4h soaked.
                       Cooling on from here: an outage below 600 °C is forgiven, but the final cooling had begun.
                         stage 4: cool from 468.6 to 450 °C at 100/h
                         about 12m in all
      3:46   468.6 °C  Stage 3 was cut short: soaked 45m of 4h at 480 °C.
      3:58     450 °C  Stage 4 ended: the ramp to 450 °C.

    Fired in 3h58m, but a soak in the final cooling was cut short.
    2 outages, with 1h8m away, of which 1h8m is forgiven.

    """
  expect_of_saved(forgiven_in_cooling, "account", CommandResult { stdout })
}

test "an outage that was forgiven after giving up says that it's cooling on" {
  stdout = """
    Firing begun 2027-01-06 18:00 UTC

      0:00      20 °C  Started. The schedule:
                         stage 1: heat from 20 to 400 °C at 300/h
                         stage 2: soak at 400 °C for 1h
                         stage 3: cool from 400 to 100 °C at 50/h
                         about 8h16m in all
      1:16     400 °C  Stage 1 ended: the ramp to 400 °C.
      3:26   252.4 °C  OUTAGE: no readings for 2h.
                       It was at 400 °C, in stage 2 with 10m of 1h soaked.
                       Giving up: it lost 147.6 degrees, and the limit is 100.
                         stage 3: cool from 252.4 to 100 °C at 50/h
                         about 3h3m in all
      5:30   160.9 °C  OUTAGE: no readings for 30m.
                       It was at 179.7 °C, in stage 3.
                       Cooling on from here: an outage below 200 °C is forgiven, but the final cooling had begun.
                         stage 3: cool from 160.9 to 100 °C at 50/h
                         about 1h14m in all
      7:31   104.9 °C  Stage 3 ended: the ramp to 100 °C.

    Given up, and cooled after 7h31m30s.
    2 outages, with 2h30m away, of which 30m is forgiven.

    """
  expect_of_saved(forgiven_after_giving_up, "account", CommandResult { stdout })
}

test "an older firing whose soak ran out during the climb back reads as it did" {
  stdout = """
    Firing begun 2027-01-06 18:00 UTC

      0:00      20 °C  Started. The schedule:
                         stage 1: heat from 20 to 300 °C at 300/h
                         stage 2: soak at 300 °C for 20m
                         stage 3: heat from 300 to 400 °C at 300/h
                         stage 4: cool from 400 to 380 °C at 100/h
                         about 1h48m in all
      0:56     300 °C  Stage 1 ended: the ramp to 300 °C.
      1:24   287.5 °C  OUTAGE: no readings for 13m.
                       It was at 300 °C, in stage 2 with 15m of 20m soaked.
                       Reheating gently: it lost 12.5 degrees.
                         stage 2: heat from 287.5 to 300 °C at 20/h
                         stage 2: soak at 300 °C for 5m
                         stage 3: heat from 300 to 400 °C at 300/h
                         stage 4: cool from 400 to 380 °C at 100/h
                         about 1h15m in all
      1:29     289 °C  Stage 2 ended: soaked 20m of 20m at 300 °C.
      1:52     400 °C  Stage 3 ended: the ramp to 400 °C.
      2:04   380.7 °C  Stage 4 ended: the ramp to 380 °C.

    Fired, with every soak held in full, in 2h4m30s.
    1 outage, with 13m away.

    """
  expect_of_saved(soak_ran_out, "account", CommandResult { stdout })
}

test "an older firing that a finished reheat slowed reads as it did" {
  stdout = """
    Firing begun 2027-01-06 18:00 UTC

      0:00      20 °C  Started. The schedule:
                         stage 1: heat from 20 to 300 °C at 300/h
                         stage 2: soak at 300 °C for 6h
                         stage 3: cool from 300 to 250 °C at 100/h
                         about 7h26m in all
      0:56     300 °C  Stage 1 ended: the ramp to 300 °C.
      1:28   279.8 °C  OUTAGE: no readings for 20m.
                       It was at 300 °C, in stage 2 with 12m of 6h soaked.
                       Reheating gently: it lost 20.2 degrees.
                         stage 2: heat from 279.8 to 300 °C at 20/h
                         stage 2: soak at 300 °C for 5h48m
                         stage 3: cool from 300 to 250 °C at 100/h
                         about 7h19m in all
      3:05   290.8 °C  OUTAGE: no readings for 10m.
                       It was at 300 °C, in stage 2 with 43m of 6h soaked.
                       Continuing: it lost 9.2 degrees, which is slight.
                         stage 2: heat from 290.8 to 300 °C at 20/h
                         stage 2: soak at 300 °C for 5h17m
                         stage 3: cool from 300 to 250 °C at 100/h
                         about 6h15m in all

    Unfinished after 3h5m, at 290.8 °C in stage 2 with 43m of 6h soaked.
    2 outages, with 30m away.

    """
  expect_of_saved(slowed_by_old_reheat, "account", CommandResult { stdout })
}

test "an older firing that was given up for forgiven heat reads as it did" {
  stdout = """
    Firing begun 2027-01-06 18:00 UTC

      0:00      20 °C  Started. The schedule:
                         stage 1: heat from 20 to 550 °C at 300/h
                         stage 2: soak at 550 °C for 1h
                         stage 3: cool from 550 to 500 °C at 100/h
                         about 3h16m in all
      1:47     550 °C  Stage 1 ended: the ramp to 550 °C.
      6:49   178.3 °C  OUTAGE: no readings for 4h52m.
                       It was at 550 °C, in stage 2 with 10m of 1h soaked.
                       Continuing: an outage below 600 °C is forgiven.
                         stage 2: heat from 178.3 to 550 °C at 300/h
                         stage 2: soak at 550 °C for 50m
                         stage 3: cool from 550 to 500 °C at 100/h
                         about 2h35m in all
      7:01   185.2 °C  OUTAGE: no readings for 10m.
                       It was at 188.3 °C, in stage 2 with 10m of 1h soaked.
                       Giving up: it lost 364.8 degrees, and the limit is 300.
      7:01   185.2 °C  Stage 3 was overtaken: the kiln was already below 500 °C.

    Given up, and cooled after 7h1m30s.
    2 outages, with 5h2m away, of which 4h52m is forgiven.

    """
  expect_of_saved(charged_for_forgiven, "account", CommandResult { stdout })
}

test "a firing that's over gives its summary and its exit code, with account.txt blocked" {
  fired = "\nFired, with every soak held in full, in 2h4m30s.\n1 outage, with 13m away.\n"
  cut_short = """

    Fired in 3h58m, but a soak in the final cooling was cut short.
    2 outages, with 1h8m away, of which 1h8m is forgiven.

    """
  (saved, exit_code, stdout) = each((soak_ran_out, 0, fired), (forgiven_in_cooling, 3, cut_short))
  in_workshop(() => {
    write_file("f/firing.json", saved)
    write_file("f/account.txt/notes", "mine\n")
    result = run_command("resume f")
    expect result.exit_code == exit_code and result.stdout == stdout
  })
}

// These were saved when heat that a forgiven outage lost still counted. Each had one in a soak at
// 550 °C. The first had since climbed to 188.078 °C, and the second to 385.578 °C before an outage
// that wasn't forgiven.
const climbing_back: [u8] = embed "../golden/climbing_back.json"
const reheating_after_forgiven: [u8] = embed "../golden/reheating_after_forgiven.json"

test "an older firing isn't charged for the heat that a forgiven outage lost" {
  (saved, temperature, verdict, rate) = each(
    (climbing_back, 185, "Continuing: it lost 3.1 degrees", 300),
    (reheating_after_forgiven, 372, "Continuing: it lost 13.6 degrees", 80),
    (reheating_after_forgiven, 200, "Reheating gently: it lost 185.6 degrees", 80),
  )
  var firing = progress_in(saved).firing
  firing.resume(Celsius(temperature), Elapsed { time: 10m })
  entry = account.entries(firing.events.last_items(1), firing.plan)
  expect entry.contains(verdict) and entry.contains("from {temperature} to 550 °C at {rate}/h")
}
