// A saved firing that doesn't make sense is refused, and no damage to one causes a panic.
import server/scenarios { CommandResult, read_file, run_command, start_command, wait, write_file }
import ../firing { Firing }
import ../folder { Progress, file_for, progress_in }
import ../samples { cone_glaze, forgive_line, plan_with }
import ../stamp { Elapsed }
import ../units { Celsius }
import ./on_target { fired_until, is_cone_down }
import ./workshop { fire_and_cut_power, in_workshop, short_schedule }

with scenarios

// The first release saved these, for the workshop's short schedule.
const reheated: [u8] = embed "../golden/reheated.json"
const given_up: [u8] = embed "../golden/given_up.json"

// Its two outages, of 4h and 1h, were forgiven.
fn twice_forgiven() -> Text {
  var firing = Firing.start(plan_with("ramp to 90 at 60/h\nramp to 80 at 60/h\n{forgive_line}"), 70)
  firing.resume(40, Elapsed { time: 4h })
  firing.resume(35, Elapsed { time: 1h })
  file_for(firing)
}

fn cone_glaze_with_outage(is_there: fn(Firing) -> Bool) -> Text {
  var firing = fired_until(cone_glaze(), is_there)
  firing.resume(1100, Elapsed { time: 30m })
  file_for(firing)
}

fn reheating() -> Text { cone_glaze_with_outage(now => now.heat_work > 20m) }
fn cooling_early() -> Text { cone_glaze_with_outage(now => now.heat_work > 25m) }
fn cone_down() -> Text { cone_glaze_with_outage(is_cone_down) }

// Says whether this change is enough to have a sound file refused.
fn is_refused(saved: [u8], good: Str, bad: Str) -> Bool {
  expect progress_in(saved) succeeds
  _ = progress_in(saved.replace(good, bad)) catch _ { return true }
  false
}

test "a firing is refused if it doesn't stand where its events left it" {
  expect is_refused(
    reheated,
    `"course":{"stage":1`,
    `"course":{"stage":` + each("0", "2", "3", "9"),
  )
}

test "a firing is refused if it has more soak time than there were readings for" {
  // It had soaked for 182.7966 s before the outage, and has been read for 398.0712 s since.
  expect not is_refused(reheated, "366.6084", "580.8678")
  expect is_refused(reheated, "366.6084", "580.8679")
  expect is_refused(reheated, "366.6084", "182")
  expect is_refused(reheated, "182.7966", "183")
  expect is_refused(
    reheated,
    `"revised":{"stage":1,"soaked":182`,
    `"revised":{"stage":1,"soaked":282`,
  )
}

test "a firing is refused if its records disagree" {
  (saved, good, bad) = each(
    (reheated, `"time_away":1218.651`, `"time_away":0`),
    (reheated, `"hottest":70`, `"hottest":60`),
    (reheated, `"age":2440`, `"age":1440`),
    (reheated, `false},"temperature"`, `true},"temperature"`),
    (reheated, `"decision":"reheat"`, `"decision":{"give_up":"too_cold"}`),
    (reheated, `{"at":0,"temperature":20.000,"what":"started"},`, ""),
    (reheated, `{"stage_ended":[0,0]}`, `"started"`),
    (given_up, `true},"temperature"`, `false},"temperature"`),
    (given_up, `{"give_up":"too_cold"}`, `"reheat"`),
  )
  expect is_refused(saved, good, bad)
}

test "a firing is refused if what it forgave doesn't agree with its events or its schedule" {
  (good, bad) = each(
    (`"time_forgiven":18000`, `"time_forgiven":3600`),
    (`"time_forgiven":18000,`, ""),
    (`"decision":"forgive"`, `"decision":"carry_on"`),
    (`"is_known":true`, `"is_known":false`),
    (`"time":43200`, `"time":17999`),
    (`"below":200`, `"below":70`),
    (`"below":200`, `"below":1200`),
    (`,"forgiveness":{"below":200.000,"time":43200}`, ""),
  )
  expect is_refused(twice_forgiven(), good, bad)
}

test "a saved firing is refused if its heat work or its cone doesn't agree with its events" {
  aim = `,"aim":{"cone":"cone_6","accepted":90}`
  cases: List<(Text, Str, Str)> = [
    (reheating(), `1800,"heat_work":`, `1800,"heat_work":1`),  // past 100%, and still heating
    (reheating(), `1800,"heat_work":1`, `1800,"heat_work":`),  // less than at its outage
    (cone_down(), `"heat_work":1`, `"heat_work":`),
    (cone_down(), aim, ""),
    (cooling_early(), aim, ""),
    (cooling_early(), `"accepted":90`, `"accepted":100`),
  ]
  (saved, good, bad) = cases[each(0..cases.size)]
  expect is_refused(saved, good, bad)
}

test "a plan is refused if it could never end, soaks without a ramp, or lacks a heating limit" {
  (good, bad) = each(
    (`"temperature":70.000,"rate"`, `"temperature":1970.000,"rate"`),
    (`"temperature":67.000,"rate"`, `"temperature":7.000,"rate"`),
    (`70.000,"rate":300,"soak"`, `90.000,"rate":300,"soak"`),
    (`"rate":300,"soak"`, `"rate":900,"soak"`),
    (`"high":2000.000`, `"high":20.000`),
    (`{"low":0.000,"high":2000.000,"rate":300}`, ""),
  )
  expect is_refused(reheated, good, bad)
}

fn expect_account(progress: Progress) {
  words = progress.account()
  expect words.starts_with("Firing begun ") and words.contains("Started.")
}

test "a firing with a damaged byte is refused, or is shown and goes on without a panic" (
  position: u16,
  new_byte: u8?,
  temperature: Celsius,
  away: Elapsed,
) {
  older: List<Text> = [reheated.utf8_lossy(), given_up.utf8_lossy()]
  for file in older + [twice_forgiven(), reheating(), cooling_early(), cone_down()] {
    var saved = copy file.bytes
    at = Int(position) % saved.size
    if new_byte is some(byte) { saved[at] = byte } else { _ = saved.remove(at) }
    var progress = progress_in(saved) catch _ { continue }
    if not progress.firing.is_over() { progress.firing.resume(temperature, away) }
    expect_account(progress)
    if not progress.firing.is_over() { progress.firing.follow(temperature, 30s) }
    expect_account(progress)
  }
}

test "a missing or damaged firing is refused, and left as it is" {
  in_workshop(() => {
    expect run_command("resume f")
      == CommandResult { exit_code: 1, stderr: "kiln: there's no firing in f\n" }

    fire_and_cut_power(short_schedule(), after: 12m)
    (file, good, bad) = each(
      ("f/firing.json", "}}", ""),
      ("f/firing.json", `"cooling_stage":2`, `"cooling_stage":1`),
      ("f/firing.json", `"stage_ended":[0`, `"stage_ended":[9`),
      ("f/kiln.json", `"temperature":`, `"temperature":-`),
    )
    damaged = (read_file(file) else "").replace(good, bad)
    write_file(file, damaged)
    result = run_command("resume f")
    expect result.exit_code == 1 and result.stderr.starts_with("kiln: \"{file}\" is damaged: ")
    expect read_file(file) == damaged
  })
}

test "a firing whose stage was changed isn't taken for one that's further on, or over" {
  in_workshop(() => {
    runner = start_command("fire glaze.txt f")
    wait(1m)
    runner.signal(:kill)
    saved = read_file("f/firing.json") else panic("the firing was saved")
    write_file("f/firing.json", saved.replace(`"stage":0`, `"stage":` + each("4", "7", "9")))
    result = run_command(each("resume f", "account f"))
    expect result.exit_code == 1 and result.stdout == ""
    expect result.stderr.starts_with(`kiln: "f/firing.json" is damaged: `)
  })
}
