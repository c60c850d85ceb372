import ./account
import ./samples { forgive_line, plan_with }
import ./stamp { Elapsed }
import ./units { Celsius }

// Reads a firing.json, as `Folder.load` does.
pub fn progress_in(saved: [u8]) -> Progress { json.decode_saved<Progress>(saved) }

// The first release saved these, for the short firing in main.tests.
const reheated: [u8] = embed "golden/reheated.json"
const given_up: [u8] = embed "golden/given_up.json"

fn is_refused(saved: [u8], good: Str, bad: Str) -> Bool {
  _ = progress_in(saved.replace(good, bad)) catch _ { return true }
  false
}

test "a firing is refused if it doesn't stand where its events left it" {
  expect is_refused(
    reheated,
    `"course":{"stage":1`,
    `"course":{"stage":` + each("0", "2", "3", "9"),
  )
}

test "a firing is refused if it has more soak time than there were readings for" {
  // It had soaked for 182.7966 s before the outage, and has been read for 398.0712 s since.
  expect not is_refused(reheated, "366.6084", "580.8678")
  expect is_refused(reheated, "366.6084", "580.8679")
  expect is_refused(reheated, "366.6084", "182")
  expect is_refused(reheated, "182.7966", "183")
  expect is_refused(
    reheated,
    `"revised":{"stage":1,"soaked":182`,
    `"revised":{"stage":1,"soaked":282`,
  )
}

test "a firing is refused if its records disagree" {
  (saved, good, bad) = each(
    (reheated, `"time_away":1218.651`, `"time_away":0`),
    (reheated, `"hottest":70`, `"hottest":60`),
    (reheated, `"age":2440`, `"age":1440`),
    (reheated, `false},"temperature"`, `true},"temperature"`),
    (reheated, `"decision":"reheat"`, `"decision":{"give_up":"too_cold"}`),
    (reheated, `{"at":0,"temperature":20.000,"what":"started"},`, ""),
    (reheated, `{"stage_ended":[0,0]}`, `"started"`),
    (given_up, `true},"temperature"`, `false},"temperature"`),
    (given_up, `{"give_up":"too_cold"}`, `"reheat"`),
  )
  expect is_refused(saved, good, bad)
}

test "a plan is refused if it could never end, soaks without a ramp, or lacks a heating limit" {
  (good, bad) = each(
    (`"temperature":70.000,"rate"`, `"temperature":1970.000,"rate"`),
    (`"temperature":67.000,"rate"`, `"temperature":7.000,"rate"`),
    (`70.000,"rate":300,"soak"`, `90.000,"rate":300,"soak"`),
    (`"rate":300,"soak"`, `"rate":900,"soak"`),
    (`"high":2000.000`, `"high":20.000`),
    (`{"low":0.000,"high":2000.000,"rate":300}`, ""),
  )
  expect is_refused(reheated, good, bad)
}

test "a damaged firing is refused, or is shown and resumed without a panic" (
  position: u16,
  new_byte: u8?,
  temperature: Celsius,
  away: Elapsed,
) {
  var saved = copy each(reheated, given_up)
  at = Int(position) % saved.size
  if new_byte is some(byte) { saved[at] = byte } else { _ = saved.remove(at) }
  var progress = progress_in(saved) catch _ { return }
  if not progress.firing.is_over() { progress.firing.resume(temperature, away) }
  expect progress.account().starts_with("Firing begun ")
}

// Returns a saved firing whose two outages, of 4h and 1h, were forgiven.
fn twice_forgiven() -> Text {
  var firing = Firing.start(plan_with("ramp to 90 at 60/h\nramp to 80 at 60/h\n{forgive_line}"), 70)
  firing.resume(40, Elapsed { time: 4h })
  firing.resume(35, Elapsed { time: 1h })
  json.encode(firing)
}

test "a firing is refused if what it forgave doesn't agree with its events or its schedule" {
  (good, bad) = each(
    (`"time_forgiven":18000`, `"time_forgiven":3600`),
    (`"time_forgiven":18000,`, ""),
    (`"decision":"forgive"`, `"decision":"carry_on"`),
    (`"is_known":true`, `"is_known":false`),
    (`"time":43200`, `"time":17999`),
    (`"below":200`, `"below":70`),
    (`"below":200`, `"below":1200`),
    (`,"forgiveness":{"below":200.000,"time":43200}`, ""),
  )
  expect json.try_decode<Firing>(twice_forgiven()) is not none
  expect json.try_decode<Firing>(twice_forgiven().replace(good, bad)) is none
}

test "a damaged firing that forgave is refused, or is shown and resumed without a panic" (
  position: u16,
  new_byte: u8?,
  temperature: Celsius,
  away: Elapsed,
) {
  var saved = twice_forgiven().into_bytes()
  at = Int(position) % saved.size
  if new_byte is some(byte) { saved[at] = byte } else { _ = saved.remove(at) }
  var firing = json.decode<Firing>(saved) catch _ { return }
  if not firing.is_over() { firing.resume(temperature, away) }
  expect account.whole(firing).contains("Started.")
}
