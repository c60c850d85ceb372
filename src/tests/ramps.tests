// How the target moves along a ramp, even with a kiln or readings that don't keep up.
import server/scenarios { run_command, set_disk_fault, start_command, wait }
import ../firing { Firing }
import ../kiln
import ../samples { plan_with_dip }
import ../units { Celsius }
import ./on_target { follow_until, glaze_at_stage }
import ./workshop { in_workshop }

with scenarios

test "with a kiln that keeps up, each stage takes as long as the schedule says" {
  firing = glaze_at_stage(7)
  expect firing.is_over() and firing.temperature == 80

  // A ramp ends at the reading after its last move, and each move is rounded down.
  due = [0s, 208m, 268m, 640m, 660m, 748m, 778m, 1330m]
  expect firing.events.size == due.size
  for at, event in firing.events { expect due[at] <= event.at <= due[at] + 2m }
  expect firing.events[4].what == :stage_ended(3, 20m)
  expect firing.events[6].what == :stage_ended(5, 30m)
}

test "a kiln that falls behind is brought back at the allowed rate" {
  var firing = glaze_at_stage(3)
  firing.follow(550, 30s)
  expect firing.course.target == 550.5
}

test "a falling ramp waits for a kiln that can't cool so fast" {
  var firing = glaze_at_stage(6)
  for _ in 0..100 { firing.follow(1000, 36s) }
  expect 994 <= firing.course.target < 995
}

test "a dip waits for a kiln that can't cool so fast, and isn't over until the kiln is down" {
  var firing = Firing.start(plan_with_dip(), 500)
  follow_until(edit firing, now => now.course.stage == 1)
  for _ in 0..100 { firing.follow(500, 30s) }
  expect 494 <= firing.course.target < 495

  follow_until(edit firing, now => now.course.target == 300)
  firing.follow(305.001, 30s)
  expect firing.course.stage == 1
  firing.follow(305, 30s)
  expect firing.course.stage == 2
}

test "after a late reading, the kiln doesn't race to make up the time" {
  (stage, most_in_30s) = each((1, Celsius(0.5)), (4, 1.25))  // These are 60/h up, and 150/h down.
  var firing = glaze_at_stage(stage)
  firing.follow(firing.course.target, 2m)
  next = kiln.temperature_after(firing.temperature, firing.course.target, 30s)
  expect (next - firing.temperature).abs() == most_in_30s
}

test "the time that a save takes doesn't put off the next reading" {
  in_workshop(() => {
    _ = start_command("fire short.txt f")
    wait(15s)
    set_disk_fault(:slow(1s))
    wait(5m + 10s)
    expect run_command("account f").stdout.contains("Unfinished after 5m,")
  })
}
