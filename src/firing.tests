import ./samples { glaze }

// Follows the firing with a kiln that's always where it was told to be.
fn Firing.follow_until(edit self, is_there: fn(Firing) -> Bool) {
  while not is_there(self) { @follow(@course.target, 30s) }
}

fn glaze_at_stage(stage: Size) -> Firing {
  var firing = Firing.start(glaze(), 20)
  firing.follow_until(now => now.course.stage == stage)
  firing
}

test "with a kiln that keeps up, each stage takes as long as the schedule says" {
  firing = glaze_at_stage(7)
  expect firing.is_over() and firing.temperature == 80

  // A ramp ends at the reading after its last move, and each move is rounded down.
  due = [0s, 208m, 268m, 640m, 660m, 748m, 778m, 1330m]
  expect firing.events.size == due.size
  for at, event in firing.events { expect due[at] <= event.at <= due[at] + 2m }
  expect firing.events[4].what == :stage_ended(3, 20m)
  expect firing.events[6].what == :stage_ended(5, 30m)
}

test "soak time counts only between two readings that are both within the tolerance" {
  var firing = glaze_at_stage(3)
  readings: List<(Celsius, Duration)> = [
    (1215, 1m),
    (1214.999, 1m),
    (1220, 1m),
    (1225, 2m),
    (1225.001, 2m),
    (1220, 2m),
    (1220, 3m),
  ]
  for (temperature, soaked) in readings {
    firing.follow(temperature, 1m)
    expect firing.course.soaked == soaked
  }
}

test "a kiln that falls behind is brought back at the allowed rate" {
  var firing = glaze_at_stage(3)
  firing.follow(550, 1m)
  expect firing.course.target == 551
}

test "a falling ramp waits for a kiln that can't cool so fast" {
  var firing = glaze_at_stage(6)
  for _ in 0..100 { firing.follow(1000, 36s) }
  expect 994 <= firing.course.target < 995
}

test "in the final cooling the target follows the kiln down, and never goes back up" {
  var firing = glaze_at_stage(4)
  firing.follow(1100, 0s)
  firing.follow(1200, 30s)
  expect firing.course.target == 1100
}
