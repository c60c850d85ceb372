import ./account
import ./samples { glaze, plan_with }

fn shown(course: Course, plan: Plan) -> Text {
  account.schedule_lines(course.schedule(plan)).join("\n")
}

test "the way back up to a soak keeps to each limit, and only the rest of the soak is left" {
  expect shown(Course { stage: 3, soaked: 8m, target: 500 }, glaze()) == """
    stage 4: heat from 500 to 540 °C at 100/h
    stage 4: heat from 540 to 600 °C at 60/h
    stage 4: heat from 600 to 1220 °C at 100/h
    stage 4: soak at 1220 °C for 12m
    stage 5: cool from 1220 to 1000 °C at 150/h
    stage 6: soak at 1000 °C for 30m
    stage 7: cool from 1000 to 80 °C at 100/h
    about 18h58m in all
    """
}

test "where bands overlap, the slowest applies, in whatever order they're given" {
  plan = plan_with("""
    heat at most 20/h from 570 to 580
    heat at most 40/h from 575 to 610
    ramp to 610 at 20/h
    ramp to 700 at 150/h
    ramp to 80 at 100/h
    """)
  course = Course { stage: 1, target: each(539, 540, 569.999, 570, 579.999, 580, 609.999, 610) }
  expected = if course.target < 540 or course.target >= 610 {
    150
  } else if course.target < 570 {
    60
  } else if course.target < 580 {
    20
  } else {
    40
  }

  expect course.next_ramp(plan).rate == expected
}

test "a soak in the final cooling is held where the kiln is, if that's near enough" {
  expect shown(Course { stage: 5, soaked: 10m, target: 995 }, glaze()) == """
    stage 6: soak at 995 °C for 20m
    stage 7: cool from 995 to 80 °C at 100/h
    about 9h29m in all
    """
  expect shown(Course { stage: 5, soaked: 10m, target: 994.9 }, glaze()) == """
    stage 7: cool from 994.9 to 80 °C at 100/h
    about 9h9m in all
    """
}

test "a ramp isn't done until the kiln has caught up" {
  (stage, target, temperature, is_done) = each(
    (2, 1220, 1215, true),
    (2, 1220, 1214, false),
    (2, 1219, 1220, false),
    (4, 1000, 1005, true),
    (4, 1000, 1006, false),
  )
  var course = Course { stage, target: Celsius(target) }
  course.pass_done_stages(glaze(), Celsius(temperature))
  expect course.stage == if is_done { stage + 1 } else { stage }
}

test "from anywhere, a schedule goes on to the end of the cooling" (target: Celsius, soaked: Span) {
  steps = Course { stage: each(0..7), soaked, target }.schedule(glaze())
  expect (steps.last()?.to else target) <= 80
}
