import ./samples { glaze }

fn decide_in_soak(outage: Outage) -> Decision {
  decide(outage, forgiven: false, was_soaking: true, glaze().limits)
}

fn decision(heat_lost: Degrees, time: Span, earlier: Span = 0s) -> Decision {
  outage = Outage {
    away: Elapsed { time },
    total_away: earlier + time,
    heat_lost,
    was_cooling: false,
  }

  decide_in_soak(outage)
}

test "an outage exactly at a limit is within it" {
  expect decision(15, 10m) == :carry_on
  expect decision(15.001, 10m) == :reheat
  expect decision(15, 10m + 1s) == :reheat
  expect decision(300, 3h) == :reheat
  expect decision(300.001, 3h) == :give_up(:too_cold)
  expect decision(300, 3h + 1s) == :give_up(:too_long)
}

test "short outages add up to giving up" {
  expect decision(1, 1m, earlier: 179m) == :carry_on
  expect decision(1, 1m, earlier: 180m) == :give_up(:too_long)
}

test "there's nothing to reheat if no heat was lost" { expect decision(0, 2h) == :carry_on }

test "an unknown time away gives up, unless the kiln was cooling anyway" {
  away = Elapsed { time: 1m, is_known: false }
  outage = Outage { away, total_away: 1m, heat_lost: 0, was_cooling: false }
  expect decide_in_soak(outage) == :give_up(:time_unknown)
  expect decide_in_soak(Outage { ..outage, was_cooling: true }) == :keep_cooling
}
