const noon = Moment.epoch() + 12h
const earlier = Stamp { boot: "a", uptime: 5h, date: noon }

test "within one boot, setting the date changes nothing" {
  later = Stamp { boot: "a", uptime: 6h, date: noon + each(-3h, 1h, 9h) }
  expect later.since(earlier) == Elapsed { time: 1h }
}

test "after a reboot, the date tells the time away" {
  later = Stamp { boot: "b", uptime: each(1m, 6h), date: noon + 7h }
  expect later.since(earlier) == Elapsed { time: 7h }
}

test "a date that went back in a reboot leaves the time unknown" {
  later = Stamp { boot: "b", uptime: 2m, date: noon + each(-12h, 0s, 119s) }
  expect later.since(earlier) == Elapsed { time: 2m, is_known: false }
}

test "so does an uptime that went back" {
  later = Stamp { boot: "a", uptime: 1h, date: noon + 1h }
  expect later.since(earlier) == Elapsed { time: 0s, is_known: false }
}
