import ./samples { at, e7, hour, points_of }

const fixes = [at(0, 0.0, 178.0), at(4, 0.0, -178.0), at(16, 6.0, -178.0), at(29, 7.0, -178.0)]

fn look_up(time: Int) -> Whereabouts { whereabouts(points_of(fixes), time, 12 * hour) }

test "a position is estimated the short way across the date line" {
  position = Position { latitude_e7: 0, longitude_e7: e7(-179.0) }
  between = Hop { before: fixes[0], after: fixes[1] }
  expect look_up(3 * hour) == :estimated(Estimate { position, between })
}

test "a silence of just the limit is crossed, and one that's a second longer isn't" {
  position = Position { latitude_e7: e7(2.0), longitude_e7: e7(-178.0) }
  between = Hop { before: fixes[1], after: fixes[2] }
  expect look_up(8 * hour) == :estimated(Estimate { position, between })
  expect whereabouts(points_of(fixes), 8 * hour, 12 * hour - 1) == :in_gap(between)
}

test "nothing is estimated even a second into a gap" {
  expect look_up(each(16 * hour + 1, 29 * hour - 1))
    == :in_gap(Hop { before: fixes[2], after: fixes[3] })
}

test "a fix is given as it is, even beside a gap" {
  fix = fixes[each(0..4)]
  expect look_up(fix.time) == :seen(fix)
}

test "nothing is estimated before or after the journey" {
  expect look_up(each(Int.min_value(), -1, 29 * hour + 1, Int.max_value())) == :outside_journey
  expect whereabouts([], 0, hour) == :outside_journey
}
