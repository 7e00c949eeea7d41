import ./samples { at }

type Latitude = i32 where -quarter_turn <= it <= quarter_turn
type Longitude = i32 where -half_turn <= it <= half_turn

fn place(latitude: F64, longitude: F64) -> Place { Point(at(0, latitude, longitude)).place }

test "distances match known ones" {
  expect meters_between(place(0.0, 0.0), place(90.0, 0.0)).is_near(10_007_557.2, 0.1)
  expect meters_between(place(0.0, 0.0), place(0.0, 180.0)).is_near(20_015_114.4, 0.1)
  expect meters_between(place(50.0, 4.0), place(50.0000001, 4.0)).is_near(0.011_119_5, 1e-7)

  // Nashville to Los Angeles, the usual example for the haversine formula.
  expect meters_between(place(36.12, -86.67), place(33.94, -118.4)).is_near(2_886_448.0, 1.0)
}

test "the way across the date line or a pole is the short one" {
  expect meters_between(place(0.0, 179.5), place(0.0, -179.5)).is_near(111_195.1, 0.1)
  expect meters_between(place(10.0, 180.0), place(10.0, -180.0)) < 1e-6
  expect position_of(along(place(0.0, 179.0), place(0.0, -179.0), 0.75))
    == Position { latitude_e7: 0, longitude_e7: -1_795_000_000 }
  expect position_of(along(place(89.0, 10.0), place(89.0, -170.0), 0.75))
    == Position { latitude_e7: 895_000_000, longitude_e7: -1_700_000_000 }
}

test "a position comes back from its place unchanged" (latitude: Latitude, longitude: Longitude) {
  expect position_of(place_at(latitude, longitude))
    == Position { latitude_e7: latitude, longitude_e7: longitude }
}

fn expect_on_the_way(from: Place, to: Place, fraction: F64) {
  whole = meters_between(from, to)
  between = along(from, to, fraction)
  expect meters_between(from, between).is_near(whole * fraction, 0.001)
  expect meters_between(between, to).is_near(whole * (1.0 - fraction), 0.001)
}

test "along divides the shortest way" (a: (Latitude, Longitude), b: (Latitude, Longitude), n: u8) {
  expect_on_the_way(place_at(a.0, a.1), place_at(b.0, b.1), F64(n) / 255.0)
}

test "along finds a way between places that are the same, opposite or nearly so" {
  to = each(
    place(20.0, 30.0),
    place(20.0000001, 30.0),
    place(-20.0, -150.0),
    place(-20.0000001, -150.0),
  )

  expect_on_the_way(place(20.0, 30.0), to, 0.25)
}

test "the farthest point is measured to the side of an arc, or to its nearer end" {
  (from, to) = (place(0.0, 170.0), place(0.0, -170.0))
  points = [Point(at(0, 1.0, 175.0)), Point(at(0, -2.0, 180.0)), Point(at(0, 0.0, -167.0))]
  expect farthest(points[..2], from, to) is (1, beside) and beside.is_near(222_390.2, 0.1)
  expect farthest(points, from, to) is (2, beyond) and beyond.is_near(333_585.2, 0.1)
  expect farthest(points[2..], to, to) is (0, away) and away.is_near(333_585.2, 0.1)
}

test "no point is found to be more than half the world away" (
  a: (Latitude, Longitude),
  b: (Latitude, Longitude),
) {
  fix = Fix { time: 0, latitude_e7: a.0, longitude_e7: a.1 }
  (opposite, other) = (place_at(a.0, a.1) * -1.0, place_at(b.0, b.1))
  expect farthest([Point(fix)], each(opposite, other), each(opposite, other)).1 <= 20_015_115.0
}
