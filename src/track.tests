import ./samples { at, hour, points_of }

test "turns are counted each way across the date line, and can add up" {
  longitudes = [170.0, -170.0, 175.0, 180.0, -180.0, -60.0, 60.0, 179.0, -179.0]
  points = points_of(List.filled_by(9, i => at(i, -50.0, longitudes[i])))
  track = track_through(points, [0, 1, 2, 3, 4, 5, 6, 7, 8], hour)
  expect track.map(point => point.turns) == [0, 1, 0, 0, 1, 1, 1, 1, 2]
}

test "a gap is marked, but a long step over dropped points isn't" {
  points = points_of([0, 10, 20, 33].map(hours => at(hours, 0.0, F64(hours))))
  track = track_through(points, [0, 2, 3], 12 * hour)
  expect track.map(point => point.follows_gap) == [false, false, true]
}
