part of trips

// What a stay says about its trips by index, its stopover says by time.
pub proof fn times_say_the_same(
  stop: Stopover,
  stay: Stay,
  trips: [Trip],
  points: [Point],
  settings: Settings,
) {
  require is_in_time_order(points)
    and is_stay(stay, points, settings)
    and have_same_ends(trips, stay.trips, points)
  require stop.arrival == points[stay.first].fix and stop.departure == points[stay.last].fix
  require stop.center == stay.center
    and stop.trip_count == stay.trips.size
    and stop.on_trips_s == stay.away_s
  claim are_trips_of(stop, trips, points, settings)

  times_rise(points)
  prove trips.map(trip => trip.seconds()) == stay.trips.map(trip => seconds_of(trip, points))
  prove trips.sum(trip => trip.seconds()) == stay.trips.sum(trip => seconds_of(trip, points))
  prove every at, point in points {
    trips.any(trip => trip.last_inside.time < point.fix.time < trip.first_back.time)
      == stay.trips.any(trip => trip.left < at < trip.back)
  }
}
