// The rules that compare several calls.

import ./flyway { Store }
import ./src/bird { journey_of }
import ./src/fix { Fix, in_order, with_positions }
import ./src/settings { Settings }

spec fn same_fixes(a: [Fix], b: [Fix]) -> Bool {
  a.all(fix => b.has(fix)) and b.all(fix => a.has(fix))
}

// **Any upload order.** Two stores that were given the same fixes for a bird report the same
// stopovers, however those fixes were ordered, split up or repeated, and whatever was asked before.
pub fn stopovers_agree(edit a: Store, edit b: Store, bird: Int) -> Bool {
  proved require a.settings == b.settings and same_fixes(a.uploaded(bird), b.uploaded(bird))
  claim result

  proof order_is_forgotten(a.uploaded(bird), b.uploaded(bird))
  a.stopovers(bird) == b.stopovers(bird)
}

proof fn order_is_forgotten(a: [Fix], b: [Fix]) {
  require same_fixes(a, b)
  claim in_order(a) == in_order(b)

  same_members_sorted(in_order(a), in_order(b), (x, y) => x < y)
}

spec fn same_positions(a: [Fix], b: [Fix]) -> Bool {
  every fix: Fix {
    (fix.latitude_e7 == 0 and fix.longitude_e7 == 0) or a.has(fix) == b.has(fix)
  }
}

// **A fix with no position changes no answer.** Two stores whose fixes for a bird differ only in
// those give the same stopovers, trips, positions, tracks and distances.
pub fn journeys_agree(
  edit a: Store,
  edit b: Store,
  bird: Int,
  from: Int,
  to: Int,
  meters_per_pixel: F64,
) -> ProofOnly<Bool> {
  proved require a.settings == b.settings and meters_per_pixel >= 0.0
  proved require same_positions(a.uploaded(bird), b.uploaded(bird))
  claim succeeds and result

  proof only_positions_matter(a.uploaded(bird), b.uploaded(bird), a.settings)
  same_stopovers = a.stopovers(bird) == b.stopovers(bird)
  (trips_a, trips_b) = (a.trips(bird), b.trips(bird))
  same_position = a.position_at(bird, from) == b.position_at(bird, from)
  same_track = a.track(bird, meters_per_pixel) == b.track(bird, meters_per_pixel)
  (in_a, in_b) = (a.distance(bird, from, to), b.distance(bird, from, to))
  proof_only(
    same_stopovers
      and identical(trips_a, trips_b)
      and same_position
      and same_track
      and identical(in_a, in_b)
  )
}

// They also give the same fitted track, or both refuse the number.
pub fn fitted_tracks_agree(
  edit a: Store,
  edit b: Store,
  bird: Int,
  max_points: Int,
) -> ProofOnly<Bool> {
  proved require a.settings == b.settings and same_positions(a.uploaded(bird), b.uploaded(bird))
  claim result

  proof only_positions_matter(a.uploaded(bird), b.uploaded(bird), a.settings)
  in_a = some(a.fitted_track(bird, max_points)) catch _ { none }
  in_b = some(b.fitted_track(bird, max_points)) catch _ { none }
  proof_only(identical(in_a, in_b))
}

proof fn only_positions_matter(a: [Fix], b: [Fix], settings: Settings) {
  require same_positions(a, b) and a.all(fix => fix.is_valid()) and b.all(fix => fix.is_valid())
  claim if journey_of(a, settings) returns first and journey_of(b, settings) returns second {
    first.has_same_course(second)
  }

  same_members_sorted(with_positions(in_order(a)), with_positions(in_order(b)), (x, y) => x < y)
}
