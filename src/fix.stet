// A timed position, as a tag reports it.

// Coordinates are whole numbers, as in a GPS receiver, so a fix comes back exactly as it went in.
export const e7_per_degree = 10_000_000

pub const quarter_turn = 90 * e7_per_degree
pub const half_turn = 180 * e7_per_degree

// The years 1 to 9999. A time that's in milliseconds by mistake falls outside them.
const earliest_time = -62_135_596_800
const latest_time = 253_402_300_799

// Where a bird was at one time. The fields have no ranges of their own, since a value that broke
// one would abort the C program, and a faulty tag can send anything. A fix at exactly latitude 0,
// longitude 0 means that the tag had no position. It's stored, but always set aside.
pub data Fix {
  // Seconds since the start of 1970 (UTC).
  time: Int,
  // Ten-millionths of a degree north, from -90 to 90 degrees.
  latitude_e7: i32,
  // Ten-millionths of a degree east, from -180 to 180 degrees.
  longitude_e7: i32,
}

Fix is Ordered

// Returns whether the time is in the years 1 to 9999, and the coordinates are in range.
export fn Fix.is_valid(self) -> Bool {
  claim result
    == (start_of_year(1) <= @time < start_of_year(10_000)
      and -900_000_000 <= @latitude_e7 <= 900_000_000
      and -1_800_000_000 <= @longitude_e7 <= 1_800_000_000)

  earliest_time <= @time <= latest_time
    and -quarter_turn <= @latitude_e7 <= quarter_turn
    and -half_turn <= @longitude_e7 <= half_turn
}

// The time at which a year begins, by the rules of the Gregorian calendar.
spec fn start_of_year(year: Int) -> Int { (days_in_years(year - 1) - days_in_years(1969)) * 86_400 }

spec fn days_in_years(years: Int) -> Int { 365 * years + years / 4 - years / 100 + years / 400 }

// A tag that doesn't know where it is sends exactly latitude 0, longitude 0.
pub fn Fix.has_position(self) -> Bool { @latitude_e7 != 0 or @longitude_e7 != 0 }

pub fn with_positions(fixes: [Fix]) -> List<Fix> { fixes.filter(fix => fix.has_position()) }

// Sorts by time and then by place, and drops repeats. That leaves no trace of the upload order.
pub fn in_order(fixes: [Fix]) -> List<Fix> {
  claim every fix in result { fixes.has(fix) }
  claim every fix in fixes { result.has(fix) }
  claim every i in 1..result.size { result[i - 1] < result[i] }

  var sorted = fixes.sorted()
  sorted.dedup()
  sorted
}
