// Helpers that the tests share.

import ./fix { Fix, e7_per_degree }

pub const hour = 3600

// Makes a fix from hours and degrees.
pub fn at(hours: Int, latitude: F64, longitude: F64) -> Fix {
  Fix { time: hours * hour, latitude_e7: e7(latitude), longitude_e7: e7(longitude) }
}

pub fn e7(degrees: F64) -> i32 {
  i32((degrees * F64(e7_per_degree)).round().to_int() else panic("degrees are finite"))
}
