// Places on the Earth, and the distance between them.
import json { Json }

pub type Latitude = F64 where -90.0 <= it <= 90.0, "must be -90 to 90"
pub type Longitude = F64 where -180.0 <= it <= 180.0, "must be -180 to 180"

// A place as it's sent and received, in degrees.
pub data Degrees is Json { lat: Latitude, lon: Longitude }

// A place as it's stored, in millionths of a degree, which is about 10 cm. Whole numbers let rows
// be compared exactly.
pub data Location { lat: Int, lon: Int }
  where -90_000_000 <= lat <= 90_000_000 and -180_000_000 <= lon <= 180_000_000

const earth_radius_meters = 6_371_008.8

pub fn Degrees.location(self) -> Location {
  Location { lat: nearest_int(@lat * 1e6), lon: nearest_int(@lon * 1e6) }
}

pub fn Location.degrees(self) -> Degrees { Degrees { lat: F64(@lat) / 1e6, lon: F64(@lon) / 1e6 } }

pub fn Location.meters_to(self, other: Location) -> Int {
  claim result == @distance_to(other)

  nearest_int(@great_circle_to(other))
}

// `meters_to` for the claims, since a rule about every route can't call code that might panic.
pub spec fn Location.distance_to(self, other: Location) -> Int {
  opaque
  @great_circle_to(other).round().to_int() else 0
}

// The meters along a great circle, by the haversine formula. It knows nothing of roads.
fn Location.great_circle_to(self, other: Location) -> F64 {
  haversine = haversine_of(other.lat - @lat)
    + radians(@lat).cos() * radians(other.lat).cos() * haversine_of(other.lon - @lon)

  // For opposite points, rounding can take it just past 1.
  2.0 * earth_radius_meters * haversine.clamp(0.0, 1.0).sqrt().asin()
}

fn radians(millionths: Int) -> F64 { (F64(millionths) / 1e6).to_radians() }
fn haversine_of(millionths: Int) -> F64 { (radians(millionths) / 2.0).sin().powi(2) }

fn nearest_int(x: F64) -> Int {
  x.round().to_int() else panic("places and distances are finite")
}
