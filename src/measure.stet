// The things that a device measures, and their values.

// A measure that `shows_ground` says how far the runner has got. So it has a top speed, stands
// still when the runner does, and makes up the ground that it missed. The others only show a level.
pub table Measure | title: Str   | shows_ground: Bool {
  position        | "position"   | true
  altitude        | "altitude"   | false
  distance        | "distance"   | true
  heart_rate      | "heart rate" | false
  cadence         | "cadence"    | false
  power           | "power"      | false
}

// Claims say this in place of `shows_ground`, so that a slip in the table breaks their proofs.
pub spec fn is_ground(measure: Measure) -> Bool { measure is :position | :distance }

pub data Position { latitude: F64, longitude: F64 }

// An amount is in thousandths of its unit, such as millimeters, so that sums of them are exact.
pub type Value = amount(Int) | place(Position)

pub const per_unit = 1000
const earth_radius_meters = 6_371_008.8

// What was measured at one time. Every time in this program is in seconds since 1970.
pub data Sample { at: Int, values: [Value?; 6] = [none; 6] }

pub fn Sample.get(self, measure: Measure) -> Value? { @values[Int(measure)] }

pub fn Sample.set(edit self, measure: Measure, value: Value?) { @values[Int(measure)] = value }

pub fn Sample.amount(self, measure: Measure) -> Int? {
  if @get(measure) is some(:amount(amount)) { amount } else { none }
}

// How far apart two values of one measure are, in thousandths. For places, that's in millimeters.
pub fn difference(a: Value, b: Value) -> Size {
  match (a, b) {
    (:amount(x), :amount(y)) => (x - y).abs()
    (:place(p), :place(q)) => thousandths(meters_between(p, q))
    else => panic("a place was compared with an amount")
  }
}

// The value that is `part` of the `whole` way from a to b.
pub fn blend(a: Value, b: Value, part: Int, whole: Int) -> Value {
  require 0 <= part <= whole and whole > 0

  if part == whole { return b }
  match (a, b) {
    (:amount(x), :amount(y)) => :amount(x + (y - x) * part / whole)
    (:place(p), :place(q)) => {
      share = F64(part) / F64(whole)
      :place(Position {
        latitude: p.latitude + (q.latitude - p.latitude) * share,
        longitude: around(p.longitude + around(q.longitude - p.longitude) * share),
      })
    }
    else => panic("a place was blended with an amount")
  }
}

pub fn thousandths(units: F64) -> Int {
  (units * F64(per_unit)).round().to_int() else panic("a number's range wasn't checked")
}

// Brings an angle within 180 degrees of zero, for a route that crosses the date line.
fn around(degrees: F64) -> F64 {
  if degrees > 180.0 {
    degrees - 360.0
  } else if degrees < -180.0 {
    degrees + 360.0
  } else {
    degrees
  }
}

// This is the haversine formula. Rounding can take its sum just past 1 for opposite points.
fn meters_between(p: Position, q: Position) -> F64 {
  north = ((q.latitude - p.latitude).to_radians() / 2.0).sin()
  east = ((q.longitude - p.longitude).to_radians() / 2.0).sin()
  sum = north * north + p.latitude.to_radians().cos() * q.latitude.to_radians().cos() * east * east
  2.0 * earth_radius_meters * min(sum, 1.0).sqrt().asin()
}
