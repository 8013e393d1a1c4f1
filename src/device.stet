// What kind of device made a recording, and how far each kind is trusted.
import ./measure { Measure }

pub table Device | title: Str {
  strap          | "chest strap"
  watch          | "watch"
  phone          | "phone"
}

// The best device for a measure has rank 0.
pub table rank(measure: Measure, device: Device) -> Size {
  :heart_rate | :strap => 0
  :heart_rate | :watch => 1
  :heart_rate | :phone => 2
  _           | :watch => 0
  _           | :phone => 1
  _           | :strap => 2
}

table hints(device: Device) -> Str {
  :strap => "chest hrm tickr"
  :watch => "forerunner fenix vivoactive vantage suunto coros"
  :phone => "iphone android ios mobile"
}

// Finds the kind that a file's or a device's name gives away. A kind's own word comes before any
// hint, so "Watch for iOS" is a watch.
pub fn named_in(name: Str) -> Device? {
  lower = name.lower_ascii()
  words = lower.split_in(not_a_letter).list()
  Device.all.first_where(device => words.has(device.name))
    else Device.all.first_where(device => hints(device).words().any(hint => words.has(hint)))
}

const not_a_letter = ascii_set_where(c => c is not 'a'..='z')

// The likeliest kind for a device that has no telling name.
pub table guess(has_heart_rate: Bool, has_position_or_distance: Bool) -> Device {
  true  | false => :strap
  true  | true  => :watch
  false | _     => :phone
}

expect named_in("HRM-Pro Plus") == :strap
expect named_in("Watch for iOS") == :watch
expect named_in("ann_iPhone15.gpx") == :phone
expect named_in("Manchester studios") is none
