// Builds the recordings of several people, and shows how they're grouped.
import ./fixtures { alter, north, record }
import ./grouping
import ./recording { Recording, Shift }

pub fn routed(name: Str, from: Int, to: Int, meters_off: Int = 0) -> Recording {
  var source = Recording { ..record(:watch, [:position], [(from, to)]), name }
  alter(edit source, :position, from, to, at => north(3 * at + meters_off))
  source
}

pub fn strap(from: Int, to: Int) -> Recording { record(:strap, [:heart_rate], [(from, to)]) }

// A strap that travels, though it has no position.
pub fn counting_strap(from: Int, to: Int) -> Recording { record(:strap, [:distance], [(from, to)]) }

// A phone whose fixes wander by a meter, a kilometer south of where the runner starts.
pub fn lying(name: Str, from: Int, to: Int) -> Recording {
  var source = Recording { ..record(:phone, [:position], [(from, to)]), name }
  alter(edit source, :position, from, to, at => north(at % 2 - 1000))
  source
}

pub fn shifted(source: Recording) -> Recording {
  source.shifted(Shift { is_earlier: false, seconds: 0 })
}

pub fn ridden(source: Recording) -> Recording { Recording { ..source, sport: :biking } }

pub type Town = Int where 0 <= it <= 2

// Such as "a+b c", for two workouts.
pub fn names(recordings: [Recording]) -> Text {
  grouping.into_workouts(copy recordings)
    .map(group => group.map(source => source.name).join("+"))
    .join(" ")
}
