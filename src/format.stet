// Writes numbers and times as text, and reads times back.
import time
import ./measure { per_unit }
import ./span { Span }

pub const seconds_per_day = 86_400

// The seconds since midnight, in UTC.
pub type DayTime = Int where 0 <= it < seconds_per_day

// A number of thousandths, exactly, as in 12.5 or -0.25.
pub fn exact(thousandths: Int) -> Text {
  sign = if thousandths < 0 { "-" } else { "" }
  size = thousandths.abs()
  "{sign}{size / per_unit}.{(size % per_unit).zero_pad(3)}".without_trailing_zeros()
}

// A number of thousandths, to the nearest whole unit.
pub fn rounded(thousandths: Int) -> Int { (thousandths + per_unit / 2).floor_div(per_unit) }

pub fn clock(at: Int) -> Text {
  day = time.time_of_day(Moment.from_seconds(at))
  "{day.hour.zero_pad(2)}:{day.minute.zero_pad(2)}:{day.second.zero_pad(2)}"
}

// Reads exactly HH:MM:SS.
pub fn parse_clock(text: Str) -> DayTime? {
  seconds = (try time.TimeOfDay.parse(text)).ms_since_midnight() / 1000
  if clock(seconds) == text { DayTime.of(seconds) } else { none }
}

pub fn date(at: Int) -> Text { "{time.date(Moment.from_seconds(at))}" }

pub fn timestamp(at: Int) -> Text { "{date(at)}T{clock(at)}Z" }

// A time with no zone is in UTC, as both formats say. A fraction of a second is dropped.
pub fn parse_timestamp(text: Str) -> Int? {
  moment = try (time.parse(text) else time.parse("{text}Z"))
  moment.micros().floor_div(1_000_000)
}

pub fn times(span: Span) -> Text { "{clock(span.from)}-{clock(span.to)}" }

pub fn duration(seconds: Int) -> Text {
  "{seconds / 3600}:{(seconds / 60 % 60).zero_pad(2)}:{(seconds % 60).zero_pad(2)}"
}

pub fn kilometers(millimeters: Int) -> Text {
  meters = rounded(millimeters)
  "{meters / 1000}.{(meters % 1000).zero_pad(3)} km"
}

expect duration(100 * 3600 + 61) == "100:01:01" and kilometers(42_004_500) == "42.005 km"
expect [12_500, -250, 100_000, 0, 1].map(exact) == ["12.5", "-0.25", "100", "0", "0.001"]
expect rounded(1499) == 1 and rounded(1500) == 2
expect timestamp(86_400 + 3723) == "1970-01-02T01:02:03Z"
