// The sports that TCX knows. `top_speed` is in meters a second, and is well beyond any athlete's,
// so that ordinary GPS noise stays under it.
pub table Sport | title: Str | top_speed: Int {
  running       | "Running"  | 15
  biking        | "Biking"   | 40
  other         | "Other"    | 40
}

// GPX has free text here, such as "trail_running".
pub fn parse(text: Str) -> Sport {
  lower = text.lower_ascii()
  if lower.contains("run") { return :running }
  if ["bik", "cycl", "ride"].any(stem => lower.contains(stem)) { :biking } else { :other }
}

expect parse("trail_running") == :running
expect parse("Biking") == :biking and parse("cycling") == :biking
expect parse("") == :other
