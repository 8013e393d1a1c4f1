// Works out which time the command line asks to cut from a workout.
import ./format { DayTime, seconds_per_day }
import ./inputs
import ./recording { Recording }
import ./refusal { Refusal }
import ./span { Span }
import ./workout

// The two times of a --cut.
pub data Times { from: DayTime, to: DayTime }

pub Times is Shown {
  fn text(self) -> Text { format.times(Span { from: @from, to: @to }) }
}

pub Times is FromText {
  misfit = "must be two times, as in 07:10:00-07:12:30"

  fn read(text: Str) -> Times? {
    (from, to) = text.cut('-')
    Times { from: try format.parse_clock(from), to: try format.parse_clock(try to) }
  }
}

// `from` and `to` are each a time, or else a recording's name. `pauses` holds names.
pub data Request {
  from: Text? = none,
  to: Text? = none,
  cuts: List<Times> = [],
  pauses: List<Text> = [],
}

// The time to cut from the workout of these recordings. The spans may overlap, and take in gaps.
pub fn Request.unwanted(self, recordings: [Recording]) -> List<Span> {
  whole = workout.uncut_span(recordings)
  var spans = List<Span>()
  if @from is some(when) {
    spans.push(Span { from: whole.from, to: span_of(when, recordings, whole).from })
  }

  if @to is some(when) {
    spans.push(Span { from: span_of(when, recordings, whole).to, to: whole.to })
  }

  for times in @cuts {
    cut = Span { from: moment_in(whole, times.from), to: moment_in(whole, times.to) }
    if cut.to <= cut.from {
      fail Refusal { message: "--cut {times} doesn't end after it begins" }
    }

    spans.push(cut)
  }

  for name in @pauses { spans.extend(named(name, recordings).pauses()) }

  if workout.kept_spans(recordings, spans).is_empty() {
    fail Refusal { message: "the cuts leave no recorded second" }
  }

  spans
}

// A time starts and ends at its one moment, and a name at its recording's two ends.
fn span_of(when: Str, recordings: [Recording], whole: Span) -> Span {
  day_time = format.parse_clock(when) else return named(when, recordings).span()
  at = moment_in(whole, day_time)
  Span { from: at, to: at }
}

// The first occurrence of this time at or after the start of `whole`.
fn moment_in(whole: Span, day_time: DayTime) -> Int {
  claim if succeeds {
    whole.from <= result <= whole.to
      and result < whole.from + 86_400
      and result.floor_mod(86_400) == day_time
  }

  claim if fails {
    every at in whole.from..=whole.to { at.floor_mod(86_400) != day_time }
  }

  at = whole.from + (day_time - whole.from).floor_mod(seconds_per_day)
  if at > whole.to {
    fail Refusal {
      message: "{format.clock(day_time)} is outside the workout, {format.times(whole)} UTC",
    }
  }

  at
}

fn named(name: Str, recordings: [Recording]) -> read Recording {
  recordings[inputs.find_named(name, recordings, whose: "this workout's")]
}
