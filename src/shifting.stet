// Corrects the clocks of the recordings that the command line names.
import printf
import ./format
import ./inputs
import ./recording { Recording, Shift }
import ./refusal { Refusal }

// The times that can be read and written, which are those of the years 0 to 9999.
const earliest = -62_167_219_200
const latest = 253_402_300_799

// One --shift.
pub data Correction { name: Text, shift: Shift }

pub Correction is Shown {
  fn text(self) -> Text { "{@name}={@shift}" }
}

pub Correction is FromText {
  misfit = "must be a name and a time with its sign, as in phone.gpx=-00:00:40"

  fn read(text: Str) -> Correction? {
    (name, amount) = text.cut_last('=')
    if name.is_empty() { return none }
    Correction { name, shift: try parse_shift(try amount) }
  }
}

// Shifts each recording that's named, by the last correction that names it.
pub fn correct(take recordings: List<Recording>, corrections: [Correction]) -> List<Recording> {
  claim if succeeds {
    result.size == (old recordings).size and every i, before in old recordings {
      match last_for(i, old recordings, corrections) {
        some(shift) => result[i].is_shifted(before, shift)
        none => identical(result[i], before)
      }
    }
  }

  var shifts = List<Shift?>.filled(recordings.size, none)
  for at, correction in corrections {
    invariant shifts.size == recordings.size
      and every i in 0..shifts.size { shifts[i] == last_for(i, recordings, corrections[..at]) }

    shifts[inputs.find_named(correction.name, recordings, whose: "the files'")] = correction.shift
  }

  for i, wanted in shifts {
    invariant every j, before in old recordings {
      if j < i and shifts[j] is some(shift) {
        recordings[j].is_shifted(before, shift)
      } else {
        identical(recordings[j], before)
      }
    }

    shift = wanted else continue
    recordings[i] = recordings[i].shifted(shift)
    whole = recordings[i].span()
    if whole.from < earliest or whole.to > latest {
      fail Refusal {
        message: "--shift would take {recordings[i].name} outside the years 0 to 9999",
      }
    }
  }

  recordings
}

// The shift of the last correction that names this recording, if it's the first with its name.
spec fn last_for(index: Int, recordings: [Recording], corrections: [Correction]) -> Shift? {
  last = corrections.last() else return none
  if recordings.find_where(each => each.name == printf.replace_control_chars(last.name)) == index {
    last.shift
  } else {
    last_for(index, recordings, corrections[..corrections.size - 1])
  }
}

// Reads exactly +HH:MM:SS or -HH:MM:SS.
fn parse_shift(text: Str) -> Shift? {
  unsigned = try (text.strip_prefix("+") else text.strip_prefix("-"))
  Shift { is_earlier: text.starts_with("-"), seconds: try format.parse_clock(unsigned) }
}
