// Gathers the recordings in the files that the user named, and finds them by their names.
import printf
import ./recording { Recording }
import ./refusal { Refusal }
import ./xml_file { XmlFile }

pub data Inputs {
  recordings: List<Recording> = [],
  warnings: List<Text> = [],  // about files that gave less than they should have
}

// A file with several activities gives a recording for each: a.tcx#1, a.tcx#2 and so on.
pub fn Inputs.add(edit self, file_name: Str, source: [u8]) {
  document = XmlFile.parse(source)
  if document.is_cut_short {
    @warnings.push("{file_name} is cut short, and was read up to the cut")
  }

  if document.activities.is_empty() { @warnings.push("{file_name} has no recorded time") }
  for i, activity in document.activities {
    name = if document.activities.size == 1 { "{file_name}" } else { "{file_name}#{i + 1}" }
    match recording.from_activity(name, activity) {
      some(found) => @recordings.push(found)
      none => @warnings.push("{name} has no recorded time")
    }
  }
}

// A recording's name has had its control characters replaced, so this one's are too.
pub fn find_named(name: Str, recordings: [Recording], whose: Str) -> Int {
  shown = printf.replace_control_chars(name)
  recordings.find_where(each => each.name == shown) else {
    names = recordings.map(each => each.name).join(", ")
    fail Refusal { message: "{shown} isn't one of {whose} recordings: {names}" }
  }
}
