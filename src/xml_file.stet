// Reads the XML of a recording with Go's encoding/xml. xml_file.go answers the port.
//
// Go only finds the elements. Their text comes back as it was written, and is empty where an
// element is missing, so that every decision about a value is made in Stet.
import glue

pub data Point {
  time: Text = "",
  latitude: Text = "",
  longitude: Text = "",
  altitude: Text = "",
  distance: Text = "",
  heart_rate: Text = "",
  cadence: Text = "",
  power: Text = "",
  follows_pause: Bool = false,  // The file says that recording stopped just before this point.
}

pub data Activity { device: Text = "", sport: Text = "", points: List<Point> }

// A file that is cut short, as when a battery dies, still gives the points that are whole.
pub data Document { activities: List<Activity>, is_cut_short: Bool }

pub port XmlFile {
  parse(source: [u8]) readonly -> Document fails glue.LibraryError
}
