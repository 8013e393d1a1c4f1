// The Go side of xml_file.stet. stet adds its types and a main function to this package.
package main

import (
	"bytes"
	"cmp"
	"encoding/xml"
	"errors"
	"fmt"
	"io"
	"strings"
	"unicode/utf8"
)

// The tags name no namespace, since each maker puts the same extensions in a different one.
type tcxPoint struct {
	Time       string `xml:"Time"`
	Latitude   string `xml:"Position>LatitudeDegrees"`
	Longitude  string `xml:"Position>LongitudeDegrees"`
	Altitude   string `xml:"AltitudeMeters"`
	Distance   string `xml:"DistanceMeters"`
	HeartRate  string `xml:"HeartRateBpm>Value"`
	Cadence    string `xml:"Cadence"`
	RunCadence string `xml:"Extensions>TPX>RunCadence"`
	Power      string `xml:"Extensions>TPX>Watts"`
}

type gpxPoint struct {
	Time            string `xml:"time"`
	Latitude        string `xml:"lat,attr"`
	Longitude       string `xml:"lon,attr"`
	Altitude        string `xml:"ele"`
	Distance        string `xml:"extensions>distance"`
	HeartRate       string `xml:"extensions>hr"`
	Cadence         string `xml:"extensions>cadence"`
	Power           string `xml:"extensions>power"`
	NestedHeartRate string `xml:"extensions>TrackPointExtension>hr"`
	NestedCadence   string `xml:"extensions>TrackPointExtension>cad"`
}

// A reader decodes one point at a time, so that it keeps what came before a cut.
type reader struct {
	decoder    *xml.Decoder
	activities []Activity
	creator    string // the device that a GPX file names for all of its tracks
	hasRoot    bool   // whether the file has shown itself to be TCX or GPX
	hasTrack   bool   // whether this TCX lap has had a track already
	isPaused   bool
}

func Parse(source []byte) (Document, error) {
	// A device that loses power can leave zeros in the part of its file that it never wrote.
	written := withoutPartialChar(bytes.TrimRight(source, "\x00"))
	r := reader{decoder: xml.NewDecoder(bytes.NewReader(written))}
	r.decoder.CharsetReader = fromCharset
	err := r.document()

	if isCutShort(err) && r.hasRoot {
		return Document{Activities: r.activities, IsCutShort: true}, nil
	}
	return Document{Activities: r.activities}, err
}

// encoding/xml would take a character that is cut in two for bad UTF-8.
func withoutPartialChar(text []byte) []byte {
	for start := len(text) - 1; start >= max(len(text)-utf8.UTFMax, 0); start-- {
		if !utf8.FullRune(text[start:]) {
			return text[:start]
		}
	}
	return text
}

// encoding/xml has no error value for a document that ends too soon, only this wording.
func isCutShort(err error) bool {
	var syntax *xml.SyntaxError
	return errors.As(err, &syntax) && strings.HasPrefix(syntax.Msg, "unexpected EOF")
}

func (r *reader) document() error {
	err := r.children(func(root xml.StartElement) error {
		if root.Name.Local != "TrainingCenterDatabase" && root.Name.Local != "gpx" {
			return fmt.Errorf("it holds <%s>, which is neither TCX nor GPX", root.Name.Local)
		}
		r.hasRoot = true
		r.creator = attribute(root, "creator")
		return r.element("", root)
	})
	if err != io.EOF {
		return err
	}
	if !r.hasRoot {
		return errors.New("it isn't XML")
	}
	return nil
}

// children calls visit with each element inside the current one. visit has to read all of it.
func (r *reader) children(visit func(xml.StartElement) error) error {
	for {
		token, err := r.decoder.Token()
		if err != nil {
			return err
		}
		switch token := token.(type) {
		case xml.StartElement:
			if err := visit(token); err != nil {
				return err
			}
		case xml.EndElement:
			return nil
		}
	}
}

// element reads what matters in an element, and skips the rest, such as planned routes. It only
// enters the parents that are listed here, so the depth is bounded and a point has an activity.
func (r *reader) element(parent string, start xml.StartElement) error {
	name := start.Name.Local
	switch parent + "/" + name {
	case "/TrainingCenterDatabase", "TrainingCenterDatabase/Activities", "Activity/Creator", "/gpx":
	case "Activities/MultiSportSession", "MultiSportSession/FirstSport", "MultiSportSession/NextSport":
	case "Activities/Activity", "FirstSport/Activity", "NextSport/Activity":
		r.activities = append(r.activities, Activity{Sport: attribute(start, "Sport")})
	case "gpx/trk":
		r.activities = append(r.activities, Activity{Device: r.creator})
	case "Creator/Name":
		return r.decoder.DecodeElement(&r.current().Device, &start)
	case "trk/type":
		return r.decoder.DecodeElement(&r.current().Sport, &start)
	case "Activity/Lap":
		r.hasTrack = false
	case "Lap/Track":
		r.isPaused = r.isPaused || r.hasTrack
		r.hasTrack = true
	case "trk/trkseg":
		r.isPaused = true
	case "Track/Trackpoint":
		return r.tcxPoint(start)
	case "trkseg/trkpt":
		return r.gpxPoint(start)
	default:
		return r.decoder.Skip()
	}
	return r.children(func(child xml.StartElement) error { return r.element(name, child) })
}

func (r *reader) tcxPoint(start xml.StartElement) error {
	var p tcxPoint
	if err := r.decoder.DecodeElement(&p, &start); err != nil {
		return err
	}
	r.add(Point{
		Time: p.Time, Latitude: p.Latitude, Longitude: p.Longitude, Altitude: p.Altitude,
		Distance: p.Distance, HeartRate: p.HeartRate, Cadence: cmp.Or(p.RunCadence, p.Cadence),
		Power: p.Power,
	})
	return nil
}

func (r *reader) gpxPoint(start xml.StartElement) error {
	var p gpxPoint
	if err := r.decoder.DecodeElement(&p, &start); err != nil {
		return err
	}
	r.add(Point{
		Time: p.Time, Latitude: p.Latitude, Longitude: p.Longitude, Altitude: p.Altitude,
		Distance: p.Distance, HeartRate: unlessBlank(p.NestedHeartRate, p.HeartRate),
		Cadence: unlessBlank(p.NestedCadence, p.Cadence), Power: p.Power,
	})
	return nil
}

// An element that holds only XML's white space gives no measurement.
func unlessBlank(preferred, other string) string {
	if strings.Trim(preferred, " \t\r\n") == "" {
		return other
	}
	return preferred
}

func (r *reader) current() *Activity { return &r.activities[len(r.activities)-1] }

func (r *reader) add(point Point) {
	activity := r.current()
	point.FollowsPause = r.isPaused && len(activity.Points) > 0
	r.isPaused = false
	activity.Points = append(activity.Points, point)
}

func attribute(start xml.StartElement, name string) string {
	for _, each := range start.Attr {
		if each.Name.Local == name {
			return each.Value
		}
	}
	return ""
}

// fromCharset reads the one-byte encodings that older devices declare. Only a device's name can
// have a byte above 127, so Latin-1 stands in for Windows-1252.
func fromCharset(label string, input io.Reader) (io.Reader, error) {
	switch strings.ToLower(label) {
	case "us-ascii", "iso-8859-1", "latin1", "windows-1252":
		raw, err := io.ReadAll(input)
		var text strings.Builder
		for _, b := range raw {
			text.WriteRune(rune(b))
		}
		return strings.NewReader(text.String()), err
	}
	return nil, errors.New("that encoding isn't supported")
}
