# Notes

## Rules that must always hold
Where time is cut, these hold of what's kept.

1. However the recordings overlap, every recorded second is either in my workout, once, or listed as cut, never both. A cut second adds no time or distance.
2. My laps add up to my workout, in time and in distance.
3. My distance never runs backward.
4. A gap that no device recorded stays a gap: no time, distance or readings are made up for it.
5. A reading that was found faulty is never used, and a measurement is never missing while some device was measuring it soundly.
6. Somebody else's run is never mixed into mine when the recordings show that we were apart for over a quarter of the time.
7. The recordings that I sent in are never changed.
8. An unbroken stretch of fixes that all lie less than 10 m from its first adds less than 10 m, however long I stand there.
9. No step adds more than the straight line between its two fixes, or less than nothing.
10. Readings between a jump or a fall and what undoes it never reach my workout.
11. A frozen altitude, heart rate, cadence or power stays out until it changes: none of its readings is written, or counts toward a lap.
12. If nothing is cut, the summary and both saved files are just what they are without the options that cut.
13. A shift moves all of one recording's times by the same amount, and changes none of its readings, nor any other recording.
14. Three or more equal steps in a row, of up to a minute each, are never a dropout.
15. A value that comes back unchanged from a dropout can't catch up above the top speed.

## Other rules
These are the rules that neither SPEC.md nor README.md gives. Their thresholds weren't tuned on real recordings.

Reading
- A GPX point's heart rate and cadence come from its TrackPointExtension, or else from `hr` and `cadence` directly inside its extensions, in any namespace. A value in the TrackPointExtension wins even if it's out of range, but a blank element doesn't.
- Each activity or track in a file is a recording of its own, named as in `a.tcx#2`. If two have the same name, an option means the first: in the order of the files for a shift, and of the summary for a cut.
- A file that is cut short is read up to the cut, and one with no recorded time is skipped. Both get a warning. Any other bad XML stops the command before it writes anything, and so does a file that ends before it shows whether it's TCX or GPX.
- Files may be in UTF-8 or Latin-1. Times are whole seconds, and are taken as written, in UTC unless they give a zone. They're shown in UTC.
- These are ignored, and counted in the summary: a point with no time or no neighbor in time, a position of 0, 0 or off the globe, and a value outside its range. The ranges are -1,000 to 10,000 m of altitude, 0 to 40,000 km, 20 to 250 bpm, 0 to 254 for cadence and 0 to 5,000 W.
- A device's kind comes from its file's name, or else its own name. In either, the word watch, phone or strap outweighs a brand or a model. Failing that, it's a phone if it has no heart rate, a watch if it also has a position or a distance, and otherwise a strap.

Shifting
- A shift is exactly `NAME=+HH:MM:SS` or `NAME=-HH:MM:SS`, up to 23:59:59, where NAME runs up to the last `=`. Any other form exits with 2, and so does an empty NAME. The summary shows it as it was given, even `-00:00:00`.
- An unknown NAME, or a shift that takes a recording outside the years 0 to 9999, exits with 1 and writes nothing.

Grouping
- Faulty fixes count toward whether a recording travels.
- Recordings are one workout if they overlap or come within 15 minutes, unless that would join two that conflict.
- Two conflict if over a quarter of either one's comparable fixes are further from the other's nearest in time than 200 m plus what the top speed allows. The quarter is by number or by time, where a fix stands for the seconds since the one before it, or after a dropout or a pause, for one. Two different sports conflict too, unless they share recorded seconds, and either share a route or don't both travel.
- A fix is comparable if it has moved, at no more than 40 m/s whatever the sport, or made up repeated ground. The quarter is judged twice, and either is enough: of the fixes that are within 10 s of being as close in time to the other recording as any is, and of all those between the other's first and last.
- A strap goes first with the travelling recordings that it overlaps, then with the rest that it overlaps, and only then with other straps. Among each of those, it goes with the one that it overlaps most, and with the earlier one in a tie.
- After that, the shifted recordings that are by themselves are joined, in the order in which they start. One that's with another by then goes no further, and one that's kept out doesn't try the next closest.
- The closest shares the most recorded seconds with it, or else has the shortest break from it. In a tie it's the one that starts first, and then the first by name. For a strap, the travelling recordings that it overlaps come first here too, other than straps.
- The top speed is 15 m/s for running, and otherwise 40 m/s. A workout's sport is that of its longest travelling recording that names one, or failing that, of its longest that names one.

Faults
- A dropout is a silence of over three times the usual interval, but at least 10 s and at most 60 s. Shorter ones are bridged in a straight line.
- A silence of up to 60 s is also no dropout if, of the five steps before it and the five after it in its track, at least two last from a third as long to 60 s. Points that share a second are one.
- That's judged for a recording's points, and again for each measurement's readings, including the wait before its first and after its last. An ignored point has no readings, and for readings, tracks with no pause between them are one.
- A pause is the time between two of a file's tracks, in whatever order they're written. Tracks that overlap, or meet in the same second, have no pause between them, and a new TCX lap carries on the last one's track. The laps' own times aren't read.
- A pause is never bridged, and isn't a fault. Nor is any other break in a recording listed, if a track begins just as it ends.
- A counter that goes down and is back within 10 s of its first low reading had a dip, which is skipped without a report.
- After any other fall, take the first step that's back at or above the last reading before it. That undoes the fall if it gains at least as much as the counter fell, and ends at most 120 s after that reading, with no pause or dropout between. All from that reading to that end is one jump. Any other fall is a restart. Dips are skipped first, and then each step down is a fall of its own.
- A jump is a step of position or distance above the top speed. A value that was repeated may make up the ground of up to 15 of those seconds at once. The seconds of a dropout or a pause, and those before it, don't count, and a value that comes back unchanged from one may make up none. Jumps that touch are reported as one.
- A counter is taken as it reads, however little the fixes move. A late device's ground isn't spread back over the seconds that it repeated.
- A recording's jumps of position are taken in time order, and the fix that one leaves is its origin. It's undone by the first later jump that ends nearer to the origin than it starts, and at most 120 s after the origin, with no pause or dropout between. All from the origin to that end is one jump, whatever else went wrong meanwhile, and the search goes on from that end. Grouping still compares the fixes between.
- A heart rate is frozen after 60 s and five repeats without a change.
- Position and distance are frozen after 15 s, if any position or counter moves over 30 m meanwhile, or if a jump follows, other than a fall that is undone. Altitude is frozen after 60 s, if another device's changes by over 10 m. Cadence and power are frozen after 120 s, if another device differs by over 10 or 50 W.
- Toward those 30 m, another device's sound step that only partly overlaps the repeats, or spans them, counts by as much as it's longer than what the repeating one went in the same seconds, step by step. It doesn't count if that one has a dropout, pause, jump or restart in them, or if they reach past its first or last reading.
- An altitude, heart rate, cadence or power that's the same on each side of a dropout or a pause carries on its repeats, and the reading after the break is one of them. The break's own seconds, and what other devices read in them, count for nothing. Another device's altitude may change within one side, or from the first side to a later one.
- Each side of such a freeze is listed by itself. A side that's a single reading is listed as the step into or out of it, if it has one.
- Another device's jump or freeze doesn't show that a reading is frozen. But two steady readings that only contradict each other are both frozen.
- The step out of a freeze is part of it, unless it's a jump that is undone. For altitude, heart rate, cadence and power, so is an otherwise sound step into it. That step has no bearing on what counts as frozen, so it can still show that another device's reading is. Where no device is sound, the measurement is left out, and the time still counts.

Choosing
- Heart rate prefers a strap, then a watch, then a phone. The rest prefer a watch, then a phone, then a strap. Distance from positions is two ranks below that device's counter.
- Each second costs its source's rank, each switch costs 30, and the cheapest plan is used. So a source that is one rank better has to come back for over a minute to be worth going to and from.
- Altitudes aren't leveled between devices, so there can be a step at a switch.
- Distance that a counter ran up during a gap is left out, so the total can be less than the watch showed.

Distance from positions
- It's measured from a base fix. The first fix of each unbroken stretch of a recording's sound positions is a base. A pause, dropout, freeze or jump ends a stretch.
- A step adds only as much as it takes the device further from the base, in a straight line, than it has yet been. That is spread evenly over its seconds. A fix that is 10 m or more from the base then becomes the new base.
- Each device has its own base, which follows its own fixes, also while another source supplies the distance. Neither a stop nor a cut ends a stretch.
- Every length is rounded to a millimeter before it's compared, in rules 8 and 9 too. Where rounding would have a step add a millimeter more than its own length, rule 9 wins.

Cutting
- A second is cut if any of `--from`, `--to`, `--cut` and `--pauses` cuts it. Only recorded seconds count as cut, so an option that covers just a gap cuts nothing.
- If `--from` or `--to` is given twice, the last is used, as with `--lap`.
- A time is exactly HH:MM:SS, from 00:00:00 to 23:59:59, and any other WHEN is a NAME. A `--cut` that isn't two times exits with 2. The uncut workout's start, its end and its gaps are all inside it.
- `--pauses` cuts from the last point of one track to the first of the next, between the recording's start and end. A silence inside a track is never cut, even if only a lone point parts it from a pause.
- Grouping, the choice of workout, its sport and the faults come from the whole recordings.
- For choosing sources, for laps and in the saved workout, a cut acts as a gap does. The distance starts at 0, and a step that's partly cut adds its kept seconds' distance.
- The headline, Sources and Laps describe what's kept. Gaps lists only those between the new start and end.
- Cut comes just before Laps, and has a line for each unbroken stretch of recorded seconds that were cut, in time order. Its distance is what the uncut workout gained there, from the sources that it would have chosen.
- The chart spans the uncut workout, with all of its gaps, and the thick bars are empty in a gap or a cut. A lap's box runs across both. The legend only has "cut" if something was.
- A warning about pauses gives the total of one recording's paused seconds that are kept. The warnings are in the order of the summary.

Writing
- There's a point wherever some device took a sample, except inside a cut, and at each end of every unbroken kept stretch. There its readings come from the sources of the kept second beside it. A gap or a cut is a new track.
- The devices' own laps are dropped. If a gap or a cut follows the point where a lap is due, the lap ends where the workout resumes. A workout with no distance is one lap.
- Calories are written as 0. An earlier workout.tcx and sources.svg in the folder are replaced, in that order. If only the chart can't be saved, the new workout stays, and the command exits with 1.
