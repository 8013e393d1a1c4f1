# Reviews

## 2027-01-07, of 492b8dd
Three bugs, all seen in the built program. The inputs are made up. Unless it says otherwise, the run is on 2027-01-05, goes straight north at 3 m/s and has a point a second. A watch's TCX has Sport="Running", positions, a counter and a heart rate. A phone's GPX has only positions, and no type. A strap's TCX has only a heart rate.

### What was tried
- 4,000 drawn sets of one to four faulty recordings, with shifts, cuts, pauses and points out of order, checked by a separate script. None panicked. The saved seconds were just the recorded ones that weren't cut, the distance never fell, the laps added up, and corrected clocks gave the same files as right ones.
- The forms of `--shift`, odd file names, time zones, the years 1969 and 9999, a byte order mark, UTF-16, and files that were empty, cut short, given twice or joined end to end.
- Reaching an input through `--out`, by symbolic links, a hard link and `..`. No input was changed.
- Handovers between devices, two people at once, the program's own output as input, files of up to 533 MB, and most of the limits in README.md.

### Bugs
**1. Shifting a strap throws the watch out, and the run is saved as a bike ride.**
- Input: watch.tcx for 07:00:10-07:30:00, phone.gpx for 07:00:00-07:30:20, and strap.tcx for 08:00:00-08:30:20 with Sport="Biking", as the ticket's strap has. Run `main watch.tcx phone.gpx strap.tcx --out out --shift strap.tcx=-01:00:00`.
- Right: one workout of all three. Without the shift, the watch and the phone are one workout, on one route at one time. The ticket has a shifted recording join the others "whatever their sports", and nothing shows that any two were apart.
- Seen: `Biking, … 5.460 km in 0:30:20`, from the phone and the strap, with `Left out: workout 2, … watch.tcx`. None of the watch's readings are used. It exits with 0, and gives no warning. All three are joined if the strap's corrected times are 07:00:10-07:29:50 and the watch starts at 07:00:00.

**2. Splicing the program's own workout.tcx again loses two thirds of the run.**
- Input: watch.tcx for 07:00:00-07:10:00, and phone.gpx for 07:00:00-07:30:00 with a fix every 15 s. Splice them, which rightly gives 5.400 km in 0:30:00 with no gap. Then run `main out/workout.tcx --out again`, or add a strap.tcx for 07:00:00-07:30:00, as staff would if that file came late.
- Right: 5.400 km in 0:30:00 again. The program wrote those 30 minutes as one unbroken recording, and rule 1 says that no second is lost. The limit for a dropout is accepted, but the saved workout should survive it.
- Seen: `1.800 km in 0:10:00`, and with the strap, `1.800 km in 0:30:00`. The last 20 minutes' positions and distance are gone. It exits with 0, with no warning, dropout or gap. The only sign is `80 unusable values ignored`.

**3. One ignored point with a wrong date makes `--pauses` cut nothing.**
- Input: watch.tcx with two tracks in one lap, 07:00:00-07:05:00 and 07:10:00-07:15:00. The second begins with one extra point, whose time is 1970-01-01T00:00:00Z, as from a device that has just woken. phone.gpx is 07:00:00-07:15:00. Run `main watch.tcx phone.gpx --out out --pauses watch.tcx`.
- Right: `1.800 km in 0:10:00`, with 07:05:00-07:10:00 cut, as it is without that point. NOTES.md says that a point with no neighbor in time is ignored, and the summary says that this one was. The file still marks the pause.
- Seen: `2.700 km in 0:15:00`, with no Cut section and no warning, and it exits with 0. The pause is reported as a dropout. Without `--pauses`, the warning that a pause still counts is missing too.

### For the owner to decide
These follow README.md or NOTES.md, but could hurt a user. The likeliest to matter come first.

1. **A few bad fixes at a handover split one run, and no option joins it.** The watch dies at 07:30:00, and the phone runs from 07:31:00 to 08:00:00, with its first five fixes 1.5 km off. The phone is left out, so half the run is missing. With `--shift phone.gpx=+00:00:00` it's still left out, with the warning, though the ticket says that it joins. If the phone starts at 07:30:05, the same comes of nine watch fixes that are 800 m off from 07:29:46, which the summary itself calls an impossible jump. So NOTES.md's open question is about people's own runs too.
2. **A wrong shift doubles the run, with no warning.** For a phone that's an hour ahead, `+01:00:00` in place of `-01:00:00` turns 5.400 km in 0:30:00 into 10.800 km in 1:00:00. So does `+00:00:40` on a phone whose date is 40 days off. There the summary hides it, since its lines have no dates: the two recordings seem to overlap, and the gap reads `07:30:00-07:00:40`.
3. **Shifts can't join two halves that each have a watch and a strap.** Zero shifts on both files of the second half leave it out, with no warning. And of three lone parts with breaks of 40 and 20 minutes, shifting the first two leaves out the third.
4. **Somebody else's data can get in.** Ann's watch and Bob's strap both run for 07:00:00-07:30:00, and Bob's watch, 9 km away, stops 10 s sooner. Ann's workout gets Bob's heart rate. A stranger who starts 8 km away, ten minutes after she ends, is joined too: 5.400 km becomes 9.000 km.
5. **A stop adds distance, even if the watch's counter is right.** During a ten-minute stop the phone drifts 35 m to each side. The watch is called frozen, and 1.800 km becomes 2.180 km. With a phone alone, fixes that swing 9 m to each side every 2 s made it 7.192 km.
6. **A pause between two TCX laps isn't cut.** With a strap running through a five-minute one, `--pauses watch.tcx` exits with 0, cuts nothing and gives no warning.
7. **Two points with a wrong date take over the workout's start.** With two from 1999-08-22, a second apart, before a 30-minute run, `--to 07:20:00` cuts the whole run and saves that one second. It exits with 0.
8. **A file that's given twice is only shifted once.** With phone.gpx named twice, the ticket's 40 s correction still gives 5.520 km in 0:30:40.
9. **Wrong readings are kept, or good ones dropped, as README.md's limits say.** A strap that sticks at 220 bpm for 59 s sets the lap's maximum. A phone's cadence that sticks at 0 replaces a watch's steady 85. A wrong first fix and a spike 100 s later lose 303 m. A late counter repeats 42 m at a switch.
10. **Some data is skipped without a word:** a multisport Transition, and a GPX point's `PowerInWatts`.
11. **The summary's laps don't quite add up,** since each is rounded to a meter. A 42.203 km run's come to 42.212 km.
12. **A whole history is slow.** A file of 500 one-hour activities, with a point every 5 s, takes 11 s, and one of 1,500 takes 62 s.
