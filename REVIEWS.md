# Reviews

## 2027-01-07, of 492b8dd
Three bugs, all seen in the built program. The inputs are made up. Unless it says otherwise, the run is on 2027-01-05, goes straight north at 3 m/s and has a point a second. A watch's TCX has Sport="Running", positions, a counter and a heart rate. A phone's GPX has only positions, and no type. A strap's TCX has only a heart rate.

### What was tried
- 4,000 drawn sets of one to four faulty recordings, with shifts, cuts, pauses and points out of order, checked by a separate script. None panicked. The saved seconds were just the recorded ones that weren't cut, the distance never fell, the laps added up, and corrected clocks gave the same files as right ones.
- The forms of `--shift`, odd file names, time zones, the years 1969 and 9999, a byte order mark, UTF-16, and files that were empty, cut short, given twice or joined end to end.
- Reaching an input through `--out`, by symbolic links, a hard link and `..`. No input was changed.
- Handovers between devices, two people at once, the program's own output as input, files of up to 533 MB, and most of the limits in README.md.

### Bugs
**1. Shifting a strap throws the watch out, and the run is saved as a bike ride.**
- Input: watch.tcx for 07:00:10-07:30:00, phone.gpx for 07:00:00-07:30:20, and strap.tcx for 08:00:00-08:30:20 with Sport="Biking", as the ticket's strap has. Run `main watch.tcx phone.gpx strap.tcx --out out --shift strap.tcx=-01:00:00`.
- Right: one workout of all three. Without the shift, the watch and the phone are one workout, on one route at one time. The ticket has a shifted recording join the others "whatever their sports", and nothing shows that any two were apart.
- Seen: `Biking, … 5.460 km in 0:30:20`, from the phone and the strap, with `Left out: workout 2, … watch.tcx`. None of the watch's readings are used. It exits with 0, and gives no warning. All three are joined if the strap's corrected times are 07:00:10-07:29:50 and the watch starts at 07:00:00.

**2. Splicing the program's own workout.tcx again loses two thirds of the run.**
- Input: watch.tcx for 07:00:00-07:10:00, and phone.gpx for 07:00:00-07:30:00 with a fix every 15 s. Splice them, which rightly gives 5.400 km in 0:30:00 with no gap. Then run `main out/workout.tcx --out again`, or add a strap.tcx for 07:00:00-07:30:00, as staff would if that file came late.
- Right: 5.400 km in 0:30:00 again. The program wrote those 30 minutes as one unbroken recording, and rule 1 says that no second is lost. The limit for a dropout is accepted, but the saved workout should survive it.
- Seen: `1.800 km in 0:10:00`, and with the strap, `1.800 km in 0:30:00`. The last 20 minutes' positions and distance are gone. It exits with 0, with no warning, dropout or gap. The only sign is `80 unusable values ignored`.

**3. One ignored point with a wrong date makes `--pauses` cut nothing.**
- Input: watch.tcx with two tracks in one lap, 07:00:00-07:05:00 and 07:10:00-07:15:00. The second begins with one extra point, whose time is 1970-01-01T00:00:00Z, as from a device that has just woken. phone.gpx is 07:00:00-07:15:00. Run `main watch.tcx phone.gpx --out out --pauses watch.tcx`.
- Right: `1.800 km in 0:10:00`, with 07:05:00-07:10:00 cut, as it is without that point. NOTES.md says that a point with no neighbor in time is ignored, and the summary says that this one was. The file still marks the pause.
- Seen: `2.700 km in 0:15:00`, with no Cut section and no warning, and it exits with 0. The pause is reported as a dropout. Without `--pauses`, the warning that a pause still counts is missing too.

### For the owner to decide
These follow README.md or NOTES.md, but could hurt a user. The likeliest to matter come first.

1. **A few bad fixes at a handover split one run, and no option joins it.** The watch dies at 07:30:00, and the phone runs from 07:31:00 to 08:00:00, with its first five fixes 1.5 km off. The phone is left out, so half the run is missing. With `--shift phone.gpx=+00:00:00` it's still left out, with the warning, though the ticket says that it joins. If the phone starts at 07:30:05, the same comes of nine watch fixes that are 800 m off from 07:29:46, which the summary itself calls an impossible jump. So NOTES.md's open question is about people's own runs too.
2. **A wrong shift doubles the run, with no warning.** For a phone that's an hour ahead, `+01:00:00` in place of `-01:00:00` turns 5.400 km in 0:30:00 into 10.800 km in 1:00:00. So does `+00:00:40` on a phone whose date is 40 days off. There the summary hides it, since its lines have no dates: the two recordings seem to overlap, and the gap reads `07:30:00-07:00:40`.
3. **Shifts can't join two halves that each have a watch and a strap.** Zero shifts on both files of the second half leave it out, with no warning. And of three lone parts with breaks of 40 and 20 minutes, shifting the first two leaves out the third.
4. **Somebody else's data can get in.** Ann's watch and Bob's strap both run for 07:00:00-07:30:00, and Bob's watch, 9 km away, stops 10 s sooner. Ann's workout gets Bob's heart rate. A stranger who starts 8 km away, ten minutes after she ends, is joined too: 5.400 km becomes 9.000 km.
5. **A stop adds distance, even if the watch's counter is right.** During a ten-minute stop the phone drifts 35 m to each side. The watch is called frozen, and 1.800 km becomes 2.180 km. With a phone alone, fixes that swing 9 m to each side every 2 s made it 7.192 km.
6. **A pause between two TCX laps isn't cut.** With a strap running through a five-minute one, `--pauses watch.tcx` exits with 0, cuts nothing and gives no warning.
7. **Two points with a wrong date take over the workout's start.** With two from 1999-08-22, a second apart, before a 30-minute run, `--to 07:20:00` cuts the whole run and saves that one second. It exits with 0.
8. **A file that's given twice is only shifted once.** With phone.gpx named twice, the ticket's 40 s correction still gives 5.520 km in 0:30:40.
9. **Wrong readings are kept, or good ones dropped, as README.md's limits say.** A strap that sticks at 220 bpm for 59 s sets the lap's maximum. A phone's cadence that sticks at 0 replaces a watch's steady 85. A wrong first fix and a spike 100 s later lose 303 m. A late counter repeats 42 m at a switch.
10. **Some data is skipped without a word:** a multisport Transition, and a GPX point's `PowerInWatts`.
11. **The summary's laps don't quite add up,** since each is rounded to a meter. A 42.203 km run's come to 42.212 km.
12. **A whole history is slow.** A file of 500 one-hour activities, with a point every 5 s, takes 11 s, and one of 1,500 takes 62 s.

## 2027-01-07, of bcd0e2f
Three more bugs, all seen in the built program, and all in finding stuck readings. The code is the same as in the review above, whose bugs are still open. The inputs follow its defaults, and the run is 07:00:00-07:30:00, which is 5.400 km.

### What was tried
- 6,000 drawn runs and rides with changes of pace and stops, from one sound device and one with up to two faults, compared with the true distance. None was split, and 46 were off by over 50 m. Those that were looked into came of bug 1, or of thresholds and limits that are already written down.
- Slow or changing logging rates, coarse counters, held fixes, a clock that steps back, wrong sports and a drive home.
- 5,000 damaged XML files, binary files, and the forms of numbers and times. None panicked, and all that was saved was well formed.
- Pipes and /dev/stdin as input, `--out` through a missing folder, a full standard output, and twelve runs into one folder at once. No input was changed.
- The chart's boxes against the summary, with 60 drawn cuts. They agreed. It still hasn't been looked at, as there was nothing to draw it with.
- 48 hours of constant faults, 600 pieces of one run, 300 runners at once and `--lap 1`. None took over 7 s.

### Bugs
**1. A watch that comes back from a dropout with its old value has that ground counted twice.**
- Input: phone.gpx for the whole run. watch.tcx has no points between 07:10:00 and 07:10:40. From then to 07:10:50 it repeats its position and counter of 07:10:00, as while it looks for a fix, and from 07:10:51 it's right again. Run `main watch.tcx phone.gpx --out out`.
- Right: 5.400 km, as it is if the watch is right again from 07:10:43. The phone has already supplied the dropout's 120 m. With the watch alone, it should be 5.280 km or less, by rule 4 and by "Distance that a counter ran up during a gap is left out". README.md only excuses a device that's up to 15 s late, and this one is 50 s late.
- Seen: `5.520 km in 0:30:00`, and with the watch alone, `5.400 km in 0:29:20`. Only the dropout is reported. On a ride at 8 m/s, with a 60 s dropout and 14 s of the old value, 14.400 km becomes 14.880 km.

**2. A stalled counter loses distance if the phone logs slowly.**
- Input: watch.tcx's position and counter stick from 07:10:01 to 07:11:59. Then its position is right again, and its counter goes on from where it stuck. phone.gpx has a fix on each minute. Run as above.
- Right: 5.400 km, as it is if the watch sticks from 07:10:00 to 07:12:00. NOTES.md says that distance is frozen after 15 s "if any position or counter moves over 30 m meanwhile". The phone is sound throughout, and moves 354 m.
- Seen: `5.046 km`, with the watch's counter as the source throughout, and only its position called frozen. In workout.tcx the runner moves 354 m while the distance stays at 1803. If the watch has no positions, no fault is shown at all: a stall to 07:10:59 with a fix every 30 s gives 5.226 km, and one to 07:10:29 with a fix every 15 s gives 5.316 km.

**3. A heart rate that was found frozen is written after a short dropout.**
- Input: watch.tcx for the whole run, at 140 to 146 bpm. strap.tcx reads 145 to 151, but sticks at 220 from 07:10:00 to 07:14:00, and has no points between 07:13:00 and 07:13:12. Run `main watch.tcx strap.tcx --out out`.
- Right: no 220 in the workout, and a maximum of 151 for lap 3, as it is without the dropout. The strap has gone four minutes "without a change", the summary calls that value frozen, and rule 11 says that none of it is written. The watch is sound throughout.
- Seen: `07:09:59-07:13:00  frozen: heart rate`, and then the strap is the source again from 07:13:12. 49 points have 220 bpm, and lap 3 has a maximum of 220 and an average of 157 in place of 145. A strap that sticks for ten minutes, and drops out for the last 12 s of each, is never called frozen.

### For the owner to decide
These follow README.md or NOTES.md, or neither covers them, but could hurt a user. The likeliest to matter come first.

1. **A watch that's paused for the drive home is taken for somebody else's.** It's paused at 07:30:00, and runs for 5 s more at 07:45:00, after a drive at 20 m/s. The phone records it all, and they agree at every second that they share. The watch is left out, and `23.405 km in 0:45:05` is saved. `--pauses watch.tcx` exits with 1, and a zero shift warns that they're too far apart. Without those last 5 s they're joined. This bears on NOTES.md's open question.
2. **Two devices that are each right alone can lose nearly all the distance together.** Each has a point a second, but only updates its position and counter every 20 s, and they're 10 s out of step. Alone they give 5.400 and 5.370 km. Together each shows the other to be frozen, which gives 0.120 km. So does one watch whose counter updates a second after its position.
3. **A phone that changes to a slower rate loses all that follows.** With a fix a second for ten minutes and then one every 15 s, as to save its battery, it gives `1.800 km in 0:10:00`. The only sign is `80 unusable values ignored`. It's the earlier bug 2, from a device's own file.
4. **One wrong sport splits a run, even once the route has shown it to be wrong.** The watch has files for 07:00:00-07:10:00 and 07:10:10-07:30:00. A phone of type `cycling` goes with the first, until 07:10:05. The second file is left out, and `Biking, … 1.815 km` is saved.
5. **A strap that's worn for a ride and then a run goes wholly to the ride.** An hour's ride is saved as 1:30:00, and the run as `--workout 2` gets none of the strap's heart rate.
6. **A clock that steps back loses that time, and the summary doesn't count the points.** Five minutes back at 07:15:00 gives `4.497 km in 0:25:00`, and shows only a jump of one second.
7. **A strap turns a gap into time with no distance.** If the watch drops out for ten minutes while a strap runs, it's `3.600 km in 0:30:00`, though the watch's counter ends at 5400. The summary has the dropout, but doesn't say that the pace is now wrong.
8. **A recording inside another's long break isn't joined.** The watch has 07:00:00-07:10:00 and 08:10:00-08:20:00, and the phone 07:26:00-07:54:00 on the same route. They're two workouts, and the phone's is saved.
9. **Cadence in steps can replace cadence in strides.** A watch's steady 85 is called frozen beside a phone's 170 to 172, and the phone's is used.
10. **A GPX that's cut short between points, and then begun again in the same file, loses the second part.** The warning only says that it was cut short.
11. **The chart's seventh recording has the same color as its first,** so a thick bar's color doesn't tell which supplied it.
