# Workout Recording Splicer

Combines partial TCX and GPX recordings of one workout, from a watch, a phone and a chest strap. It decides which files belong together, finds dropouts, frozen readings, restarted counters and impossible jumps, and picks a source for each measurement over each stretch. The XML is read by Go's encoding/xml, in a sandbox.

## Running it
Building needs Stet, Go 1.23 or later and a C compiler. To try it on a made-up run:

    stet build
    python3 test/simulate.py tmp/demo
    tmp/main tmp/demo/* --out tmp/spliced

It prints each recording's faults, the sources that it chose, the gaps, the cuts, the laps and the files that it left out. It saves two files in the `--out` folder:
- **workout.tcx** is the workout, with its new laps.
- **sources.svg** is the chart. Each measurement has a thick bar in the color of the device that supplied it, over a thin lane for each device that shows its faults. A pale color is distance that was worked out from positions. Gaps are shaded gray, and cuts yellow. Hover over a bar for its times.

| Option | |
|-|-|
| `--lap METERS` | The length of a lap, 1000 by default. |
| `--workout N` | Which workout to write, if the files hold several. The summary numbers the ones that were left out. By default it's one that travels (see Limits) if any does, then the one with the most recordings, and then the longest. |
| `--shift NAME=+HH:MM:SS` | Moves all of this recording's times later, or with `-`, earlier. It may be repeated. |
| `--from WHEN` | Cuts everything before that moment. |
| `--to WHEN` | Cuts everything after that moment. |
| `--cut HH:MM:SS-HH:MM:SS` | Cuts the time between two moments. It may be repeated. |
| `--pauses NAME` | Cuts the pauses that this recording marks, but not its dropouts. It may be repeated. |

If it takes a file for the wrong kind of device, put `watch`, `phone` or `strap` in the file's name, as a word of its own. It exits with 1 if it can't read or write a file, finds nothing to splice or can't make a shift or a cut, and with 2 for a wrong command line. Keep the folder main.foreign beside the program. NOTES.md has the thresholds and the other rules.

## Correcting a clock
If a phone's clock was 40 s fast:

    tmp/main watch.tcx phone.gpx --out spliced --shift phone.gpx=-00:00:40

NAME is any recording in the files, as the summary names it, and runs up to the last `=`. The sign is required, and the most is 23:59:59. If a recording is named twice, the last shift is used. Everything goes by the corrected times, including the options that cut, and the recording's line in the summary ends with `shifted by -00:00:40`. Nothing is written if a NAME is unknown, or a time would leave the years 0 to 9999.

A shifted recording that would be a workout by itself joins the workout of the recording that's closest in time, whatever their sports and however long the break. So `+00:00:00` joins two halves of a run, and the break stays a gap.

**It isn't joined if positions show that it was apart** from a recording in that workout, either at the same time or by too far to have got there in the break. That looks like somebody else's run, so it stays by itself, with a warning. If it's the same person's, the shift is probably wrong.

Check the summary afterward:
- A wrong shift can put a recording before or after the run that it belongs in. It's then joined as a second half, and that ground is counted again.
- A shifted recording that's already with another goes no further. So a shift doesn't join two halves that each have a watch and a strap.
- The workout's sport is found as usual, so it may come from the recording that joined.

## Cutting
A strap that went on early, or a phone that stayed on for the drive home, adds time that wasn't the workout. To keep just the time when the watch was running:

    tmp/main watch.tcx strap.tcx --out spliced --from watch.tcx --to watch.tcx --pauses watch.tcx

NAME is one of the chosen workout's recordings, as the summary names it, with any folder and `#2`. WHEN is a time from 00:00:00 to 23:59:59, or else a NAME, which means that recording's start for `--from` and its end for `--to`. A time is in UTC, and means its first occurrence at or after the uncut workout's start. So a cut can cross midnight, but **times reach only the first 24 hours.**

A second is cut if any option cuts it, and a cut then acts as a gap does. Faults are still found in the whole recordings. The summary's Cut section gives each cut's times, its length and the distance that the uncut workout gained there, so check that none was real running.

With or without these options, a recording whose pauses still count gets a warning, such as `splice: watch.tcx was paused for 0:00:40 that still counts`.

Nothing is written if a NAME is unknown, a time is outside the uncut workout, a `--cut` doesn't end after it begins, or no recorded second is left.

## Distance from positions
A receiver's fixes wander while it stands still. So where distance comes from positions, only getting further from a base fix counts, and the base moves up once a fix is 10 m or more from it. A slow, straight walk keeps all of its distance. Fixes can't always tell wandering from walking, so there are two limits:
- Wandering of 10 m or more still counts.
- A sharp turn is cut short.

A device's own distance counter is taken as it reads.

## Limits
**Slow logging.** A silence of up to 60 s is no dropout if, of the five steps before it and the five after it in its track, two last from a third as long to 60 s. It's bridged in a straight line. This is a guess:
- Three real dropouts of similar length, close together, pass for slow logging. Their time counts, their readings are blended, and no fault is shown.
- One or two slow steps among quick ones are still dropouts, and so is any step of over a minute. So splicing a saved workout again can still lose a few steps that a slow device supplied.

**Recordings that travel.** A recording *travels* if it has a counter, or a fix over 100 m from its first. Those come first for the workout's sport, for a strap and for which workout is written. One that doesn't travel can't conflict by sport with a recording that it overlaps. This is a guess too:
- One stray fix makes a phone that lay still travel. Any distance, even a constant 0, makes a strap travel, so its wrong sport can still split a run.
- A run that stays within 100 m, or an indoor one with no counter, doesn't travel. Any workout that does is written in its place, so check the summary's Left out section.
- Somebody else's strap is joined if it overlaps the run, even if it names another sport.
- A strap's sport still conflicts with a recording that it doesn't overlap, such as the watch's second file.
- A phone that lay still is only kept out if another recording's positions show that they were apart. Beside a watch that has just a counter, it's joined, and can keep out the phone that was carried.

**A value that comes back unchanged.** After a dropout or a pause, a position or a counter that hasn't changed can't catch up above the top speed. This is a guess:
- The ground is still counted twice if it catches up more slowly, as in one long step, or if it comes back slightly changed and repeats that.
- A device that only updates every few seconds can lose its first real step after a pause, unless another supplies it.

**A stall beside a slow device.** Another device's step that crosses an end of a stall counts toward the 30 m that show it, by as much as it's longer than what the stalled one went meanwhile. This is a guess:
- It doesn't count if the stalled one has a dropout, pause, jump or restart during that step, or starts or stops in it. The stall can then be missed, and so can one around a turn, where a straight line between fixes is short.
- If two devices disagree by over 30 m in those steps, a real stop is called frozen.
- A slow step's ground is spread evenly over its seconds. So if it supplies only some of them, and the pace changed meanwhile, the distance is off: by up to 66 m in 1,200 drawn runs.

**A freeze across a break.** An altitude, heart rate, cadence or power that's the same on each side of a dropout or a pause carries on its repeats. This is a guess:
- Two short, steady stretches that happen to have the same value can add up to a freeze, however long the break.
- One different reading ends a freeze, and the same stuck value then has to be found afresh. It's also found afresh in the device's next file.

**A jump that is undone.** If a position jumps, and a later jump takes it back toward where it was within 120 s, none of the fixes between are used. This is a guess:
- Wrong fixes are still used if the jump back ends over 120 s after the last good fix, or a pause or a dropout comes first. So are those that drift away or drift back, and those at the very start or end of a recording.
- It takes the fix before the first jump to be right. If that one was wrong or frozen, a later spike can pass for the jump back, and up to 120 s of good fixes are dropped. With no other source, their distance is lost too.

**A fall that is undone.** If a counter falls, and within 120 s is back at its old total in a step as large as the fall, it supplies nothing for that time. This is a guess too:
- If it's back later, after a pause or a dropout, or in several smaller steps, the fall is a restart. The climb back is then counted again, unless it's fast enough to be a jump.
- A real restart that loses no more than one step's distance can pass for it. So can the fall from one spike, if a second follows. Up to 120 s of good readings are then dropped.

**Others**
- A stop in the middle of a run can add distance from positions. Fixes that swing 9 m to each side of the spot can add 2 km in ten minutes, and two devices that take turns can each add under 10 m.
- A device that reports up to 15 s late is taken as it reads. If it takes over just before it catches up, that ground is counted twice: 42 m in one trial. If it catches up during a stop, the other device is called frozen.
- A pause between two TCX laps counts as recorded time, unless it's long enough to be a dropout. Either way, `--pauses` doesn't cut it and there's no warning, so use `--cut`.
- Sources are chosen afresh for what's kept. So where devices disagree, the kept distance and the cuts' distances needn't add up to the uncut workout's.
- The Transition of a multisport TCX is skipped, without a warning.
- A reading that sticks too briefly to count as frozen is used, and so is a stuck altitude, cadence or power that no other device shows up.
- The step into one device's freeze can still make another device look frozen. If a phone's cadence drops to 0 and sticks while a watch reads exactly 85 for over two minutes, the watch is called frozen and the phone's zeros are written.

## What's proved
The proofs are about the workout as it's computed, in a run that finishes. They start once each point's time and values have been read, and stop before anything is written as text. The numbers are those of the rules in NOTES.md.

A second is *kept* if some device recorded it and it isn't cut. A source is *sound* between two of its readings if the program found no fault or pause there. **That the right things are called faults, and that the best source is chosen, are only tested.** So the proofs don't show that the workout matches the real run.

**Time (1, 4, 14)**
- A recording covers every second between two points of one track that are at most 10 s apart, and every second of three or more equal steps in a row, of up to a minute each. It never covers a pause between tracks, or a silence of over a minute. What happens to any other silence is only tested, and so is that a measurement's equal steps are no dropout.
- The workout's clock counts each kept second exactly once, and no other second.
- A gap adds no time and no distance, and has no readings inside it.

**Cuts (1)**
- Each recorded second is either counted or listed as cut, never both. The list has just the recorded seconds of the time to cut.
- The cuts are in time order, and no two touch.
- A cut second adds no time and no distance. No point or reading lies inside a cut.
- A time of day means its first occurrence in the uncut workout, and is refused only if it has none.
- The other proofs here hold with any cuts.

The rest of working out the time to cut is only tested: reading the options, looking up names, and finding the uncut start and end and a recording's pauses. So are a cut's distance, the warnings, and that nothing changes if nothing is cut (12).

**Shifts (13)**
- A shift moves all of one recording's points and pauses by just the amount asked for, and leaves its readings as they were.
- The last shift that names a recording is used, and every other recording is unchanged. If two have the same name, only the first is shifted.

Reading the option, that a shift is only refused when it should be, and that everything then goes by the corrected times are only tested.

**Laps (2)**
- The laps follow one another from the start to the end, and their times and distances add up exactly to the workout's. The summary rounds each to a meter, so there they can be a few meters off.
- Each lap's time and distance are what the workout gained from its first point to its last.
- Each lap but the last ends at the first point that reaches the next multiple of its length and has no gap or cut after it.

**Readings (4, 5)**
- For each measurement, a kept second has exactly one source if any is sound then, and that one is sound.
- Every reading other than distance comes from two that one device took, at most a minute apart, with no pause or known fault between them. It's never above or below both, though for a position that's only tested.
- If a measurement is missing at a kept second, a fault was found in each device that measured it both before and after, and didn't stop recording in between. This leaves out a counter's readings in the first 10 s after it goes down, which may be skipped as a dip.

**Beside a fault (10, 11, 15)**
- When a jump or a fall is undone, as described under Limits, no second from its start to the end of what undoes it is sound. That rule picks no other seconds. A further jump or fall that begins in that time, or just as it ends, is only tested.
- Once an altitude, heart rate, cadence or power is found frozen, none of its stuck readings is left as sound. The freeze lasts until the value changes, whatever pauses and dropouts come meanwhile.
- If a position or a counter comes back unchanged from a dropout or a pause, the step that ends its repeats is never sound if it's above the top speed.

These three are proved of the code that finds the fault. That those readings then stay out of the workout, and out of a lap's heart rate, is only tested.

**Distance (3, 8, 9)**
- The distance never goes down, at a join or anywhere else.
- It's exactly the sum of what each second's one source went in that second. So no second comes from two sources, and no kept one is left out while a source is sound. A source that reports late can still repeat a little ground at a switch.

The next three hold **only where distance comes from positions.** A device's own counter can add distance while its fixes stand still.
- An unbroken stretch of one recording's fixes that all lie less than 10 m from its first adds less than 10 m, however long it lasts. A stretch begins at the recording's first fix, or after a pause or a fault, so this doesn't cover a stop in the middle of one. If two devices take turns during a stop, each can add that much.
- No step between two fixes adds more than their straight line, or less than nothing.
- A step whose seconds are all used adds exactly what the rule under "Distance from positions" says.

Measuring a straight line, to the nearest millimeter, is only tested.

**Grouping (6)**
- Each recording is in one of the workouts.
- No workout has two recordings that the program finds to have been apart, even with shifts. Nor has it two whose sports it finds to conflict, unless one of those was shifted.
- The extra join for shifts moves only a recording that was shifted and by itself. It leaves one by itself only if it's the only recording, or was found to be apart from some other one in the files.

Telling whether two recordings were apart or conflict is only tested, so it isn't proved that somebody else's run stays out. A strap has no position, and is never found to be apart. It's also only tested that recordings which belong together are joined, which ones travel, and which workout a strap or a shifted one joins. Shifting one recording can leave another out, so check the summary's Left out section.

**Your files (7)**
- An output is saved only after the system has said, of every input, that it's a different file. Nothing else changes a file, apart from making the output's folder. This doesn't cover another program that moves the files in the meantime.

## What's only tested
Besides what's named above: reading the XML, with its times, values and pauses, which values a sample keeps, each device's kind, which workout is written, which times get a point, a lap's heart rate, writing the TCX, the summary and the chart.

- The command is run on drawn TCX and GPX files from three or more devices, with drawn logging rates, faults and stops, at a steady pace. Each time, the saved workout's points, gaps, readings, distances and laps are compared with the true run. That's done with drawn cuts too, where the Gaps and Cut sections and the warnings are also compared.
- The choice of sources is compared with a search of every possible plan, and distance from positions with a plain model of its rule, on drawn routes. Drawn cuts have to give the same choice as gaps.
- Dropouts among points and among readings are compared with a plain model of their rule, on drawn uneven logging.
- Finding faults is tried on drawn dips, on drawn repeats and leaps around breaks, and on a stop during which another device fails. Drawn stalls and real stops are tried beside a device that logs every 1 to 60 s, and drawn freezes across pauses and dropouts.
- Jumps and falls that are undone are compared with plain models of their rules, among drawn pauses and dropouts. A drawn freeze has to give the same readings and laps as a silence.
- Grouping is tried on each side of the 200 m, the quarter and the top speed, with drawn logging rates of up to two minutes, with several straps, and with phones that lay still. Joining shifted recordings is compared with a plain model of its rule.
- Drawn runs with wrong clocks, once they're corrected, have to give the same summary, warnings and saved files as with right ones, apart from `shifted by`.
- Sample files are cut at every byte after their root begins.
- The built program is run on a simulated day of faulty recordings, with and without cuts and shifts, and on one of uneven logging, stalls and a stuck strap. Its output is checked with another XML parser.

It hasn't been tried on files from real devices.
