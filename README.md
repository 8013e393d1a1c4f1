# Workout Recording Splicer

This command is for support staff at a fitness tracker company, who often receive several partial recordings of one run from a watch, a phone and a chest strap. It reads their TCX and GPX files, decides which belong together, and finds what each device got wrong. It then takes each measurement from the best device at each moment, and saves one workout with new laps.

## Splicing a run
Building needs Stet, Go 1.23 or later and a C compiler. If you move the program, keep the folder main.foreign beside it. These commands build it, make up the files of a run, and splice them:

```sh
stet build
python3 test/simulate.py tmp/demo
tmp/main tmp/demo/* --out tmp/spliced
```

It prints this summary, which is shortened here:

```text
Running, 2027-01-05 07:00:00-07:45:00 UTC: 8.257 km in 0:43:00

Recordings
  ...
  tmp/demo/watch.tcx (watch), 07:00:00-07:45:00
    07:10:00-07:13:00  frozen: position, distance
    07:23:19-07:23:20  counter restarted: distance
    07:30:00-07:32:00  dropout: position, altitude, distance, heart rate
    ...
  tmp/demo/phone.gpx (phone), 07:04:00-07:44:57
    07:19:57-07:20:03  impossible jump: position
    ...

Sources
  ...
  distance
    07:00:00-07:10:00  tmp/demo/watch.tcx
    07:10:00-07:13:00  tmp/demo/phone.gpx, from positions
    07:13:00-07:23:19  tmp/demo/watch.tcx
    ...

Gaps
  07:30:00-07:32:00

Laps
    1  0:05:13  1.002 km  157 bpm
    2  0:05:12  0.998 km  148 bpm
    ...

Left out
  workout 1, from 2027-01-05 07:00:00: tmp/demo/neighbor.gpx
```

- **Recordings** lists each device's faults. A *dropout* is a silence, a *frozen* reading is one that stuck, and an *impossible jump* is too fast to be real. A *counter* is a device's own total of distance. If a device's kind is wrong, put `watch`, `phone` or `strap` in its file's name, as a word of its own.
- **Sources** says which device supplied what. While the watch was frozen, the distance was worked out from the phone's *fixes*, which are its GPS positions.
- **Gaps** are times that no device recorded. They don't count, so this run of 45 minutes lasts 43.
- **Laps** gives each lap's time, distance and average heart rate.
- **Left out** lists any other workouts in the files, such as this neighbor's. Always check it.

It saves two files in the `--out` folder. **workout.tcx** is the workout, and **sources.svg** is a chart. There, each measurement has a thick bar in the color of the device that supplied it, over a thin lane of faults for each device. A pale color is distance from positions, gaps are gray and cuts are yellow. Hover over a bar to see its times.

`--lap METERS` sets the length of a lap, which is 1000 by default. `--workout N` writes one of the workouts that were left out. By default, it prefers a workout that *travels*, then the one with the most recordings, and then the longest. A recording travels if it has a counter, or a fix over 100 m from its first.

It exits with 2 for a wrong command line. It exits with 1 if it can't read or write a file, finds nothing to splice, or can't make a cut or a shift. NOTES.md has the thresholds and the finer rules.

## Cutting time out
A strap that went on early, or a phone that stayed on for the drive home, adds time that wasn't the workout. This starts the run when the phone started, and cuts two minutes from its middle:

```sh
tmp/main tmp/demo/* --out tmp/cut --from tmp/demo/phone.gpx --cut 07:20:00-07:22:00
```

The summary then says how much distance each cut had, so check that none was real running:

```text
Cut
  07:00:00-07:04:00  0:04:00  0.768 km
  07:20:00-07:22:00  0:02:00  0.384 km
```

| Option | What it cuts |
|-|-|
| `--from WHEN` | It cuts everything before that time, or before that recording's start. |
| `--to WHEN` | It cuts everything after that time, or after that recording's end. |
| `--cut HH:MM:SS-HH:MM:SS` | It cuts the time between those two, and may be repeated. |
| `--pauses NAME` | It cuts that recording's pauses, but not its dropouts, and may be repeated. |

A NAME is one of the chosen workout's recordings, spelled as in the summary. A time is in UTC, and means its first occurrence at or after the uncut workout's start. So a cut can cross midnight, but times reach only the first 24 hours. Nothing is written if a NAME is unknown, a time is outside the uncut workout, a `--cut` doesn't end after it begins, or no recorded second is left.

If a recording was paused during time that still counts, you get a warning, with or without these options.

## Correcting a clock
`--shift NAME=+HH:MM:SS` moves all of one recording's times later, or with `-`, earlier. It may be repeated, and NAME can be any recording in the files. This makes up the same run with a phone that's 40 s fast, and corrects it:

```sh
python3 test/simulate.py tmp/fast 40
tmp/main tmp/fast/* --out tmp/shifted --shift tmp/fast/phone.gpx=-00:00:40
```

Everything then goes by the corrected times, including the options that cut:

```text
Running, 2027-01-05 07:00:00-07:45:00 UTC: 8.257 km in 0:43:00
...
  tmp/fast/phone.gpx (phone), 07:04:00-07:44:57, shifted by -00:00:40
```

A shifted recording that would be a workout by itself joins the workout of the recording that's closest in time, whatever their sports and however long the break. So `+00:00:00` joins two halves of a run, and the break stays a gap. But if positions show that it was apart from any recording in that workout, it stays out, and you get a warning.

## Limits
The program has to guess what went wrong, and it hasn't been tried on files from real devices. The likeliest trouble comes first.

### A recording is left out
- A watch that's paused for the drive home, and then runs for a few seconds, can be taken for somebody else's.
- A few bad fixes at a handover between two devices split a run, and no option joins it.
- One wrong sport can split a run, if it's on a recording that doesn't overlap some other part, such as the watch's second file.
- Any reading of distance is a counter. So a strap that writes a constant 0 m travels, and its wrong sport can split a run.
- A phone that lay still can join a watch that has no positions, and keep out the phone that was carried. One stray fix also makes it travel.
- A run that stays within 100 m, or an indoor one with no counter, is passed over for any workout that travels.
- Shifts don't join two halves that each have a watch and a strap, and they can leave out one of three parts.
- A recording inside another's long break isn't joined, unless it comes within 15 minutes of one side.

### The distance is wrong
- Fixes wander during a stop. Wandering of under 10 m is mostly ignored, which also cuts sharp turns short. But in the middle of a run, fixes that swing 9 m to each side can add kilometers.
- A phone that drifts over 30 m during a real stop gets the watch called frozen, and the drift is counted. So does a device that catches up then, or a slow one that disagrees by that much.
- If only a strap was recording, the time counts but has no distance, so the pace is wrong.
- Two devices that only update every 20 s can call each other frozen, and lose nearly all the distance. So can one watch's position and counter.
- A device that reports up to 15 s late can repeat some ground when it takes over, which was 42 m in one trial.
- A value that comes back unchanged from a dropout or a pause repeats that ground if it catches up slowly, and so does one that comes back slightly changed. A device that updates slowly can instead lose its first step.
- A stalled counter can be missed beside a slow device, around a turn or if it has another fault, pauses, starts or stops nearby.
- A slow device's step is spread evenly over its seconds, so a change of pace can put the distance off. The worst of 1,200 drawn runs was off by 66 m.
- A counter that falls has its climb back counted again if that comes after 120 s, after a break or in small steps, unless it's fast enough to be a jump.
- A wrong or frozen fix and a later spike can pass for a jump and its return, which drops up to 120 s of good fixes. A counter's small restart, or two spikes, can do the same to its readings.
- Sources are chosen afresh after cutting, so the kept distance and the cuts needn't add up to the uncut workout's.

### The time is wrong
- A pause between two TCX laps counts as recorded, unless it's long enough to be a dropout. `--pauses` doesn't cut it and there's no warning, so use `--cut`.
- One or two slow steps among quick ones are dropouts, and so is any step of over a minute. So splicing a saved workout again can lose a few steps.
- Three real dropouts of similar length, close together, pass for slow logging. Their time counts, their readings are blended, and no fault is shown.
- A wrong shift, or a shift of a recording with the wrong date, can join it as a second half. That doubles the run, with no warning.
- A point with a wrong date can hide a pause, and two can become the workout's start.
- A clock that steps back loses that much time, and the summary shows only a brief jump.
- A file that's given twice is only shifted once.
- The Transition of a multisport TCX is skipped without a warning.
- A GPX file that's cut short and then begun again loses its second part. The warning only says that it was cut short.

### A reading is wrong or missing
- A reading that sticks too briefly to count as frozen is used, and so is a stuck altitude, cadence or power that no other device shows up. One different reading, or a new file, starts the count again.
- Wrong fixes are used if they drift away or back, are at the very start or end, or don't jump back within 120 s and before a break.
- A steady cadence is called frozen beside one that counts steps in place of strides, or that drops to 0 and sticks. The other device's is then used.
- Two short, steady stretches with the same value can add up to a freeze, however long the break between them.
- A GPX point's `PowerInWatts` is skipped without a warning.

### Something else gets in
- A strap has no position, so somebody else's is joined if it overlaps the run, even if it names another sport.
- A strap that's worn for a ride and then a run goes wholly to one of them, and makes that one longer.
- A stranger's run that starts soon afterward is joined if the top speed could have covered the way there, such as 8 km in ten minutes.
- A shifted recording that joins a workout can change its sport.

### The summary or the chart misleads
- Each lap in the summary is rounded to a meter, so they can add up to a few meters more or less than the run.
- Most of the summary's times have no date, so recordings from different days can seem to overlap.
- A dropout that only a lone point parts from a pause isn't listed.
- The chart's seventh recording has the same color as its first.

### It's slow
- A whole history takes a while. A file of 500 one-hour activities takes 5 to 10 s, and one of 1,500 has taken a minute.

## What's proved
The proofs are about the workout as it's computed, in a run that finishes. They start once each point's time and values have been read, and stop before anything is written as text. They don't show that the workout matches the real run, because **finding the right faults and choosing the best source are only tested.**

The numbers are those of the rules in NOTES.md. A device is *sound* between two of its readings if the program found no fault or pause there.

- **Time (1, 4, 14).** Each recorded second is either counted once or listed as cut, and no other second is. A gap or a cut adds no time or distance, and has no readings inside it. A recording covers every step of up to 10 s in one track, and three or more equal steps in a row of up to a minute each. It never covers a pause or a silence of over a minute.
- **Cuts (1).** The list of cuts has just the recorded seconds of the time to cut, in order, and no two touch. A time of day is its first occurrence in the uncut workout, and is refused only if it has none. The other proofs hold with any cuts.
- **Laps (2).** The laps follow one another from start to end, and their times and distances add up exactly. Each but the last ends at the first point that reaches the next multiple of its length and has no gap or cut after it.
- **Distance (3).** It never goes down, and is exactly the sum of what each second's one source went in that second.
- **Distance from positions (8, 9).** No step adds more than its straight line, or less than nothing, and one that's wholly used adds just what the rule in NOTES.md says. Fixes that stay under 10 m from the first of an unbroken stretch add under 10 m. A stop in the middle of a stretch isn't covered, and two devices that take turns can each add that much.
- **Readings (4, 5).** Each measurement has exactly one source in each counted second if any is sound, and that one is sound. Each reading other than distance comes from two that one device took within a minute, and unless it's a position, it's proved to lie between them. A measurement is only missing if a fault was found in each device that measured it before and after without stopping, apart from a counter's first 10 s after it goes down.
- **Faults (10, 11, 15).** No second from a jump or a fall to the end of what undoes it is sound, unless that jump or fall begins in another such time or just as it ends. That rule picks no other seconds. Once an altitude, heart rate, cadence or power is found frozen, none of it is sound until it changes. A position or counter that comes back unchanged from a break is never sound while it catches up above the top speed. These are proved of the code that finds the faults, and it's only tested that those readings then stay out of the workout and its laps.
- **Grouping (6).** Each recording is in one workout. No workout has two that were found to be apart, or two whose sports were found to conflict unless one was shifted. The join for shifts moves only a shifted recording that's by itself, and leaves it out only if it was found to be apart from some other one. Finding that two were apart is only tested, so it isn't proved that somebody else's run stays out.
- **Shifts (13).** A shift moves all of one recording's points and pauses by just the amount asked for, and changes no reading and no other recording. The last shift that names a recording is the one that's used, and of two recordings with one name, only the first is shifted.
- **Your files (7).** An output is saved only after the system has said that it's none of the inputs. Nothing else changes a file, apart from making the output's folder. This doesn't cover another program that moves the files meanwhile.

## What's only tested
Everything else is only tested. That includes:
- reading the options and the XML, which Go's encoding/xml does in a sandbox, and telling each device's kind
- judging any other silence among points, and all silences among one measurement's readings
- measuring the straight line between two fixes
- which recordings are joined, and which workout is written
- working out the time to cut, refusing a shift, and that options which cut nothing change nothing (12)
- which times get a point, a lap's heart rate, and writing the TCX, the chart, the summary and the warnings

The tests run the whole command on drawn devices, faults, cuts and wrong clocks, and compare what it saves with the true run. They compare the choice of sources with a search of every plan. They compare dropouts, undone jumps and falls, distance from positions and the join for shifts with plain models of their rules. Scripts run the built program on simulated days of recordings, and on the examples above.

To check all of this, run `stet prove --thorough` and then `stet test --thorough --scripts`.
