# Workout Recording Splicer

Combines partial TCX and GPX recordings of one workout, from a watch, a phone and a chest strap. It decides which files belong together, finds dropouts, frozen readings, restarted counters and impossible jumps, and picks a source for each measurement over each stretch. The XML is read by Go's encoding/xml, in a sandbox.

## Running it
Building needs Stet, Go 1.23 or later and a C compiler. To try it on a made-up run:

    stet build
    python3 test/simulate.py tmp/demo
    tmp/main tmp/demo/* --out tmp/spliced

It prints each recording's faults, the sources that it chose, the gaps, the laps and the files that it left out. It saves two files in the `--out` folder:
- **workout.tcx** is the workout, with its new laps.
- **sources.svg** is the chart. Each measurement has a thick bar in the color of the device that supplied it, over a thin lane for each device that shows its faults. A pale color is distance that was worked out from positions. Hover over a bar for its times.

| Option | |
|-|-|
| `--lap METERS` | The length of a lap, 1000 by default. |
| `--workout N` | Which workout to write, if the files hold several. The summary numbers the ones that were left out. By default it's the one with the most recordings, and then the longest. |

If it takes a file for the wrong kind of device, put `watch`, `phone` or `strap` in the file's name. It exits with 1 if it can't read or write a file or finds nothing to splice, and with 2 for a wrong command line. Keep the folder main.foreign beside the program. NOTES.md has the thresholds and the other rules.

## Distance from positions
A receiver's fixes wander while it stands still. So where distance comes from positions, only getting further from a base fix counts, and the base moves up once a fix is 10 m or more from it. A slow, straight walk keeps all of its distance. Fixes can't always tell wandering from walking, so there are two limits:
- Wandering of 10 m or more still counts.
- A sharp turn is cut short.

A device's own distance counter is taken as it reads.

## What's proved
- The workout's clock counts each second that any of its recordings covers exactly once, and no other second. Working out what a recording covers, from its points, is only tested.
- A gap adds no time and no distance.
- The distance never goes down, at a join or anywhere else.
- The laps follow one another from the start to the end, and their times and distances add up exactly to the workout's.

These are about the workout as it's computed. Writing it out as TCX is only tested.

Two more are proved of the distance that's worked out from one recording's positions:
- An unbroken stretch of fixes that all lie less than 10 m from its first adds less than 10 m, however long it lasts.
- No step adds more than the straight line between its two fixes, or less than nothing.

Both go by the program's own measure of a straight line, to the nearest millimeter. That measure, finding where a stretch breaks, that real movement is counted, and spreading a step over the workout's seconds are only tested.

It's also proved that each output is saved only after passing the check that it isn't one of the inputs. That check is only tested.

## What's only tested
Reading the XML, grouping the files, finding faults, the values and the amount of distance that are taken from each source, where laps are cut, the summary and the chart. The choice of sources is compared with a search of every possible plan, and distance from positions with a plain model of its rule, on drawn routes. The built program is run on a simulated day of faulty recordings, and its output is checked with another XML parser. It hasn't been tried on files from real devices.
