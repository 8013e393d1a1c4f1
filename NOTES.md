# Notes

## Open questions
SPEC.md is a short brief. These are the answers that the program assumes.
- **Which XML?** It reads TCX and GPX, the two formats that trackers export. It writes TCX, since GPX has no laps.
- **Is a gap part of the duration?** No. The workout and its laps count only the seconds that some device recorded.
- **What if a counter went on counting through a gap?** That distance is left out, since nobody recorded when or where it was run. The total can be less than the watch showed.
- **What if the files hold several workouts?** One is written, and the rest are listed as left out.
- **What if two devices' clocks disagree?** Their times are taken as written.

## Rules that must always hold
1. No second of my run is counted twice, or lost, however the recordings overlap.
2. My laps add up to my workout, in time and in distance.
3. My distance never runs backward.
4. A gap that no device recorded stays a gap: no time, distance or readings are made up for it.
5. A faulty reading is never used, and a measurement is never missing while some device had a sound one.
6. Somebody else's run is never mixed into mine when the recordings show that we were apart.
7. The recordings that I sent in are never changed.
