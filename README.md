# flyway
A store of bird journeys, as a library for C. Add timed positions (fixes) as they arrive, however late or out of order. The library sets aside impossible jumps and finds stopovers, and returns distances flown, estimated positions and a simplified track for any map scale. Journeys can cross the date line and the poles.

## Build it, and run the demo
```sh
stet release flyway.stet --lib c -o out
cc -O2 -iquote out hosts/c/demo.c out/libflyway.a -pthread -lm -o out/demo
out/demo
```
[hosts/c/demo.c](hosts/c/demo.c) follows a godwit from Alaska to New Zealand, before and after a late upload. Start from it. hosts/c/ also has the C tests and a load test, and `sh test/hosts.sh` builds and runs all three.

## The calls
out/flyway.h documents them. Times are seconds since 1970 (UTC), and coordinates are degrees times 10,000,000. A bird is any number that you choose.

| `flyway_Store_…` | What it does |
|-|-|
| `new(&settings)` | Makes a store, with a top speed, the longest gap to estimate across, and a stopover's radius, least time and longest silence. |
| `add(&store, bird, fixes)` | Adds a burst. If a fix isn't valid, it gives that fix's index and adds nothing. |
| `track(&store, bird, meters_per_pixel)` | Returns a track that's true to within a pixel, if its points are joined by great circles. It marks gaps, and counts crossings of the date line. |
| `stopovers(&store, bird)` | Returns each stopover's arrival, departure and center. |
| `position_at(&store, bird, time)` | Returns a fix or an estimate, or says that the time is in a gap or outside the journey. |
| `distance(&store, bird, from, to)` | Returns the meters flown, and apart from those, the meters across gaps and within stopovers. |
| `set_aside(&store, bird)` | Returns the fixes that are left out: those with no position, and impossible jumps. |
| `birds(&store)`, `fixes(&store, bird)` | Return all that's stored, including the fixes that are set aside. |

Free the store and each list with its `flyway_drop_…` function. Asking about a journey edits the store, so use it from one thread at a time. Running out of memory aborts the program. Inside `flyway_TRY` the program carries on, but the store is lost with every bird's fixes, so rebuild it from your saved copy.

## Tags that lose their position
A fix at exactly latitude 0, longitude 0 means "no position". It's accepted, stored and read back, and its bird is listed. But it's always set aside, and has no say in which other fixes are believed. Any other fix is ordinary, however near to that place, and an estimate or a stopover's center can still fall there.

## Tags that sleep at night
`max_stopover_silence_s` is the longest silence within a stopover. For a solar tag that's silent for 14 hours a night, set it to 14 hours or more. A silence up to that length counts toward the least time, and a longer one ends the stopover. The bird is taken to have stayed put, so a trip away and back in one such silence isn't noticed. Allowing more can also start a stopover earlier, which moves its circle and can change where it ends.

It may be above or below the gap limit, `max_gap_s`. Zero means the same as that limit, so an initializer can leave it out, and a negative value is refused. A silence over the gap limit is still a gap inside a stopover: no position is estimated in it, every track marks it, and its distance counts only as across gaps.

## Limits
- **The store is in memory only.** To keep it, save what `birds` and `fixes` return, and add that again after a restart.
- **A dense burst of wrong fixes can displace real ones,** since the route through the most fixes is believed. Two minutes of wrong fixes, a second apart and 3,000 km away, displace 43 hours of hourly real ones.
- **Choose a radius as large as the whole width of a site,** since a stopover starts within the radius of one fix. With a 5 km radius, a bird that roosts and feeds 6 km apart for 20 days has no stopover, and its trips count as flown.
- **Join a track's points by great circles.** Straight lines on a flat map can be far off. A steady flight from 60°N 160°W to 60°N 110°E is two points even at 1 km a pixel, and a straight line between them passes 870 km south of its midpoint.

## Speed
An upload only stores its new fixes, so sending one again takes no room. After a new fix, the next question about that bird works its journey out again, which takes about 0.7 s for a million fixes, or 6 s if they're all noise and a minute apart. After that, a position takes under a microsecond, and a track takes time in proportion to its points. A million fixes need about 250 MB at the peak.

Ask after a run of uploads, and not after each: 10,000 new fixes with a question after every one take 13 s. Many fixes that all contradict each other cost more too. A million of noise that are a second apart take a minute. Two stuck clock times with 20,000 fixes each take 13 s, and twice as many take four times as long.

## What's proved
These hold for every call that returns. The flyway.h that `stet release` writes lists each call's claims as proved, which test/header.sh checks. (`stet build` proves nothing, so its header lists them all as not proved.)
- No uploaded fix is lost, an upload doesn't change another bird's fixes, and one that's refused changes nothing.
- Each of a bird's fixes is stored once, and an upload with no new fix changes nothing.
- `birds` and `fixes` give back just what was uploaded, and `set_aside` lists just the fixes that aren't believed.
- An upload is accepted exactly when all of its fixes are in the years 1 to 9999 and have coordinates in range, and settings exactly when the first four are above zero and the longest silence isn't negative.
- With the same settings, the same fixes give the same stopovers, however they were ordered, split up or repeated, and whatever was asked in between.
- A fix at latitude 0, longitude 0 is always set aside. Adding any number of them changes no track, stopover, position or distance.
- No hop of a journey is faster than the top speed. If the bird could have flown from each of its fixes that has a position to the next, none of those is set aside.
- A stopover lasts at least the least time, has no silence longer than you allow, and has all of its believed fixes within the radius of its center. Stopovers don't overlap.
- If the bird remains within the radius of a believed fix from then on for the least time, with no silence longer than you allow, that fix is in a stopover. A stay that only fits a circle around some other place can be missed. Each stopover runs on both ways until a longer silence, a fix outside its circle, the stopover before it or the journey's end.
- At every scale, a track has only uploaded fixes, in time order, and has each stopover's arrival and departure. With its `turns` added, no step is more than 180 degrees of longitude.
- A track also has the first and last believed fixes and those on each side of a gap, and a point is marked exactly when a gap comes before it.
- No believed fix that a track leaves out is measured as more than a pixel from the step that passes it, and a scale of 0 leaves none out.
- Whatever silence a stopover may hold, a position is estimated only between two uploaded fixes that are no further apart than the gap limit. It's only refused in a longer gap between believed fixes, or outside them.
- The distance of a period that starts before a journey and takes in all of it counts each hop once: as a gap if it's over the gap limit, as part of a stopover if it's in one, and otherwise as flight.
- No index or sum can go out of range, and no call loops forever.

## What's only tested
The proofs stop at the geometry. They take the library's measure of the distance between two places, and of the farthest fix from a line, as given. So tests/ checks a store's answers against separate formulas, on generated journeys all over the globe, each with its own settings.
- Those two measures, which the speed, the radius, the pixel and the distances rely on.
- Where an estimate lies, and that it and a distance go the short way across the date line.
- The distance of any other period.
- That as few fixes as possible are set aside when some have to be, against a search of every subset.
- Which center a stopover gets, against a plain version.
- That a track is simplified at all: on short journeys, it has just the points that the textbook Douglas-Peucker keeps. A long, regular zigzag can keep seven times as many.
- The order of `birds` and `set_aside`, and which fix or setting a refusal names.
- The C interface, and journeys of 200,000 fixes in eight awkward shapes, each under a time limit.

Three cases that should be impossible are checked at run time, and would abort: an angle out of range, a place at the center of the Earth, and a journey that wasn't worked out.
