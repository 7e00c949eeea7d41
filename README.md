# flyway
A store of bird journeys, as a library for C. Add timed positions (fixes) as they arrive, however late or out of order. The library sets aside impossible jumps and finds stopovers and the trips away from them, and returns distances flown, estimated positions and a simplified track for any map scale, or with at most so many points. Journeys can cross the date line and the poles.

## Build it, and run the demo
```sh
stet release flyway.stet --lib c -o out
cc -O2 -iquote out hosts/c/demo.c out/libflyway.a -pthread -lm -o out/demo
out/demo
```
[hosts/c/demo.c](hosts/c/demo.c) follows a godwit from Alaska to New Zealand, before and after a late upload, shows a trip from its first stopover, and fits its track into a few points. Start from it. hosts/c/ also has the C tests and a load test, and `sh test/hosts.sh` builds and runs all three.

## The calls
out/flyway.h documents them. Times are seconds since 1970 (UTC), and coordinates are degrees times 10,000,000. A bird is any number that you choose.

| `flyway_Store_…` | What it does |
|-|-|
| `new(&settings)` | Makes a store, with a top speed, the longest gap to estimate across, and a stopover's radius, least time, longest silence and longest trip. |
| `add(&store, bird, fixes)` | Adds a burst. If a fix isn't valid, it gives that fix's index and adds nothing. |
| `track(&store, bird, meters_per_pixel)` | Returns a track that's true to within a pixel, if its points are joined by great circles. It marks gaps, and counts crossings of the date line. |
| `fitted_track(&store, bird, max_points)` | Returns the most detailed track that has at most that many points, and its tolerance in meters. |
| `stopovers(&store, bird)` | Returns each stopover's arrival, departure and center, its number of trips and their total seconds. |
| `trips(&store, bird)` | Returns the trips in time order. Each has its stopover's index, the last fix inside, the first fix back, and the fix farthest from the center, with its meters. |
| `position_at(&store, bird, time)` | Returns a fix or an estimate, or says that the time is in a gap or outside the journey. |
| `distance(&store, bird, from, to)` | Returns the meters flown, and apart from those, the meters across gaps, within stopovers and on trips. |
| `set_aside(&store, bird)` | Returns the fixes that are left out: those with no position, and impossible jumps. |
| `birds(&store)`, `fixes(&store, bird)` | Return all that's stored, including the fixes that are set aside. |

Free the store, each list and each fitted track with its `flyway_drop_…` function. Asking about a journey edits the store, so use it from one thread at a time. Running out of memory aborts the program. Inside `flyway_TRY` the program carries on, but the store is lost with every bird's fixes, so rebuild it from your saved copy.

## A track with at most so many points
`fitted_track` gives the smallest tolerance whose track fits, of 0 (every believed fix), 4, 16, 64 m and so on. Up to 262,144 m, that's the same track as `track` gives at that scale. Beyond it the steps go on, as far as 67,108,864 m, which is more than any distance on Earth. If `tolerance_m` is wider than a pixel, ask for more points.
```c
flyway_FittedTrackOrTooFewPoints track = flyway_Store_fitted_track(&store, bird, 500);
if (track.kind == flyway_FittedTrackOrTooFewPoints_ok) {
  draw(track.ok.points, track.ok.tolerance_m);
  flyway_drop_FittedTrack(&track.ok);
} else {
  printf("%lld points are too few for this bird.\n", (long long)track.failed.max_points);
}
```
A number below 2 is always refused, and **a larger one can be too small for some birds.** Every track keeps the first and last believed fixes, each stopover's arrival and departure, and the fixes on each side of a gap, so a number that can't hold those is refused too. A tag that sleeps past the gap limit each night needs about 730 points a year. For such a bird, ask with a larger number, or by scale.

## Tags that lose their position
A fix at exactly latitude 0, longitude 0 means "no position". It's accepted, stored and read back, and its bird is listed. But it's always set aside, and has no say in which other fixes are believed. Any other fix is ordinary, however near to that place, and an estimate or a stopover's center can still fall there.

## Tags that sleep at night
`max_stopover_silence_s` is the longest silence within a stopover. For a solar tag that's silent for 14 hours a night, set it to 14 hours or more. A silence up to that length counts toward the least time, and a longer one ends the stopover. The bird is taken to have stayed put, so a trip away and back in one such silence isn't noticed.

It may be above or below the gap limit, `max_gap_s`. Zero means the same as that limit, so an initializer can leave it out, and a negative value is refused. A silence over the gap limit is still a gap inside a stopover: no position is estimated in it, every track marks it, and its distance counts only as across gaps.

## Trips away from a stopover
A trip is a run of believed fixes outside a stopover's circle, between two inside it. It lasts from the last fix inside to the first one back, and may go any distance. A stopover carries on through trips of up to `max_trip_s` seconds. Zero allows none, so an initializer can leave it out, and a negative value is refused.
- Time on trips doesn't count toward the least time, and a silence that's too long ends a stopover during a trip too.
- An arrival and a departure are always inside the circle. So a bird that isn't back yet has departed, until a later upload shows otherwise.
- All of a trip's hops count in `on_trips_m`, including those out and back, except that a gap counts only as across gaps.
- A trip's fixes are believed like any others, so it shows in a track at a fine scale, and may vanish at a coarse one.

## Limits
- **The store is in memory only.** To keep it, save what `birds` and `fixes` return, and add that again after a restart.
- **A dense burst of wrong fixes can displace real ones,** since the route through the most fixes is believed. Two minutes of wrong fixes, a second apart and 3,000 km away, displace 43 hours of hourly real ones.
- **Choose a radius as large as the whole width of a site,** since a stopover starts within the radius of one fix. With a 5 km radius, a bird that roosts and feeds 6 km apart for 20 days has no stopover, and its moves count as flown, unless they're short enough to be allowed as trips.
- **Allowing a longer silence or a longer trip may split a stopover.** It can start the stopover at an earlier fix, which moves its circle, so that later fixes are outside it.
- **A stray fix counts as a trip,** if it's outside the circle and the bird could have reached it.
- **With trips of about a day allowed, a place that's visited daily can become the center.** The time at the roost is then listed as trips, and a rest during a trip is never a stopover of its own.
- **Join a track's points by great circles.** Straight lines on a flat map can be far off. A steady flight from 60°N 160°W to 60°N 110°E is two points even at 1 km a pixel, and a straight line between them passes 870 km south of its midpoint.
- **A very coarse track can go round the other side of the world,** since each step takes the short way. A flight east along the equator from 105°E to 55°W, fitted into two points, goes west and counts no crossing of the date line. Its tolerance is 16,777 km.

## Speed
An upload only stores its new fixes, so sending one again takes no room. After a new fix, the next question about that bird works its journey out again, which takes about 0.7 s for a million fixes, or 6 s if they're all noise and a minute apart. After that, a position takes under a microsecond, and a track or a list of trips takes time in proportion to its fixes. So does a fitted track: of a million fixes, 500 take about 3 microseconds, and all of them 30 ms. A million fixes need up to about 260 MB at the peak.

With six-hour trips allowed, a million fixes that are 30 seconds apart take 0.4 to 3 s, depending on how often the bird comes back to a place without staying. The slowest that we found took 36 s. Its tag scattered its fixes over 600 m, the radius was 200 m, and every two weeks a silence came just before the least time was reached.

Ask after a run of uploads, and not after each: 10,000 new fixes with a question after every one take 13 s. Many fixes that all contradict each other cost more too. A million of noise that are a second apart take a minute. Two stuck clock times with 20,000 fixes each take 13 s, and twice as many take four times as long.

## What's proved
These hold for every call that returns. The flyway.h that `stet release` writes lists each call's claims as proved, which test/header.sh checks. (`stet build` proves nothing, so its header lists them all as not proved.)
- No uploaded fix is lost, an upload doesn't change another bird's fixes, and one that's refused changes nothing.
- Each of a bird's fixes is stored once, and an upload with no new fix changes nothing.
- `birds` and `fixes` give back just what was uploaded, and `set_aside` lists just the fixes that aren't believed.
- An upload is accepted exactly when all of its fixes are in the years 1 to 9999 and have coordinates in range, and settings exactly when the first four are above zero and neither the longest silence nor the longest trip is negative.
- With the same settings, the same fixes give the same stopovers, however they were ordered, split up or repeated, and whatever was asked in between.
- A fix at latitude 0, longitude 0 is always set aside. Adding any number of them changes no track, stopover, trip, position or distance.
- No hop of a journey is faster than the top speed. If the bird could have flown from each of its fixes that has a position to the next, none of those is set aside.
- At a stopover, a believed fix is outside the circle just when it's on one of that stopover's listed trips. No trip or silence there is longer than you allow, and the stopover has the least time without its trips. Its number of trips and their seconds are those of the list. Stopovers don't overlap.
- Each stopover runs on both ways until a silence or a trip that's too long, the stopover before it, or the last fix in its circle. So a trip that you allow never ends one.
- If the bird goes on from a believed fix to spend the least time within the radius of it, with no silence or trip longer than you allow, that fix is between some stopover's arrival and departure. So an allowed trip never restarts the count. With trips allowed, this assumes that a straight line between two fixes is no longer than the way along the surface, which is only tested. A stay that only fits a circle around some other place can be missed.
- At every scale, a track has only uploaded fixes, in time order, and has each stopover's arrival and departure. With its `turns` added, no step is more than 180 degrees of longitude.
- A track also has the first and last believed fixes and those on each side of a gap, and a point is marked exactly when a gap comes before it.
- No believed fix that a track leaves out is measured as more than a pixel from the step that passes it, and a scale of 0 leaves none out.
- A fitted track never has more points than you asked for, and no believed fix that it leaves out is measured as more than its tolerance from the step that passes it. Like a track by scale, it has only uploaded fixes in time order, keeps the ends of the journey and of each stopover and gap, marks just the gaps and goes the short way.
- No level of detail with a smaller tolerance would fit, and up to 262,144 m a fitted track is the one that its tolerance gives as a scale.
- A number of points is refused exactly when it's below 2, or below the number of fixes that every track keeps, and the refusal gives your number. That a large enough one is never refused assumes that no fix is measured as 67,109 km or more from a line, which is only tested.
- Whatever silence a stopover may hold, a position is estimated only between two uploaded fixes that are no further apart than the gap limit. It's only refused in a longer gap between believed fixes, or outside them.
- The distance of a period that starts before a journey and takes in all of it counts each hop once: as a gap if it's over the gap limit, as on a trip if it's in one, as part of a stopover if it's in one, and otherwise as flight.
- No index or sum can go out of range, and no call loops forever.

## What's only tested
The proofs stop at the geometry. They take the library's measure of the distance between two places, and of the farthest fix from a line, as given. So tests/ checks a store's answers against separate formulas, on generated journeys all over the globe, each with its own settings.
- Those two measures, which the speed, the radius, the pixel and the distances rely on.
- Where an estimate lies, and that it and a distance go the short way across the date line.
- The distance of any other period.
- That as few fixes as possible are set aside when some have to be, against a search of every subset.
- That a straight line, with its ends rounded to centimeters, is within a radius whenever the way along the surface is.
- That no fix is measured as more than half the world from a line.
- Which center a stopover gets, against a plain version.
- Which of a trip's fixes is the farthest, and how far it is.
- That a track is simplified at all: on short journeys, it has just the points that the textbook Douglas-Peucker keeps. A long, regular zigzag can keep seven times as many.
- The order of `birds`, `set_aside` and `trips`, and which fix or setting a refusal names.
- The C interface, and journeys of 200,000 fixes in 13 awkward shapes, with trips allowed and without, each under a time limit.

Four cases that should be impossible are checked at run time, and would abort: an angle out of range, a place at the center of the Earth, a place above its surface, and a journey that wasn't worked out.
