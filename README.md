# flyway
A store of bird journeys, as a library for C. Add timed positions (fixes) as they arrive, however late or out of order. The library sets aside impossible jumps and finds stopovers and the trips away from them, and returns distances flown, estimated positions and a simplified track for any map scale, or with at most so many points. Journeys can cross the date line and the poles.

## Build it, and run the demo
```sh
stet release flyway.stet --lib c -o out
cc -O2 -iquote out hosts/c/demo.c out/libflyway.a -pthread -lm -o out/demo
out/demo
```
[hosts/c/demo.c](hosts/c/demo.c) follows a godwit from Alaska to New Zealand, before and after a late upload, shows a trip from its first stopover, and fits its track into a few points. Start from it. hosts/c/ also has the C tests and a load test, and `sh test/hosts.sh` builds and runs all three. `sh test/near_misses.sh` times journeys that only just miss a setting.

## The calls
out/flyway.h documents them. Times are seconds since 1970 (UTC), and coordinates are degrees times 10,000,000. A bird is any number that you choose.

| `flyway_Store_…` | What it does |
|-|-|
| `new(&settings)` | Makes a store, with a top speed, the longest gap to estimate across, and a stopover's radius, least time, longest silence and longest trip. |
| `add(&store, bird, fixes)` | Adds a burst. If a fix isn't valid, it gives that fix's index and adds nothing. |
| `track(&store, bird, meters_per_pixel)` | Returns a track that's true to within a pixel, if its points are joined by great circles. It marks gaps, and counts crossings of the date line. |
| `fitted_track(&store, bird, max_points)` | Returns the most detailed track that has at most that many points, and its tolerance in meters. |
| `stopovers(&store, bird)` | Returns each stopover's arrival, departure and center, its number of trips and their total seconds. |
| `trips(&store, bird)` | Returns the trips in time order. Each has its stopover's index, the last fix inside, the first fix back, and the fix farthest from the center, with its meters. |
| `position_at(&store, bird, time)` | Returns a fix or an estimate, or says that the time is in a gap or outside the journey. |
| `distance(&store, bird, from, to)` | Returns the meters flown, and apart from those, the meters across gaps, within stopovers and on trips. Periods have to share their ends to add up. |
| `set_aside(&store, bird)` | Returns the fixes that are left out: those with no position, and impossible jumps. |
| `birds(&store)`, `fixes(&store, bird)` | Return all that's stored, including the fixes that are set aside. |

Free the store, each list and each fitted track with its `flyway_drop_…` function. Asking about a journey edits the store, so use it from one thread at a time. Running out of memory aborts the program. Inside `flyway_TRY` the program carries on, but the store is lost with every bird's fixes, so rebuild it from your saved copy.

## Choosing the settings
Each limit is exact, with no allowance for a tag's timing or its error. So leave a margin in these three.
- **The gap limit,** `max_gap_s`, should be well over the time between the tag's fixes, such as 13 hours for a 12-hour schedule. To estimate across a missed fix too, take twice the schedule and a margin. Go no higher than the longest time for which you'd trust an estimate.
- **The longest silence,** `max_stopover_silence_s`, should be well over the longest that the tag is quiet at rest, with its nights and missed fixes, such as 15 hours for a 14-hour night. Zero means the gap limit, so set it if the tag can be quiet for longer than that. A trip that fits in such a silence isn't noticed.
- **The top speed,** `max_speed_mps`, should be well over the bird's speed over the ground in the strongest tailwind, such as 40 m/s for a bird that can reach 31. With dense fixes, also add about seven times the tag's error (its standard deviation) divided by the seconds between them. That's 21 m/s for 3 m and a fix each second. The higher it is, the more wrong fixes are believed.

## A track with at most so many points
`fitted_track` gives the smallest tolerance whose track fits, of 0 (every believed fix), 4, 16, 64 m and so on. Up to 262,144 m, that's the same track as `track` gives at that scale. Beyond it the steps go on, as far as 67,108,864 m, which is more than any distance on Earth. If `tolerance_m` is wider than a pixel, ask for more points.
```c
flyway_FittedTrackOrTooFewPoints track = flyway_Store_fitted_track(&store, bird, 500);
if (track.kind == flyway_FittedTrackOrTooFewPoints_ok) {
  draw(track.ok.points, track.ok.tolerance_m);
  flyway_drop_FittedTrack(&track.ok);
} else {
  printf("%lld points are too few for this bird.\n", (long long)track.failed.max_points);
}
```
A number below 2 is always refused, and **a larger one can be too small for some birds.** Every track keeps the first and last believed fixes, each stopover's arrival and departure, and the fixes on each side of a gap, so a number that can't hold those is refused too. A tag that sleeps past the gap limit each night needs about 730 points a year. For such a bird, ask with a larger number, or by scale.

## Daily totals, and other periods
**Periods have to share their ends to add up.** A gap's whole distance counts at the fix after it. So it counts in a period that ends at that fix, and not in one that starts there.

Ask for each day from midnight to midnight. Days from 00:00:00 to 23:59:59 leave out the second before each midnight, and with it any gap that ends at midnight, which can be a whole migration.

## Tags that lose their position
A fix at exactly latitude 0, longitude 0 means "no position". It's accepted, stored and read back, and its bird is listed. But it's always set aside, and has no say in which other fixes are believed. Any other fix is ordinary, however near to that place, and an estimate or a stopover's center can still fall there.

## Tags that sleep at night
`max_stopover_silence_s` is the longest silence within a stopover. For a solar tag that's silent for 14 hours a night, set it to 14 hours and a margin. A silence up to that length counts toward the least time, and a longer one ends the stopover. The bird is taken to have stayed put, so a trip away and back in one such silence isn't noticed.

It may be above or below the gap limit, `max_gap_s`. Zero means the same as that limit, so an initializer can leave it out, and a negative value is refused. A silence over the gap limit is still a gap inside a stopover: no position is estimated in it, every track marks it, and its distance counts only as across gaps.

## Trips away from a stopover
A trip is a run of believed fixes outside a stopover's circle, between two inside it. It lasts from the last fix inside to the first one back, and may go any distance. A stopover carries on through trips of up to `max_trip_s` seconds. Zero allows none, so an initializer can leave it out, and a negative value is refused.
- Time on trips doesn't count toward the least time, and a silence that's too long ends a stopover during a trip too.
- An arrival and a departure are always inside the circle. So a bird that isn't back yet has departed, until a later upload shows otherwise.
- All of a trip's hops count in `on_trips_m`, including those out and back, except that a gap counts only as across gaps.
- A trip's fixes are believed like any others, so it shows in a track at a fine scale, and may vanish at a coarse one.

## Limits
- **The store is in memory only.** To keep it, save what `birds` and `fixes` return, and add that again after a restart.
- **A gap limit that equals the tag's schedule can remove a stopover.** With both at 12 hours, and the longest silence left at zero, a bird that sits for 30 days has no stopover if every other fix is a second late. With a gap limit of 13 hours, it has one.
- **A flight that's just over the top speed is nearly all set aside.** With a fix each second, 48 hours at 31 m/s against a top speed of 30 keeps just one of the flight's fixes, and takes an hour off the stopover on each side. With a top speed of 40, it keeps them all.
- **A dense burst of wrong fixes can displace real ones,** since the route through the most fixes is believed. Two minutes of wrong fixes, a second apart and 3,000 km away, displace 43 hours of hourly real ones.
- **Choose a radius as large as the whole width of a site,** since a stopover starts within the radius of one fix. With a 5 km radius, a bird that roosts and feeds 6 km apart for 20 days has no stopover, and its moves count as flown, unless they're short enough to be allowed as trips.
- **Allowing a longer silence or a longer trip may split a stopover.** It can start the stopover at an earlier fix, which moves its circle, so that later fixes are outside it.
- **A stray fix counts as a trip,** if it's outside the circle and the bird could have reached it.
- **With trips of about a day allowed, a place that's visited daily can become the center.** The time at the roost is then listed as trips, and a rest during a trip is never a stopover of its own.
- **Join a track's points by great circles.** Straight lines on a flat map can be far off. A steady flight from 60°N 160°W to 60°N 110°E is two points even at 1 km a pixel, and a straight line between them passes 870 km south of its midpoint.
- **A very coarse track can go round the other side of the world,** since each step takes the short way. A flight east along the equator from 105°E to 55°W, fitted into two points, goes west and counts no crossing of the date line. Its tolerance is 16,777 km.

## Speed
An upload only stores its new fixes, so sending one again takes no room. After a new fix, the next question about that bird works its journey out again, which takes about 0.7 s for a million fixes, or 5 s if they're all noise and a minute apart. After that, a position takes under a microsecond, and a track or a list of trips takes time in proportion to its fixes. So does a fitted track: of a million fixes, 500 take about 3 microseconds, and all of them 30 ms. A million fixes need up to about 260 MB at the peak.

With six-hour trips allowed, a million fixes that are 30 seconds apart take 0.4 to 3 s, depending on how often the bird comes back to a place without staying.

Journeys that only just miss a setting take a few seconds. These are the slowest of hundreds that we drew of each kind, all over the globe:
- 3 s for a 48-hour flight at or over the top speed, with a fix each second and up to 100 m of error.
- 2 s for a million fixes at two perches just over the radius apart, with trips allowed and an error of up to a fifth of the radius, and at most 30 m.
- 2 s for a million fixes of a sitting bird whose scatter only just spoils each stay, with no trips allowed.

**These are still slow:**
- **A flight over the top speed that pauses or turns back, and keeps to the same great circle,** if its fixes are good to under a meter. Thousands of routes are then all but equally short, and each has to be measured. With a fix each second for 48 hours, that took from 11 s to four minutes. With 3 m of error it takes 2 s.
- **A 48-hour flight over the top speed with kilometers of error,** and a fix each second, took up to 25 s.
- **With trips allowed, scatter that's about as wide as the radius.** A million fixes took 36 s with 600 m of scatter and a radius of 200 m, when every two weeks a silence came just before the least time was reached. A second apart at two perches, with an error of 4 m and a radius of 5 m, they took nearly three minutes. Most such birds take under 10 s.
- **With trips allowed, two perches just over the radius apart, whose fixes only scatter across the line between them.** With 3 m of error east and west, and none north and south, a million fixes took 36 s. Longer trips and denser fixes may take longer.
- **Many fixes that all contradict each other.** A million of noise that are a second apart take a minute or two. Two stuck clock times with 20,000 fixes each take up to 13 s, and twice as many take four times as long.
- **A question after every upload.** 10,000 new fixes take 13 s that way, so ask after a run of uploads.

## What's proved
These hold for every call that returns. A believed fix is one that isn't set aside.

**The proofs stop at the geometry.** Measuring the distance between two places is only tested, and so is finding and measuring the fix that's farthest from a step of a track. Each rule about a speed, a circle, a pixel, a tolerance or a distance relies on those.

**Fixes**
- No uploaded fix is lost, an upload doesn't change another bird's fixes, and one that's refused changes nothing.
- Each of a bird's fixes is stored once, and an upload with no new fix changes nothing.
- `birds` and `fixes` give back just what was uploaded, and `set_aside` lists just the fixes that aren't believed.
- An upload is accepted exactly when all of its fixes are in the years 1 to 9999 and have coordinates in range.
- With the same settings, the same fixes give the same stopovers, however they were ordered, split up or repeated, and whatever was asked in between.
- A fix at latitude 0, longitude 0 is always set aside. Adding any number of them changes no track, stopover, trip, position or distance.
- No hop from one believed fix to the next is faster than the top speed.
- If the bird could have flown through all of its fixes that have a position, all of those are believed. Otherwise, which ones are believed is only tested.

**Stopovers**
- Each stopover lasts the least time without counting its trips, and has no trip or silence longer than you allow. Stopovers don't overlap.
- At a stopover, a believed fix is outside the circle exactly when it's on one of that stopover's listed trips. Its number of trips and their seconds match the list.
- A stopover runs on both ways for as long as the bird keeps to its circle, through every trip and silence that you allow, but never into the stopover before it. Where its circle is centered is only tested.
- If the bird goes on from a believed fix to spend the least time within the radius of it, that fix is in some stopover. An allowed trip pauses that count, and never restarts it. But the fix may be at the end of an earlier stopover or on one of its trips, and then the stay may get no stopover of its own. With trips allowed, this rule assumes that a straight line is no longer than the way along the surface, which is only tested.

**Tracks, both by scale and fitted**
- A track has only believed fixes, in time order. It keeps the first and the last, each stopover's arrival and departure, and the fixes on each side of a gap.
- A point is marked exactly when a gap comes before it.
- With its `turns` added, no step of a track is more than 180 degrees of longitude.
- Each believed fix that a track leaves out is within a pixel of the step that replaces it, or for a fitted track, within its tolerance. That says nothing of when the bird was at each part of the step. A scale of 0 leaves none out.
- A fitted track never has more points than you asked for.
- A fitted track is the most detailed of the library's own tracks that fits, and up to 262,144 m it's the one that its tolerance gives as a scale. How few points those tracks have is only tested, and a better choice of points might fit with a smaller tolerance.
- A number of points is refused exactly when it's below 2, or below the number of fixes that every track keeps, and the refusal gives your number. That a large enough one is accepted assumes that no fix is measured as 67,109 km or more from a step, which is only tested.

**Positions and distances**
- A position is estimated only between two believed fixes that are no further apart than the gap limit, even at a stopover. You get no position only in a longer gap, or outside the journey.
- The distance of a period that starts before a journey and takes in all of it counts each hop once, in the first of these that applies: across a gap, on a trip, within a stopover, or flown.

**Settings and safety**
- Settings are accepted exactly when the longest silence and the longest trip aren't negative, and the other four are above zero.
- No index or sum can go out of range, and no call loops forever.

The flyway.h that `stet release` writes lists each call's claims as proved, which test/header.sh checks. (`stet build` proves nothing, so its header lists them all as not proved.)

## What's only tested
The tests in tests/ check a store's answers against separate formulas, on generated journeys all over the globe, each with its own settings.
- The distance between two places, and which fix is farthest from a step and by how much.
- Where an estimate lies, and that it and a distance go the short way across the date line.
- The distance of a period that starts at or after the first fix, or ends before the last.
- That as few fixes as possible are set aside when some have to be, against a search of every subset. On flights over the top speed, each route also matches, to the last bit, a plain version that tries every pair of fixes.
- That a straight line, with its ends rounded to micrometers, is within a radius whenever the way along the surface is.
- That no fix is measured as more than half the world from a line.
- Which center a stopover gets, against a plain version.
- Which of a trip's fixes is the farthest, and how far it is.
- That a track is simplified at all: on short journeys, it has just the points that the textbook Douglas-Peucker keeps. A long, regular zigzag can keep over eight times as many.
- The order of `birds`, `set_aside` and `trips`, and which fix or setting a refusal names.
- The C interface, and journeys of 200,000 fixes in 13 awkward shapes, with trips allowed and without, each under a time limit.
- That fast flights, pairs of perches and sitting birds, of the sizes under Speed, take under 10 s each.

Five cases that should be impossible are checked at run time, and would abort: an angle out of range, a place at the center of the Earth, a place above its surface, a straight line wider than the Earth, and a journey that wasn't worked out.
