# flyway
flyway is a C library that stores the journeys of tagged birds. Your program adds each tag's timed positions as they arrive, however late or out of order. The library sets aside those that can't be right, and finds where each bird stopped over. It then tells you how far a bird flew and where it was at any time, and gives you a simplified track for any map scale. Journeys can cross the date line and the poles.

The library is written in Stet, whose compiler proves many of its rules. You need `stet` and a C compiler to build it.

## The words that it uses
- A **fix** is one timed position from a tag. A **bird** is any number that you choose to file fixes under.
- A fix is **believed** if it's part of the bird's journey, and **set aside** if it isn't. The library believes the most fixes that a bird could fly through at your top speed. It sets aside the others as impossible jumps, along with any at exactly latitude 0, longitude 0, which means that the tag had no position. Fixes that are set aside are still stored, but count for nothing else.
- A **hop** is the way from one believed fix to the next, and the time between the two is a **silence**.
- A **gap** is a silence that's longer than your gap limit. No position is estimated in it, every track marks it, and its distance counts only as across gaps. That's also so during a stopover or a trip.
- A **stopover** is a time that the bird spent in one circle of your radius, for at least your least time. Its arrival and departure are fixes inside the circle.
- A **trip** is a run of believed fixes outside a stopover's circle, between two inside it. It lasts from the last fix inside to the first one back, and may go any distance. If you allow a trip that long, the stopover carries on through it, but its time doesn't count toward the least time. A bird that isn't back yet has departed, until a later upload shows otherwise.
- A **track** is a choice of believed fixes, in time order, for a map to join up. Its **tolerance** is the farthest that a believed fix may be from it. A trip shows in a track at a fine scale, and may vanish at a coarse one.

## An example
This program follows a bird that rests for two days and then flies south. Some of its fixes arrive late, and one of those is wrong. Times are seconds since 1970 (UTC), and coordinates are degrees times 10,000,000.
```c
#include <stdio.h>
#include "flyway.h"

enum { HOUR = 3600, DEGREE = flyway_e7_per_degree, BIRD = 1 };

int main(void) {
  flyway_Settings settings = {
    .max_speed_mps = 30,
    .max_gap_s = 25 * HOUR,
    .stopover_radius_m = 5000,
    .min_stay_s = 48 * HOUR,
  };
  flyway_StoreOrInvalidSetting made = flyway_Store_new(&settings);
  if (made.kind != flyway_StoreOrInvalidSetting_ok) return 1;
  flyway_Store *store = &made.ok;

  flyway_Fix fixes[] = {
    {0 * HOUR, 52 * DEGREE, 4 * DEGREE},
    {60 * HOUR, 48 * DEGREE, 4 * DEGREE},
    {72 * HOUR, 44 * DEGREE, 4 * DEGREE},
    {24 * HOUR, 52 * DEGREE, 4 * DEGREE},  // The rest came late.
    {30 * HOUR, 10 * DEGREE, 4 * DEGREE},  // No bird could have got here in time.
    {48 * HOUR, 52 * DEGREE, 4 * DEGREE},
  };
  flyway_FixSlice burst = {fixes, sizeof fixes / sizeof fixes[0]};
  if (flyway_Store_add(store, BIRD, burst).kind != flyway_NothingOrInvalidFix_ok) return 1;

  flyway_StopoverList stops = flyway_Store_stopovers(store, BIRD);
  for (size_t i = 0; i < stops.size; i++) {
    printf("Stopover from hour %d to hour %d\n", (int)(stops.data[i].arrival.time / HOUR),
           (int)(stops.data[i].departure.time / HOUR));
  }
  flyway_drop_StopoverList(&stops);

  flyway_Distance whole = flyway_Store_distance(store, BIRD, INT64_MIN, INT64_MAX);
  printf("Flown: %.0f km\n", whole.flown_m / 1000);

  flyway_TrackPointListOrInvalidScale track = flyway_Store_track(store, BIRD, 1000);
  if (track.kind != flyway_TrackPointListOrInvalidScale_ok) return 1;
  puts("Track at 1,000 m a pixel:");
  for (size_t i = 0; i < track.ok.size; i++) {
    flyway_Fix fix = track.ok.data[i].fix;
    printf("  Hour %d at %.1f, %.1f\n", (int)(fix.time / HOUR), (double)fix.latitude_e7 / DEGREE,
           (double)fix.longitude_e7 / DEGREE);
  }
  flyway_drop_TrackPointList(&track.ok);
  flyway_drop_Store(store);
}
```
Save it as example.c at the top of this project, and run these commands there.
```sh
stet release flyway.stet --lib c -o out
cc -O2 -iquote out example.c out/libflyway.a -pthread -lm -o out/example
out/example
```
After the build's own report, it prints this.
```text
Stopover from hour 0 to hour 48
Flown: 890 km
Track at 1,000 m a pixel:
  Hour 0 at 52.0, 4.0
  Hour 48 at 52.0, 4.0
  Hour 72 at 44.0, 4.0
```
[hosts/c/demo.c](hosts/c/demo.c) is a longer example, which follows a godwit from Alaska to New Zealand. It also shows a trip, a gap, estimated positions, the date line and a track that's fitted into a few points. Run it with `sh hosts/c/run.sh hosts/c/demo.c`.

## The calls
The build writes out/flyway.h, which documents each call and type.

| `flyway_Store_…` | What it does |
|-|-|
| `new(&settings)` | Makes a store, or names a setting that's too low. |
| `add(&store, bird, fixes)` | Adds a burst. If a fix isn't valid, it gives that fix's index and adds nothing. |
| `track(&store, bird, meters_per_pixel)` | Returns a track that's true to within a pixel. It marks gaps, and counts crossings of the date line. |
| `fitted_track(&store, bird, max_points)` | Returns the most detailed track that has at most that many points, and its tolerance in meters. |
| `stopovers(&store, bird)` | Returns each stopover's arrival, departure and center, its number of trips and their total seconds. |
| `trips(&store, bird)` | Returns the trips in time order. Each has its stopover's index, the last fix inside, the first fix back, and the fix farthest from the center, with its meters. |
| `position_at(&store, bird, time)` | Returns a fix or an estimate, or says that the time is in a gap or outside the journey. |
| `distance(&store, bird, from, to)` | Returns the meters flown, and apart from those, the meters across gaps, within stopovers and on trips. A trip's meters include its hops out and back. |
| `set_aside(&store, bird)` | Returns the fixes that are set aside. |
| `birds(&store)`, `fixes(&store, bird)` | Return all that's stored, including the fixes that are set aside. |

Free the store, each list and each fitted track with its `flyway_drop_…` function. Asking about a journey edits the store, so use it from one thread at a time.

**A fitted track** has the smallest tolerance whose track fits, of 0 (every believed fix), 4, 16, 64 m and so on. Up to 262,144 m, that's the same track as `track` gives at that scale. Beyond it the steps go on, as far as 67,108,864 m, which is more than any distance on Earth. If `tolerance_m` is wider than a pixel, ask for more points.

**Periods have to share their ends to add up.** A gap's whole distance counts at the fix after it, so it counts in a period that ends at that fix, and not in one that starts there. Ask for each day from midnight to midnight. Days from 00:00:00 to 23:59:59 leave out the second before each midnight, and with it any gap that ends at midnight, which can be a whole migration.

## Choosing the settings
The first four settings have to be above zero. The last two can't be negative, and an initializer can leave them out. Each limit is exact, with no allowance for a tag's timing or its error, so leave a margin.
- **The top speed,** `max_speed_mps`, should be well over the bird's speed over the ground in the strongest tailwind, such as 40 m/s for a bird that can reach 31. With dense fixes, also add about seven times the tag's error (its standard deviation) divided by the seconds between them. That's 21 m/s for 3 m and a fix each second. The higher it is, the more wrong fixes are believed. But a flight that's just over it is nearly all set aside. With a fix each second, 48 hours at 31 m/s against a top speed of 30 keeps just one of the flight's fixes, and takes an hour off the stopover on each side. A top speed of 40 keeps them all.
- **The gap limit,** `max_gap_s`, should be well over the time between the tag's fixes, such as 13 hours for a 12-hour schedule. With both at 12 hours, and the longest silence left at zero, a bird that sits for 30 days has no stopover if every other fix is a second late. To estimate across a missed fix too, take twice the schedule and a margin. Go no higher than the longest time for which you'd trust an estimate.
- **The radius,** `stopover_radius_m`, should be as large as the whole width of a site, with the tag's scatter, since a stopover starts within the radius of one fix. With a 5 km radius, a bird that roosts and feeds 6 km apart for 20 days has no stopover, and its moves count as flown, unless they're short enough to be allowed as trips.
- **The least time,** `min_stay_s`, is how long a bird has to spend in the circle for that to be a stopover.
- **The longest silence,** `max_stopover_silence_s`, is the longest that a stopover can hold. A silence in the circle of up to that length counts toward the least time, and a longer one ends the stopover, even during a trip. It should be well over the longest that the tag is quiet at rest, with its nights and missed fixes, such as 15 hours for a solar tag with a 14-hour night. It may be above or below the gap limit, and zero means the same as that limit. The bird is taken to have stayed put, so a trip that fits in one such silence isn't noticed.
- **The longest trip,** `max_trip_s`, is the longest that a stopover carries on through, and zero allows none. With trips of about a day allowed, a place that's visited daily can become the center. The time at the roost is then listed as trips, since a rest during a trip is never a stopover of its own.

Allowing a longer silence or a longer trip may split a stopover. It can start the stopover at an earlier fix, which moves its circle, so that later fixes are outside it.

## Limits
- **The store is in memory only.** To keep it, save what `birds` and `fixes` return, and add that again after a restart.
- **Running out of memory aborts the program.** Inside `flyway_TRY` the program carries on, but the store is lost with every bird's fixes, so rebuild it from your saved copy.
- **A fix can't be corrected or taken back.** Another one for the same second is stored beside it, and the old one may stay believed. To remove a fix, make a new store without it.
- **A run of fixes at 0, 0 counts as a silence,** so it can make a gap or end a stopover. Any other fix is ordinary, however near to that place, and an estimate or a stopover's center can still fall there.
- **A dense burst of wrong fixes can displace real ones,** by outnumbering them. At a top speed of 30 m/s, two minutes of wrong fixes, a second apart and 3,000 km away, displace 55 hourly real ones.
- **A wrong fix that the bird could have reached is believed.** If it's outside a stopover's circle, it counts as a trip where trips that long are allowed.
- **Slow, steady travel is a chain of stopovers.** With a 5 km radius and a least time of 48 hours, a bird that drifts 100 m an hour has a new one about every three days.
- **A number of points can be too small for some birds.** `fitted_track` refuses any that can't hold the journey's ends, its stopovers and its gaps. A tag that sleeps past the gap limit each night needs about 730 points a year. For such a bird, ask with a larger number, or by scale.
- **Join a track's points by great circles.** Straight lines on a flat map can be far off. A steady flight from 60°N 160°W to 60°N 110°E is two points even at 1 km a pixel, and a straight line between them passes 870 km south of its midpoint.
- **A very coarse track can go round the other side of the world,** since each step takes the short way. A flight east along the equator from 105°E to 55°W, fitted into two points, goes west and counts no crossing of the date line. Its tolerance is 16,777 km.

## Speed
An upload only stores its new fixes, so sending one again takes no room. After a new fix, the next question about that bird works its journey out again, which takes about 0.7 s for a million fixes, or 5 s if they're all noise and a minute apart. After that, a position takes under a microsecond, and a track or a list of trips takes time in proportion to its fixes. So does a fitted track: of a million fixes, 500 take about 3 microseconds, and all of them 30 ms. A million fixes need up to about 260 MB at the peak.

With six-hour trips allowed, a million fixes that are 30 seconds apart take 0.4 to 3 s, depending on how often the bird comes back to a place without staying.

Journeys that only just miss a setting take a few seconds. We drew hundreds of each of these kinds, all over the globe, and give the slowest.
- A 48-hour flight at or over the top speed took 3 s, with a fix each second and up to 100 m of error.
- A million fixes at two perches just over the radius apart took 2 s, with trips allowed and an error of up to a fifth of the radius, and at most 30 m.
- A million fixes of a sitting bird whose scatter only just spoils each stay took 2 s, with no trips allowed.

These cases take much longer.
- **A flight over the top speed that pauses or turns back, and keeps to the same great circle,** is slow if its fixes are good to under a meter. Thousands of routes are then all but equally short, and each has to be measured. With a fix each second for 48 hours, that took from 11 s to four minutes. With 3 m of error it takes 2 s.
- **A 48-hour flight over the top speed with kilometers of error,** and a fix each second, took up to 25 s.
- **With trips allowed, scatter that's about as wide as the radius can be slow.** A million fixes took 36 s with 600 m of scatter and a radius of 200 m, when every two weeks a silence came just before the least time was reached. A second apart at two perches, with an error of 4 m and a radius of 5 m, they took nearly three minutes. Most such birds take under 10 s.
- **With trips allowed, two perches just over the radius apart are slow if their fixes only scatter across the line between them.** With 3 m of error east and west, and none north and south, a million fixes took 36 s. Longer trips and denser fixes may take longer.
- **With no limit on trips, thousands of stopovers are slow.** A million fixes with 4,167 stopovers took about half a minute.
- **Many fixes that all contradict each other are slow.** A million of noise that are a second apart take a minute or two. A tag whose clock sticks at two times, with 20,000 fixes at each, takes up to 13 s, and twice as many take four times as long.
- **Times that were rounded to the hour or the day are as slow as a stuck clock.** A million fixes took two minutes when they were a second apart and stamped with just the hour, and 47 s when a minute apart and stamped with just the day.
- **A question after every upload is slow.** 10,000 new fixes take 13 s that way, so ask after a run of uploads.

## What's proved
These hold for every call that returns.

**The proofs stop at the geometry.** Measuring the distance between two places is only tested, and so is finding and measuring the fix that's farthest from a step of a track. Each rule about a speed, a circle, a pixel, a tolerance or a distance relies on those.

**Fixes**
- No uploaded fix is lost, an upload doesn't change another bird's fixes, and one that's refused changes nothing.
- Each of a bird's fixes is stored once, and an upload with no new fix changes nothing.
- `birds` and `fixes` give back just what was uploaded, and `set_aside` lists just the fixes that aren't believed.
- An upload is accepted exactly when all of its fixes are in the years 1 to 9999 and have coordinates in range.
- With the same settings, the same fixes give the same stopovers, however they were ordered, split up or repeated, and whatever was asked in between.
- A fix at latitude 0, longitude 0 is always set aside. Adding any number of them changes no track, stopover, trip, position or distance.
- No hop from one believed fix to the next is faster than the top speed.
- If the bird could have flown through all of its fixes that have a position, all of those are believed. Otherwise, which ones are believed is only tested.

**Stopovers**
- Each stopover lasts the least time without counting its trips, and has no trip or silence longer than you allow. Stopovers don't overlap.
- At a stopover, a believed fix is outside the circle exactly when it's on one of that stopover's listed trips. Its number of trips and their seconds match the list.
- A stopover runs on both ways for as long as the bird keeps to its circle, through every trip and silence that you allow, but never into the stopover before it. Where its circle is centered is only tested.
- If the bird goes on from a believed fix to spend the least time within the radius of it, that fix is in some stopover. An allowed trip pauses that count, and never restarts it. But the fix may be at the end of an earlier stopover or on one of its trips, and then the stay may get no stopover of its own. With trips allowed, this rule assumes that a straight line is no longer than the way along the surface, which is only tested.

**Tracks, both by scale and fitted**
- A track has only believed fixes, in time order. It keeps the first and the last, each stopover's arrival and departure, and the fixes on each side of a gap.
- A point is marked exactly when a gap comes before it.
- With its `turns` added, no step of a track is more than 180 degrees of longitude.
- Each believed fix that a track leaves out is within a pixel of the step that replaces it, or for a fitted track, within its tolerance. That says nothing of when the bird was at each part of the step. A scale of 0 leaves none out.
- A fitted track never has more points than you asked for.
- A fitted track is the most detailed of the library's own tracks that fits, and up to 262,144 m it's the one that its tolerance gives as a scale. How few points those tracks have is only tested, and a better choice of points might fit with a smaller tolerance.
- A number of points is refused exactly when it's below 2, or below the number of fixes that every track keeps, and the refusal gives your number. That a large enough one is accepted assumes that no fix is measured as 67,109 km or more from a step, which is only tested.

**Positions and distances**
- A position is estimated only between two believed fixes that are no further apart than the gap limit, even at a stopover. You get no position only in a longer gap, or outside the journey.
- The distance of a period that starts before a journey and takes in all of it counts each hop once, in the first of these that applies: across a gap, on a trip, within a stopover, or flown.

**Settings and safety**
- Settings are accepted exactly when the longest silence and the longest trip aren't negative, and the other four are above zero.
- No index or sum can go out of range, and no call loops forever.

The flyway.h that `stet release` writes lists each call's claims as proved, which test/header.sh checks. (`stet build` proves nothing, so its header lists them all as not proved.)

## What's only tested
The tests in tests/ check a store's answers against separate formulas, on generated journeys all over the globe, each with its own settings. None of the following is proved.
- The distance between two places is tested, and so is which fix is farthest from a step, and by how much.
- Tests check where an estimate lies, and that it and a distance go the short way across the date line.
- They check the distance of a period that starts at or after the first fix, or ends before the last.
- A search of every subset checks that as few fixes as possible are set aside when some have to be. On flights over the top speed, each route also matches, to the last bit, a plain version that tries every pair of fixes.
- Tests check the two facts that the proofs assume. A straight line, with its ends rounded to micrometers, is within a radius whenever the way along the surface is. And no fix is measured as more than half the world from a line.
- A stopover's center is compared with a plain version's.
- Tests check which of a trip's fixes is the farthest, and how far it is.
- That a track is simplified at all is only tested. On short journeys, it has just the points that the textbook Douglas-Peucker keeps. A long, regular zigzag can keep over eight times as many.
- Tests check the order of `birds`, `set_aside` and `trips`, and which fix or setting a refusal names.
- In hosts/c/, tests.c tests the C interface. awkward_shapes.c runs journeys of 200,000 fixes in 13 shapes, with trips allowed and without, each under a time limit. near_misses.c checks that fast flights, pairs of perches and sitting birds, of the sizes under Speed, take under 10 s each.

Five cases that should be impossible are checked at run time, and would abort: an angle out of range, a place at the center of the Earth, a place above its surface, a straight line wider than the Earth, and a journey that wasn't worked out.

To check it all, run `stet prove --thorough`, and then `stet test --thorough --scripts`, which also runs the C programs and the example above. [NOTES.md](NOTES.md) has the finer rules, such as how a stopover's center is chosen.
