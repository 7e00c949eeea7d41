# Notes

## Open questions
None.

## Rules that must always hold
1. No fix that I uploaded is lost, however late it came, and an upload that's refused changes nothing.
2. The same fixes give the same stopovers, in whatever order they were uploaded.
3. A journey never has a jump that the bird couldn't have flown.
4. At a stopover, the bird is only outside the circle on listed trips, none longer than I allow, and spends the least time there without counting them.
5. A simplified track has only real fixes, in time order, and keeps each stopover's arrival and departure.
6. Whatever silence I allow in a stopover, no position is estimated across a gap longer than my gap limit.
7. A bird that crosses the date line goes the short way, and not round the world.
8. A track is true to within a pixel, or the tolerance that comes with it, and marks just the gaps that are longer than my gap limit.
9. Each hop of a journey counts in just one of the four distances, and one across a gap never counts as flown.
10. Adding fixes at latitude 0, longitude 0 never changes a bird's track, stopovers, positions or distances.
11. A stopover never holds a silence longer than the one that I allow, and is never missed or cut short because of one that I allow.
12. A trip that I allow never ends a stopover, or restarts its count toward the least time.
13. A track that I'm given never has more points than I asked for.

## Other rules
- The store is in memory only. The C program can read every fix back, save it, and add it again after a restart.
- A valid fix is in the years 1 to 9999, at latitude -90 to 90 and longitude -180 to 180. Longitudes from 0 to 360 have to be converted first.
- The settings are fixed when a store is made, and the first four have to be above zero. Species that need different ones go in different stores.
- The fifth setting is the longest silence within a stopover, which may be above or below the gap limit. Zero means the gap limit, and a negative one is refused by name, after the other four are checked.
- The sixth setting is the longest trip. Zero allows none, and a negative one is refused by name, after the other five are checked.
- A bird that has no fixes, or none with a position, has an empty journey, and isn't an error.
- A fix that's sent twice counts once, and is stored once. Of different fixes in the same second, at most one is believed.
- Of the fixes that have a position, the believed ones are the most that a bird could fly through at the top speed, and of several such choices, the shortest route. So a dense burst of wrong fixes can displace real ones. The speed has no allowance for a tag's error.
- If none of them can be reached from any other, the earliest is believed. In the same second, that's the one furthest south, and then the one with the lowest longitude.
- A wrong fix that the bird could have reached, such as one alone in a long silence, is believed.
- Fixes that are set aside count for nothing else, so they neither close a gap nor end a stopover. A late upload can bring one back, and can change or remove a stopover that was already reported.
- A trip is a run of believed fixes outside a stopover's circle, between two inside it, at any distance. It lasts from the last fix inside to the first one back, and that time doesn't count toward the least time. A bird that isn't back yet has departed.
- A stopover starts at the first fix in whose circle the bird goes on to reach the least time, with trips allowed. The stretch runs up to the fix that reaches it.
- The center is the mean of the stretch's fixes in that circle, if the mean's circle holds the starting fix and gives a stopover that spans the stretch and has the least time. Otherwise it's the starting fix.
- From the starting fix, a stopover extends both ways in its center's circle, through allowed trips, but never into the stopover before it. A silence that's too long ends it, also during a trip. The search goes on after its departure, so a rest during a trip is never a stopover of its own.
- Allowing a longer silence or a longer trip may move a circle, and so split a stopover.
- A stay that only fits a circle around a place where the bird never was isn't a stopover. So the radius should be the whole width of a site, with the tag's scatter.
- A trip's farthest fix is measured from the stopover's center, and is the earliest on a tie. Distances within a micrometer are a tie, since rounding can part equal ones.
- All of a trip's hops count as on trips, including those out and back, unless they're gaps.
- A gap is a silence over the gap limit, also inside a stopover or a trip. It has no estimate, every track marks it, and its distance counts only as across gaps.
- A silence of exactly the gap limit isn't a gap. One of exactly the longest silence doesn't end a stopover, and between two fixes in its circle, counts toward its least time. A hop at exactly the top speed, a fix at exactly the radius, a stay of exactly the least time and a trip of exactly the longest all count.
- The Earth is a sphere of radius 6,371,008.8 m, so distances can be 0.6% off. An estimate assumes a steady speed along the great circle.
- A period that cuts a hop gets its share of the distance, unless the hop is a gap.
- A track's points are joined by great circles, and straight lines on a flat map can be far off.
- There are 14 levels of detail: every believed fix, and then tolerances from 4 m to 67,109 km in steps of four. The last is more than any distance on Earth, so a further step would drop nothing.
- A track by scale uses the coarsest level whose tolerance is at most a pixel, and at most 262 km. A scale that's negative or isn't a number is refused.
- A track with a point limit uses the finest level that fits, and never drops a stopover or a gap in order to fit. A limit that's below 2, or that no level fits, is refused, and the refusal gives that limit.
- A track counts the date-line crossings of its own steps. So if one step stands for a flight of over 180 degrees of longitude, its count can differ from a finer track's.
- Every level keeps the first and last believed fixes, and those on each side of a gap.
