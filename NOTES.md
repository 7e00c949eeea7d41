# Notes

## Open questions
None.

## Rules that must always hold
1. No fix that I uploaded is lost, however late it came, and an upload that's refused changes nothing.
2. The same fixes give the same stopovers, in whatever order they were uploaded.
3. Adding fixes at latitude 0, longitude 0 never changes a bird's track, stopovers, positions or distances.
4. A journey never has a jump that the bird couldn't have flown.
5. A bird that crosses the date line goes the short way, and not round the world.
6. A stopover never holds a silence or a trip longer than I allow. The bird is only outside its circle on listed trips, and spends the least time there without counting them.
7. A stopover is never missed or cut short because of a silence or a trip that I allow, and such a trip never restarts its count toward the least time.
8. Whatever silence I allow in a stopover, no position is estimated across a gap longer than my gap limit.
9. Each hop of a journey counts in just one of the four distances, and one across a gap never counts as flown.
10. A track has only real fixes, in time order, and never more than I asked for. It keeps each stopover's arrival and departure, marks just the gaps that are longer than my gap limit, and is true to within a pixel, or the tolerance that comes with it.

## Other rules
**Settings and fixes**
- The settings are fixed when a store is made, so species that need different ones go in different stores. Of several that are too low, a refusal names the first, in the order of their fields.
- A hop at exactly the top speed, a fix at exactly the radius, and a stay, a silence or a trip of exactly its setting all count as meeting it.
- A valid latitude is from -90 to 90, and a valid longitude from -180 to 180. Longitudes from 0 to 360 have to be converted first.
- A bird that has no fixes, or none with a position, has an empty journey, and isn't an error.
- Of several routes through the most fixes, the shortest is believed. It has at most one fix from any one second.
- If no fix can be reached from any other, the earliest is believed. In the same second, that's the one furthest south, and then the one with the lowest longitude.
- A late upload can bring back a fix that was set aside, and can change or remove a stopover that was already reported.

**Stopovers**
- A stopover starts at the first fix in whose circle the bird goes on to reach the least time, with trips allowed. So a stay that only fits a circle around a place where the bird never was isn't one. The search for the next goes on after its departure.
- The stretch runs from that starting fix to the one that reaches the least time. The center is the mean of the stretch's fixes in the starting fix's circle, if the mean's circle holds the starting fix and gives a stopover that spans the stretch and has the least time. Otherwise it's the starting fix.
- Of a trip's fixes that are equally far from the center, the earliest is the farthest. Distances within a micrometer are a tie, since rounding can part equal ones.

**Positions, distances and tracks**
- The Earth is a sphere of radius 6,371,008.8 m, so distances can be 0.6% off. An estimate assumes a steady speed along the great circle.
- A period that cuts a hop gets its share of the distance, unless the hop is a gap.
- A track by scale has the largest of a fitted track's tolerances that's at most a pixel, and at most 262,144 m. A scale that's negative or isn't a number is refused.
