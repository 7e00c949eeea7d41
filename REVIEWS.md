# Reviews

## 2027-01-08, at 40b40aa
I found no wrong answer, lost fix or panic. I found one bug, which is in speed, on a narrow kind of input.

Unless others are given, the settings are 30 m/s, a gap limit of 12 hours, a radius of 5 km, a least time of 48 hours, and 0 for the longest silence and trip.

### Bug: with no trips allowed, a bird that sits still can take minutes
- **Input.** The radius is 20 m and the least time is 7 days. A bird sits at 10°N 10°E for 23 days, with a fix every second, which is 2,000,000 fixes. Each has its own normal error north and east, with a standard deviation of 4.1 m. Ask for its stopovers.
- **Right answer.** One stopover, in a second or two, since README.md gives about 0.7 s for a million fixes. None of its slow cases applies: no trips are allowed, and only 4 fixes are set aside. With `max_trip_s` at 1, which no trip can meet, the same fixes take 2 s.
- **What it did.** It gave the stopover after **128 s** of processor time. The first million fixes take 62 s, against 0.9 s with `max_trip_s` at 1.
- **How narrow it is.** It needs dense fixes, and a radius of 4 to 5 times the error. A million fixes took 18 s with a least time of 48 hours (error 4.5 m), 17 s when 5 seconds apart (4.45 m), and 0.9 s with a radius of 30 m (4.2 m).

### For the owner to decide
These follow from rules or limits in README.md and NOTES.md, so I don't count them as bugs. I saw each one, and each could hurt a user.
1. **A bird can be missing from the overview map.** A tag that sleeps 14 hours a night for a year is refused at 500 points and at 729, though the bird never moves. The refusal doesn't say that 730 would do. This is the open question in NOTES.md.
2. **Wrong fixes can displace real ones.** A bird sits for 100 hourly fixes. At hour 50, add 120 wrong ones, a second apart and 3,000 km away. Then 55 real fixes are set aside, and the stopover is gone.
3. **One wrong fix that the bird could have reached is believed.** One that's 56 km off, in the middle of a 60-hour stay, removes the stopover and adds 111 km flown. With trips allowed, it's a trip. One that's dated 20 years ahead becomes the end of every track, and added 13,762 km across gaps.
4. **A tag's scatter can count as flight.** The bug's first million fixes give no stopover, and 7,208 km flown by a bird that never moved. A bird that roosts and feeds 6 km apart for 20 days has no stopover either, and 234 km flown.
5. **A flight just over the top speed is set aside.** With a fix each second, ten hours at 32 m/s between two rests set aside 38,399 fixes, which is more than the flight has.
6. **A long rest can be listed only as a trip.** A bird is seen once at A, rests 198 hours at B, 56 km away, and then 59 hours at A. That's two stopovers, but with 10-day trips allowed, just one, at A. Likewise with 24-hour trips, a place that's visited 4 hours a day became the center, and the roost became 19 trips.
7. **A stopover can take the first fix of the next, which is then missed.** At 4°E, hours 0 to 48 are at 52°N, hour 49 at 52.04°N, and hours 50 to 97 at 52.07°N. The only stopover is hours 0 to 49, though hours 49 to 97 alone give one.
8. **Allowing a longer silence or trip can split a stopover.** On the equator, hours 14, 28, 40, 52, 64 and 76 are at 10.02, 10.05, 10.01, 10.08, 10.06 and 10.04°E. That's one stopover, from 28 to 76. With 14-hour silences allowed, it's two: 14 to 40, and 52 to 76.
9. **A fitted track can be much coarser than it need be.** Take a zigzag of 200 legs, each 0.2° north or south and 0.01° east, with 24 fixes a leg. Its 201 corners are true to 1 m, but room for 500 gives 429 points and 1,024 m. With 730 legs of 720 fixes, the 4 m track has 6,071 points.
10. **A tolerance is about a track's shape, and not its times.** A year of daily flights, 20 km out and back on one line, is 3 points at 4 m. A map that animates those points would mislead.
11. **A coarse track can lose a crossing of the date line.** A flight east from 105°E to 55°W, in 2 points, goes west. A full circuit at 55°S, in 3 points, counts no crossing.
12. **Running out of memory in a question loses the whole store,** even inside `flyway_TRY`.
13. **Some other uses are slow.** Asking after each of 10,000 uploads took 28 s on a busy machine, and two stuck clock times with 20,000 fixes each took 9 s. With no limit on trips, a million fixes with 4,167 stopovers took 27 s.

### What I tried
All of it ran against the released C library, from callers that aren't committed.
- The ticket's seven cases, and the demo under the address sanitizer.
- Some 47,000 random journeys against a separate model of NOTES.md, for the believed fixes, stopovers, trips, positions, distances of any period, and fitted tracks at every number of points. They took in the poles, the date line, the years 1 and 9999, tied times, wild fixes, fixes at 0, 0, and settings from 1 to the largest 64-bit number. Uploads were shuffled, repeated, and mixed with questions and refused uploads. Nine differed, all with a 1 m radius, where the model rounded a center a centimeter the other way.
- Opposite points of the Earth, a stay on a pole, longitudes that alternate between 180 and -180, odd scales, and 100,000 birds in one store.
- Some 65 timed journeys of up to two million fixes, varying the shape, spacing, radius, least time and longest trip. A fitted track of up to 500 points always took under 3 microseconds. A million fixes peaked at 276 MB, with 500,000 stopovers, a little over README.md's figure.
