# Reviews

## 2027-01-08, at 40b40aa
I found no wrong answer, lost fix or panic. I found one bug, which is in speed, on a narrow kind of input.

Unless others are given, the settings are 30 m/s, a gap limit of 12 hours, a radius of 5 km, a least time of 48 hours, and 0 for the longest silence and trip.

### Bug: with no trips allowed, a bird that sits still can take minutes
- **Input.** The radius is 20 m and the least time is 7 days. A bird sits at 10°N 10°E for 23 days, with a fix every second, which is 2,000,000 fixes. Each has its own normal error north and east, with a standard deviation of 4.1 m. Ask for its stopovers.
- **Right answer.** One stopover, in a second or two, since README.md gives about 0.7 s for a million fixes. None of its slow cases applies: no trips are allowed, and only 4 fixes are set aside. With `max_trip_s` at 1, which no trip can meet, the same fixes take 2 s.
- **What it did.** It gave the stopover after **128 s** of processor time. The first million fixes take 62 s, against 0.9 s with `max_trip_s` at 1.
- **How narrow it is.** It needs dense fixes, and a radius of 4 to 5 times the error. A million fixes took 18 s with a least time of 48 hours (error 4.5 m), 17 s when 5 seconds apart (4.45 m), and 0.9 s with a radius of 30 m (4.2 m).

### For the owner to decide
These follow from rules or limits in README.md and NOTES.md, so I don't count them as bugs. I saw each one, and each could hurt a user.
1. **A bird can be missing from the overview map.** A tag that sleeps 14 hours a night for a year is refused at 500 points and at 729, though the bird never moves. The refusal doesn't say that 730 would do. This is the open question in NOTES.md.
2. **Wrong fixes can displace real ones.** A bird sits for 100 hourly fixes. At hour 50, add 120 wrong ones, a second apart and 3,000 km away. Then 55 real fixes are set aside, and the stopover is gone.
3. **One wrong fix that the bird could have reached is believed.** One that's 56 km off, in the middle of a 60-hour stay, removes the stopover and adds 111 km flown. With trips allowed, it's a trip. One that's dated 20 years ahead becomes the end of every track, and added 13,762 km across gaps.
4. **A tag's scatter can count as flight.** The bug's first million fixes give no stopover, and 7,208 km flown by a bird that never moved. A bird that roosts and feeds 6 km apart for 20 days has no stopover either, and 234 km flown.
5. **A flight just over the top speed is set aside.** With a fix each second, ten hours at 32 m/s between two rests set aside 38,399 fixes, which is more than the flight has.
6. **A long rest can be listed only as a trip.** A bird is seen once at A, rests 198 hours at B, 56 km away, and then 59 hours at A. That's two stopovers, but with 10-day trips allowed, just one, at A. Likewise with 24-hour trips, a place that's visited 4 hours a day became the center, and the roost became 19 trips.
7. **A stopover can take the first fix of the next, which is then missed.** At 4°E, hours 0 to 48 are at 52°N, hour 49 at 52.04°N, and hours 50 to 97 at 52.07°N. The only stopover is hours 0 to 49, though hours 49 to 97 alone give one.
8. **Allowing a longer silence or trip can split a stopover.** On the equator, hours 14, 28, 40, 52, 64 and 76 are at 10.02, 10.05, 10.01, 10.08, 10.06 and 10.04°E. That's one stopover, from 28 to 76. With 14-hour silences allowed, it's two: 14 to 40, and 52 to 76.
9. **A fitted track can be much coarser than it need be.** Take a zigzag of 200 legs, each 0.2° north or south and 0.01° east, with 24 fixes a leg. Its 201 corners are true to 1 m, but room for 500 gives 429 points and 1,024 m. With 730 legs of 720 fixes, the 4 m track has 6,071 points.
10. **A tolerance is about a track's shape, and not its times.** A year of daily flights, 20 km out and back on one line, is 3 points at 4 m. A map that animates those points would mislead.
11. **A coarse track can lose a crossing of the date line.** A flight east from 105°E to 55°W, in 2 points, goes west. A full circuit at 55°S, in 3 points, counts no crossing.
12. **Running out of memory in a question loses the whole store,** even inside `flyway_TRY`.
13. **Some other uses are slow.** Asking after each of 10,000 uploads took 28 s on a busy machine, and two stuck clock times with 20,000 fixes each took 9 s. With no limit on trips, a million fixes with 4,167 stopovers took 27 s.

### What I tried
All of it ran against the released C library, from callers that aren't committed.
- The ticket's seven cases, and the demo under the address sanitizer.
- Some 47,000 random journeys against a separate model of NOTES.md, for the believed fixes, stopovers, trips, positions, distances of any period, and fitted tracks at every number of points. They took in the poles, the date line, the years 1 and 9999, tied times, wild fixes, fixes at 0, 0, and settings from 1 to the largest 64-bit number. Uploads were shuffled, repeated, and mixed with questions and refused uploads. Nine differed, all with a 1 m radius, where the model rounded a center a centimeter the other way.
- Opposite points of the Earth, a stay on a pole, longitudes that alternate between 180 and -180, odd scales, and 100,000 birds in one store.
- Some 65 timed journeys of up to two million fixes, varying the shape, spacing, radius, least time and longest trip. A fitted track of up to 500 points always took under 3 microseconds. A million fixes peaked at 276 MB, with 500,000 stopovers, a little over README.md's figure.

## 2027-01-08, a second review, at 47b6986
I looked where the first review didn't, and found no wrong answer, lost fix or panic. I found two more bugs, both in speed and both narrow. The settings are as above, and times are processor time, with up to four runs at once.

### Bug 1: a long flight just over the top speed takes minutes
- **Input.** A bird rests at 0°N 10°E with hourly fixes. From hour 72 it flies east at 31 m/s for 48 hours, with a fix every second and a normal error of 3 m north and east. Then it rests for 72 hours, with hourly fixes. That's 172,945 fixes. Ask for its stopovers.
- **Right answer.** Two stopovers, in seconds. README.md does warn that fixes which contradict each other cost more, but it gives a minute for a million of pure noise. This is a sixth as many, from a working tag in a tailwind.
- **What it did.** It gave them after **271 s**. With no error in the fixes, flights of 6, 12 and 24 hours took 5, 21 and 91 s. With a top speed of 40 m/s, that last one took 0.06 s.
- **How narrow it is.** The speed has to stay just over the limit. With the 3 m error, 24 hours took 57 s at 32 m/s, 27 s at 35 m/s, and 7 s when it swung between 27 and 35.

### Bug 2: with trips allowed, two perches a centimeter over the radius apart take minutes
- **Input.** Six-hour trips are allowed. There are a million fixes, 30 seconds apart, all at 10°E. Every 40 hours the latitude switches between 10°N and 10.0449661°N, which are 5,000.01 m apart. Ask for the stopovers.
- **Right answer.** None, in the 0.4 to 3 s that README.md gives for this spacing and trip limit. The slowest that it knows of is 36 s.
- **What it did.** It gave none after **268 s**. With the second perch at 10.0449664°N, 3 cm further, it took 0.6 s. With fixes 5 seconds apart, I stopped it after **580 s**, against 0.6 s with no trips allowed.
- **How narrow it is.** It needs that coincidence, and a tag that repeats its exact position at rest. With 1 m of scatter it took 0.9 s. Round numbers can hit it, though. With a 20 m radius, one-hour trips and fixes 5 seconds apart, perches at 10°N and 10.00018°N also ran past 580 s, and 10.00019°N took 0.6 s.

### For the owner to decide
These follow from the stated rules, and aren't in the list above. I saw each one.
1. **A fix can't be corrected or taken back.** A fix at 0°N 10.5°E, on a flight along the equator, was sent again for the same second at 0.3°N. The old one stayed believed, since its route is shorter. And 101 hourly fixes filed under the wrong bird set aside all 100 of its own, and moved its stopover from the Netherlands to Spain. Removing fixes takes a new store.
2. **Daily totals can miss a whole migration.** A bird is seen at midnight, and next at midnight 90 days later, 4,797 km away. Days asked for as 00:00:00 to 23:59:59 add up to 0 km across gaps. From midnight to midnight, they add up to all of it. A gap counts in the period that ends at its last fix, and not in one that starts there, which neither README.md nor the header's comment spells out.
3. **A second's jitter can remove a stopover.** A bird sits for 30 days, with a fix every 12 hours, which is the gap limit. If every other fix is a second late, there's no stopover, and a fitted track needs all 61 points. Nothing advises leaving a margin over the tag's schedule.
4. **A tag that reports "no position" counts as silent.** Twelve hourly fixes at 0, 0 in the middle of a 72-hour stay leave no stopover.
5. **A tag that repeats a stale position displaces real fixes.** In a steady hourly flight, 50 repeats of the last position were believed, and 26 real fixes were set aside. Then 2,836 km counted as across gaps.
6. **Slow, steady travel is a chain of stopovers.** Drifting 100 m an hour for 100 days gave 32 stopovers, and 5 of the 240 km as flown.
7. **Times that were rounded down are slow.** A million fixes of a sitting bird took 277 s when a second apart and stamped with just the hour, and 105 s when a minute apart and stamped with just the day. This is README.md's stuck clock, from a likelier cause.

### What I tried
All of it ran against the released C library, from callers that aren't committed.
- **The ticket's promise that no other answer changes.** On 1,500 generated journeys of up to 100,000 fixes, it matched a build of fc6e66a bit for bit, in tracks at 30 scales, stopovers, trips, fixes set aside, estimates and distances.
- **Tolerances on long journeys.** In 2,481 fitted tracks, from 300 journeys of up to 100,000 fixes with circling and back-and-forth flights, no fix was beyond the tolerance by a separate formula in extended precision.
- **Answers that should agree,** on 2,000 journeys. Mirroring them, turning them round the globe and moving them in time kept their stopovers and distances. Periods that share their ends added up to the whole, and the believed fixes alone gave the same stopovers.
- **The C boundary.** I overwrote returned lists, kept them after freeing the store, fed them back in, rebuilt a store from them, and passed a null, empty burst. I ran eight threads on 96 KB stacks with a store each, and eight sharing one under a lock. Valgrind found no error or leak in those. A fork, each rounding mode, floating-point traps and a C++ caller worked too, and the heap didn't grow over 60 stores.
- **Some 250 more timed journeys,** most of a million fixes and two of ten million. They took in wandering in a home range under varied settings (16 s at worst), up to 50 fixes a second, and 100 tags under one number. Patterned bird numbers and upload orders cost nothing to speak of.
