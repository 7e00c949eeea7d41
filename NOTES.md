# Notes

## Open questions
- **Should the store keep its data on disk?** SPEC.md doesn't say. It's in memory, and the C program can read every fix back, save it, and add it again after a restart.
- **Which end of an impossible jump is wrong?** SPEC.md doesn't say. The library believes as many fixes as it can. So if a faulty tag sends more wrong fixes that agree with each other than right ones over the same hours, the wrong ones win.
- **Did a bird stay put while its tag was silent?** We assume not, since it could have migrated and come back. A gap longer than the limit ends a stopover.

## Rules that must always hold
1. No fix that I uploaded is lost, however late it came, and an upload that's refused changes nothing.
2. The same fixes give the same stopovers, in whatever order they were uploaded.
3. A journey never has a jump that the bird couldn't have flown.
4. At a stopover, the bird really stayed within the small area for long enough.
5. A simplified track has only real fixes, in time order, and keeps each stopover's arrival and departure.
6. No position is estimated across a gap longer than the limit that I chose.
7. A bird that crosses the date line goes the short way, and not round the world.
