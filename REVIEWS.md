# Reviews

## 2027-01-08, at 8d3f4a8
**No bug found.**

### What was tried
All of it went through a separate program that imports the package.
- 9 million generated events and repairs, with the printed report checked against the full log by a separately written model. They had equal times, a clock that's set back or wraps, gaps at each size's edge, and about 60 different faults at most. A save and a load after every step changed no answer, and no byte of the final image.
- 500 images written by the version before tallies (ecfd120), each opened, logged to and repaired.
- All 5,295 shapes of a sequence of 1 to 8 events, repeated 500 times after other repeats. Each became a fold of at least 498.
- One fault logged 2^32 times. Its tally stopped at the limit and became partial, and a note from before survived.
- Saves torn at every byte, over blank, old and new images, and images that were cut short or doubled. Only whole ones were accepted. None of 20,000 forged images caused a panic.
- The demo, and a release of the README's example from another project.

### For the owner to decide
Each of these follows from README.md or NOTES.md, was seen, and could hurt a user. "Noise" is 800 notes, a second apart, that don't fold.
1. **A repair that's recorded before the clearing doesn't end a lockout.** Log three spells of fault 24, leave the third unresolved, record its repair, and then clear it. The repair returns false, as it does for a fault with no tally, and the tally still has 3 spells. A locked-out appliance is likely to be in just this state. This is the open question in NOTES.md.
2. **A lockout can end with no repair.** Log and clear fault 24 three times, and then faults 1 to 16 once each. Fault 24 has lost its tally, so the README's lockout test turns false, and its next occurrence is spell 1. The README only warns that a lockout can come late or not at all.
3. **Clearing and then repairing, as the README advises, can erase the original cause.** Log fault 24 at 10, and then noise, so that it's carried. Clear it, and record the repair. The clearing removes the carried record and the repair drops the tally, so nothing says when it began. If the wrong part was replaced, the next technician can't see that time.
4. **A 17th unresolved fault loses its first time for good.** Log faults 1 to 17, then noise, and clear 1 to 16. The only unresolved fault is 17, with "first record lost" and no tally.
5. **A cycle of nine events flushes the history.** Log note 99, and then 100 rounds of eight retries and a reset. Nothing folds, and note 99 is gone.
6. **A fold's count is overwritten all at once.** Log 100,000 repeats of two notes, and then 753 other notes, a second apart. The report has "199,998 events overwritten" and two single notes, with no sign that they had been repeating.

## 2027-01-08, at 31662ae
**No bug found.** This review looked where the one above didn't.

### What was tried
All of it went through callers that aren't committed.
- 5 million generated events and repairs, with up to all 256 fault codes, and sequences that were rotated, cut short or changed by one event. 26,000 reports were compared with a separately written model, for just where each fold starts and ends, each tally, and the order of the `unresolved` and `untallied` lists. `expand` gave the end of the full log.
- A fold of each length from 1 to 8, at five sizes of gap, as its count passed 16, 32, 2^15, 2^16, 2^25 and the limit of 2^26. These began from images made by hand. A restart after every event changed nothing.
- 200 lives on four earlier versions (2b67697, 2652256, ecfd120 and a3bc3de). Their images all open. The version before repairs prints the same report for an image that has repairs.
- 27,000 images with pages written out of order, a page erased, or flash written without an erase. All were refused.
- An importer built as JavaScript, as WebAssembly and with `--dev`. Over 500,000 events, each gave the native build's reports and images, byte for byte.
- The benchmark, which took 11 to 129 ns an event here, and varied by over half between runs. The version before repairs was no faster, so repairs aren't why it's slower than the README says.

### For the owner to decide
Each of these was seen, breaks no written rule, and could hurt a user. The six above are still open.

7. **The new reader shows less of an old image than the old reader does.** With the version before tallies, log fault 24 at 10, 100,000 repeats of two notes, cleared 24, and noise. The old reader prints all of it. The new one prints "fault 24, no tally" and "200,044 events overwritten", though they're all still in the image. With faults 1 to 17 and then noise, the old reader gives fault 17's first time, and the new one says "first record lost". The README tells technicians to update their reader, and nothing in the report says that opening the image is what dropped these.
8. **One note an hour lets a retry flush the history in five days.** Log note 99, and then [note 1, fault 3, note 2] each minute, with note 50 once an hour. Each hour makes a fold of its own, and note 99 is gone by day 5. With note 50 once a day, it's gone by day 107. A heartbeat or a daily self-test is enough to lose the benefit of rule 6.
9. **A fault can come back any number of times and never lock out.** Log and clear faults 1 to 17 in turn, 1,000 times. Each takes the place of the next one due, so no tally ends with more than 1 spell. Or leave faults 1 to 16 unresolved, and log and clear fault 24 100 times. It has no tally, though the history shows all 100.
10. **One bad bit can undo a repair.** Log and clear fault 24 three times, and save to one place. Record the repair, and save to the other. Flip a bit of the second image. It's refused, so the README's startup takes the first, which has 3 spells and no sign of the visit. Saving to both places after a repair would avoid that, and the README doesn't advise it.
11. **Saving only the changed bytes doesn't spread the wear.** Over 2,000 notes, saved one by one to two places in turn, no byte of the tape changed more than 6 times. But the checksum's bytes and the low byte of `logged` changed in over 99% of the saves. So an EEPROM wears out about as soon as if it were written whole, which the comment at the top of image.stet doesn't suggest.
12. **`load` and `save` take more stack than the ring's own size.** In a small importer built for C, the compiler puts the calls at about 7.5 KB and 5.6 KB, and `log` at 0.6 KB. The README gives only "two kilobytes" and "no heap", so firmware that's sized from it could overflow its stack at startup.

## What the owner decided
Findings 2, 7, 10, 11 and 12 have been dealt with. Finding 1 stands, and the README's appliance clears a fault before it repairs it. The others stand as limits.
