# Reviews

## 2027-01-08, at 8d3f4a8
**No bug found.**

### What was tried
All of it went through a separate program that imports the package.
- 9 million generated events and repairs, with the printed report checked against the full log by a separately written model. They had equal times, a clock that's set back or wraps, gaps at each size's edge, and about 60 different faults at most. A save and a load after every step changed no answer, and no byte of the final image.
- 500 images written by the version before tallies (ecfd120), each opened, logged to and repaired.
- All 5,295 shapes of a sequence of 1 to 8 events, repeated 500 times after other repeats. Each became a fold of at least 498.
- One fault logged 2^32 times. Its tally stopped at the limit and became partial, and a note from before survived.
- Saves torn at every byte, over blank, old and new images, and images that were cut short or doubled. Only whole ones were accepted. None of 20,000 forged images caused a panic.
- The demo, and a release of the README's example from another project.

### For the owner to decide
Each of these follows from README.md or NOTES.md, was seen, and could hurt a user. "Noise" is 800 notes, a second apart, that don't fold.
1. **A repair that's recorded before the clearing doesn't end a lockout.** Log three spells of fault 24, leave the third unresolved, record its repair, and then clear it. The repair returns false, as it does for a fault with no tally, and the tally still has 3 spells. A locked-out appliance is likely to be in just this state. This is the open question in NOTES.md.
2. **A lockout can end with no repair.** Log and clear fault 24 three times, and then faults 1 to 16 once each. Fault 24 has lost its tally, so the README's lockout test turns false, and its next occurrence is spell 1. The README only warns that a lockout can come late or not at all.
3. **Clearing and then repairing, as the README advises, can erase the original cause.** Log fault 24 at 10, and then noise, so that it's carried. Clear it, and record the repair. The clearing removes the carried record and the repair drops the tally, so nothing says when it began. If the wrong part was replaced, the next technician can't see that time.
4. **A 17th unresolved fault loses its first time for good.** Log faults 1 to 17, then noise, and clear 1 to 16. The only unresolved fault is 17, with "first record lost" and no tally.
5. **A cycle of nine events flushes the history.** Log note 99, and then 100 rounds of eight retries and a reset. Nothing folds, and note 99 is gone.
6. **A fold's count is overwritten all at once.** Log 100,000 repeats of two notes, and then 753 other notes, a second apart. The report has "199,998 events overwritten" and two single notes, with no sign that they had been repeating.
