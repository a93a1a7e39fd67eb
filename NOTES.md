# Notes

## Open questions
- **Who gives way when the allowance is full?** SPEC.md doesn't say. The first records that are already carried stay, since the oldest is the likeliest original cause. The next one is overwritten, and the history says so for as long as that fault is unresolved.
- **Are the sizes right?** SPEC.md gives only the two kilobytes. We chose an allowance of 16 faults, sequences of up to 8 events, 256 fault codes and 256 note codes, and times in 32-bit seconds. Each is part of the saved format.

## Rules that must always hold
1. Expanding a folded sequence gives exactly the events that were logged, in order, and its first and last times are the real ones.
2. The first record of an unresolved fault survives until that fault is cleared, unless the allowance is full when its turn comes to be carried.
3. A new event is always logged, however many records are being carried.
4. The history is in the order that things happened, even if the clock was set back.
5. A later occurrence of a fault is never passed off as its first.
6. A short sequence that repeats for months doesn't push the rest of the history out.
7. The ring fits in two kilobytes, and a saved ring either comes back as it was or is refused.
