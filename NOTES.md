# Notes

## Open questions
- **Who gives way when the allowance is full?** SPEC.md doesn't say. The first records that are already carried stay, since the oldest is the likeliest original cause. The next one is overwritten, and the history says so for as long as that fault is unresolved. So if the 16 are then cleared, the only fault that's left has no first time.
- **Should longer cycles fold?** SPEC.md says only "short". At an event a minute, a cycle of 8 pushes nothing out in months, but a cycle of 9, or ten retries and then a reset, leaves under 8 hours of history. A retry each minute with one other event each hour leaves 5 days. First records are still carried. Longer or nested folds would change the saved format.
- **Are the sizes right?** SPEC.md gives only the two kilobytes. We chose an allowance of 16 faults, sequences of up to 8 events, 256 fault codes and 256 note codes, and times in 32-bit seconds. Each is part of the saved format.

## Rules that must always hold
1. Expanding a folded sequence gives exactly the events that were logged, in order, and its first and last times are the real ones.
2. The first record of an unresolved fault survives until that fault is cleared, unless the allowance is full when its turn comes to be carried.
3. A new event is always logged, however many records are being carried.
4. The history is in the order that things happened, even if the clock was set back.
5. A later occurrence of a fault is never passed off as its first.
6. A short sequence that repeats for months doesn't push the rest of the history out.
7. The ring fits in two kilobytes, and a saved ring either comes back as it was or is refused.

## Other rules
- A fault's first record is its first since it was last cleared.
- A first record and a later occurrence of the same fault count as different events when folding. So the first one stands alone before the fold of its retries, unless the sequence clears the fault each time.
- Clearing a fault that isn't unresolved is logged, and changes nothing else.
- Clearing a fault removes its carried record at once, which then counts as overwritten.
- A repeat that's only partly done is listed as single events after its fold.
- Folds don't nest. Twenty retries and then a reset, over and over, make one fold for each round.
- A fold counts up to 2^26 repeats, and further repeats make a new one.
- When a fold is the oldest record, all but its last repeat are overwritten at once.
- A damaged image is refused whole. Nothing is salvaged from it.
