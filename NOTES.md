# Notes

## Rules that must always hold
1. Expanding a folded sequence gives exactly the events that were logged, in order, and its first and last times are the real ones.
2. The first record of an unresolved fault survives until that fault is cleared, unless the allowance is full when its turn comes to be carried. A later occurrence is never passed off as the first, in the history or in a tally.
3. A new event is always logged, however many records are being carried, and without the heap. The history has at least the last 252 events.
4. The history is in the order that things happened, even if the clock was set back.
5. A short sequence that repeats for months doesn't push the rest of the history out.
6. The ring fits in two kilobytes, and no call that an appliance makes takes more stack than the README's figure, when it's measured as the README says.
7. A saved ring is either refused whole, or comes back with the same tallies and goes on just as it would have.
8. A tally that isn't partial agrees exactly with everything ever logged, and a partial one never overstates.
9. A fault never loses its tally while it's unresolved, and a fault that was seen is always listed, once.
10. A repair changes no other fault's tally, nor the order of those tallies. The counts that it drops never come back, after a save and a load or in a later tally.
11. An image that was saved before there were tallies still opens. A ring that's loaded from it loses only the oldest records that no longer fit, and its first records are carried as in rule 2.
12. Reading an image shows every record that it holds. It refuses just what loading refuses, for the same reason, and never panics.
13. An appliance that follows the README is never locked out before a fault's third spell. Once it is, it stays so through any other events and restarts, until that fault is cleared and repaired.
14. Once that appliance has saved a repair or the start of a lockout, damage to either one place doesn't undo it. A power cut during that saving leaves the ring from before it or after it.

## Other rules
- A first record and a later occurrence of the same fault count as different events when folding. So the first one stands alone before the fold of its retries, unless the sequence clears the fault each time.
- A repeat that's only partly done is listed as single events after its fold.
- Folds don't nest. Twenty retries and then a reset, over and over, make one fold for each round.
- A fold counts up to 2^26 repeats, and further repeats make a new one.
- Clearing a fault that isn't unresolved is logged, and changes nothing else.
- A carried record counts as overwritten once its fault is cleared.
- For tallies, first, last and earliest go by the order of logging, whatever the times say.
- A partial tally stays partial. Its last time still moves on once its counts have stopped at their limit.
- After the tallies, the faults that have none are listed by code. The report has their heading even if no fault was seen.
- A repair that dropped nothing isn't remembered, so clearing the fault afterward doesn't drop its tally.
- A clearing alone doesn't make its fault count as seen, even in an old image.
