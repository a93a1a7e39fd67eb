# Notes

## Open questions
- **Should a lock code count among the 16 different faults?** The ticket on lockouts allows one to be late with more than 16, lets codes be set aside, and leaves the rules for tallies as they are. By those rules a lock code takes a tally until its repair. So with 16 real faults in use, the first lockout is on time, but it can take the place of another fault's tally and delay that one's. The README says so.

## Rules that must always hold
1. Expanding a folded sequence gives exactly the events that were logged, in order, and its first and last times are the real ones.
2. The first record of an unresolved fault survives until that fault is cleared, unless the allowance is full when its turn comes to be carried.
3. A new event is always logged, however many records are being carried, and without the heap. The history has at least the last 240 events.
4. The history is in the order that things happened, even if the clock was set back.
5. A later occurrence of a fault is never passed off as its first.
6. A short sequence that repeats for months doesn't push the rest of the history out.
7. The ring fits in two kilobytes, and a saved ring either comes back as it was or is refused. It has the same tallies, and goes on just as it would have.
8. A tally that isn't partial agrees exactly with everything ever logged. A partial one never overstates, and its start is never passed off as the fault's first.
9. A fault never loses its tally while it's unresolved, and a fault that was seen is always listed, once.
10. An image that was saved before there were tallies still opens. A ring that's loaded from it loses only the oldest records that no longer fit, and its first records are carried as in rule 2.
11. A repair changes no other fault's tally, nor the order of those tallies.
12. A dropped tally's counts never come back, after a save and a load or in the next tally to take its place.
13. Reading an image shows every record that it holds. It refuses just what loading refuses, for the same reason, and never panics.
14. An appliance that follows the README is never locked out before a fault's third spell. Once it is, it stays so through any other events and restarts, until that fault is cleared and repaired.
15. Once that appliance has saved a repair or the start of a lockout, damage to either one place doesn't undo it. A power cut during that saving leaves the ring from before it or after it.
16. No call that an appliance makes takes more stack than the README's figure, when it's measured as the README says.

## Other rules
- The sizes are settled: an allowance of 16 faults, 16 tallies, 256 fault codes, 256 note codes and times in 32-bit seconds. A cycle of more than 8 events doesn't fold.
- When the allowance is full, the records that are already carried stay. The next one is overwritten, and the history says so for as long as that fault is unresolved.
- A fault's first record is its first since it was last cleared.
- A first record and a later occurrence of the same fault count as different events when folding. So the first one stands alone before the fold of its retries, unless the sequence clears the fault each time.
- Clearing a fault that isn't unresolved is logged, and changes nothing else.
- Clearing a fault removes its carried record at once, which then counts as overwritten.
- A repeat that's only partly done is listed as single events after its fold.
- Folds don't nest. Twenty retries and then a reset, over and over, make one fold for each round.
- A fold counts up to 2^26 repeats, and further repeats make a new one.
- When a fold is the oldest record, all but its last repeat are overwritten at once.
- A damaged image is refused whole. Nothing is salvaged from it.
- A tally counts a fault's occurrences, folded or not, and its spells, each from a first record to its clearing. Notes and clearings change no tally. First, last and earliest go by the order of logging.
- A fault without a tally takes a free place, or else that of the resolved fault whose last occurrence was earliest. If all 16 are unresolved it gets none, and tries again at its next occurrence.
- A tally that's started for a fault that was already seen is partial for good. It counts from that occurrence, as 1 time in 1 spell.
- Each count stops at 4,294,967,295, and a tally that would pass that becomes partial. Its last time still moves on.
- Tallies are listed latest last occurrence first, and then the faults without one, by code. The report always has their heading.
- A repair logs its note like any other, and nothing else, without the heap. It doesn't clear its fault, or make it count as seen.
- A repair drops its fault's tally if the fault is resolved, and says whether it dropped one. The place is then free, and the fault is still seen, so its next tally is partial.
- A repair of an unresolved fault logs the note, keeps the tally, and says that none was dropped.
- A repair that dropped nothing isn't remembered, so clearing the fault afterward doesn't drop its tally.
- An old image opens with no tallies. The faults that are unresolved in it, or occur in its history as saved, count as seen. A clearing alone doesn't show that its fault was seen. From then on every tally is partial, and the heading says "at least".
- A ring is always saved in the new format, which the version before tallies refuses.
