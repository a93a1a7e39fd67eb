# faultring
A two-kilobyte event log for an appliance. It folds repeating sequences into counts, and carries the first record of each unresolved fault forward, so the original cause survives months of noise.

Add it with `stet add path/to/faultring appliance/faultring`, and then:

```stet
import appliance/faultring { Ring }

fn main() {
  // In the appliance. Each event has a code from 0 to 255, and a time in seconds.
  var ring = Ring.new()
  ring.log(:fault(24), 10)
  for minute in u32(1)..=100_000 {
    ring.log(:note(1), 60 * minute)
    ring.log(:note(2), 60 * minute + 5)
  }

  image = ring.save()  // These 2,048 bytes are for your EEPROM or flash.

  // On the technician's laptop.
  Console.print("{Ring.load(image).history()}")
}
```
```text
Unresolved faults: 1
  fault 24, since day 0 00:00:10
History, oldest first:
  day 0 00:00:10  fault 24
  day 0 00:01:00  100,000 x [note 1, note 2] until day 69 10:40:05
```

demo/main.stet follows a dishwasher through most of a year, with named events and a fault that's carried forward. Build and run it with `stet build demo/main.stet -o tmp/demo && tmp/demo`.

| Call | What it does |
|-|-|
| `Ring.new()` | Makes an empty ring. |
| `ring.log(event, time)` | Logs `:note(code)`, `:fault(code)` or `:cleared(code)`. It can't fail. |
| `ring.is_unresolved(code)` | Says whether a fault has been logged since it was last cleared. |
| `ring.logged` | Counts every event that was ever logged. |
| `ring.save()`, `Ring.load(image)` | Turn a ring into 2,048 bytes and back. `load` fails with `BadImage` for blank or damaged memory. |
| `ring.history()` | Gives the surviving `entries` in true order, the `unresolved` faults, and how many events were `overwritten`. |
| `entry.expand(visit)` | Calls `visit` with each event that an entry stands for. |
| `history.report(name_of, time_text)` | Gives the same text as `"{history}"`, with your own words for events and times. |

## How it behaves
- **Room.** An event takes 2 bytes if it's under 32 seconds after the last, 4 within six days, and at most 6. So the ring holds from 307 to 922 events that don't repeat.
- **Folding.** A sequence of 1 to 8 events is folded once its whole repeats number at least two and cover at least 12 events. A fold keeps its first and last times, and shorter runs keep every time.
- **Carrying.** When the oldest record is the first sign of an unresolved fault, it moves to one of 16 slots, until the fault is cleared. New events don't need those slots. If all are taken, the record is overwritten, and the history says that it was lost.
- **Power cuts.** The package does no I/O, so you choose when to save. A half-written image is refused, so write to two places in turn. At startup, load both and keep the one with the larger `logged`.

The format is described in image.stet and core/record.stet.

bench/main.stet logs a year of events, one a second. On an x86-64 server an event took 7 ns for notes that never repeat, 13 to 28 ns in a fold, and about 50 ns with 255 faults coming and going.

## What's proved
- A record that's being carried stays, with its time, through any event but the clearing of its own fault. Choosing which record to carry is only tested.
- A record that's offered for carrying is kept if a slot is free, and the slots keep their order.
- Logging a fault makes it unresolved, clearing it resolves it, and no other event does either.
- `log` never loops forever, and `log`, `save` and `load` never use the heap.
- One event, or one fold's length and count, reads back from its words as it was written, with its time since the record before.

## What's only tested
Long generated runs are compared with a plain version made of lists, and with the full log. That covers exact expansion and first and last times, which records are carried, true order when the clock goes backward, and that every new event is logged. Other tests cover the report, the size in memory, carrying on after a save and a load, and damaged, torn or forged images.

It isn't proved that nothing panics. Some bounds, such as there being room for the next record, are checked at run time.
