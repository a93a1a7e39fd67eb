# faultring
faultring is an event log for an appliance, such as a dishwasher, and it fits in two kilobytes. A log that small usually holds nothing but the same retry by the time that a technician reads it. This one folds repeating sequences into counts, and keeps the first record of each unresolved fault, so the original cause survives months of noise. The two kilobytes are the log alone, and saving or loading it takes [several more of stack](#memory).

## Logging events and reading them back
The log is a *ring*, which overwrites its oldest records when it's full. You log three kinds of event to it, each with a code from 0 to 255 and a time in seconds, as a 32-bit number.
- A *note* says that something ordinary happened, such as a retry.
- A *fault* says that something went wrong. That fault is then *unresolved*.
- A *clearing* says that a fault is over.

A *spell* of a fault runs from when it becomes unresolved until it's cleared, however often it's logged in between. The spell's first event is the fault's *first record*. The ring also keeps a *tally* for each fault, which counts its occurrences and its spells, and outlasts overwriting and clearing.

The appliance saves its ring as an *image* of 2,048 bytes, and a technician reads the *history* from that, and prints it as a *report*. To try it, run `stet add path/to/faultring appliance/faultring` in your project, and put this in src/main.stet. `stet run src/main.stet` then prints the text below it.

```stet
import appliance/faultring { History, Ring }

fn main() {
  // In the appliance. Each event has a code from 0 to 255, and a time in seconds.
  var ring = Ring.new()
  ring.log(:fault(24), 10)
  for minute in u32(1)..=100_000 {
    ring.log(:note(1), 60 * minute)
    ring.log(:note(2), 60 * minute + 5)
  }

  image = ring.save()  // These 2,048 bytes are for your EEPROM or flash.

  // On the technician's laptop.
  Console.print("{History.read(image)}")
}
```
```text
Unresolved faults: 1
  fault 24, since day 0 00:00:10
Faults seen: 1
  fault 24, 1 time in 1 spell, first day 0 00:00:10, last day 0 00:00:10
History, oldest first:
  day 0 00:00:10  fault 24
  day 0 00:01:00  100,000 x [note 1, note 2] until day 69 10:40:05
```

The last line is a *fold*, which stands for all 200,000 notes. For a longer example, demo/main.stet follows a dishwasher through most of a year, with named events. Build and run it with `stet build demo/main.stet -o tmp/demo && tmp/demo`.

| Call | What it does |
|-|-|
| `Ring.new()` | Makes an empty ring. |
| `ring.log(event, time)` | Logs `:note(code)`, `:fault(code)` or `:cleared(code)`. It can't fail. |
| `ring.record_repair(fault, note, time)` | Logs the note, and drops the fault's tally unless the fault is still unresolved. It says whether a tally was dropped, and doesn't use the heap. |
| `ring.is_unresolved(code)` | Says whether a fault has been logged since it was last cleared. |
| `ring.tally(code)` | Gives a fault's `count`, `spells`, `counted_from`, `last_time` and `is_partial`, or none if it has no tally. It doesn't use the heap. |
| `tally.first_time()` | Gives when the fault first ever occurred, or none if the tally is partial. |
| `ring.logged` | Counts every event that was ever logged. |
| `ring.save()`, `Ring.load(image)` | Turn a ring into 2,048 bytes and back, to go on logging. `load` fails with `BadImage` for blank or damaged memory. |
| `History.read(image)` | Gives all the history that an image holds, for a technician. It fails just as `load` does. |
| `ring.history()` | Gives the surviving `entries` in true order, the `unresolved` faults, and how many events were `overwritten`. It also has the `tallies`, the `untallied` faults that were seen, and `is_past_known`. |
| `entry.expand(visit)` | Calls `visit` with each event that an entry stands for. |
| `history.report(name_of, time_text)` | Gives the same text as `"{history}"`, with your own words for events and times. |

## How it behaves
- **Room.** An event takes 2 bytes if it's under 32 seconds after the last, 4 within six days, and at most 6. So the ring holds from 252 to 758 events that don't repeat.
- **Folding.** A sequence of 1 to 8 events is folded once its whole repeats number at least two and cover at least 12 events. A fold keeps its first and last times, and shorter runs keep every time.
- **Carrying.** When the oldest record is the first record of an unresolved fault, it's *carried* to one of 16 slots, and stays there until the fault is cleared. New events don't need those slots. If all are taken, the record is overwritten, and the history says that it was lost for as long as that fault is unresolved.
- **Tallies.** There's room for 16 tallies. When they're all in use, a fault without one replaces that of the resolved fault whose last occurrence was earliest. If all 16 faults are unresolved, it gets none, and tries again at its next occurrence. Either way, the ring remembers every fault that it has seen.
- **Partial tallies.** A tally is *partial* if its fault was seen before it started, or if a count would have passed 4,294,967,295, where it stops. The report then says "at least" and "counted from".
- **Repairs.** Recording a repair logs a note and drops the fault's tally, which makes room for another. The fault's entries stay in the history, and it's listed with "no tally". If it comes back, it's counted afresh, in a partial tally. An unresolved fault never loses its tally, and a repair doesn't clear it. So to count a fault afresh, **log `:cleared(fault)` first**, and then record the repair.
- **Old images.** An image that was saved before this package had tallies can hold more than a ring now does. `History.read` shows all of it, as the older version did. `load` opens it too, but **can drop records that reading shows**, since the oldest make way if they no longer fit. So read or copy an old image before updated firmware saves over it. The faults that it shows count as seen. From then on every tally is partial, and the report's count of the faults seen says "at least". `save` always writes the new format, which the older version refuses, so update the technician's reader too.
- **Speed.** These timings are rough, and vary with the machine and from run to run. On x86-64, an event has taken 7 to 11 ns for notes that never repeat, 13 to 41 ns in a fold, and 60 to 77 ns with 255 faults coming and going. To time your own machine, build and run bench/main.stet, which logs a year of events, one a second.

The saved format is described in image/layout.stet and core/record.stet.

### Limits
- **Clearing and repairing a fault can erase when it began, so read the history first.** The clearing removes its carried record at once, and the repair drops its tally.
- **A fold's count is overwritten all at once.** When a fold is the oldest record, only its last repeat is left, with no sign that it had been repeating.
- **One note an hour among retries makes a fold each hour, which can flush the history in four days.** Any event that interrupts a sequence, such as a heartbeat, ends its fold.
- **A cycle of more than 8 events doesn't fold.** So ten retries and then a reset, over and over, fill the ring. Only the carried records and the tallies outlast that.

## In an appliance
The package does no I/O, and doesn't decide when a fault is serious. firmware/appliance.stet, shown below, does both jobs for you. It saves the ring to two *places* in your EEPROM or flash, each of which holds one image. It also *locks out* at a fault's third spell, which means that the appliance should refuse to run until that fault is repaired.

Copy that file, and provide its `Memory`. Log everything through it, and don't run while any fault `is_locked_out`.

```stet
// An appliance that saves to two places, and locks out at a fault's third spell.
import appliance/faultring { Ring, Seconds, image_size }

pub type Place = Int where 0 <= it <= 1

// Your EEPROM or flash. A write mustn't return until it's finished, or disturb the other place.
pub port Memory {
  read(place: Place) -> [u8; image_size]
  write(place: Place, image: [u8; image_size])
}

// The codes from 128 up are set aside. Fault 24 is locked out while fault 152 is unresolved, since
// a ring never forgets that, and a resolved fault can lose its tally.
pub type Fault = u8 where it < 128
fn lock_of(fault: Fault) -> u8 { fault + 128 }

pub type Appliance { pub readonly ring: Ring, next: Place }

// The next save goes to the other place, so that it can't tear the only good image.
pub fn Appliance.start_up() -> Appliance {
  var appliance = Appliance { ring: Ring.new(), next: 0 }
  for place in 0..2 {
    ring = Ring.load(Memory.read(place)) catch _ { continue }
    if ring.logged > appliance.ring.logged { appliance = Appliance { ring, next: 1 - place } }
  }

  // Earlier firmware may have locked out by the tally alone.
  for fault in u8(0)..128 { appliance.lock_if_due(fault) }
  appliance
}

pub fn Appliance.save(edit self) {
  Memory.write(@next, @ring.save())
  @next = 1 - @next
}

// Once this returns, damage to either place can't undo what has been logged.
fn Appliance.save_to_both(edit self) {
  @save()
  @save()
}

pub fn Appliance.note(edit self, code: u8, time: Seconds) { @ring.log(:note(code), time) }
pub fn Appliance.clear(edit self, fault: Fault, time: Seconds) { @ring.log(:cleared(fault), time) }

pub fn Appliance.raise(edit self, fault: Fault, time: Seconds) {
  @ring.log(:fault(fault), time)
  @lock_if_due(fault)
}

pub fn Appliance.is_locked_out(self, fault: Fault) -> Bool { @ring.is_unresolved(lock_of(fault)) }

fn Appliance.lock_if_due(edit self, fault: Fault) {
  tally = @ring.tally(fault) else return
  if tally.spells < 3 or @is_locked_out(fault) { return }
  @ring.log(:fault(lock_of(fault)), tally.last_time)
  @save_to_both()  // Otherwise pulling the plug would end it.
}

pub fn Appliance.repair(edit self, fault: Fault, note: u8, time: Seconds) {
  if @ring.is_unresolved(fault) { @clear(fault, time) }
  _ = @ring.record_repair(fault, note, time)
  if @is_locked_out(fault) {
    @ring.log(:cleared(lock_of(fault)), time)
    _ = @ring.record_repair(lock_of(fault), note, time)  // This frees the lock's own tally.
  }

  @save_to_both()
}
```

### Lockouts
A lockout begins at a fault's third spell, and never before. It lasts through any other events and restarts, until `repair` clears and repairs that fault. After that it takes three more spells.

A resolved fault can lose its tally, so don't read a lockout from that alone. The appliance logs a second fault, its *lock code*, which stays unresolved until the repair.
- **With more than 16 different faults, or after an old image, a lockout can begin late or not at all.** The lock code of each fault that's locked out counts as one of those 16, so with all 16 in use, one lockout can delay the next. Spells that weren't saved before a power cut aren't counted either.
- Each fault that can lock out needs a lock code that was never used for anything else. If you already use codes from 128 up, change `Fault`, `lock_of` and the last loop in `start_up`.
- The technician sees a lockout as an unresolved fault, such as 152 for fault 24, which is carried like any other. Its repair logs the note twice, once for each code.

### Saving
Call `save` as often as you choose. An image that's damaged or half written is refused whole, so the appliance saves to its two places in turn. At startup it loads both, and keeps the one with the larger `logged`. Its next save goes to the *other* place, so that a power cut can't tear the only good image. To start a new history, save a new ring to both places.

If the newer image is damaged, the appliance starts from the older. So `repair` **saves to both places**, one after the other, and so does `raise` when it begins a lockout. Once either has returned, damage to one place can't undo it. A power cut before then leaves the last ring that was saved or the new one, but perhaps in just one place, until the next save. So if that happens in a repair, record it again. If you write your own saving, follow the same steps.

**A place's life goes by how often it's saved to.** Writing only the bytes that changed doesn't lengthen it, since five of them change in nearly every save. Two places that are each good for 100,000 writes last for 200,000 saves, which is 139 days at one a minute, or 22 years at one an hour. So choose how often to save by your memory's rating, and don't save after every retry.

## Memory
A ring takes 2,040 bytes, and an image 2,048. The calls below use no heap, but they do use the stack. `history` and `History.read` use the heap too, and are meant for the technician's computer.

| Call | Bytes of stack, at most |
|-|-:|
| `Ring.new`, `Ring.tally`, `Ring.is_unresolved`, `Appliance.is_locked_out` | 256 |
| `Ring.log`, `Ring.record_repair`, `Appliance.note`, `Appliance.clear` | 768 |
| `Ring.save` | 6,144 |
| `Ring.load` | 8,192 |
| `Appliance.save`, `Appliance.raise`, `Appliance.repair` | 8,192 |
| `Appliance.start_up` | 10,240 |

These are the compiler's estimates of each call's own frames, rounded up, in an optimized build for x86-64 that C calls. **They leave out:**
- the ring itself, the image that you pass, and the room for a ring or an image that's returned, which C puts on the caller's stack. Each is 2 KB more.
- your own frames, including those of `Memory`, and the header's C wrappers.
- `memmove`, `memset` and whatever you run on a panic.
- interrupts and signal handlers.

Another processor, compiler version or option gives other figures. With `--min`, `Ring.load` has taken 9,200 bytes. So measure your own build, from the file that has your exports, and with your own `--target` and options. firmware/calls.stet exports each call above:

```sh
stet build firmware/calls.stet --lib c --freestanding -o tmp/calls
grep 'own frames take' tmp/calls/calls.h
```
`stet release` in place of `stet build` measures the library that you ship. Add what's left out, and a margin. The header's `calls_stet_stack`, about 80 KB, has a wide one, and is what a release's checks assume.

## What's proved
The compiler has proved the rules in this section for every input, and not just for those that a test tries.

These hold for any events at any times, starting from a new ring, with any repairs and restarts in between. A restart means saving the ring and loading that same image. Loading an earlier image undoes all that came after it, even a repair. `history_after` in proved.stet compares the history with the full log of every event, in which a repair is its note. truth.stet defines the terms.
- **Folds are exact.** After the carried records, the entries expand to exactly the latest events, in the order that they were logged. Each single event has its real time, and each fold its real first and last times. All other events are counted as overwritten.
- **A new event is always logged.** The history has at least the last 252, however many records are carried.
- **First records survive.** The history lists each unresolved fault once, and no other. It gives the time of the fault's first occurrence since it was last cleared, or says that it was lost, and never gives a later one's. A record can only be lost while all 16 slots hold other unresolved faults, and one that's being carried stays until its own fault is cleared.
- **Carried records are in true order,** before all the other entries.
- **Tallies are true.** One that isn't partial has exactly the log's count, spells, and first and last times. A partial one has the real last time, never overstates either count, and gives no `first_time()`.
- **Each fault that was logged is listed once,** with a tally or without, and no other is. The tallies come latest last occurrence first.

These hold for any ring, even one that was loaded from a forged image. `load` refuses an image of more than 2^56 logged events, so the rules about loading only go that far.
- `new`, `log`, `record_repair`, `tally`, `save`, `load`, `history`, `History.read` and `"{history}"` never panic, so any image is either refused or safe to use. The exception is that logging panics at the 2^63rd event, which at a million a second is 290,000 years away.
- `log`, `record_repair`, `tally`, `load`, `history` and `History.read` never loop forever.
- `log`, `record_repair`, `tally`, `save` and `load` never use the heap. The compiler checks this in the package's own build, and not in your program.
- `load` accepts what `save` wrote, and gives back the same entries, unresolved faults, first times, tallies, faults seen and `logged`. It refuses any image whose checksum is wrong.
- `History.read` refuses just the images that `load` does, for the same reason. For one that `save` wrote, it gives the ring's entries, count overwritten, unresolved faults, first times, tallies and faults seen.
- A fault keeps its tally while it's unresolved. Tallies are replaced and become partial only as "How it behaves" says, and notes and clearings change no tally.
- A repair drops a tally, and says so, just when its fault has one and is resolved. That makes room for another. It changes no other tally, nor their order, nor which faults are seen or unresolved.
- A dropped tally's counts never come back. After any further events, repairs and restarts, a tally of that fault is partial, and counts no more occurrences or spells than there have been since the repair. Any new tally starts at 1 time in 1 spell.

These hold for an image from before there were tallies:
- `load` accepts it if it's undamaged and its records are consistent.
- `History.read` gives every record in it, and counts only the other events as overwritten. It lists each unresolved fault once, with the time of its first record if the image has that.
- A loaded ring keeps its `logged`, its unresolved faults and its latest records, which are at least 252 events if it had that many. A first record is only lost if all 16 slots are taken.
- The faults that count as seen are just those that are unresolved in it or occur in its history. None has a tally.
- If its history was true, the rules in the first list go on holding for a loaded ring, except that a fault which was cleared and overwritten before that save may not be listed as seen.

These hold for the appliance above, once it has started up:
- A lockout lasts until its own fault's `repair`, which always ends it, and leaves that fault resolved and without a tally.
- One begins only when its own fault is raised, and never before that fault's third spell in the full log. It does begin if the fault's tally then has three spells.

The proofs assume that memory doesn't run out, and that the unproved parts of Stet's libraries work as their authors say.

## What's only tested
Tests check the following on some inputs, and no proof covers them.
- **That repeats get folded,** so that months of them take little room. A ring that folded less would still meet the rules above. Long generated runs are compared with a plain version made of lists, and so are full rings whose fold passes 32,768 repeats and is then overwritten.
- **That a loaded ring goes on folding** just as it would have without the restart.
- **That damage changes the checksum.** The tests flip each bit of an image, and tear a save at each byte. A CRC-32 misses about one random change in four billion, and doesn't stop a forgery, whose history may be made up.
- **That the report prints the whole history in order,** and words each tally rightly. The proofs stop at what `history` returns.
- **That the old format is the one that the older version wrote,** and that reading gives the answers that it gave. Five of its real images are in tests/old_images, and the plain version writes generated ones.
- **That a program which imports the package can be released.** Its release proves again the claims that it needs, so test/importers.sh tries that from another project.
- **That a lockout survives restarts,** and that the next one takes three spells after the repair.
- **That damage to one place undoes no repair or lockout,** and that a power cut at any byte of a repair's saving leaves the ring from before it or after it.
- **That each call's stack is within its figure.** test/stack.sh measures them as above, and fails if one outgrows the table.
- Tests also check saving to two places in turn, the order of the `unresolved` and `untallied` lists, where each field is in the image, which bytes a save changes, and the size in memory.

One bound is only checked at run time: `entry.event_count()` panics on a `Fold` of more than 2^56 events, which you'd have to build yourself.

To rely on these proofs in your own program, put a claim such as `claim never panics` or `claim never allocates` on your function, as tests/relying.stet does. A file that says `must not panic` can't call `log`, `record_repair`, `save`, `load`, `history` or `History.read`, since that line doesn't use a package's claims that they never panic.
