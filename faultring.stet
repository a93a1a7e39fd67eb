// A two-kilobyte event log for an appliance, which overwrites its oldest records. It folds short
// repeating sequences into counts, and carries the first record of each unresolved fault forward,
// so that the original cause survives months of noise.

pub module

part history
part image/layout, image/spec, image/saving, image/loading, image/old
part journal
part promises
part report
part truth
part proofs/expansion
part proofs/firsts
part proofs/history
part proofs/logging, proofs/tallies

import crc
import ./core/carried { Carried, allowance }
import ./core/carrying { faults_agree, standing, surviving_total }
import ./core/detector { Detector, follows_after_overwriting, repeats_to_start, run_to_start }
import ./core/faults { Faults }
import ./core/folding
import ./core/item { Item, ends_repeating, event_total, has_symbol, has_whole_folds }
import ./core/record { Count, Period, Symbol, max_period }
import ./core/tallies { Counts, Tallies, place_count }
import ./core/tape { Tape, full_size, size_follows_items, spare_words, word_count }

// Notes and faults are numbered separately, so note 5 has nothing to do with fault 5.
pub type Event =
  | note(u8)     // something ordinary happened, such as a retry
  | fault(u8)    // this fault was seen, and is unresolved until it's cleared
  | cleared(u8)  // this fault is resolved

// A reading of the appliance's clock, which may count from any moment and may go backward.
pub type Seconds = u32

// How often a fault was logged, and when.
pub type Tally = tallies.Tally

pub type Ring {
  journal: Journal<word_count>,
  tallies: Tallies,
  detector: Detector,
  pub readonly logged: Int,  // how many events have ever been logged
}
  // These hold for a ring that was loaded too, whatever its image was.
  claim @detector.follows(@journal.tape.items())
  claim @journal.surviving_count() <= @logged
  claim @tallies.is_valid()

// The time of this fault's first record since it was last cleared, if the ring still has it. This
// is the time that `history` gives.
pub spec fn Ring.first_time(self, code: u8) -> Seconds? { @journal.first_time(code) }

pub spec fn Ring.unresolved_count(self) -> Int { @journal.faults.count_below(256) }

// How many of the latest events the ring has, leaving out those that are carried.
pub spec fn Ring.recent_count(self) -> Int { event_total(@journal.tape.items()) }

pub spec fn Ring.has_seen(self, code: u8) -> Bool { @tallies.has_seen(code) }
pub spec fn Ring.is_past_known(self) -> Bool { @tallies.is_past_known }

pub fn Ring.new() -> Ring {
  claim never panics
  claim result.has_logged([]) and result.is_past_known()

  Ring {
    journal: Journal { tape: Tape.new(), faults: Faults.new(), carried: Carried.new() },
    tallies: Tallies.new(),
    detector: Detector.new(),
    logged: 0,
  }
}

// Adds an event. It can't fail, since the oldest records make way for it.
pub fn Ring.log(edit self, event: Event, time: Seconds) {
  claim terminates
  claim never allocates
  claim never panics except [count_is_full]
  claim @has_added(old self, event, time)

  // A fault is counted if there's room for it. Notes and clearings change no tally.
  claim tallies_go_on(
    old @tallies,
    @tallies,
    Logged { event, time },
    event is :fault(code) and not (old self).is_unresolved(code),
    @journal.faults,
  )

  // An unresolved fault keeps its tally.
  claim every code: u8 {
    if (old self).tally(code) is some(was) and (old self).is_unresolved(code) {
      @tally(code) is some(now) and now.count >= was.count and now.counted_from == was.counted_from
    }
  }

  symbol = track_faults(edit @journal.faults, edit @journal.carried, event)
  if event is :fault(code) {
    @tallies.add(code, time, symbol.kind is :onset, @journal.faults)
  }

  folding.append(edit @journal.tape, edit @detector, symbol, time)
  spec step = Appended { symbol, time, carried: @journal.carried, items: @journal.tape.items() }
  proof appending_keeps_standing(old self, step)

  @logged = @logged.checked_add(1) else count_is_full()
  carrying.overwrite_oldest(edit @journal.tape, edit @journal.carried)
  proof {
    overwriting_keeps_newest(step, @journal.tape, @journal.carried, @detector)
    carrying.full_slots_are_outnumbered(@journal.faults, @journal.carried, @journal.tape.items())
    logging_stays_true(old self, step, self)
  }
}

// Whether this is the ring before with one more event. It says nothing of the tallies' counts,
// which are all that `log` and `record_repair` differ in.
pub spec fn Ring.has_added(self, before: Ring, event: Event, time: Seconds) -> Bool {
  @logged == before.logged + 1
    and @recent_count() >= min(before.recent_count() + 1, min_recent)
    and @stays_true(before, event, time)
    and @keeps_first_times(before, event, time)
    and @keeps_carried(before, event)
    and @tracks_faults(before, event)
}

// The ring stays true to the full log, as truth.stet defines that.
spec fn Ring.stays_true(self, before: Ring, event: Event, time: Seconds) -> Bool {
  every log: List<Logged> {
    if before.has_logged(log) { @has_logged(log + [Logged { event, time }]) }
  }
}

// A fault's first record is kept, with its time, until the fault is cleared. It can only be lost
// while there are more faults than slots, and then no later occurrence takes its place.
spec fn Ring.keeps_first_times(self, before: Ring, event: Event, time: Seconds) -> Bool {
  every code: u8 {
    if event == :cleared(code) {
      @first_time(code) is none
    } else if event == :fault(code) and not before.is_unresolved(code) {
      @first_time(code) == time
    } else {
      @first_time(code) == before.first_time(code)
        or (@first_time(code) is none
          and @journal.carried.is_full()
          and @unresolved_count() > allowance)
    }
  }
}

// A record that's being carried stays, with its time, unless this event clears its fault.
spec fn Ring.keeps_carried(self, before: Ring, event: Event) -> Bool {
  every code: u8 {
    every first_time: Seconds {
      if before.journal.carried.holds(code, first_time) and event != :cleared(code) {
        @journal.carried.holds(code, first_time)
      }
    }
  }
}

// Only a fault's own events change whether it's unresolved, and none is forgotten or made up.
spec fn Ring.tracks_faults(self, before: Ring, event: Event) -> Bool {
  @is_past_known() == before.is_past_known() and every code: u8 {
    is_raised = event == :fault(code)
    @is_unresolved(code) == (is_raised or (before.is_unresolved(code) and event != :cleared(code)))
      and @has_seen(code) == (is_raised or before.has_seen(code))
  }
}

// What one event does to the tallies, in the terms of core/tallies.stet.
spec fn tallies_go_on(
  before: Tallies,
  after: Tallies,
  newest: Logged,
  is_onset: Bool,
  faults: Faults,
) -> Bool {
  :fault(code) = newest.event else return identical(after, before)
  after.is_past_known == before.is_past_known
    and after.has_counted(before, code, newest.time, is_onset, faults)
    and after.keeps_others(before, code, faults)
    and after.puts_first(before, code)
    and every other: u8 {
      after.has_seen(other) == (other == code or before.has_seen(other))
    }
}

// At a million events a second, this is 290,000 years away.
fn count_is_full() -> never { panic("2^63 events have been logged") }

// Returns the event as it's written on the tape, where a fault's first occurrence is marked.
inline fn track_faults(edit faults: Faults, edit carried: Carried, event: Event) -> Symbol {
  match event {
    :note(code) => Symbol { kind: :note, code }
    :fault(code) => Symbol { kind: if faults.raise(code) { :onset } else { :recurrence }, code }
    :cleared(code) => {
      faults.clear(code)
      carried.release(code)
      Symbol { kind: :cleared, code }
    }
  }
}

// Logs the note, and drops the fault's tally so that it's counted afresh. Returns whether a tally
// was dropped. An unresolved fault keeps its tally, so log its clearing first.
pub fn Ring.record_repair(edit self, fault: u8, note: u8, time: Seconds) -> Bool {
  claim terminates
  claim never allocates
  claim never panics except [count_is_full]

  // The note is logged as any other is, and nothing else is logged.
  claim @has_added(old self, :note(note), time)

  // Just this fault's tally is dropped, which frees a place. The others keep their order.
  claim result == ((old self).tally(fault) is not none and not (old self).is_unresolved(fault))
  claim if result {
    @tallies.lacks_only(old @tallies, fault) and @tallies.size == old @tallies.size - 1
  } else {
    identical(@tallies, old @tallies)
  }

  // Every other fault keeps its tally, and so does this one if it's unresolved.
  claim every code: u8 {
    if code != fault or @is_unresolved(code) { @tally(code) == (old self).tally(code) }
  }

  @log(:note(note), time)
  if @is_unresolved(fault) { return false }
  spec noted = self
  was_dropped = @tallies.remove(fault)
  proof if was_dropped { dropping_stays_true(noted, self, fault) }
  was_dropped
}

// Returns whether this fault has been logged since it was last cleared.
pub fn Ring.is_unresolved(self, code: u8) -> Bool { @journal.faults.is_unresolved(code) }

// Returns none if this fault was never logged, has no place among the 16 tallies, or hasn't come
// back since a repair dropped its tally.
pub fn Ring.tally(self, code: u8) -> Tally? {
  claim never panics
  claim never allocates
  claim terminates
  claim if result is some(found) { found.code == code }
  claim every log: List<Logged> {
    if @has_logged(log) and result is some(found) { is_true_tally(found, log) }
  }

  @tallies.get(code)
}
