// Makes a ring from an image that was saved before there were tallies.

part of faultring

// What that version saved. Its tape is longer than a ring's, so it can hold more.
type OldRing { journal: Journal<old_word_count>, logged: Int }
  claim @journal.surviving_count() <= @logged

spec fn OldRing.has_logged(self, log: [Logged]) -> Bool {
  @logged == log.size and @journal.has_logged(log)
}

// Whether this has the latest of an old image's records, its first records and its faults.
spec fn Ring.comes_from(self, saved: OldRing) -> Bool {
  items = saved.journal.tape.items()
  @logged == saved.logged
    and not @is_past_known()
    and carrying.is_end_of(@journal.tape.items(), items)
    and (@journal.tape.items() == items or @journal.tape.size >= full_size)
    and @recent_count() >= min(event_total(items), min_recent)
    and every code: u8 {
      @is_unresolved(code) == saved.journal.faults.is_unresolved(code)
        and carrying.survives(
          standing(saved.journal.carried, items, code),
          standing(@journal.carried, @journal.tape.items(), code),
          @journal.carried,
        )
        and @has_seen(code) == saved.journal.has_sign_of(code)
        and @tally(code) is none
    }
}

fn OldRing.upgraded(self) -> Ring {
  claim never panics
  claim result.comes_from(self)
  claim every log: List<Logged> {
    if @has_logged(log) { result.has_logged(log) }
  } by {
    upgrading_stays_true(self, result, log)
  }

  // This is done on the long tape, since whether a record is carried depends on all that follow it.
  var long_tape = @journal.tape, carried = @journal.carried
  carrying.overwrite_oldest(edit long_tape, edit carried)

  tape = long_tape.shortened()
  proof size_follows_items(tape)
  Ring {
    detector: folding.detector_after(tape),
    journal: Journal { tape, faults: @journal.faults, carried },
    tallies: @tallies(),
    logged: @logged,
  }
}

// Nothing is tallied, but each fault that the image shows has been seen, even if its records are
// about to be overwritten. A clearing doesn't show one, as it doesn't in a new ring.
fn OldRing.tallies(self) -> Tallies {
  claim result.is_valid() and result.size == 0 and not result.is_past_known
  claim every code: u8 { result.has_seen(code) == @journal.has_sign_of(code) }

  var found = Tallies.new(is_past_known: false)
  for number in 0..256 {
    invariant every other: u8 {
      found.has_seen(other) == (other < number and @journal.has_sign_of(other))
    }

    code = u8(number)
    if @journal.faults.is_unresolved(code)
        or @journal.tape.has_event(Symbol { kind: :onset, code })
        or @journal.tape.has_event(Symbol { kind: :recurrence, code }) {
      found.miss(code)
    }
  }

  found
}
