// The records that a ring or an image holds.

part of faultring

// What an image of either version holds, if its tape has n words.
type Records<n> { tape: Tape<n>, faults: Faults, carried: Carried, logged: Int }
  claim @tape.is_valid() and @tape.size <= n - spare_words and has_whole_folds(@tape.items())
  claim faults_agree(@faults, @carried, @tape.items())
  claim surviving_total(@carried, @tape.items()) <= @logged

fn Ring.records(self) -> Records<word_count> {
  Records { tape: @tape, faults: @faults, carried: @carried, logged: @logged }
}

// This leaves out the detector, and whatever is in a slot that's free.
pub spec fn Ring.has_contents_of(self, other: Ring) -> Bool {
  @records().match_with(other.records()) and identical(@tallies, other.tallies)
}

spec fn Records.match_with<n>(self, other: Records<n>) -> Bool {
  identical(@tape, other.tape)
    and identical(@faults, other.faults)
    and @logged == other.logged
    and @carried.codes() == other.carried.codes()
    and @carried.times() == other.carried.times()
}

pub proof fn contents_say_all(ring: Ring, other: Ring) {
  require ring.has_contents_of(other)
  claim ring.history().entries == other.history().entries
  claim every code: u8 {
    ring.first_time(code) == other.first_time(code)
      and ring.is_unresolved(code) == other.is_unresolved(code)
      and ring.tally(code) == other.tally(code)
      and ring.has_seen(code) == other.has_seen(code)
  }

  claim every log: List<Logged> { ring.has_logged(log) == other.has_logged(log) }
}
