// What it means for a history to be true to the full log, which no ring has room to keep.

part of faultring

pub spec data Logged { event: Event, time: Seconds }

// Whether the entries after the carried ones are exactly the end of the log, and all else is
// counted as overwritten.
pub spec fn History.is_end_of(self, log: [Logged]) -> Bool { cover(@entries, log, @overwritten) }

spec fn cover(entries: [Entry], log: [Logged], from: Int) -> Bool {
  first = entries.first() else return from == log.size
  to = from + first.events().size
  (first is :carried(_, _) or (0 <= from < to <= log.size and first.stands_for(log[from..to])))
    and cover(entries[1..], log, to)
}

spec fn Entry.stands_for(self, run: [Logged]) -> Bool {
  require run.size > 0

  @events() == run.map(logged => logged.event) and match self {
    :carried(_, time) | :single(_, time) => time == run[0].time
    :folded(fold) => fold.first_time == run[0].time and fold.last_time == run[run.size - 1].time
  }
}

// Whether this could be the ring's full log. `new`, `log` and `history` say all that a caller
// needs.
pub spec fn Ring.has_logged(self, log: [Logged]) -> Bool {
  opaque

  @logged == log.size and tell(@tape.items(), log, log.size - event_total(@tape.items()))
}
