// Why the first records that a ring keeps are where the full log's faults began, and in its order.

part of faultring

spec fn knows_fault(log: [Logged], code: u8, is_unresolved: Bool, first_time: Seconds?) -> Bool {
  at = began_at(log, code) else return not is_unresolved and first_time is none
  is_unresolved and (first_time is none or first_time == log[at].time)
}

spec fn began_in_order(codes: [u8], log: [Logged], limit: Int) -> Bool {
  every slot in 0..codes.size {
    began_at(log, codes[slot]) is some(at)
      and at < limit
      and every earlier in 0..slot { began_before(log, codes[earlier], at) }
  }
}

proof fn release_keeps_order(
  codes: [u8],
  released: [u8],
  log: [Logged],
  newest: Logged,
  limit: Int,
) {
  require began_in_order(codes, log, limit)
  require released
    == if newest.event is :cleared(code) and codes.find(code) is some(at) {
      codes[..at] + codes[at + 1..]
    } else {
      codes
    }

  claim began_in_order(released, log + [newest], limit)
}

// A fold keeps its last repeat, so a clearing that isn't on the tape isn't in that part of the log.
proof fn no_clearing_is_hidden(items: [Item], log: [Logged], from: Int, code: u8, at: Int) {
  require tell(items, log, from), 0 <= from <= at < log.size, from + event_total(items) == log.size
  require not has_symbol(items, Symbol { kind: :cleared, code })
  decreases (items.size, log.size - at)
  claim log[at].event != :cleared(code)

  if at >= from + items[0].event_count() {
    no_clearing_is_hidden(items[1..], log, from + items[0].event_count(), code, at)
  } else if items[0].meaning is :header(period, _) {
    no_clearing_is_hidden(items, log, from, code, at + period)
  }
}

proof fn beginning_stays(log: [Logged], at: Int, code: u8) {
  require 0 <= at < log.size, log[at].event == :fault(code), began_at(log[..at], code) is none
  require every later in at + 1..log.size { log[later].event != :cleared(code) }
  claim began_at(log, code) == at

  if at < log.size - 1 { beginning_stays(log[..log.size - 1], at, code) }
}

proof fn carrying_keeps_order(codes: [u8], items: [Item], lost: Int, log: [Logged], from: Int) {
  require began_in_order(codes, log, from), 0 <= lost <= items.size
  require tell(items, log, from), from + event_total(items) == log.size

  spec limit = log.size - event_total(items[lost..])

  decreases lost

  claim began_in_order(carrying.codes_after(codes, items, lost), log, limit)
    and tell(items[lost..], log, limit)

  if lost > 0 {
    carrying_keeps_order(codes, items, lost - 1, log, from)
    if items[lost - 1].meaning is :event(Symbol { kind: :onset, code })
        and not has_symbol(items[lost..], Symbol { kind: :cleared, code }) {
      prove tells(items[lost - 1], log, limit - 1)
      prove every later in limit..log.size { log[later].event != :cleared(code) } by {
        no_clearing_is_hidden(items[lost..], log, limit, code, later)
      }

      beginning_stays(log, limit - 1, code)
    }
  }
}

proof fn none_is_carried(items: [Item]) {
  claim entries_of(items).count(entry => entry is :carried(_, _)) == 0

  if items.size > 0 and items[0].reach() < items.size {
    none_is_carried(items[1 + items[0].reach()..])
  }
}

proof fn carried_are_true(ring: Ring, history: History, log: [Logged]) {
  require ring.has_logged(log),
    history.entries == ring.journal.carried_as_entries() + entries_of(ring.journal.tape.items())
  require history.overwritten + surviving_total(ring.journal.carried, ring.journal.tape.items())
    == log.size
  claim history.carries_from(log)

  (codes, times) = (ring.journal.carried.codes(), ring.journal.carried.times())
  none_is_carried(ring.journal.tape.items())
  prove every slot, code in codes {
    began_at(log, code) is some(at) and log[at].time == times[slot]
  } by {
    prove ring.journal.carried.time_of(code) == times[slot]
    carrying.after_carried(times[slot], ring.journal.tape.items(), code)
    prove ring.first_time(code) == times[slot]
  }
}
