// Laws about several calls. This file is only here for its proofs.
import ./core/record { Count, Period, Record, Symbol }
import ./faultring { Entry, Event, Logged, Ring, listed }

// An event's kind, code and gap come back exactly as they were written.
pub fn event_reads_back(symbol: Symbol, gap: u32) -> Bool {
  claim result by bits

  var found = Record {}
  Record.event(symbol, gap).each_word(word => found.absorb(word))
  found.symbol() == symbol and found.gap == gap
}

// So do a fold's period, count and gap.
pub fn header_reads_back(period: Period, count: Count, gap: u32) -> Bool {
  claim result by bits

  var found = Record {}
  Record.header(period, count, gap).each_word(word => found.absorb(word))
  found.period() == period and found.count == count and found.gap == gap
}

// `expand` visits exactly the events that an entry stands for, in order.
pub fn expanded(entry: Entry) -> List<Event> {
  claim result == entry.events()

  var events = List<Event>()
  entry.expand(event => events.push(event))
  events
}

// A saved ring is accepted, and has the same entries and the same first time for each fault.
pub fn reloaded(ring: Ring) -> Ring {
  claim never panics
  claim if ring.logged <= 1 << 56 {
    succeeds
      and result.logged == ring.logged
      and result.history().entries == ring.history().entries
      and (every code: u8 {
        listed(result.history().unresolved, code) == listed(ring.history().unresolved, code)
      })
      and every log: List<Logged> { result.has_logged(log) == ring.has_logged(log) }
  }

  loaded = Ring.load(ring.save())
  proof if loaded.has_contents_of(ring) { faultring.contents_say_all(loaded, ring) }
  loaded
}
