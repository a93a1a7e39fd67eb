// Laws about several calls. This file is only here for its proofs.
import ./core/record { Count, Period, Record, Symbol }
import ./faultring { Entry, Event }

// An event's kind, code and gap come back exactly as they were written.
pub fn event_reads_back(symbol: Symbol, gap: u32) -> Bool {
  claim result by bits

  var found = Record {}
  Record.event(symbol, gap).each_word(word => found.absorb(word))
  found.symbol() == symbol and found.gap == gap
}

// So do a fold's period, count and gap.
pub fn header_reads_back(period: Period, count: Count, gap: u32) -> Bool {
  claim result by bits

  var found = Record {}
  Record.header(period, count, gap).each_word(word => found.absorb(word))
  found.period() == period and found.count == count and found.gap == gap
}

// `expand` visits exactly the events that an entry stands for, in order.
pub fn expanded(entry: Entry) -> List<Event> {
  claim result == entry.events()

  var events = List<Event>()
  entry.expand(event => events.push(event))
  events
}
