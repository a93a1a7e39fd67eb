// The decoder, which turns a ring's records back into what happened.

part of faultring

pub data History {
  entries: List<Entry>,          // in the order that they were logged, whatever their times say
  overwritten: Int,              // how many events are gone
  unresolved: List<Unresolved>,  // in the order that they began, and then those with no time
}

// The time is that of the fault's first record since it was last cleared. It's none if that record
// was overwritten while the allowance was full.
pub data Unresolved { code: u8, first_time: Seconds? }

pub type Entry =
  | carried(code: u8, time: Seconds)  // a fault's first record, which outlived those around it
  | single(event: Event, time: Seconds)
  | folded(Fold)

// A sequence that came several times in a row.
pub data Fold {
  sequence: List<Event>,
  repeats: Size,
  first_time: Seconds,  // of the first event of the first repeat
  last_time: Seconds,   // of the last event of the last repeat
}

pub fn Entry.event_count(self) -> Size {
  match self {
    :carried(_, _) | :single(_, _) => 1
    :folded(fold) => fold.repeats * fold.sequence.size
  }
}

// Calls visit with each event that this entry stands for, in order. There may be many millions.
pub fn Entry.expand(self, visit: fn(Event)) {
  match self {
    :carried(code, _) => visit(:fault(code))
    :single(event, _) => visit(event)
    :folded(fold) => for _ in 0..fold.repeats {
      for event in fold.sequence { visit(event) }
    }
  }
}

pub fn Ring.history(self) -> History {
  var entries = List<Entry>()
  for slot, code in @carried.codes() { entries.push(:carried(code, @carried.times()[slot])) }
  entries.append(entries_for(@tape.reader().list()))

  overwritten = @logged - entries.sum(entry => entry.event_count())
  History { entries, overwritten, unresolved: @unresolved_faults() }
}

fn Ring.unresolved_faults(self) -> List<Unresolved> {
  var found = List<Unresolved>()
  for slot, code in @carried.codes() {
    found.push(Unresolved { code, first_time: @carried.times()[slot] })
  }

  for item in @tape.reader() {
    :event(Symbol { kind, code }) = item.meaning else continue
    if kind is :onset { found.push(Unresolved { code, first_time: item.time }) }
    if kind is :cleared { found.retain(fault => fault.code != code) }
  }

  for code in u8(0)..=255 {
    if @is_unresolved(code) and not found.any(fault => fault.code == code) {
      found.push(Unresolved { code, first_time: none })
    }
  }

  found
}

fn entries_for(items: [Item]) -> List<Entry> {
  var entries = List<Entry>(), rest = items
  while rest.first() is some(first) {
    match first.meaning {
      :event(symbol) => {
        entries.push(:single(event_of(symbol), first.time))
        rest = rest[1..]
      }
      :header(period, count) => {
        entries.push(:folded(Fold {
          sequence: rest[1..=period].map(event_in),
          repeats: count + 1,
          first_time: first.time,
          last_time: rest[period].time,
        }))

        rest = rest[1 + period..]
      }
    }
  }

  entries
}

fn event_in(item: Item) -> Event {
  :event(symbol) = item.meaning else panic("a header is always followed by a whole repeat")
  event_of(symbol)
}

fn event_of(symbol: Symbol) -> Event {
  match symbol.kind {
    :note => :note(symbol.code)
    :onset | :recurrence => :fault(symbol.code)
    :cleared => :cleared(symbol.code)
  }
}
