// The entries that a tape's items make.

part of faultring

// Leaves out any header.
spec fn events_among(items: [Item]) -> [Event] {
  claim result.size <= items.size
  claim if every item in items { item.meaning is :event(_) } {
    result.size == items.size and every at, item in items {
      item.meaning is :event(symbol) and result[at] == event_of(symbol)
    }
  }

  last = items.last() else return []
  events_among(items[..items.size - 1])
    + if last.meaning is :event(symbol) { [event_of(symbol)] } else { [] }
}

spec fn first_entry(items: [Item]) -> Entry {
  require items.size > 0, items[0].reach() < items.size

  match items[0].meaning {
    :event(symbol) => :single(event_of(symbol), items[0].time)
    :header(period, count) => :folded(Fold {
      sequence: events_among(items[1..1 + period]),
      repeats: count + 1,
      first_time: items[0].time,
      last_time: items[period].time,
    })
  }
}

spec fn entries_of(items: [Item]) -> [Entry] {
  if items.size == 0 or items[0].reach() >= items.size { return [] }
  [first_entry(items)] + entries_of(items[1 + items[0].reach()..])
}

proof fn first_entry_is_whole(items: [Item]) {
  require has_whole_folds(items), items.size > 0

  spec end = 1 + items[0].reach()
  claim end <= items.size and has_whole_folds(items[end..])
  claim every item in items[1..end] { item.meaning is :event(_) }
}

proof fn entries_keep_total(items: [Item]) {
  require has_whole_folds(items)
  claim entries_of(items).sum(entry => entry.events().size) == event_total(items)

  if items.size > 0 {
    end = 1 + items[0].reach()
    entries_keep_total(items[end..])
    folding.events_count_once(items[1..end])
    prove first_entry(items).events().size == items[0].event_count() + end - 1
  }
}

proof fn others_stay_listed(faults: [Unresolved], code: u8) {
  claim every other: u8 {
    listed(faults.filter(fault => fault.code != code), other)
      == if other == code { [] } else { listed(faults, other) }
  }
}

proof fn same_journals_have_same_first_times<n>(journal: Journal<n>) {
  claim every saved: Journal<n> {
    if journal.is_same_as(saved) {
      every code: u8 { saved.first_time(code) == journal.first_time(code) }
    }
  }
}
