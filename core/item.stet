// What a tape holds, whatever words that takes: events and folds' headers, each with its time.
import ./record { Meaning, Period, Record, Symbol, max_count }

pub data Item { meaning: Meaning, time: u32 }

// How many events this stands for. A header leaves out the repeat that follows it.
pub fn Item.event_count(self) -> Int {
  claim 0 <= result < 1 << 29

  match @meaning {
    :event(_) => 1
    :header(period, count) => Int(count) * period
  }
}

pub spec fn event_total(items: [Item]) -> Int { items.sum(item => item.event_count()) }

pub spec fn has_symbol(items: [Item], symbol: Symbol) -> Bool {
  any item in items { item.meaning == :event(symbol) }
}

// How many of the items after this one are its last repeat.
pub spec fn Item.reach(self) -> Int {
  if @meaning is :header(period, _) { period } else { 0 }
}

// Whether each header is followed by a whole repeat, with no header inside it.
pub spec fn has_whole_folds(items: [Item]) -> Bool {
  ends_unfolded(items, 0) and folds_are_apart(items)
}

pub spec fn folds_are_apart(items: [Item]) -> Bool {
  every later in 0..items.size {
    every at in 0..later {
      if items[later].meaning is :header(_, _) { at + items[at].reach() < later }
    }
  }
}

// Whether the last `length` items are events that are in no fold.
pub spec fn ends_unfolded(items: [Item], length: Int) -> Bool {
  0 <= length <= items.size and every at, item in items {
    if item.meaning is :header(period, _) { at + period + length < items.size }
  }
}

// Whether each of the last `length` items, after the first `period` of them, repeats the one that's
// `period` before it.
pub spec fn ends_repeating(items: [Item], length: Int, period: Period) -> Bool {
  0 <= length <= items.size and every at in items.size - length + period..items.size {
    items[at].meaning == items[at - period].meaning
  }
}

// Whether the items end with a fold that has room to count, and `matched` events of its next
// repeat.
pub spec fn ends_in_fold(items: [Item], period: Period, matched: Int) -> Bool {
  at = items.size - matched - period - 1
  matched >= 0
    and at >= 0
    and items[at].meaning is :header(its_period, count)
    and its_period == period
    and count < max_count
    and ends_unfolded(items, matched)
    and ends_repeating(items, period + matched, period)
}

// Gives each record its time, if the first one's gap counts from `time`.
pub spec fn items_of(records: [Record], time: u32) -> [Item] {
  claim result.size == records.size

  first = records.first() else return []
  [Item { meaning: first.meaning(), time: time +% first.gap }]
    + items_of(records[1..], time +% first.gap)
}

pub spec fn time_after(items: [Item], start_time: u32) -> u32 {
  if items.size == 0 { start_time } else { items[items.size - 1].time }
}

pub proof fn one_more_item(records: [Record], record: Record, start_time: u32) {
  spec items = items_of(records, start_time)
  claim items_of(records + [record], start_time)
    == items
      + [Item { meaning: record.meaning(), time: time_after(items, start_time) +% record.gap }]

  if records.first() is some(first) { one_more_item(records[1..], record, start_time +% first.gap) }
}
