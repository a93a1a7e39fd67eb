// What a tape holds, whatever words that takes: events and folds' headers, each with its time.
import ./record { Meaning, Record, Symbol }

pub data Item { meaning: Meaning, time: u32 }

// How many events this stands for. A header leaves out the repeat that follows it.
pub fn Item.event_count(self) -> Int {
  claim 0 <= result < 1 << 29

  match @meaning {
    :event(_) => 1
    :header(period, count) => Int(count) * period
  }
}

pub spec fn event_total(items: [Item]) -> Int { items.sum(item => item.event_count()) }

pub spec fn has_symbol(items: [Item], symbol: Symbol) -> Bool {
  any item in items { item.meaning == :event(symbol) }
}

// Gives each record its time, if the first one's gap counts from `time`.
pub spec fn items_of(records: [Record], time: u32) -> [Item] {
  claim result.size == records.size

  first = records.first() else return []
  [Item { meaning: first.meaning(), time: time +% first.gap }]
    + items_of(records[1..], time +% first.gap)
}

pub spec fn time_after(items: [Item], start_time: u32) -> u32 {
  if items.size == 0 { start_time } else { items[items.size - 1].time }
}

pub proof fn one_more_item(records: [Record], record: Record, start_time: u32) {
  spec items = items_of(records, start_time)
  claim items_of(records + [record], start_time)
    == items
      + [Item { meaning: record.meaning(), time: time_after(items, start_time) +% record.gap }]

  if records.first() is some(first) {
    prove (records + [record])[1..] == records[1..] + [record]
    one_more_item(records[1..], record, start_time +% first.gap)
  }
}
