// How each change to a tape's words changes its records.

part of tape

proof fn one_more_record(records: [Record], record: Record, start_time: u32) {
  require are_valid(records), record.is_valid()

  spec items = items_of(records, start_time)
  spec words = words_of(records) + record.words()
  claim words_of(records + [record]) == words
  claim are_exact(words) and records_in(words, Record {}) == records + [record]
  claim are_exact(words_of(records)) and records_in(words_of(records), Record {}) == records
  claim items_of(records + [record], start_time)
    == items
      + [Item { meaning: record.meaning(), time: time_after(items, start_time) +% record.gap }]

  words_of_join(records, [record])
  all_read_back(records + [record])
  one_more_item(records, record, start_time)
}

proof fn words_around(earlier: [Record], record: Record, later: [Record]) {
  claim words_of(earlier + [record] + later) == words_of(earlier) + record.words() + words_of(later)
}

proof fn last_word_ends(records: [Record]) {
  require are_valid(records)

  spec words = words_of(records)
  claim words.size == 0 or ends_record(words[words.size - 1])

  if records.first() is some(first) { last_word_ends(records[1..]) }
}

// `drop_oldest` frees one word of a long gap, or else a whole record.
proof fn freeing_oldest(records: [Record], start_time: u32) {
  require are_valid(records), records.size > 0

  spec words = words_of(records)
  spec freed = if records[0].has_long_gap() { 1 } else { records[0].words().size }
  spec time = start_time +% gap_in(words[freed - 1])
  spec before = items_of(records, start_time)
  spec after = items_of(records_in(words[freed..], Record {}), time)
  claim 1 <= freed <= min(words.size, 3) and not extends_count(words[freed - 1])
  claim every at in 0..freed - 1 { extends_count(words[at]) and gap_in(words[at]) == 0 }
  claim are_exact(words[freed..]) and time_after(after, time) == time_after(before, start_time)
  claim if symbol_in(words[freed - 1]) is some(symbol) {
    before == [Item { meaning: :event(symbol), time }] + after
  } else {
    after == before or (before[0].meaning is :header(_, _) and after == before[1..])
  }

  oldest = records[0]
  if oldest.has_long_gap() {
    long_gap_comes_first(oldest)
    left = [oldest.shortened()] + records[1..]
    prove words[freed..] == words_of(left)
    all_read_back(left)
    prove time +% oldest.shortened().gap == start_time +% oldest.gap
    prove after == before
  } else {
    count_comes_next(oldest)
    all_read_back(records[1..])
    prove before == [Item { meaning: oldest.meaning(), time }] + after
  }
}

spec fn has_word_of(words: [u16], symbol: Symbol) -> Bool {
  any word in words { is_event(word, symbol) }
}

proof fn record_has_symbol(record: Record, symbol: Symbol) {
  require record.is_valid()
  claim has_word_of(record.words(), symbol) == (record.meaning() == :event(symbol))

  words = record.words()
  prove symbol_in(words[words.size - 1]) == record.symbol()
}

proof fn words_have_symbol(records: [Record], start_time: u32, symbol: Symbol) {
  require are_valid(records)
  claim has_word_of(words_of(records), symbol) == has_symbol(items_of(records, start_time), symbol)

  if records.first() is some(first) {
    record_has_symbol(first, symbol)
    words_have_symbol(records[1..], start_time +% first.gap, symbol)
  }
}

// A record only takes more than three words if it's a header that stands for at least 16 events.
proof fn record_words_are_few(record: Record, time: u32) {
  require record.is_valid()
  claim record.words().size <= 3 * Item { meaning: record.meaning(), time }.event_count()
}

proof fn words_are_few(records: [Record], start_time: u32) {
  require are_valid(records)
  claim records.size <= words_of(records).size <= 5 * records.size
  claim words_of(records).size <= 3 * event_total(items_of(records, start_time))

  if records.first() is some(first) {
    // The proof is found here without this step, but not in a project that imports the package.
    record_words_are_few(first, start_time +% first.gap)
    words_are_few(records[1..], start_time +% first.gap)
  }
}

// An item takes from one to five words, and no more than three for each event.
pub proof fn size_follows_items<n>(tape: Tape<n>) {
  require tape.is_valid()
  claim tape.items().size <= tape.size <= 5 * tape.items().size
  claim tape.size <= 3 * event_total(tape.items())

  words_are_few(tape.records(), tape.start_time)
}
