// A fixed circle of words that holds records in the order that they were logged.

part proofs/tape

import ./item {
  Item, event_total, folds_are_apart, has_symbol, has_whole_folds, items_of, one_more_item,
  time_after,
}
import ./record {
  Record, Symbol, all_read_back, are_valid, count_comes_next, ends_record, extends_count, gap_in,
  is_event, long_gap_comes_first, only_last_word_ends, read_backward, reads_backward, records_in,
  symbol_in, words_of, words_of_join,
}

// This is what's left of two kilobytes after the rest of a ring's state.
pub const word_count = 764

// The other words are kept free, so that an event can be written and folded before anything is
// overwritten. That takes at most three words for the event and three for its fold, as
// `folding.append` proves.
pub const spare_words = 6
pub const capacity = word_count - spare_words

// Overwriting leaves at least this many words in use. It only begins past `capacity`, and frees at
// most three words at a time.
pub const full_size = capacity - 2

// A ring's own tape has `word_count` words. One that was saved by another version may have more.
pub type Tape<n> {
  pub readonly words: [u16; n] = [0; n],
  pub readonly start: Size = 0,
  pub readonly size: Size = 0,

  // The oldest record's gap counts from start_time, and the gaps add up to end_time.
  pub readonly start_time: u32 = 0,
  pub readonly end_time: u32 = 0,
} where start < n and size <= n

// The words in use, oldest first.
pub spec fn in_use<n>(words: [u16; n], start: Int, size: Int) -> [u16] {
  opaque

  require 0 <= start < n, 0 <= size <= n
  claim result.size == size
  claim every offset in 0..size {
    result[offset] == words[if start + offset < n { start + offset } else { start + offset - n }]
  }

  (words + words)[start..start + size]
}

// Whether these are exactly what `push` would write for some records.
pub spec fn are_exact(words: [u16]) -> Bool {
  records = records_in(words, Record {})
  are_valid(records) and words_of(records) == words
}

spec fn Tape.used(self) -> [u16] { in_use(@words, @start, @size) }
spec fn Tape.records(self) -> [Record] { records_in(@used(), Record {}) }

// What the tape holds, oldest first.
pub spec fn Tape.items(self) -> [Item] {
  opaque

  items_of(@records(), @start_time)
}

// This isn't a claim on the type, since it's false partway through a record.
pub spec fn Tape.is_valid(self) -> Bool {
  opaque

  claim if result { @end_time == time_after(@items(), @start_time) }

  are_exact(@used()) and @end_time == time_after(@items(), @start_time)
}

pub fn Tape.new<n>() -> Tape<n> {
  claim result.is_valid() and result.items().size == 0 and result.size == 0

  Tape {}
}

// Returns none unless the words in use are exactly what `push` would write for some records.
pub fn Tape.restore<n>(words: [u16; n], start: Size, size: Size, start_time: u32) -> Tape<n>? {
  claim never panics
  claim (result is not none)
    == (start < n and size <= n - spare_words and are_exact(in_use(words, start, size)))
  claim if result is some(tape) {
    tape.is_valid()
      and tape.words == words
      and tape.start == start
      and tape.size == size
      and tape.start_time == start_time
  }

  if start >= n or size > n - spare_words { return none }
  tape = Tape { words, start, size, start_time }

  var reader = tape.reader(), checked = 0, end_time = start_time
  spec var done: List<Record> = []
  while reader.next_record() is some(record) {
    invariant done + reader.remaining_records() == tape.records() and are_valid(done)
    invariant 0 <= checked <= size and tape.used()[..checked] == words_of(done)
    invariant end_time == time_after(items_of(done, start_time), start_time)
    decreases reader.remaining_records().size

    proof words_around(done, record, reader.remaining_records())
    if not record.is_valid() { return none }
    checked = try tape.skip_words_of(record, checked)
    end_time +%= record.gap
    proof one_more_record(done, record, start_time)
    spec done += [record]
  }

  if checked == size { Tape { ..tape, end_time } } else { none }
}

// Returns the same records on a tape of a ring's own length.
pub fn Tape.shortened(self) -> Tape<word_count> {
  require @size <= word_count
  proved require @is_valid()
  claim result.is_valid() and result.items() == @items() and result.size == @size

  var words = [u16(0); word_count]
  for offset in 0..@size { words[offset] = @word_at(offset) }
  Tape { words, size: @size, start_time: @start_time, end_time: @end_time }
}

// Returns the offset after this record's words, or none if they aren't at `from`.
fn Tape.skip_words_of(self, record: Record, from: Size) -> Size? {
  spec end = from + record.words().size
  claim (result is not none) == (end <= @size and @used()[from..end] == record.words())
  claim if result is some(after) { after == end }

  var offset = from, is_there = true
  record.each_word(word => {
    if offset < @size and @word_at(offset) == word { offset += 1 } else { is_there = false }
  })

  if is_there { offset } else { none }
}

fn Tape.word_at(self, offset: Size) -> u16 {
  require offset < @size
  claim result == @used()[offset]

  @words[slot<n>(@start + offset)]
}

fn slot<n>(position: Size) -> Size {
  require position < 2 * n
  claim result == position % n

  if position < n { position } else { position - n }
}

// Whether this has more records than a ring keeps, however long it is itself.
pub fn Tape.is_overfull(self) -> Bool { @size > capacity }

pub fn Tape.push(edit self, record: Record) {
  proved require @is_valid(), record.is_valid(), @size + record.words().size <= n
  claim never panics
  claim @is_valid() and @size == old @size + record.words().size
  claim @end_time == old @end_time +% record.gap
  claim @items() == (old self).items() + [Item { meaning: record.meaning(), time: @end_time }]

  proof one_more_record(@records(), record, @start_time)
  record.each_word(word => @push_word(word))
  @end_time +%= record.gap
  prove @used() == (old self).used() + record.words() by { unfold record.words() }
}

fn Tape.push_word(edit self, word: u16) {
  require @size < n
  claim @used() == (old self).used() + [word] and @size == old @size + 1

  @words[slot<n>(@start + @size)] = word
  @size += 1
}

// Removes the newest record, and returns it.
pub fn Tape.pop(edit self) -> Record {
  require @size > 0
  proved require @is_valid()
  claim never panics
  claim @is_valid() and result.is_valid() and @size == old @size - result.words().size
  claim @end_time +% result.gap == old @end_time
  claim (old self).items() == @items() + [Item { meaning: result.meaning(), time: old @end_time }]

  prove @records().size > 0
  spec earlier = @records()[..@records().size - 1]
  spec newest = @records()[@records().size - 1]
  spec kept = words_of(earlier).size
  proof {
    prove @records() == earlier + [newest]
    one_more_record(earlier, newest, @start_time)
    only_last_word_ends(newest)
    reads_backward(newest)
    last_word_ends(earlier)
  }

  var record = Record {}
  loop {
    invariant kept < @size <= old @size
    invariant record == read_backward(newest.words()[@size - kept..])

    prove @word_at(@size - 1) == (old self).used()[@size - 1]
    prove newest.words()[@size - 1 - kept..][1..] == newest.words()[@size - kept..]
    record.absorb(@word_at(@size - 1))
    @size -= 1
    prove record == read_backward(newest.words()[@size - kept..])
    prove if @size > 0 { @word_at(@size - 1) == (old self).used()[@size - 1] }
    if @size == 0 or ends_record(@word_at(@size - 1)) { break }
  }

  prove @size == kept and record == newest
  prove @used() == (old self).used()[..kept]
  prove @used() == words_of(earlier)
  @end_time -%= record.gap
  record
}

// Frees the oldest word. If that ends an event, returns the event, whose time is then start_time.
// Freeing a word of a gap loses nothing, since it's added to start_time.
pub fn Tape.drop_oldest(edit self) -> Symbol? {
  proved require @is_valid(), @size > 0
  spec before = (old self).items()
  claim @is_valid() and old @size - 3 <= @size < old @size and @end_time == old @end_time
  claim if result is some(symbol) {
    before == [Item { meaning: :event(symbol), time: @start_time }] + @items()
  } else {
    @items() == before
      or (before.size > 0 and before[0].meaning is :header(_, _) and @items() == before[1..])
  }

  spec oldest = @records()[0]
  spec rest = @records()[1..]
  spec freed = if oldest.has_long_gap() { 1 } else { oldest.words().size }
  proof freeing_oldest(@records(), @start_time)

  while @size > 0 {
    invariant 0 <= old @size - @size < freed and @start_time == old @start_time
    invariant @used() == (old self).used()[old @size - @size..]

    spec ahead = @used()
    word = @words[@start]
    prove word == ahead[0]
    @start = slot<n>(@start + 1)
    @size -= 1
    @start_time +%= gap_in(word)
    prove @used() == ahead[1..]

    // A header goes all at once, since part of a count would be a wrong count.
    if not extends_count(word) {
      prove @used() == (old self).used()[freed..]
      return symbol_in(word)
    }
  }

  none
}

// A fold keeps its last repeat, so this finds folded events too.
pub fn Tape.has_event(self, symbol: Symbol) -> Bool {
  proved require @is_valid()
  claim result == has_symbol(@items(), symbol)

  end = @start + @size
  proof words_have_symbol(@records(), @start_time, symbol)
  any_is_event(@words[@start..min(end, n)], symbol)
    or any_is_event(@words[..max(end - n, 0)], symbol)
}

// The inner loop has no early exit, so that it becomes vector code.
simd fn any_is_event(words: [u16], symbol: Symbol) -> Bool {
  claim result == has_word_of(words, symbol)

  var at = 0
  while at + 32 <= words.size {
    var found = u16(0)
    for lane in 0..32 {
      invariant (found != 0) == any index in at..at + lane { is_event(words[index], symbol) }

      found |= u16(is_event(words[at + lane], symbol))
    }

    if found != 0 { return true }
    at += 32
  }

  words[at..].any(word => is_event(word, symbol))
}

// Returns how many events the tape holds, or none if a header isn't followed by a whole repeat.
pub fn Tape.count_events(self) -> Int? {
  proved require @is_valid()
  spec items = @items()
  claim never panics
  claim (result is not none) == has_whole_folds(items)
  claim if result is some(count) { count == event_total(items) and 0 <= count < 1 << 40 }

  proof size_follows_items(self)
  var count = 0, awaited = 0
  spec var done = 0
  spec var header_at = 0
  for item in @reader() {
    invariant 0 <= done <= items.size and _rest.remaining() == items[done..]
    invariant count == event_total(items[..done]) and 0 <= count <= done << 29
    invariant folds_are_apart(items[..done])
    invariant awaited >= 0 and every at in 0..done { at + items[at].reach() < done + awaited }
    invariant awaited == 0
      or (0 <= header_at < done and header_at + items[header_at].reach() + 1 == done + awaited)

    count += item.event_count()
    if item.meaning is :header(period, _) {
      if awaited > 0 { return none }
      awaited = period
      spec header_at = done
    } else if awaited > 0 {
      awaited -= 1
    }

    spec done += 1
  }

  if awaited == 0 { count } else { none }
}

// Goes through a tape, oldest first.
pub type Reader<n> { tape: read Tape<n>, offset: Size, time: u32 } where offset <= tape.size

pub fn Tape.reader<n>(self) -> Reader<n> {
  claim result.remaining() == @items() and result.remaining_records() == @records()

  Reader { tape: self, offset: 0, time: @start_time }
}

spec fn Reader.remaining_records(self) -> [Record] {
  records_in(@tape.used()[@offset..], Record {})
}

pub spec fn Reader.remaining(self) -> [Item] {
  opaque

  items_of(@remaining_records(), @time)
}

fn Reader.next_record(edit self) -> Record? {
  spec before = (old self).remaining_records()
  claim if result is some(record) {
    before == [record] + @remaining_records()
  } else {
    before.size == 0
  }

  var record = Record {}
  while @offset < @tape.size {
    invariant records_in(@tape.used()[@offset..], record) == before

    word = @tape.word_at(@offset)
    prove @tape.used()[@offset..][1..] == @tape.used()[@offset + 1..]
    @offset += 1
    record.absorb(word)
    if ends_record(word) { return record }
  }

  none
}

pub Reader<n> is Iterator {
  fn next(edit self) -> Item? {
    spec before = (old self).remaining()
    claim if result is some(item) { before == [item] + @remaining() } else { before.size == 0 }

    record = try @next_record()
    @time +%= record.gap
    Item { meaning: record.meaning(), time: @time }
  }
}
