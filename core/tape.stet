// A fixed circle of words that holds records in the order that they were logged.
import ./record { Record, Symbol, ends_record, extends_count, gap_in, is_event, symbol_in }

// This is what's left of two kilobytes after the rest of a ring's state.
pub const word_count = 928

// The other words are kept free, so that an event can be written and folded before anything is
// overwritten. That takes at most three words for the event, two for a gap and one for a count.
const capacity = word_count - 6

pub type Tape {
  pub readonly words: [u16; word_count] = [0; word_count],
  pub readonly start: Size = 0,
  pub readonly size: Size = 0,

  // The oldest record's gap counts from start_time, and the gaps add up to end_time.
  pub readonly start_time: u32 = 0,
  pub readonly end_time: u32 = 0,
} where start < word_count and size <= word_count

pub fn Tape.new() -> Tape { Tape {} }

// Returns none unless the words in use are exactly what `push` would write for some records.
pub fn Tape.restore(words: [u16; word_count], start: Size, size: Size, start_time: u32) -> Tape? {
  if start >= word_count or size > capacity { return none }
  tape = Tape { words, start, size, start_time }

  var offset = 0, end_time = start_time, is_exact = true
  tape.each_record((record, time) => {
    end_time = time
    if (record.count == 0) != (record.period() is none) { is_exact = false }
    record.each_word(word => {
      if offset < size and tape.word_at(offset) == word { offset += 1 } else { is_exact = false }
    })
  })

  if is_exact and offset == size { Tape { ..tape, end_time } } else { none }
}

fn Tape.word_at(self, offset: Size) -> u16 {
  require offset < @size

  @words[slot(@start + offset)]
}

fn slot(position: Size) -> Size {
  require position < 2 * word_count
  claim result == position % word_count

  if position < word_count { position } else { position - word_count }
}

pub fn Tape.is_overfull(self) -> Bool { @size > capacity }

pub fn Tape.push(edit self, record: Record) {
  record.each_word(word => @push_word(word))
  @end_time +%= record.gap
}

fn Tape.push_word(edit self, word: u16) {
  require @size < word_count

  @words[slot(@start + @size)] = word
  @size += 1
}

// Removes the newest record, and returns it.
pub fn Tape.pop(edit self) -> Record {
  require @size > 0

  var record = Record {}
  loop {
    record.absorb(@word_at(@size - 1))
    @size -= 1
    if @size == 0 or ends_record(@word_at(@size - 1)) { break }
  }

  @end_time -%= record.gap
  record
}

// Frees the oldest word. If that ends an event, returns the event, whose time is then start_time.
// Freeing a word of a gap loses nothing, since it's added to start_time.
pub fn Tape.drop_oldest(edit self) -> Symbol? {
  claim @size < old @size or @size == 0

  while @size > 0 {
    word = @words[@start]
    @start = slot(@start + 1)
    @size -= 1
    @start_time +%= gap_in(word)

    // A header goes all at once, since part of a count would be a wrong count.
    if not extends_count(word) { return symbol_in(word) }
  }

  none
}

// A fold keeps its last repeat, so this finds folded events too.
pub fn Tape.has_event(self, symbol: Symbol) -> Bool {
  end = @start + @size
  any_is_event(@words[@start..min(end, word_count)], symbol)
    or any_is_event(@words[..max(end - word_count, 0)], symbol)
}

// The inner loop has no early exit, so that it becomes vector code.
simd fn any_is_event(words: [u16], symbol: Symbol) -> Bool {
  var at = 0
  while at + 32 <= words.size {
    var found = u16(0)
    for lane in 0..32 { found |= u16(is_event(words[at + lane], symbol)) }
    if found != 0 { return true }
    at += 32
  }

  words[at..].any(word => is_event(word, symbol))
}

// Calls visit with each record and its time, oldest first.
pub fn Tape.each_record(self, visit: fn(Record, u32)) {
  var record = Record {}, time = @start_time
  for offset in 0..@size {
    word = @word_at(offset)
    record.absorb(word)
    if ends_record(word) {
      time +%= record.gap
      visit(record, time)
      record = Record {}
    }
  }
}
