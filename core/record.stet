// The ring's records, and the 16-bit words that they're written as.
//
// A record is an event or the header of a fold. It ends with one of these words:
//
//   0 kk cccccccc ggggg    an event: its kind, its code, and bits 0 to 4 of its gap
//   1110 ppp nnnn ggggg    a header: its period less one, and the low bits of its count and gap
//
// Before that come those of these words that hold anything but zeros, in this order:
//
//   110 ggggggggggggg      bits 19 to 31 of the gap
//   10 gggggggggggggg      bits 5 to 18 of the gap
//   11111 nnnnnnnnnnn      bits 15 to 25 of the count
//   11110 nnnnnnnnnnn      bits 4 to 14 of the count
//
// The gap is the seconds since the record before, modulo 2^32, so the clock may go backward. Every
// word says what it is, so records can be read from either end, and searched without being parsed.
//
// A fold is a header and then its last repeat, as `period` ordinary events. The header stands for
// the `count` repeats before that one, and has the time at which they began. An unresolved fault's
// first occurrence can only be in the last repeat, so folding never loses its time.

part proofs/record

pub const max_period = 8
pub const max_count = (1 << 26) - 1

pub type Period = Int where 1 <= it <= max_period
pub type Count = u32 where it <= max_count

const middle_gap_tag: u16 = 0b10 << 14
const high_gap_tag: u16 = 0b110 << 13
const header_tag: u16 = 0b1110 << 12
const middle_count_tag: u16 = 0b11110 << 11
const high_count_tag: u16 = 0b11111 << 11

// A fault is an onset if it wasn't already unresolved, and otherwise a recurrence.
pub type Kind = note | onset | recurrence | cleared

// An event without its time.
pub data Symbol { kind: Kind, code: u8 }

// The label is the last word without its bits of the gap and the count. An event's count is 0.
pub data Record { label: u16 = 0, gap: u32 = 0, count: Count = 0 }

// Whether this is an event, or a header that stands for at least one repeat.
pub fn Record.is_valid(self) -> Bool {
  if @count == 0 { @label & 0x801f == 0 } else { @label & 0xf1ff == header_tag }
}

pub fn Record.event(symbol: Symbol, gap: u32) -> Record {
  claim result.is_valid() and result.symbol() == symbol and result.gap == gap and result.count == 0

  Record { label: (u16(Int(symbol.kind)) << 13) | (u16(symbol.code) << 5), gap }
}

pub fn Record.header(period: Period, count: Count, gap: u32) -> Record {
  claim result.period() == period and result.count == count and result.gap == gap
  claim if count > 0 { result.is_valid() }

  Record { label: header_tag | (u16(period - 1) << 9), gap, count }
}

pub type Meaning = event(Symbol) | header(period: Period, count: Count)

pub fn Record.meaning(self) -> Meaning {
  if @symbol() is some(symbol) {
    :event(symbol)
  } else {
    :header(Int((@label >> 9) & 7) + 1, @count)
  }
}

// Returns none for a header.
pub fn Record.symbol(self) -> Symbol? { symbol_in(@label) }

// Returns none for an event.
pub fn Record.period(self) -> Period? {
  if @label < header_tag { none } else { Int((@label >> 9) & 7) + 1 }
}

// The format that's described above. `each_word` writes these.
pub spec fn Record.words(self) -> [u16] {
  opaque

  claim 1 <= result.size <= if @count < 16 { 3 } else { 5 }

  optional_word(high_gap_tag, u16(@gap >> 19))
    + optional_word(middle_gap_tag, u16((@gap >> 5) & 0x3fff))
    + optional_word(high_count_tag, u16(@count >> 15))
    + optional_word(middle_count_tag, u16((@count >> 4) & 0x7ff))
    + [@label | (u16(@count & 15) << 5) | u16(@gap & 31)]
}

spec fn optional_word(tag: u16, bits: u16) -> [u16] {
  if bits == 0 { [] } else { [tag | bits] }
}

pub inline fn Record.each_word(self, write: fn(u16)) {
  high_gap = u16(@gap >> 19)
  middle_gap = u16((@gap >> 5) & 0x3fff)
  high_count = u16(@count >> 15)
  middle_count = u16((@count >> 4) & 0x7ff)
  if high_gap != 0 { write(high_gap_tag | high_gap) }
  if middle_gap != 0 { write(middle_gap_tag | middle_gap) }
  if high_count != 0 { write(high_count_tag | high_count) }
  if middle_count != 0 { write(middle_count_tag | middle_count) }
  write(@label | (u16(@count & 15) << 5) | u16(@gap & 31))
}

// Adds what a word holds. To read a record, give an empty one its words in any order.
pub fn Record.absorb(edit self, word: u16) {
  @gap |= gap_in(word)
  if word < middle_gap_tag {
    @label = word & 0xffe0
  } else if word >= high_count_tag {
    @count |= u32(word & 0x7ff) << 15
  } else if word >= middle_count_tag {
    @count |= u32(word & 0x7ff) << 4
  } else if word >= header_tag {
    @label = word & 0xfe00
    @count |= u32((word >> 5) & 15)
  }
}

pub spec fn Record.with_word(self, word: u16) -> Record {
  opaque

  var record = self
  record.absorb(word)
  record
}

pub spec fn are_valid(records: [Record]) -> Bool {
  every record in records { record.is_valid() }
}

pub spec fn words_of(records: [Record]) -> [u16] {
  first = records.first() else return []
  first.words() + words_of(records[1..])
}

// Reads any words, oldest first. `begun` is what earlier words gave of the first record.
pub spec fn records_in(words: [u16], begun: Record) -> [Record] {
  word = words.first() else return []
  if not ends_record(word) { return records_in(words[1..], begun.with_word(word)) }
  [begun.with_word(word)] + records_in(words[1..], Record {})
}

// Returns this word's share of its record's gap.
pub fn gap_in(word: u16) -> u32 {
  if ends_record(word) { return u32(word & 31) }
  if word < high_gap_tag { return u32(word & 0x3fff) << 5 }
  if word < header_tag { u32(word & 0x1fff) << 19 } else { 0 }
}

// Returns none unless this is the last word of an event.
pub fn symbol_in(word: u16) -> Symbol? {
  kind: Kind = match word >> 13 {
    0 => :note
    1 => :onset
    2 => :recurrence
    3 => :cleared
    else => return none
  }

  Symbol { kind, code: u8.wrap(word >> 5) }
}

pub fn is_event(word: u16, symbol: Symbol) -> Bool {
  claim result == (symbol_in(word) == symbol)

  word & 0xffe0 == Record.event(symbol, 0).label
}

pub fn ends_record(word: u16) -> Bool {
  word < middle_gap_tag or header_tag <= word < middle_count_tag
}

pub fn extends_count(word: u16) -> Bool { word >= middle_count_tag }
