// Why records can be read back from their words, from either end.

part of record

// The record that's written as all of this one's words but the first.
pub spec fn Record.shortened(self) -> Record {
  opaque

  if @gap >> 19 != 0 { return Record { ..self, gap: @gap & 0x7_ffff } }
  if @gap >> 5 != 0 { return Record { ..self, gap: @gap & 31 } }
  Record { ..self, count: @count & if @count >> 15 != 0 { 0x7fff } else { 15 } }
}

// A header that has been shortened may have no count left.
spec fn Record.is_writable(self) -> Bool {
  opaque

  @is_valid() or @label & 0xf1ff == header_tag
}

// What's read if this record's words come after those that gave `begun`.
spec fn Record.added_to(self, begun: Record) -> Record {
  opaque

  Record { label: @label, gap: @gap | begun.gap, count: @count | begun.count }
}

spec fn Record.first_word(self) -> u16 {
  opaque

  if @gap >> 19 != 0 { return high_gap_tag | u16(@gap >> 19) }
  if @gap >> 5 != 0 { return middle_gap_tag | u16.wrap(@gap >> 5) }
  if @count >> 15 != 0 { return high_count_tag | u16(@count >> 15) }
  if @count >> 4 != 0 { return middle_count_tag | u16.wrap(@count >> 4) }
  @label | (u16(@count & 15) << 5) | u16(@gap & 31)
}

proof fn word_adds_its_share(begun: Record, word: u16) {
  spec share = Record {}.with_word(word)
  claim begun.with_word(word).gap == share.gap | begun.gap
  claim begun.with_word(word).count == share.count | begun.count
  claim begun.with_word(word).label == if ends_record(word) { share.label } else { begun.label }
}

proof fn first_word_has_its_share(record: Record) {
  require record.is_writable()

  spec word = record.first_word()
  spec share = Record {}.with_word(word)
  spec rest = record.shortened()
  claim if ends_record(word) { share == record } by bits
  claim if not ends_record(word) { share.gap | rest.gap == record.gap } by bits
  claim if not ends_record(word) { share.count | rest.count == record.count } by bits
  claim rest.label == record.label
}

proof fn first_word_reads_back(record: Record, begun: Record) {
  require record.is_writable()

  spec words = record.words()
  spec rest = record.shortened()
  claim ends_record(words[0]) == (words.size == 1)
  claim if words.size == 1 { begun.with_word(words[0]) == record.added_to(begun) }
  claim if words.size > 1 { words[1..] == rest.words() and rest.is_writable() }
  claim if words.size > 1 { rest.with_word(words[0]) == record }
  claim if words.size > 1 {
    rest.added_to(begun.with_word(words[0])) == record.added_to(begun)
  }

  claim record.added_to(Record {}) == record

  word = record.first_word()
  prove words[0] == word
  prove ends_record(word) == (words.size == 1)
  word_adds_its_share(begun, word)
  word_adds_its_share(rest, word)
  first_word_has_its_share(record)
  if words.size > 1 {
    share = Record {}.with_word(word)
    prove rest.gap | (share.gap | begun.gap) == (share.gap | rest.gap) | begun.gap
    prove rest.count | (share.count | begun.count) == (share.count | rest.count) | begun.count
  }
}

pub proof fn only_last_word_ends(record: Record) {
  require record.is_valid()
  claim every at, word in record.words() { ends_record(word) == (at == record.words().size - 1) }
}

// Whether the first of its words is one of the gap's own.
pub spec fn Record.has_long_gap(self) -> Bool { @gap >= 32 }

pub proof fn long_gap_comes_first(record: Record) {
  require record.is_valid(), record.has_long_gap()

  spec word = record.words()[0]
  spec rest = record.shortened()
  claim record.words() == [word] + rest.words()
  claim not extends_count(word) and symbol_in(word) is none
  claim rest.is_valid() and rest.meaning() == record.meaning()
  claim gap_in(word) + rest.gap == record.gap
}

pub proof fn count_comes_next(record: Record) {
  require record.is_valid(), not record.has_long_gap()

  spec words = record.words()
  spec last = words[words.size - 1]
  claim every at in 0..words.size - 1 { extends_count(words[at]) and gap_in(words[at]) == 0 }
  claim not extends_count(last) and gap_in(last) == record.gap
  claim symbol_in(last) == record.symbol() and words.size <= 3
}

pub spec fn read_backward(words: [u16]) -> Record {
  first = words.first() else return Record {}
  read_backward(words[1..]).with_word(first)
}

pub proof fn reads_backward(record: Record) {
  require record.is_writable()
  decreases record.words().size
  claim read_backward(record.words()) == record

  first_word_reads_back(record, Record {})
  if record.words().size > 1 { reads_backward(record.shortened()) }
}

proof fn reads_forward(record: Record, begun: Record, later: [u16]) {
  require record.is_writable()
  decreases record.words().size
  claim records_in(record.words() + later, begun)
    == [record.added_to(begun)] + records_in(later, Record {})

  first_word_reads_back(record, begun)
  if record.words().size > 1 {
    reads_forward(record.shortened(), begun.with_word(record.words()[0]), later)
  }
}

pub proof fn all_read_back(records: [Record]) {
  require are_valid(records)
  claim records_in(words_of(records), Record {}) == records

  if records.first() is some(first) {
    all_read_back(records[1..])
    reads_forward(first, Record {}, words_of(records[1..]))
  }
}

pub proof fn words_of_join(a: [Record], b: [Record]) {
  claim words_of(a + b) == words_of(a) + words_of(b)
}
