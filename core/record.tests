fn words_of(record: Record) -> List<u16> {
  var words = List<u16>()
  record.each_word(word => words.push(word))
  words
}

fn record_of(words: [u16]) -> Record {
  var record = Record {}
  for word in words { record.absorb(word) }
  record
}

test "the format, worked by hand" {
  onset = Symbol { kind: :onset, code: 24 }
  expect words_of(Record.event(onset, 31)) == [0b0_01_00011000_11111]
  expect words_of(Record.event(onset, 33)) == [0x8001, 0b0_01_00011000_00001]
  expect words_of(Record.event(onset, 0xffff_ffff)) == [0xdfff, 0xbfff, 0b0_01_00011000_11111]
  expect words_of(Record.header(3, 15, 2)) == [0b1110_010_1111_00010]
  expect words_of(Record.header(8, max_count, 32)) == [0x8001, 0xffff, 0xf7ff, 0xefe0]
}

test "an event reads back from either end" (symbol: Symbol, gap: u32) {
  words = words_of(Record.event(symbol, gap))
  for record in [record_of(words), record_of(words.reversed())] {
    expect record.symbol() == symbol and record.gap == gap
    expect record.period() is none and record.count == 0
  }

  expect words.find_where(ends_record) == words.size - 1
}

test "a header reads back from either end" (period: Period, count: Count, gap: u32) {
  words = words_of(Record.header(period, count, gap))
  for record in [record_of(words), record_of(words.reversed())] {
    expect record.period() == period and record.count == count and record.gap == gap
  }

  expect words.find_where(ends_record) == words.size - 1
  expect words.all(word => symbol_in(word) is none)
}
