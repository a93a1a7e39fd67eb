fn note(code: u8, gap: u32) -> Record { Record.event(Symbol { kind: :note, code }, gap) }

fn Tape.times(self) -> List<u32> { @reader().map(item => item.time) }

test "records come back from both ends, wherever the circle joins" {
  records = [note(1, 0x8000_0100), Record.header(2, 100_000, 40), note(2, 0), note(3, 7)]
  var tape = Tape<word_count> { start: word_count - each(1..=10) }
  for record in records { tape.push(record) }
  expect tape.times() == [0x8000_0100, 0x8000_0128, 0x8000_0128, 0x8000_012f]

  for record in reverse records { expect tape.pop() == record }
  expect tape.size == 0 and tape.end_time == 0
}

test "dropping words keeps the times of what's left, and never splits a count" {
  var tape = Tape<word_count> { start: word_count - each(1..=7) }
  for record in [note(1, 1000), Record.header(1, 100_000, 5), note(2, 7)] { tape.push(record) }

  expect tape.drop_oldest() is none and tape.times() == [1000, 1005, 1012]
  expect tape.drop_oldest() == Symbol { kind: :note, code: 1 } and tape.start_time == 1000
  expect tape.drop_oldest() is none and tape.times() == [1012]
}

test "a search finds an event in any word that's in use, and in no other" {
  wanted = Symbol { kind: :cleared, code: 5 }
  start = word_count - each(1, 31, 32, 33, 100)
  for size in 0..70 {
    for offset in -1..=size {
      is_in_use = 0 <= offset < size
      var tape = Tape<word_count> { start, size, end_time: if is_in_use { 31 } else { 0 } }
      tape.words[(start + offset) % word_count] = Record.event(wanted, 0).label + 31
      expect tape.has_event(wanted) == is_in_use
    }
  }
}
