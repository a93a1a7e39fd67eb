// Only the tests that need what's private to the package are here. The rest are in tests/, by
// subject.
import bytes
import ./core/record { Record, max_count }
import ./tests/support/workload { log_repeats }

test "a full count is followed by a new fold, and no repeat is lost" {
  var ring = Ring.new()
  log_repeats(edit ring, [:note(1)], 12)

  // This stands in for 67 million more.
  last = ring.journal.tape.pop()
  header = ring.journal.tape.pop()
  ring.journal.tape.push(Record { ..header, count: max_count - 1 })
  ring.journal.tape.push(last)
  ring.logged = max_count

  is_reloaded = each(false, true)
  for _ in 0..21 {
    log_repeats(edit ring, [:note(1)], 1)
    if is_reloaded { ring = Ring.load(ring.save()) }
  }

  expect ring.history().entries.map(entry => entry.event_count()) == [max_count + 1, 20]
  expect ring.history().overwritten == 0
}

test "a ring takes no more than two kilobytes of memory" {
  expect bytes.memory_size(Ring.new()) is some(size) and 2 * word_count < size <= 2048
}

test "the tallies leave the tape all the room that there is" {
  // A ring grows by 8 bytes at a time, and memory_size counts 8 more than a list's item takes.
  expect bytes.memory_size(List.filled(16_384, Ring.new())) is some(size) and size / 16_384 == 2040
}
