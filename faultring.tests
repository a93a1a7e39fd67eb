import bytes
import ./tests/support/workload { log_noise, log_repeats, noise, ring_after }

test "a new ring has no history" {
  history = Ring.new().history()
  expect history.entries.is_empty() and history.overwritten == 0
}

test "events keep their order and their times when the clock is set back" {
  var ring = Ring.new()
  ring.log(:note(1), 0xffff_ffff)
  ring.log(:fault(255), 3)
  ring.log(:fault(255), 3)
  ring.log(:cleared(255), 2)
  expect ring.history().entries == [
    :single(:note(1), 0xffff_ffff),
    :single(:fault(255), 3),
    :single(:fault(255), 3),
    :single(:cleared(255), 2),
  ]
}

test "a full ring overwrites its oldest events" {
  var ring = Ring.new()
  log_noise(edit ring, 1000)
  history = ring.history()
  expect history.entries.size == 758 and history.overwritten == 242
  expect history.entries[0] == :single(:note(42), 243)
}

test "a ring holds 253 events that are a week apart" {
  history = ring_after(noise(1000, from: 0, gap: 600_000)).history()
  expect history.entries.size == 253 and history.overwritten == 747
  expect history.entries.all(entry => entry is :single(_, _))
  expect "{history}".contains("overwritten up to here)\n  day 5187 12:00:00  note 147\n")
  expect "{history}".ends_with("\n  day 6937 12:00:00  note 199")
}

test "a fault is unresolved until it's cleared" {
  var ring = Ring.new()
  ring.log(:note(7), 0)
  expect not ring.is_unresolved(7)
  ring.log(:fault(7), 1)
  ring.log(:cleared(8), 2)
  expect ring.is_unresolved(7) and not ring.is_unresolved(8)
  ring.log(:cleared(7), 3)
  expect not ring.is_unresolved(7)
}

fn Ring.expanded(self) -> List<Event> {
  var events = List<Event>()
  for entry in @history().entries { entry.expand(event => events.push(event)) }
  events
}

test "a repeating sequence becomes a count with its first and last times" {
  sequence: List<Event> = [:note(1), :note(1), :note(2)]
  gap = u32(each(0, 1, 31, 32, 600_000))
  var ring = Ring.new()
  ring.log(:note(9), 100)
  log_repeats(edit ring, sequence, 1000, gap)
  ring.log(:note(1), 7)
  expect ring.history().entries == [
    :single(:note(9), 100),
    :folded(Fold { sequence, repeats: 1000, first_time: 100 + gap, last_time: 100 + 3000 * gap }),
    :single(:note(1), 7),
  ]
}

fn notes_from_bits(bits: Size, count: Size) -> List<Event> {
  List.filled_by(count, index => Event.note(u8((bits >> index) & 1)))
}

test "every short sequence of two events folds, whatever was repeating before it" (
  earlier_bits: u8,
  earlier_count: u8,
) {
  set_time_limit(120s)
  earlier = notes_from_bits(earlier_bits, earlier_count % 9)
  for period in 1..=8 {
    for bits in 0..1 << period {
      sequence = notes_from_bits(bits, period)
      var ring = Ring.new()
      log_repeats(edit ring, earlier, earlier_count / 16)
      log_repeats(edit ring, sequence, 40)
      expect ring.history().entries.any(entry => entry.event_count() > 40 * period - 24)
      expect ring.expanded()
        == List.filled(earlier_count / 16, earlier).join([]) + List.filled(40, sequence).join([])
    }
  }
}

test "a full count is followed by a new fold, and no repeat is lost" {
  var ring = Ring.new()
  log_repeats(edit ring, [:note(1)], 12)

  // This stands in for 67 million more.
  last = ring.journal.tape.pop()
  header = ring.journal.tape.pop()
  ring.journal.tape.push(Record { ..header, count: max_count - 1 })
  ring.journal.tape.push(last)
  ring.logged = max_count

  is_reloaded = each(false, true)
  for _ in 0..21 {
    log_repeats(edit ring, [:note(1)], 1)
    if is_reloaded { ring = Ring.load(ring.save()) }
  }

  expect ring.history().entries.map(entry => entry.event_count()) == [max_count + 1, 20]
  expect ring.history().overwritten == 0
}

test "a fold that's overwritten loses its count first, and then its last repeat" {
  var ring = Ring.new()
  log_repeats(edit ring, [:note(254), :note(255)], 500)

  // The fold takes five words: two for its header, one for a long gap and two for its events.
  log_noise(edit ring, 758 - 5)
  expect ring.history().overwritten == 0
  log_noise(edit ring, 1)
  expect ring.history().overwritten == 998
  expect ring.history().entries[..2] == [:single(:note(254), 999), :single(:note(255), 1000)]
}

test "one note an hour among retries makes a fold each hour, and flushes the history in four days" {
  var ring = Ring.new()
  ring.log(:note(99), 0)
  for minute in u32(1)..=5760 {
    ring.log(:note(1), 60 * minute)
    ring.log(:fault(3), 60 * minute + 1)
    ring.log(:note(2), 60 * minute + 2)
    if minute % 60 == 0 { ring.log(:note(50), 60 * minute + 3) }
  }

  history = ring.history()
  expect not history.entries.has(:single(:note(99), 0)) and history.entries.size == 1 + 2 * 94
  for hour in history.entries[1..].chunks(2) {
    expect hour is [:folded(Fold { repeats: 60, .. }), :single(:note(50), _)]
  }

  expect "{history}".contains("""
    History, oldest first:
      day 0 00:01:01  fault 3 (carried forward)
      (362 events overwritten up to here)
      day 0 02:01:00  60 x [note 1, fault 3, note 2] until day 0 03:00:02
      day 0 03:00:03  note 50
    """)
}

fn Ring.carried_entries(self) -> List<Entry> {
  @history().entries.filter(entry => entry is :carried(_, _))
}

test "a fault's first record is carried until the fault is cleared" {
  var ring = Ring.new()
  ring.log(:fault(24), 5000)
  ring.log(:fault(15), 40)  // The clock was set back.
  ring.log(:fault(24), 50)
  log_noise(edit ring, 5000)
  expect ring.history().entries[..2] == [:carried(24, 5000), :carried(15, 40)]
  expect ring.expanded()[..2] == [:fault(24), :fault(15)]
  expect ring.history().unresolved
    == [Unresolved { code: 24, first_time: 5000 }, Unresolved { code: 15, first_time: 40 }]

  ring.log(:cleared(24), 9000)
  expect ring.carried_entries() == [:carried(15, 40)]
}

test "a fault that was cleared and came back is carried from when it came back" {
  var ring = Ring.new()
  log_repeats(edit ring, [:fault(3), :cleared(3), :fault(3), :fault(3)], 1, gap: 10)
  log_noise(edit ring, 1000)
  expect ring.carried_entries() == [:carried(3, 30)]
}

test "a first record in the middle of a fold is carried with its exact time" {
  var ring = Ring.new()
  log_repeats(edit ring, [:cleared(1), :fault(1), :cleared(2), :fault(2), :note(0)], 1000, gap: 10)
  expect ring.history().entries is [:folded(_)]
  log_noise(edit ring, 1000)
  expect ring.carried_entries() == [:carried(1, 49_970), :carried(2, 49_990)]
}

fn ring_with_faults(count: Size) -> Ring {
  var ring = Ring.new()
  for code in 0..count { ring.log(:fault(u8(code)), u32(code)) }
  ring
}

test "with every fault unresolved, the oldest 16 are carried and new events lose no room" {
  var ring = ring_with_faults(256)
  log_noise(edit ring, 2000)
  history = ring.history()
  expect history.entries[..16] == List.filled_by(16, code => Entry.carried(u8(code), u32(code)))
  expect history.entries.size == 16 + 758
  expect history.unresolved.count(fault => fault.first_time is none) == 240
}

test "once a first record is lost, a later occurrence doesn't take its place" {
  var ring = ring_with_faults(17)
  log_noise(edit ring, 1000)
  log_repeats(edit ring, [:cleared(0), :fault(16)], 1)
  log_noise(edit ring, each(0, 1000))
  expect ring.carried_entries().size == 15
  expect ring.history().unresolved.last() == Unresolved { code: 16, first_time: none }
}

test "a slot can be used by the very record that its clearing pushes out" {
  var ring = ring_with_faults(17)
  log_noise(edit ring, 757)
  expect ring.history().entries[15..17] == [:carried(15, 15), :single(:fault(16), 16)]
  log_repeats(edit ring, [:cleared(4)], 1)
  expect ring.history().entries[14..16] == [:carried(15, 15), :carried(16, 16)]
}

test "a ring takes no more than two kilobytes of memory" {
  expect bytes.memory_size(Ring.new()) is some(size) and 2 * word_count < size <= 2048
}

test "the tallies leave the tape all the room that there is" {
  // A ring grows by 8 bytes at a time, and memory_size counts 8 more than a list's item takes.
  expect bytes.memory_size(List.filled(16_384, Ring.new())) is some(size) and size / 16_384 == 2040
}
