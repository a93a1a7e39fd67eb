// An unresolved fault's first record is carried forward.
import faultring { Entry, Ring, Unresolved }
import ./support/workload { expanded, log_noise, log_repeats }

fn carried_entries(ring: Ring) -> List<Entry> {
  ring.history().entries.filter(entry => entry is :carried(_, _))
}

test "a fault's first record is carried until the fault is cleared" {
  var ring = Ring.new()
  ring.log(:fault(24), 5000)
  ring.log(:fault(15), 40)  // The clock was set back.
  ring.log(:fault(24), 50)
  log_noise(edit ring, 5000)
  expect ring.history().entries[..2] == [:carried(24, 5000), :carried(15, 40)]
  expect expanded(ring)[..2] == [:fault(24), :fault(15)]
  expect ring.history().unresolved
    == [Unresolved { code: 24, first_time: 5000 }, Unresolved { code: 15, first_time: 40 }]

  ring.log(:cleared(24), 9000)
  expect carried_entries(ring) == [:carried(15, 40)]
}

test "a fault that was cleared and came back is carried from when it came back" {
  var ring = Ring.new()
  log_repeats(edit ring, [:fault(3), :cleared(3), :fault(3), :fault(3)], 1, gap: 10)
  log_noise(edit ring, 1000)
  expect carried_entries(ring) == [:carried(3, 30)]
}

test "a first record in the middle of a fold is carried with its exact time" {
  var ring = Ring.new()
  log_repeats(edit ring, [:cleared(1), :fault(1), :cleared(2), :fault(2), :note(0)], 1000, gap: 10)
  expect ring.history().entries is [:folded(_)]
  log_noise(edit ring, 1000)
  expect carried_entries(ring) == [:carried(1, 49_970), :carried(2, 49_990)]
}

fn ring_with_faults(count: Size) -> Ring {
  var ring = Ring.new()
  for code in 0..count { ring.log(:fault(u8(code)), u32(code)) }
  ring
}

test "with every fault unresolved, the oldest 16 are carried and new events lose no room" {
  var ring = ring_with_faults(256)
  log_noise(edit ring, 2000)
  history = ring.history()
  expect history.entries[..16] == List.filled_by(16, code => Entry.carried(u8(code), u32(code)))
  expect history.entries.size == 16 + 758
  expect history.unresolved.count(fault => fault.first_time is none) == 240
}

test "once a first record is lost, a later occurrence doesn't take its place" {
  var ring = ring_with_faults(17)
  log_noise(edit ring, 1000)
  log_repeats(edit ring, [:cleared(0), :fault(16)], 1)
  log_noise(edit ring, each(0, 1000))
  expect carried_entries(ring).size == 15
  expect ring.history().unresolved.last() == Unresolved { code: 16, first_time: none }
}

test "a slot can be used by the very record that its clearing pushes out" {
  var ring = ring_with_faults(17)
  log_noise(edit ring, 757)
  expect ring.history().entries[15..17] == [:carried(15, 15), :single(:fault(16), 16)]
  log_repeats(edit ring, [:cleared(4)], 1)
  expect ring.history().entries[14..16] == [:carried(15, 15), :carried(16, 16)]
}
