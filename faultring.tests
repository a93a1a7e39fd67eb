// Logs notes that never fold, a second apart.
fn Ring.log_noise(edit self, count: Size) {
  for _ in 0..count { @log(:note(u8(@logged % 251)), @tape.end_time +% 1) }
}

test "a new ring has no history" {
  history = Ring.new().history()
  expect history.entries.is_empty() and history.overwritten == 0
}

test "events keep their order and their times when the clock is set back" {
  var ring = Ring.new()
  ring.log(:note(1), 0xffff_ffff)
  ring.log(:fault(255), 3)
  ring.log(:fault(255), 3)
  ring.log(:cleared(255), 2)
  expect ring.history().entries == [
    :single(:note(1), 0xffff_ffff),
    :single(:fault(255), 3),
    :single(:fault(255), 3),
    :single(:cleared(255), 2),
  ]
}

test "a full ring overwrites its oldest events" {
  var ring = Ring.new()
  ring.log_noise(1000)
  history = ring.history()
  expect history.entries.size == 922 and history.overwritten == 78
  expect history.entries[0] == :single(:note(78), 79)
}

test "a fault is unresolved until it's cleared" {
  var ring = Ring.new()
  ring.log(:note(7), 0)
  expect not ring.is_unresolved(7)
  ring.log(:fault(7), 1)
  ring.log(:cleared(8), 2)
  expect ring.is_unresolved(7) and not ring.is_unresolved(8)
  ring.log(:cleared(7), 3)
  expect not ring.is_unresolved(7)
}
