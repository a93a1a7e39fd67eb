import ./record { Kind }

// Returns each finding, with the number of events that had been seen by then.
fn findings(codes: Str) -> List<(Int, Finding)> {
  var detector = Detector.new(), found = List<(Int, Finding)>()
  for index, code in codes.bytes {
    finding = detector.observe(Symbol { kind: :note, code })
    if finding is not :nothing { found.push((index + 1, finding)) }
  }

  found
}

test "a sequence is found once it has filled 12 events and come twice, and then at each repeat" {
  period = each(1..=8)
  length = [12, 12, 12, 12, 15, 12, 14, 16][period - 1]
  expect findings("xyz" + "abcdefgh"[..period].repeat(length / period + 1))
    == [(3 + length, :new_fold(period)), (3 + length + period, :another_repeat(period))]
}

test "a sequence with repeats inside it is found whole" {
  expect findings("aaaaaaab".repeat(2)) == [(16, :new_fold(8))]
  expect findings("abaababa".repeat(2)) == [(16, :new_fold(8))]
}

test "a repeat that's interrupted doesn't count" {
  expect findings("abc".repeat(4) + "abxabc") == [(12, :new_fold(3))]
}

test "nine events are too long a sequence" { expect findings("abcdefghi".repeat(9)).is_empty() }

test "events of different kinds differ, even with the same code" {
  var detector = Detector.new(), finding = Finding.nothing
  for index in 0..12 {
    finding = detector.observe(Symbol { kind: Kind.all[index % 4], code: 0 })
  }

  expect finding == :new_fold(4)
}
