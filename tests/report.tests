import faultring { Entry, Fold, History, Ring, Unresolved, day_and_time }
import ./workload

test day_and_time {
  0           => "day 0 00:00:00"
  86_399      => "day 0 23:59:59"
  0xffff_ffff => "day 49710 06:28:15"
}

expect "{Ring.new().history()}" == "Unresolved faults: 0\nHistory, oldest first:"

test "a report shows every kind of entry, and all that was lost" {
  fold = Fold { sequence: [:note(1), :fault(7)], repeats: 9000, first_time: 60, last_time: 3661 }
  history = History {
    entries: [:carried(24, 90_000), :folded(fold), :single(:cleared(3), 5)],
    overwritten: 1234,
    unresolved: [
      Unresolved { code: 24, first_time: 90_000 },
      Unresolved { code: 7, first_time: none },
    ],
  }

  expect "{history}" == """
    Unresolved faults: 2
      fault 24, since day 1 01:00:00
      fault 7, first record lost, as 16 older ones were being carried
    History, oldest first:
      day 1 01:00:00  fault 24 (carried forward)
      (1,234 events overwritten up to here)
      day 0 00:01:00  9,000 x [note 1, fault 7] until day 0 01:01:01
      day 0 00:00:05  cleared 3
    """
}

test "even one overwritten event is reported" {
  history = History { entries: [], overwritten: 1, unresolved: [] }
  expect "{history}".ends_with("\n  (1 event overwritten up to here)")
}

// Generated runs have more faults than slots, and clocks that go backward.
test "a report has a line for each fault and each entry, in the history's order" (seed: u64) {
  var ring = Ring.new()
  for step in workload.generate(seed, 5000) { ring.log(step.event, step.time) }
  history = ring.history()

  report = history.report(event => "{event}", time => "@{time}")
  (above, below) = report.cut_text("\nHistory, oldest first:\n")
  fault_lines = above.lines()[1..]
  expect fault_lines.size == history.unresolved.size
  for at, fault in history.unresolved {
    since = if fault.first_time is some(time) { "since @{time}" } else { "first record lost" }
    expect fault_lines[at].starts_with("  fault {fault.code}, {since}")
  }

  entry_lines =
    (below else "").lines().filter(line => not line.contains("overwritten")).map(line => copy line)
  expect entry_lines == history.entries.map(entry => match entry {
    :carried(code, time) => "  @{time}  fault {code} (carried forward)"
    :single(event, time) => "  @{time}  {event}"
    :folded(Fold { sequence, repeats, first_time, last_time }) =>
      "  @{first_time}  {repeats.with_commas()} x {sequence} until @{last_time}"
  })
}
