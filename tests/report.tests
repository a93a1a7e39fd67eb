// The text that a technician reads.
import faultring { Entry, Fold, History, Ring, Tally, Unresolved, day_and_time }
import ./support/workload { generate, ring_after }

test day_and_time {
  0           => "day 0 00:00:00"
  86_399      => "day 0 23:59:59"
  0xffff_ffff => "day 49710 06:28:15"
}

expect "{Ring.new().history()}" == "Unresolved faults: 0\nFaults seen: 0\nHistory, oldest first:"

test "a report shows every kind of entry, and all that was lost" {
  fold = Fold { sequence: [:note(1), :fault(7)], repeats: 9000, first_time: 60, last_time: 3661 }
  history = History {
    entries: [:carried(24, 90_000), :folded(fold), :single(:cleared(3), 5)],
    overwritten: 1234,
    unresolved: [
      Unresolved { code: 24, first_time: 90_000 },
      Unresolved { code: 7, first_time: none },
    ],
    tallies: [
      Tally {
        code: 24,
        count: 1795,
        spells: 2,
        counted_from: 10,
        last_time: 777_600,
        is_partial: false,
      },
      Tally {
        code: 7,
        count: 1,
        spells: 1,
        counted_from: 691_200,
        last_time: 691_200,
        is_partial: true,
      },
    ],
    untallied: [3],
  }

  expect "{history}" == """
    Unresolved faults: 2
      fault 24, since day 1 01:00:00
      fault 7, first record lost, as 16 older ones were being carried
    Faults seen: 3
      fault 24, 1,795 times in 2 spells, first day 0 00:00:10, last day 9 00:00:00
      fault 7, at least 1 time in 1 spell, counted from day 8 00:00:00, last day 8 00:00:00
      fault 3, no tally
    History, oldest first:
      day 1 01:00:00  fault 24 (carried forward)
      (1,234 events overwritten up to here)
      day 0 00:01:00  9,000 x [note 1, fault 7] until day 0 01:01:01
      day 0 00:00:05  cleared 3
    """
}

test "even one overwritten event is reported" {
  history = History { entries: [], overwritten: 1, unresolved: [] }
  expect "{history}".ends_with("\n  (1 event overwritten up to here)")
}

// Generated runs have more faults than slots, and clocks that go backward.
test "a report has a line for each fault and each entry, in the history's order" (seed: u64) {
  history = ring_after(generate(seed, 5000)).history()

  report = history.report(event => "{event}", time => "@{time}")
  (above, below) = report.cut_text("\nHistory, oldest first:\n")
  (unresolved, seen) = above.cut_text("\nFaults seen: ")
  fault_lines = unresolved.lines()[1..]
  expect fault_lines.size == history.unresolved.size
  for at, fault in history.unresolved {
    since = if fault.first_time is some(time) { "since @{time}" } else { "first record lost" }
    expect fault_lines[at].starts_with("  fault {fault.code}, {since}")
  }

  seen_lines = (seen else "").lines()
  expect seen_lines[0] == "{seen_lines.size - 1}"
  expect seen_lines[1..].map(line => line.cut(',').0.trim_prefix("  fault ").to_int() else -1)
    == (history.tallies.map(tally => tally.code) + history.untallied).map(code => Int(code))

  entry_lines =
    (below else "").lines().filter(line => not line.contains("overwritten")).map(line => copy line)
  expect entry_lines == history.entries.map(entry => match entry {
    :carried(code, time) => "  @{time}  fault {code} (carried forward)"
    :single(event, time) => "  @{time}  {event}"
    :folded(Fold { sequence, repeats, first_time, last_time }) =>
      "  @{first_time}  {repeats.with_commas()} x {sequence} until @{last_time}"
  })
}

test "the faults that were seen are in the caller's own words" {
  history = History {
    entries: [],
    overwritten: 0,
    unresolved: [],
    tallies: [
      Tally { code: 1, count: 2, spells: 1, counted_from: 5, last_time: 6, is_partial: false },
    ],
    untallied: [2],
  }

  expect history.report(event => "<{event}>", time => "@{time}").lines()[2..4]
    == ["  <fault 1>, 2 times in 1 spell, first @5, last @6", "  <fault 2>, no tally"]
}
