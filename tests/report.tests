import faultring { Entry, Fold, History, Ring, Unresolved, day_and_time }

test day_and_time {
  0           => "day 0 00:00:00"
  86_399      => "day 0 23:59:59"
  0xffff_ffff => "day 49710 06:28:15"
}

expect "{Ring.new().history()}" == "Unresolved faults: 0\nHistory, oldest first:"

test "a report shows every kind of entry, and all that was lost" {
  fold = Fold { sequence: [:note(1), :fault(7)], repeats: 9000, first_time: 60, last_time: 3661 }
  history = History {
    entries: [:carried(24, 90_000), :folded(fold), :single(:cleared(3), 5)],
    overwritten: 1234,
    unresolved: [
      Unresolved { code: 24, first_time: 90_000 },
      Unresolved { code: 7, first_time: none },
    ],
  }

  expect "{history}" == """
    Unresolved faults: 2
      fault 24, since day 1 01:00:00
      fault 7, first record lost, as 16 older ones were being carried
    History, oldest first:
      day 1 01:00:00  fault 24 (carried forward)
      (1,234 events overwritten up to here)
      day 0 00:01:00  9,000 x [note 1, fault 7] until day 0 01:01:01
      day 0 00:00:05  cleared 3
    """
}
