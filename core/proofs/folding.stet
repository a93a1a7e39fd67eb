// What folding leaves true.

part of folding

proof fn gap_takes_two_words(before: Record, after: Record) {
  require before.count == after.count
  claim after.words().size <= before.words().size + 2
}

proof fn fold_is_followed(
  detector: Detector,
  items: [Item],
  at: Int,
  period: Period,
  count: Count,
) {
  require 0 <= at < items.size - period, has_whole_folds(items)
  require every earlier in 0..at { earlier + items[earlier].reach() < at }
  require detector.recalls_last(items, period)
  require detector.has_restarted(if count < max_count { period } else { none })

  spec after = folded(items, at, period, count)
  claim has_whole_folds(after) and detector.follows(after)
}

pub proof fn events_count_once(items: [Item]) {
  require every item in items { item.meaning is :event(_) }
  claim event_total(items) == items.size
}

pub proof fn folding_keeps_total(before: [Item], after: [Item]) {
  require may_fold_to(before, after), has_whole_folds(before)
  claim event_total(after) == event_total(before)

  prove every period in 1..=max_period {
    if starts_fold(before, after, period) { event_total(after) == event_total(before) }
  } by {
    at = before.size - run_to_start(period)
    events_count_once(before[at..])
    events_count_once(before[before.size - period..])
    prove before == before[..at] + before[at..]
  }

  prove every period in 1..=max_period {
    if extends_fold(before, after, period) { event_total(after) == event_total(before) }
  } by {
    at = before.size - 2 * period - 1
    events_count_once(before[at + 1..])
    events_count_once(before[before.size - period..])
  }
}
