// Why a tape's items, and the entries that they make, are always the end of the full log.

part of faultring

// Whether this item is true of the log's events from `from` on.
spec fn tells(item: Item, log: [Logged], from: Int) -> Bool {
  to = from + item.event_count()
  0 <= from < to + item.reach() <= log.size and log[from].time == item.time and match item.meaning {
    :event(symbol) => log[from].event == event_of(symbol)
      and (symbol.kind is not :onset or began_at(log[..from], symbol.code) is none)
    :header(period, _) => has_period(log, from, to, period)
  }
}

// Whether each event from `from` up to `to` comes again one period later.
spec fn has_period(log: [Logged], from: Int, to: Int, period: Period) -> Bool {
  0 <= from
    and to + period <= log.size
    and every at in from..to { log[at].event == log[at + period].event }
}

spec fn tell(items: [Item], log: [Logged], from: Int) -> Bool {
  first = items.first() else return true
  tells(first, log, from) and tell(items[1..], log, from + first.event_count())
}

proof fn tell_in_parts(a: [Item], b: [Item], log: [Logged], from: Int) {
  claim tell(a + b, log, from) == (tell(a, log, from) and tell(b, log, from + event_total(a)))

  if a.first() is some(first) { tell_in_parts(a[1..], b, log, from + first.event_count()) }
}

proof fn tell_longer_log(items: [Item], log: [Logged], from: Int, newest: Logged) {
  require tell(items, log, from)
  claim tell(items, log + [newest], from)

  if items.first() is some(first) {
    tell_longer_log(items[1..], log, from + first.event_count(), newest)
  }
}

proof fn each_event_tells(items: [Item], log: [Logged], from: Int) {
  require tell(items, log, from), every item in items { item.meaning is :event(_) }
  claim every at, item in items { tells(item, log, from + at) }

  if items.size > 0 { each_event_tells(items[1..], log, from + 1) }
}

// If a run of events repeats, so does that part of the log.
proof fn run_has_period(run: [Item], period: Period, log: [Logged], from: Int) {
  require run.size > period, tell(run, log, from), every item in run { item.meaning is :event(_) }
  require every at in period..run.size { run[at].meaning == run[at - period].meaning }

  spec cut = run.size - period
  claim has_period(log, from, from + cut, period) and tell(run[cut..], log, from + cut)

  each_event_tells(run, log, from)
  prove tells(run[0], log, from) and tells(run[run.size - 1], log, from + run.size - 1)

  tell_in_parts(run[..cut], run[cut..], log, from)
}

// The repeats begin at `run_at`. If that's after `at`, then the old header is between them.
proof fn fold_tells(
  items: [Item],
  at: Int,
  run_at: Int,
  period: Period,
  count: Count,
  log: [Logged],
  from: Int,
) {
  require 0 <= at <= run_at < items.size - period, tell(items, log, from)
  require run_at == at or (run_at == at + 1 and items[at].reach() == period)
  require every item in items[run_at..] { item.meaning is :event(_) }
  require ends_repeating(items, items.size - run_at, period)
  require count * period == event_total(items[at..run_at]) + items.size - period - run_at
  claim tell(folding.folded(items, at, period, count), log, from)

  header = Item { meaning: :header(period, count), time: items[at].time }
  begins = from + event_total(items[..at])
  prove items == items[..at] + items[at..run_at] + items[run_at..]
  tell_in_parts(items[..at], items[at..run_at], log, from)
  tell_in_parts(items[..at] + items[at..run_at], items[run_at..], log, from)
  run_has_period(items[run_at..], period, log, begins + event_total(items[at..run_at]))
  prove tells(items[at], log, begins)
  prove tells(header, log, begins)
  tell_in_parts(items[..at], [header], log, from)
  tell_in_parts(items[..at] + [header], items[items.size - period..], log, from)
}

proof fn folding_tells(before: [Item], after: [Item], log: [Logged], from: Int) {
  require folding.may_fold_to(before, after), has_whole_folds(before), tell(before, log, from)
  claim tell(after, log, from)

  prove every period in 1..=max_period {
    if folding.starts_fold(before, after, period) { tell(after, log, from) }
  } by {
    at = before.size - run_to_start(period)
    fold_tells(before, at, at, period, u32(repeats_to_start(period) - 1), log, from)
  }

  prove every period in 1..=max_period {
    if folding.extends_fold(before, after, period) { tell(after, log, from) }
  } by {
    at = before.size - 2 * period - 1
    if before[at].meaning is :header(_, count) {
      fold_tells(before, at, at + 1, period, count + 1, log, from)
    }
  }
}

// One call of `log` adds an item to `before`, folds that to `folded`, and keeps the end of it.
proof fn logging_tells(
  before: [Item],
  symbol: Symbol,
  time: Seconds,
  folded: [Item],
  after: [Item],
  log: [Logged],
) {
  spec longer = before + [Item { meaning: :event(symbol), time }]
  spec full = log + [Logged { event: event_of(symbol), time }]
  spec from = log.size - event_total(before)

  require tell(before, log, from), has_whole_folds(longer)
  require symbol.kind is not :onset or began_at(log, symbol.code) is none
  require folding.may_fold_to(longer, folded), carrying.is_end_of(after, folded)

  claim tell(folded, full, from) and from + event_total(folded) == full.size
  claim tell(after, full, full.size - event_total(after))

  tell_longer_log(before, log, from, Logged { event: event_of(symbol), time })
  tell_in_parts(before, [Item { meaning: :event(symbol), time }], full, from)
  folding_tells(longer, folded, full, from)
  folding.folding_keeps_total(longer, folded)
  tell_in_parts(folded[..folded.size - after.size], after, full, from)
}

// A part of the log that has a period is its last repeat, over and over.
proof fn period_repeats(log: [Logged], from: Int, period: Period, count: Int, sequence: [Event]) {
  spec last = from + count * period

  require count >= 0, has_period(log, from, last, period), sequence.size == period
  require every at in 0..period { sequence[at] == log[last + at].event }
  decreases count

  claim log[from..last + period].map(logged => logged.event) == repeated(sequence, count + 1)

  if count > 0 { period_repeats(log, from, period, count - 1, sequence) }
}

proof fn entries_cover(items: [Item], log: [Logged], from: Int) {
  require has_whole_folds(items), tell(items, log, from), from + event_total(items) == log.size
  claim cover(entries_of(items), log, from)

  if items.size > 0 {
    end = 1 + items[0].reach()
    last = from + items[0].event_count()
    to = last + end - 1
    first_entry_is_whole(items)
    folding.events_count_once(items[1..end])
    tell_in_parts(items[1..end], items[end..], log, last)
    entries_cover(items[end..], log, to)
    if items[0].meaning is :header(period, count) {
      each_event_tells(items[1..end], log, last)
      period_repeats(log, from, period, count, events_among(items[1..end]))
      prove tells(items[1..end][period - 1], log, to - 1)
    }

    // This is the rule on exact expansion, for one entry.
    prove first_entry(items).stands_for(log[from..to])
  }
}

proof fn carried_come_first(carried: [Entry], rest: [Entry], log: [Logged], from: Int) {
  require every entry in carried { entry is :carried(_, _) }, cover(rest, log, from + carried.size)
  claim cover(carried + rest, log, from)

  if carried.size > 0 { carried_come_first(carried[1..], rest, log, from + 1) }
}
