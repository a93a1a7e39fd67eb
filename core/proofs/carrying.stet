// How logging, folding and overwriting change where a fault's first record is.

part of carrying

proof fn after_join(start: Standing, a: [Item], b: [Item], code: u8) {
  claim start.after(a + b, code) == start.after(a, code).after(b, code)

  if a.first() is some(first) { after_join(start.after_item(first, code), a[1..], b, code) }
}

pub proof fn one_more_standing(carried: Carried, items: [Item], item: Item, code: u8) {
  claim standing(carried, items + [item], code)
    == standing(carried, items, code).after_item(item, code)

  after_join(standing(carried, [], code), items, [item], code)
}

// One pass of a loop over the items. A conflict is never undone by those that are left.
pub proof fn standings_go_on(carried: Carried, items: [Item], done: [Item], item: Item) {
  require (done + [item]).is_prefix_of(items)
  claim every code: u8 {
    now = standing(carried, done + [item], code)
    now == standing(carried, done, code).after_item(item, code)
      and (now is not :conflict or standing(carried, items, code) is :conflict)
  } by {
    after_join(standing(carried, [], code), done + [item], items[done.size + 1..], code)
  }
}

// A first record is either cleared, and makes no difference, or else is the fault's last word.
proof fn after_first_record(time: u32, later: [Item], code: u8) {
  require Standing.on_tape(time).after(later, code) is not :conflict

  spec end = Standing.on_tape(time).after(later, code)
  claim if has_symbol(later, Symbol { kind: :cleared, code }) {
    end == Standing.absent.after(later, code)
  } else {
    end == :on_tape(time)
      and Standing.absent.after(later, code) is :absent
      and Standing.carried(time).after(later, code) == :carried(time)
  }

  if later.first() is some(first) and first.meaning != :event(Symbol { kind: :cleared, code }) {
    after_first_record(time, later[1..], code)
  }
}

// The tape has neither a first record nor a clearing of a fault that's carried.
pub proof fn after_carried(time: u32, items: [Item], code: u8) {
  claim if Standing.carried(time).after(items, code) is not :conflict {
    Standing.carried(time).after(items, code) == :carried(time)
      and Standing.absent.after(items, code) is :absent
  }

  if items.size > 0 { after_carried(time, items[1..], code) }
}

spec fn have_same_events(a: [Item], b: [Item]) -> Bool {
  a.size == b.size and every at in 0..a.size { a[at].meaning == b[at].meaning }
}

// A repeat either doesn't mention the fault's onset or clearing, or else it decides the standing.
proof fn repeat_decides(start: Standing, other: Standing, a: [Item], b: [Item], code: u8) {
  require have_same_events(a, b)
  require start.after(a, code) is not :conflict, other.after(b, code) is not :conflict
  claim start.after(b, code) == other.after(b, code)
    or (start.after(a, code) == start
      and start.after(b, code) == start
      and other.after(b, code) == other)

  if a.size > 0 {
    repeat_decides(start.after_item(a[0], code), other.after_item(b[0], code), a[1..], b[1..], code)
  }
}

proof fn last_repeat_is_enough(
  start: Standing,
  run: [Item],
  period: Period,
  repeats: Int,
  code: u8,
) {
  require repeats >= 1, run.size == repeats * period, start.after(run, code) is not :conflict
  require every at in period..run.size { run[at].meaning == run[at - period].meaning }
  decreases repeats
  claim start.after(run[run.size - period..], code) == start.after(run, code)

  if repeats > 1 {
    (first, second, rest) = (run[..period], run[period..2 * period], run[2 * period..])
    after_join(start, first, run[period..], code)
    after_join(start.after(first, code), second, rest, code)
    after_join(start, second, rest, code)
    repeat_decides(start, start.after(first, code), first, second, code)
    last_repeat_is_enough(start, run[period..], period, repeats - 1, code)
  }
}

// The repeats begin at `from`. If that's after `at`, then the old header is between them.
proof fn fold_keeps_standing(
  start: Standing,
  items: [Item],
  at: Int,
  from: Int,
  period: Period,
  repeats: Int,
  count: Count,
  code: u8,
) {
  require at >= 0, repeats >= 2, items.size == from + repeats * period
  require from == at or (from == at + 1 and items[at].meaning is :header(_, _))
  require every later in from + period..items.size {
    items[later].meaning == items[later - period].meaning
  }

  require start.after(items, code) is not :conflict
  claim start.after(folded(items, at, period, count), code) == start.after(items, code)

  header = Item { meaning: :header(period, count), time: items[at].time }
  prove items == items[..at] + items[at..from] + items[from..]
  after_join(start, items[..at], items[at..from], code)
  after_join(start, items[..at] + items[at..from], items[from..], code)
  after_join(start, items[..at], [header], code)
  after_join(start, items[..at] + [header], items[items.size - period..], code)
  last_repeat_is_enough(start.after(items[..at], code), items[from..], period, repeats, code)
}

// Folding never loses a first record that hasn't been cleared, or changes its time.
pub proof fn folding_keeps_standing(carried: Carried, before: [Item], after: [Item], code: u8) {
  require may_fold_to(before, after), standing(carried, before, code) is not :conflict
  claim standing(carried, after, code) == standing(carried, before, code)

  start = standing(carried, [], code)
  prove every period in 1..=max_period {
    if starts_fold(before, after, period) { start.after(after, code) == start.after(before, code) }
  } by {
    at = before.size - run_to_start(period)
    repeats = repeats_to_start(period)
    fold_keeps_standing(start, before, at, at, period, repeats, u32(repeats - 1), code)
  }

  prove every period in 1..=max_period {
    if extends_fold(before, after, period) { start.after(after, code) == start.after(before, code) }
  } by {
    at = before.size - 2 * period - 1
    if before[at].meaning is :header(_, count) {
      fold_keeps_standing(start, before, at, at + 1, period, 2, count + 1, code)
    }
  }
}

// `released` is what's carried once the event has freed any slot.
pub proof fn event_changes_standing(
  carried: Carried,
  released: Carried,
  items: [Item],
  symbol: Symbol,
  time: u32,
  code: u8,
) {
  spec before = standing(carried, items, code)
  spec is_onset = symbol == Symbol { kind: :onset, code }
  spec is_clearing = symbol == Symbol { kind: :cleared, code }

  require before is not :conflict, before is :absent or not is_onset
  require released.time_of(code) == if is_clearing { none } else { carried.time_of(code) }

  claim standing(released, items + [Item { meaning: :event(symbol), time }], code)
    == if is_onset { :on_tape(time) } else if is_clearing { :absent } else { before }

  one_more_standing(released, items, Item { meaning: :event(symbol), time }, code)
}

proof fn distinct_codes_are_counted(faults: Faults, codes: [u8], limit: Int) {
  require 0 <= limit <= 256
  require every code: u8 {
    codes.count_of(code) <= if faults.is_unresolved(code) { 1 } else { 0 }
  }

  decreases limit
  claim codes.count(code => code < limit) <= faults.count_below(limit)

  if limit > 0 {
    distinct_codes_are_counted(faults, codes, limit - 1)
    prove codes.count(code => code < limit)
      == codes.count(code => code < limit - 1) + codes.count_of(u8(limit - 1))
  }
}

proof fn one_fault_has_no_slot(faults: Faults, carried: Carried, items: [Item], code: u8) {
  require faults_agree(faults, carried, items), carried.is_full()
  require faults.is_unresolved(code), standing(carried, items, code) is :absent
  claim faults.count_below(256) > allowance

  prove every other in carried.codes() { other != code and faults.is_unresolved(other) } by {
    after_carried(carried.time_of(other) else 0, items, other)
  }

  distinct_codes_are_counted(faults, carried.codes() + [code], 256)
}

// No slot is wasted, so a fault only finds them all taken if there are more faults than slots.
pub proof fn full_slots_are_outnumbered(faults: Faults, carried: Carried, items: [Item]) {
  require faults_agree(faults, carried, items)
  claim every code: u8 {
    if carried.is_full()
        and faults.is_unresolved(code)
        and standing(carried, items, code) is :absent {
      faults.count_below(256) > allowance
    }
  } by {
    one_fault_has_no_slot(faults, carried, items, code)
  }
}
