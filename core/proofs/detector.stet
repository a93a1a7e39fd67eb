// Why all that the detector finds is really there.

part of detector

pub spec fn Detector.has_restarted(self, fold_period: Period?) -> Bool {
  @runs == 0
    and @matched == 0
    and if fold_period is some(period) {
      @fold_period is some(own) and own == period
    } else {
      @fold_period is none
    }
}

pub spec fn Detector.remembers_after(self, before: Detector, symbol: Symbol) -> Bool {
  @recalled(0) == bytes_of(symbol)
    and every age in 1..max_period { @recalled(age) == before.recalled(age - 1) }
}

spec fn Detector.run_after(self, symbol: Symbol, period: Period) -> Int {
  run = Int(byte_at(@runs, period - 1))
  if run >= period and @recalled(period - 1) != bytes_of(symbol) { period } else { run + 1 }
}

// What `observe` does, a byte at a time.
pub spec fn Detector.comes_after(self, before: Detector, symbol: Symbol, finding: Finding) -> Bool {
  opaque

  @remembers_after(before, symbol) and match finding {
    :another_repeat(period) => @has_restarted(period)
      and before.fold_period is some(own)
      and own == period
      and before.matched + 1 >= period
      and before.recalled(period - 1) == bytes_of(symbol)
    :new_fold(period) =>
      @has_restarted(period) and before.run_after(symbol, period) >= run_to_start(period)
    :nothing => (every period in 1..=max_period {
      byte_at(@runs, period - 1) == before.run_after(symbol, period)
    })
      and if @fold_period is some(period) {
        before.fold_period == period
          and @matched == before.matched + 1
          and @matched < period
          and before.recalled(period - 1) == bytes_of(symbol)
      }
  }
}

proof fn run_goes_on(
  before: Detector,
  after: Detector,
  items: [Item],
  symbol: Symbol,
  time: u32,
  period: Period,
) {
  require before.follows(items), after.remembers_after(before, symbol)

  spec longer = items + [Item { meaning: :event(symbol), time }]
  spec run = before.run_after(symbol, period)
  claim ends_unfolded(longer, run)
  claim ends_repeating(longer, run, period)
  claim after.recalls_last(longer, min(run, period))
}

// If the detector followed the items before an event, what it finds is true of them afterward.
pub proof fn finding_is_true(
  before: Detector,
  after: Detector,
  items: [Item],
  symbol: Symbol,
  time: u32,
  finding: Finding,
) {
  require before.follows(items), after.comes_after(before, symbol, finding)

  spec longer = items + [Item { meaning: :event(symbol), time }]
  claim if finding is :nothing { after.follows(longer) }
  claim if finding is :new_fold(period) {
    ends_unfolded(longer, run_to_start(period))
      and ends_repeating(longer, run_to_start(period), period)
  }

  claim if finding is :another_repeat(period) { ends_in_fold(longer, period, period) }
  claim if finding is :new_fold(period) | :another_repeat(period) {
    after.has_restarted(period) and after.recalls_last(longer, period)
  }

  if before.fold_period is some(period) {
    prove before.matched < period
      and ends_in_fold(items, period, before.matched)
      and before.recalls_last(items, period)
  }

  if finding is :new_fold(period) { run_goes_on(before, after, items, symbol, time, period) }
  if finding is :nothing {
    prove every period in 1..=max_period {
      run = Int(byte_at(after.runs, period - 1))
      ends_unfolded(longer, run)
        and ends_repeating(longer, run, period)
        and after.recalls_last(longer, min(run, period))
    } by {
      run_goes_on(before, after, items, symbol, time, period)
    }
  }
}

// The detector looks back only a little way, so it doesn't miss the oldest items.
pub proof fn follows_after_overwriting(detector: Detector, items: [Item], lost: Int) {
  require detector.follows(items), 0 <= lost <= items.size - 2 * max_period
  claim detector.follows(items[lost..])

  rest = items[lost..]
  prove every period in 1..=max_period {
    run = Int(byte_at(detector.runs, period - 1))
    ends_unfolded(rest, run)
      and ends_repeating(rest, run, period)
      and detector.recalls_last(rest, min(run, period))
  } by {
    prove byte_at(detector.runs, period - 1) < 16
  }
}
