// Rewrites the newest records of a tape as a fold, which is a header and then the last repeat.

part proofs/folding

import ./detector { Detector, finding_is_true, repeats_to_start, run_to_start }
import ./item {
  Item, ends_in_fold, ends_repeating, ends_unfolded, event_total, has_whole_folds, items_of,
}
import ./record { Count, Period, Record, Symbol, are_valid, max_count, max_period, words_of }
import ./tape { Tape, word_count }

// The items from `at` on become a header, with the time of the first, and their last repeat.
pub spec fn folded(items: [Item], at: Int, period: Period, count: Count) -> [Item] {
  require 0 <= at < items.size - period

  items[..at]
    + [Item { meaning: :header(period, count), time: items[at].time }]
    + items[items.size - period..]
}

pub spec fn can_start(items: [Item], period: Period) -> Bool {
  ends_unfolded(items, run_to_start(period)) and ends_repeating(items, run_to_start(period), period)
}

pub spec fn starts_fold(before: [Item], after: [Item], period: Period) -> Bool {
  can_start(before, period)
    and after == folded(
      before,
      before.size - run_to_start(period),
      period,
      u32(repeats_to_start(period) - 1),
    )
}

pub spec fn extends_fold(before: [Item], after: [Item], period: Period) -> Bool {
  at = before.size - 2 * period - 1
  ends_in_fold(before, period, period)
    and before[at].meaning is :header(_, count)
    and after == folded(before, at, period, count + 1)
}

// Whether the items are unchanged, or else the repeats at their end were folded.
pub spec fn may_fold_to(before: [Item], after: [Item]) -> Bool {
  opaque

  after == before or any period in 1..=max_period {
    starts_fold(before, after, period) or extends_fold(before, after, period)
  }
}

// Adds an event, and folds any repeat that it completes. The tape's spare words are always enough.
pub fn append(edit tape: Tape<word_count>, edit detector: Detector, symbol: Symbol, time: u32) {
  proved require tape.is_valid(),
    not tape.is_overfull(),
    has_whole_folds(tape.items()),
    detector.follows(tape.items())
  spec longer = (old tape).items() + [Item { meaning: :event(symbol), time }]
  claim never panics
  claim tape.is_valid() and has_whole_folds(tape.items()) and detector.follows(tape.items())
  claim may_fold_to(longer, tape.items())
  claim tape.items().last() == Item { meaning: :event(symbol), time }

  tape.push(Record.event(symbol, time -% tape.end_time))
  prove tape.items() == longer and has_whole_folds(longer)
  finding = detector.observe(symbol)
  proof finding_is_true(old detector, detector, (old tape).items(), symbol, time, finding)
  match finding {
    :nothing => {}
    :new_fold(period) => {
      start(edit tape, period)
      proof fold_is_followed(
        detector,
        longer,
        longer.size - run_to_start(period),
        period,
        u32(repeats_to_start(period) - 1),
      )
    }
    :another_repeat(period) => {
      // Once a count is full, further repeats make a new fold.
      count = extend(edit tape, period)
      if count == max_count { detector.restart(none) }
      proof fold_is_followed(detector, longer, longer.size - 2 * period - 1, period, count)
    }
  }
}

fn start(edit tape: Tape<word_count>, period: Period) {
  proved require tape.is_valid(), can_start(tape.items(), period)
  spec before = (old tape).items()
  claim never panics
  claim tape.is_valid() and starts_fold(before, tape.items(), period)

  count = repeats_to_start(period) - 1
  last_repeat = set_aside(edit tape, period)
  discard(edit tape, count * period - 1)
  first = tape.pop()
  tape.push(Record.header(period, u32(count), first.gap))
  put_back(edit tape, last_repeat)
}

// Returns the header's new count. The header may grow by two words and the last repeat's first gap
// by two, but the repeat that's discarded frees at least one.
fn extend(edit tape: Tape<word_count>, period: Period) -> Count {
  proved require tape.is_valid(),
    ends_in_fold(tape.items(), period, period),
    tape.size + 3 <= word_count
  spec before = (old tape).items()
  claim never panics
  claim tape.is_valid() and extends_fold(before, tape.items(), period)
  claim before[before.size - 2 * period - 1].meaning is :header(_, count) and result == count + 1

  last_repeat = set_aside(edit tape, period)
  discard(edit tape, period)
  header = tape.pop()
  grown = Record.header(period, header.count + 1, header.gap)
  tape.push(grown)
  put_back(edit tape, last_repeat)
  grown.count
}

fn discard(edit tape: Tape<word_count>, count: Size) {
  proved require tape.is_valid(), count <= tape.items().size
  spec before = (old tape).items()
  claim never panics
  claim tape.is_valid() and tape.items() == before[..before.size - count]
  claim tape.size <= old tape.size - count

  for _done in 0..count {
    invariant tape.is_valid() and tape.items() == before[..before.size - _done]

    _ = tape.pop()
  }
}

// The last repeat, while the records before it are rewritten. Its first gap counts from `time`.
type Repeat { records: [Record; max_period], period: Period, time: u32 }
  claim are_valid(@records[..@period])

spec fn Repeat.items(self) -> [Item] { items_of(@records[..@period], @time) }
spec fn Repeat.word_count(self) -> Int { words_of(@records[..@period]).size }

inline fn set_aside(edit tape: Tape<word_count>, period: Period) -> Repeat {
  proved require tape.is_valid(), period <= tape.items().size
  claim never panics
  claim tape.is_valid() and result.period == period
  claim tape.items() + result.items() == (old tape).items()
  claim tape.size + result.word_count() == old tape.size

  var records = [Record {}; max_period]
  for index in reverse 0..period {
    invariant tape.items() + items_of(records[index..period], tape.end_time) == (old tape).items()
    invariant tape.size + words_of(records[index..period]).size == old tape.size

    records[index] = tape.pop()
  }

  Repeat { records, period, time: tape.end_time }
}

inline fn put_back(edit tape: Tape<word_count>, repeat: Repeat) {
  proved require tape.is_valid(), tape.size + repeat.word_count() + 2 <= word_count
  claim never panics
  claim tape.is_valid() and tape.items() == (old tape).items() + repeat.items()

  first = repeat.records[0]
  moved = Record { ..first, gap: repeat.time +% first.gap -% tape.end_time }
  proof gap_takes_two_words(first, moved)
  tape.push(moved)
  for index in 1..repeat.period {
    spec rest = repeat.records[index..repeat.period]

    invariant tape.is_valid() and tape.size + words_of(rest).size <= word_count
    invariant tape.items() + items_of(rest, tape.end_time) == (old tape).items() + repeat.items()

    tape.push(repeat.records[index])
  }
}

// Returns the detector that goes on from these records. They say all that it knew, so it isn't
// saved.
pub fn detector_after(tape: Tape<word_count>) -> Detector {
  proved require has_whole_folds(tape.items())
  spec items = tape.items()
  claim result.follows(items)

  var detector = Detector.new(), reader = tape.reader()
  spec var done = 0
  while reader.next() is some(item) {
    invariant 0 <= done <= items.size and reader.remaining() == items[done..]
    invariant detector.follows(items[..done]) and ends_unfolded(items[..done], 0)
    decreases items.size - done

    match item.meaning {
      :event(symbol) => {
        spec before = detector
        finding = detector.observe(symbol)
        proof finding_is_true(before, detector, items[..done], symbol, item.time, finding)
        spec done += 1

        // A fold whose header was overwritten can leave a long run at the oldest end. It stays
        // unfolded.
        if finding is not :nothing { detector.restart(none) }
      }
      :header(period, count) => {
        spec done += 1
        for _seen in 0..period {
          invariant reader.remaining() == items[done + _seen..]
          invariant detector.recalls_last(items[..done + _seen], _seen)

          Item { meaning: :event(symbol), .. } = reader.next() else never
          detector.remember(symbol)
        }

        spec done += period
        fold_period: Period? = if count < max_count { period } else { none }
        detector.restart(fold_period)
      }
    }
  }

  detector
}
