// Notices when the latest events repeat. It follows all eight periods at once, in a byte for each.

part proofs/detector

import ./item { Item, ends_in_fold, ends_repeating, ends_unfolded }
import ./record { Period, Symbol, max_period }

// A run has to be this long before it's folded. By Fine and Wilf's theorem, a run of at least 12
// events and two repeats can't be just a part of another sequence of up to 8 that's repeating. If
// "A A" were folded at once, "A A B A A B …" would become a fold for every pair and fill the ring.
const min_run = 12

// Returns how many repeats a new fold has.
pub fn repeats_to_start(period: Period) -> Size {
  claim 2 <= result <= min_run and min_run <= result * period <= 2 * max_period

  max(2, min_run.ceil_div(period))
}

pub spec fn run_to_start(period: Period) -> Int {
  claim min_run <= result <= 2 * max_period

  period * repeats_to_start(period)
}

const ones: u64 = 0x0101_0101_0101_0101
const high_bits: u64 = 0x8080_8080_8080_8080
const periods = byte_per_period(period => period)
const runs_to_start = byte_per_period(period => period * repeats_to_start(period))

fn byte_per_period(value: fn(Period) -> Int) -> u64 {
  var packed = u64(0)
  for byte in 0..max_period { packed |= u64(value(byte + 1)) << (8 * byte) }
  packed
}

pub type Finding =
  | nothing
  | new_fold(Period)        // the latest events are `repeats_to_start` repeats of a sequence
  | another_repeat(Period)  // the latest events repeat the fold that's just before them

type PeriodByte = u8 where 1 <= it <= max_period

// In each u64, the lowest byte is for a period of 1, and the highest for a period of 8.
pub type Detector {
  // The event that came one period ago.
  codes: u64 = 0,
  kinds: u64 = 0,

  // How many of the latest events fit the period, leaving out any that are in a fold.
  runs: u64 = 0,

  // The period of the newest fold while it may still repeat, and how far its next repeat has got.
  // These are bytes so that a whole Ring fits in two kilobytes.
  fold_period: PeriodByte? = none,
  matched: u8 = 0,
}
  // No count gets large enough to spill into the next byte.
  claim @runs & (0xf0 * ones) == 0 and @matched < max_period

// Whether all that the detector believes about the latest events is true of these items.
pub spec fn Detector.follows(self, items: [Item]) -> Bool {
  opaque

  (every period in 1..=max_period {
    run = Int(byte_at(@runs, period - 1))
    ends_unfolded(items, run)
      and ends_repeating(items, run, period)
      and @recalls_last(items, min(run, period))
  })
    and if @fold_period is some(period) {
      @matched < period and ends_in_fold(items, period, @matched) and @recalls_last(items, period)
    }
}

pub spec fn Detector.recalls_last(self, items: [Item], length: Int) -> Bool {
  0 <= length <= min(items.size, max_period) and every at in items.size - length..items.size {
    items[at].meaning is :event(symbol) and @recalled(items.size - 1 - at) == bytes_of(symbol)
  }
}

// The newest event has an age of 0.
spec fn Detector.recalled(self, age: Int) -> (u64, u64) {
  require 0 <= age < max_period

  (byte_at(@kinds, age), byte_at(@codes, age))
}

spec fn bytes_of(symbol: Symbol) -> (u64, u64) { (u64(Int(symbol.kind)), u64(symbol.code)) }

pub fn Detector.new() -> Detector {
  claim result.follows([])

  Detector {}
}

// Takes the next event. The caller has to fold what it finds, or else call `restart`.
pub fn Detector.observe(edit self, symbol: Symbol) -> Finding {
  claim never panics
  claim @comes_after(old self, symbol, result)

  // It misses nothing. An event that fits the newest fold goes on with it, and otherwise a run is
  // found as soon as it's long enough, at its shortest period.
  claim if old @fold_period is some(period)
      and (old self).recalled(period - 1) == bytes_of(symbol) {
    if old @matched + 1 >= period {
      result == :another_repeat(period)
    } else {
      result is :new_fold(_) or @fold_period == period
    }
  }

  claim every period in 1..=max_period {
    if (old self).run_after(symbol, period) >= run_to_start(period) {
      result is :another_repeat(_) or (result is :new_fold(found) and found <= period)
    }
  }

  differs = @differences(symbol)
  runs = runs_after(@runs, differs)
  @remember(symbol)

  if @fold_period is some(period) {
    if is_marked(differs, period) {
      @fold_period = none
    } else if @matched + 1 < period {
      @matched += 1
    } else {
      @restart(period)
      return :another_repeat(period)
    }
  }

  if shortest_to_fold(runs) is some(period) {
    @restart(period)
    return :new_fold(period)
  }

  @runs = runs
  :nothing
}

// Takes the next event without looking for repeats. The caller has to `restart` before it observes.
pub fn Detector.remember(edit self, symbol: Symbol) {
  claim @remembers_after(old self, symbol)

  @codes = shifted_in(@codes, symbol.code)
  @kinds = shifted_in(@kinds, u8(Int(symbol.kind)))
}

fn shifted_in(bytes: u64, newest: u8) -> u64 {
  claim byte_at(result, 0) == newest by bits
  claim every i in 1..8 { byte_at(result, i) == byte_at(bytes, i - 1) } by bits

  (bytes <<% 8) | u64(newest)
}

// Marks each period for which the event one period ago wasn't this one.
fn Detector.differences(self, symbol: Symbol) -> u64 {
  claim every i in 0..8 {
    byte_at(result, i) == if @recalled(i) != bytes_of(symbol) { 0x80 } else { 0 }
  }

  nonzero_bytes((@codes ^ (u64(symbol.code) * ones)) | (@kinds ^ (u64(Int(symbol.kind)) * ones)))
}

// Any `period` events fit that period, so a run that breaks starts again at that length.
fn runs_after(runs: u64, differs: u64) -> u64 {
  proved require runs & (0xf0 * ones) == 0
  claim result & high_bits == 0 by bits
  claim every i in 0..8 {
    byte_at(result, i)
      == if byte_at(differs, i) >= 0x80 and byte_at(runs, i) > i {
        u64(i + 1)
      } else {
        byte_at(runs, i) + 1
      }
  } by bits

  broken = ((differs & bytes_at_least(runs, periods)) >> 7) * 0xff
  ((runs + ones) & ~broken) | (periods & broken)
}

fn shortest_to_fold(runs: u64) -> Period? {
  proved require runs & high_bits == 0
  claim if result is some(period) { byte_at(runs, period - 1) >= run_to_start(period) }
  claim every shorter in 1..(result else max_period + 1) {
    byte_at(runs, shorter - 1) < run_to_start(shorter)
  }

  claim if result is none { runs & (0xf0 * ones) == 0 }

  long_enough = bytes_at_least(runs, runs_to_start)
  if long_enough == 0 { none } else { long_enough.trailing_zeros() / 8 + 1 }
}

fn is_marked(marks: u64, period: Period) -> Bool {
  claim result == (byte_at(marks, period - 1) >= 0x80)

  (marks >> (8 * period - 1)) & 1 == 1
}

// Keeps the events so far out of any new fold. Pass a period if they end a fold that may repeat.
pub fn Detector.restart(edit self, fold_period: Period?) {
  claim @has_restarted(fold_period)

  @runs = 0
  @fold_period = fold_period.map(period => u8(period))
  @matched = 0
}

// These two answer in the high bit of each byte.
fn nonzero_bytes(bytes: u64) -> u64 {
  claim every i in 0..8 {
    byte_at(result, i) == if byte_at(bytes, i) != 0 { 0x80 } else { 0 }
  } by bits

  (((bytes & ~high_bits) + ~high_bits) | bytes) & high_bits
}

fn bytes_at_least(bytes: u64, limits: u64) -> u64 {
  claim if (bytes | limits) & high_bits == 0 {
    every i in 0..8 {
      byte_at(result, i) == if byte_at(bytes, i) >= byte_at(limits, i) { 0x80 } else { 0 }
    }
  } by bits

  ((bytes | high_bits) - limits) & high_bits
}

spec fn byte_at(bytes: u64, i: Int) -> u64 {
  opaque

  require 0 <= i < 8
  claim result <= 0xff and (bytes != 0 or result == 0)

  (bytes >> (8 * i)) & 0xff
}
