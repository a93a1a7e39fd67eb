// Notices when the latest events repeat. It follows all eight periods at once, in a byte for each.
import ./record { Period, Symbol, max_period }

// A run has to be this long before it's folded. By Fine and Wilf's theorem, a run of at least 12
// events and two repeats can't be just a part of another sequence of up to 8 that's repeating. If
// "A A" were folded at once, "A A B A A B …" would become a fold for every pair and fill the ring.
const min_run = 12

// Returns how many repeats a new fold has.
pub fn repeats_to_start(period: Period) -> Size { max(2, min_run.ceil_div(period)) }

const ones: u64 = 0x0101_0101_0101_0101
const high_bits: u64 = 0x8080_8080_8080_8080
const periods = byte_per_period(period => period)
const runs_to_start = byte_per_period(period => period * repeats_to_start(period))

fn byte_per_period(value: fn(Period) -> Int) -> u64 {
  var packed = u64(0)
  for byte in 0..max_period { packed |= u64(value(byte + 1)) << (8 * byte) }
  packed
}

pub type Finding =
  | nothing
  | new_fold(Period)        // the latest events are `repeats_to_start` repeats of a sequence
  | another_repeat(Period)  // the latest events repeat the fold that's just before them

type PeriodByte = u8 where 1 <= it <= max_period

// In each u64, the lowest byte is for a period of 1, and the highest for a period of 8.
pub type Detector {
  // The event that came one period ago.
  codes: u64 = 0,
  kinds: u64 = 0,

  // How many of the latest events fit the period, leaving out any that are in a fold.
  runs: u64 = 0,

  // The period of the newest fold while it may still repeat, and how far its next repeat has got.
  // These are bytes so that a whole Ring fits in two kilobytes.
  fold_period: PeriodByte? = none,
  matched: u8 = 0,
}

pub fn Detector.new() -> Detector { Detector {} }

// Takes the next event. The caller has to fold what it finds, or else call `restart`.
pub fn Detector.observe(edit self, symbol: Symbol) -> Finding {
  code = u64(symbol.code)
  kind = u64(Int(symbol.kind))
  differs = nonzero_bytes((@codes ^ (code * ones)) | (@kinds ^ (kind * ones)))
  @codes = (@codes <<% 8) | code
  @kinds = (@kinds <<% 8) | kind

  // Any `period` events fit that period, so a run that breaks starts again at that length.
  broken = ((differs & bytes_at_least(@runs, periods)) >> 7) * 0xff
  @runs = ((@runs + ones) & ~broken) | (periods & broken)

  if @fold_period is some(period) {
    @matched += 1
    if (differs >> (8 * period - 1)) & 1 == 1 {
      @fold_period = none
    } else if @matched == period {
      @restart(period)
      return :another_repeat(period)
    }
  }

  long_enough = bytes_at_least(@runs, runs_to_start)
  if long_enough == 0 { return :nothing }
  shortest = long_enough.trailing_zeros() / 8 + 1
  @restart(shortest)
  :new_fold(shortest)
}

// Keeps the events so far out of any new fold. Pass a period if they end a fold that may repeat.
pub fn Detector.restart(edit self, fold_period: Period?) {
  @runs = 0
  @fold_period = fold_period.map(period => u8(period))
  @matched = 0
}

// These two answer in the high bit of each byte.
fn nonzero_bytes(bytes: u64) -> u64 {
  claim every i in 0..8 {
    byte_at(result, i) == if byte_at(bytes, i) != 0 { 0x80 } else { 0 }
  } by bits

  (((bytes & ~high_bits) + ~high_bits) | bytes) & high_bits
}

fn bytes_at_least(bytes: u64, limits: u64) -> u64 {
  claim if (bytes | limits) & high_bits == 0 {
    every i in 0..8 {
      byte_at(result, i) == if byte_at(bytes, i) >= byte_at(limits, i) { 0x80 } else { 0 }
    }
  } by bits

  ((bytes | high_bits) - limits) & high_bits
}

spec fn byte_at(bytes: u64, i: Int) -> u64 { (bytes >> (8 * i)) & 0xff }
