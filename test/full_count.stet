// Logs more repeats than one fold can count, which is over two years of a retry every second.
import faultring { Fold, Ring }

const full = 1 << 26

fn main() -> u8 {
  var ring = Ring.new()
  ring.log(:fault(24), 0)
  for time in u32(1)..=full + 100 { ring.log(:note(1), time) }

  history = Ring.load(ring.save()).history()
  Console.print("{history}")
  first = Fold { sequence: [:note(1)], repeats: full, first_time: 1, last_time: full }
  second = Fold { sequence: [:note(1)], repeats: 100, first_time: full + 1, last_time: full + 100 }
  if history.entries == [:single(:fault(24), 0), :folded(first), :folded(second)] { 0 } else { 1 }
}
