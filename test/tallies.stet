// Tallies 100,000 spells, with a save and a load after every event.
import faultring { Ring, Tally }

fn main() -> u8 {
  var ring = Ring.new()
  for i in u32(1)..=100_000 {
    ring.log(:fault(3), 60 * i)
    ring = Ring.load(ring.save())
    ring.log(:cleared(3), 60 * i + 5)
    ring = Ring.load(ring.save())
  }

  Console.print("{ring.history()}")
  expected = Tally {
    code: 3,
    count: 100_000,
    spells: 100_000,
    counted_from: 60,
    last_time: 6_000_000,
    is_partial: false,
  }

  if ring.tally(3) == expected { 0 } else { 1 }
}
