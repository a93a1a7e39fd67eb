// Long runs of events. Generated lists are too short to fill the ring, and seldom repeat.
import faultring { Event, Seconds }
import random

pub data Stamped { event: Event, time: Seconds }

// Mixes noise with repeating sequences. The seed also chooses how many faults there are, how often
// they're cleared and how wild the clock is.
pub fn generate(seed: u64, count: Size) -> List<Stamped> {
  var rng = random.new(seed), run = List<Stamped>(), time = u32(0)
  codes = [1, 2, 12, 20, 40, 256][rng.below(6)]
  clear_percent = [1, 10, 30][rng.below(3)]
  gap_bits = [3, 7, 21, 32][rng.below(4)]
  while run.size < count {
    sequence = List.filled_by(1 + rng.below(10), _ => any_event(edit rng, codes, clear_percent))
    length = 1 + rng.below([3, 10, 10, 20, 20, 100][rng.below(6)])
    for index in 0..length {
      time +%= u32(rng.below(1 << rng.below(gap_bits + 1)))
      run.push(Stamped { event: sequence[index % sequence.size], time })
    }
  }

  run
}

fn any_event(edit rng: random.Rng, codes: Size, clear_percent: Size) -> Event {
  // High codes are rare, so that some faults stay as they are for longer than the ring lasts.
  code = u8(rng.below(1 + rng.below(codes)))
  roll = rng.below(100)
  if roll < clear_percent { :cleared(code) } else if roll < 60 { :fault(code) } else { :note(code) }
}
