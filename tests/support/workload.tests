// Long runs of events. Generated lists are too short to fill the ring, and seldom repeat.
import faultring { Event, Ring, Seconds }
import random

pub data Stamped { event: Event, time: Seconds }

// Mixes noise with repeating sequences. The seed also chooses how many faults there are, how often
// they're cleared and how wild the clock is.
pub fn generate(seed: u64, count: Size) -> List<Stamped> {
  var rng = random.new(seed), run = List<Stamped>(), time = u32(0)
  codes = [1, 2, 12, 20, 40, 256][rng.below(6)]
  clear_percent = [1, 10, 30][rng.below(3)]
  gap_bits = [3, 7, 21, 32][rng.below(4)]
  while run.size < count {
    sequence = List.filled_by(1 + rng.below(10), _ => any_event(edit rng, codes, clear_percent))
    length = 1 + rng.below([3, 10, 10, 20, 20, 100][rng.below(6)])
    for index in 0..length {
      time +%= u32(rng.below(1 << rng.below(gap_bits + 1)))
      run.push(Stamped { event: sequence[index % sequence.size], time })
    }
  }

  run
}

fn any_event(edit rng: random.Rng, codes: Size, clear_percent: Size) -> Event {
  // High codes are rare, so that some faults stay as they are for longer than the ring lasts.
  code = u8(rng.below(1 + rng.below(codes)))
  roll = rng.below(100)
  if roll < clear_percent { :cleared(code) } else if roll < 60 { :fault(code) } else { :note(code) }
}

// Notes 0 to 199 in turn, which never fold. The first is at `from`.
pub fn noise(count: Size, from: Seconds, gap: Seconds = 1) -> List<Stamped> {
  List.filled_by(count, index => Stamped {
    event: :note(u8(index % 200)),
    time: from +% gap *% u32(index),
  })
}

pub fn log_all(edit ring: Ring, run: [Stamped]) {
  for step in run { ring.log(step.event, step.time) }
}

pub fn ring_after(run: [Stamped]) -> Ring {
  var ring = Ring.new()
  log_all(edit ring, run)
  ring
}

// Logs noise a second apart, after whatever the ring has.
pub fn log_noise(edit ring: Ring, count: Size) {
  log_all(edit ring, noise(count, from: last_time(ring) +% 1))
}

// Logs a sequence over and over, with the same gap before each event.
pub fn log_repeats(edit ring: Ring, sequence: [Event], repeats: Size, gap: Seconds = 1) {
  var time = last_time(ring)
  for _ in 0..repeats {
    for event in sequence {
      time +%= gap
      ring.log(event, time)
    }
  }
}

fn last_time(ring: Ring) -> Seconds {
  history = ring.history()
  newest = history.entries.last() else return 0
  match newest {
    :carried(_, time) | :single(_, time) => time
    :folded(fold) => fold.last_time
  }
}

// All the events that a ring's history stands for.
pub fn expanded(ring: Ring) -> List<Event> {
  var events = List<Event>()
  for entry in ring.history().entries { entry.expand(event => events.push(event)) }
  events
}
