// Repeating sequences become counts.
import faultring { Event, Ring, Seconds }
import random
import ./support/pair { Pair }
import ./support/workload { noise, ring_after }

// This gap needs both of its extra words, and so do nearly all of its multiples.
const widest_gap: Seconds = 0x9e37_79b9

// The padding moves the place where the ring's oldest record is cut.
fn full_pair(padding: Size) -> Pair {
  var pair = Pair.new()
  for index, step in noise(320, from: widest_gap, gap: widest_gap) {
    pair.log(if index % 40 == 15 { :fault(u8(index / 40)) } else { step.event }, step.time)
  }

  for code in 0..padding { pair.log_after(:note(u8(code)), 0) }
  pair
}

test "a full ring agrees with the model as a fold passes 32,768 repeats, and is overwritten" {
  set_time_limit(120s)
  events: List<Event> = [
    :cleared(99),
    :fault(99),
    :note(1),
    :note(1),
    :fault(0),
    :note(2),
    :note(3),
    :note(4),
  ]
  sequence = events[..each(1, 2, 8)]
  usual_gap = each(0, widest_gap)
  var pair = full_pair(padding: each(0..3))
  expect pair.ring.history().overwritten > 0

  for repeat in 1..=32_790 {
    // The header gains or changes a word when its count reaches each of these.
    is_near_change = [16, 32_768, 32_784].any(count => count <= repeat <= count + 2)
    for event in sequence {
      pair.log_after(event, if is_near_change { widest_gap } else { usual_gap })
      if is_near_change { pair.expect_same_history() }
    }

    if is_near_change { pair.restart() }
  }

  expect pair.ring.history().entries.last() is some(:folded(fold)) and fold.repeats == 32_790

  // Each of these takes one word, so the fold is cut at every place that it can be.
  for index, step in noise(761, from: pair.model.time +% 1) {
    pair.log(step.event, step.time)
    if index >= 716 {
      expect Ring.load(pair.ring.save()).history() == pair.model.history()
    }
  }

  expect not pair.ring.history().entries.any(entry => entry is :folded(_))
}

test "a sequence that repeats for months pushes out only a few events" (seed: u64) {
  set_time_limit(120s)
  var rng = random.new(seed)
  for period in 1..=8 {
    sequence = List.filled_by(period, _ => {
      code = u8(rng.below(256))
      [Event.note(code), :fault(code), :cleared(code)][rng.below(3)]
    })

    var ring = ring_after(noise(758, from: 0, gap: 0)), time = Seconds(0)
    for index in 0..3000 {
      time += u32(rng.below(7200))
      ring.log(sequence[index % period], time)
    }

    // A first repeat may stand alone, before at most 15 more events, and each takes two words. The
    // header takes three, and the long gap after it one more.
    expect ring.history().overwritten <= 2 * (period + 15) + 4
  }
}
