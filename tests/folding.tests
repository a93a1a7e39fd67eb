// Repeating sequences become counts.
import faultring { Event, Fold, Ring, Seconds }
import random
import ./support/pair { Pair }
import ./support/workload { expanded, log_noise, log_repeats, noise, ring_after }

test "a repeating sequence becomes a count with its first and last times" {
  sequence: List<Event> = [:note(1), :note(1), :note(2)]
  gap = u32(each(0, 1, 31, 32, 600_000))
  var ring = Ring.new()
  ring.log(:note(9), 100)
  log_repeats(edit ring, sequence, 1000, gap)
  ring.log(:note(1), 7)
  expect ring.history().entries == [
    :single(:note(9), 100),
    :folded(Fold { sequence, repeats: 1000, first_time: 100 + gap, last_time: 100 + 3000 * gap }),
    :single(:note(1), 7),
  ]
}

fn notes_from_bits(bits: Size, count: Size) -> List<Event> {
  List.filled_by(count, index => Event.note(u8((bits >> index) & 1)))
}

test "every short sequence of two events folds, whatever was repeating before it" (
  earlier_bits: u8,
  earlier_count: u8,
) {
  set_time_limit(120s)
  earlier = notes_from_bits(earlier_bits, earlier_count % 9)
  for period in 1..=8 {
    for bits in 0..1 << period {
      sequence = notes_from_bits(bits, period)
      var ring = Ring.new()
      log_repeats(edit ring, earlier, earlier_count / 16)
      log_repeats(edit ring, sequence, 40)
      expect ring.history().entries.any(entry => entry.event_count() > 40 * period - 24)
      expect expanded(ring)
        == List.filled(earlier_count / 16, earlier).join([]) + List.filled(40, sequence).join([])
    }
  }
}

test "a fold that's overwritten loses its count first, and then its last repeat" {
  var ring = Ring.new()
  log_repeats(edit ring, [:note(254), :note(255)], 500)

  // The fold takes five words: two for its header, one for a long gap and two for its events.
  log_noise(edit ring, 758 - 5)
  expect ring.history().overwritten == 0
  log_noise(edit ring, 1)
  expect ring.history().overwritten == 998
  expect ring.history().entries[..2] == [:single(:note(254), 999), :single(:note(255), 1000)]
}

test "one note an hour among retries makes a fold each hour, and flushes the history in four days" {
  var ring = Ring.new()
  ring.log(:note(99), 0)
  for minute in u32(1)..=5760 {
    ring.log(:note(1), 60 * minute)
    ring.log(:fault(3), 60 * minute + 1)
    ring.log(:note(2), 60 * minute + 2)
    if minute % 60 == 0 { ring.log(:note(50), 60 * minute + 3) }
  }

  history = ring.history()
  expect not history.entries.has(:single(:note(99), 0)) and history.entries.size == 1 + 2 * 94
  for hour in history.entries[1..].chunks(2) {
    expect hour is [:folded(Fold { repeats: 60, .. }), :single(:note(50), _)]
  }

  expect "{history}".contains("""
    History, oldest first:
      day 0 00:01:01  fault 3 (carried forward)
      (362 events overwritten up to here)
      day 0 02:01:00  60 x [note 1, fault 3, note 2] until day 0 03:00:02
      day 0 03:00:03  note 50
    """)
}

// This gap needs both of its extra words, and so do nearly all of its multiples.
const widest_gap: Seconds = 0x9e37_79b9

// The padding moves the place where the ring's oldest record is cut.
fn full_pair(padding: Size) -> Pair {
  var pair = Pair.new()
  for index, step in noise(320, from: widest_gap, gap: widest_gap) {
    pair.log(if index % 40 == 15 { :fault(u8(index / 40)) } else { step.event }, step.time)
  }

  for code in 0..padding { pair.log_after(:note(u8(code)), 0) }
  pair
}

test "a full ring agrees with the model as a fold passes 32,768 repeats, and is overwritten" {
  set_time_limit(120s)
  events: List<Event> = [
    :cleared(99),
    :fault(99),
    :note(1),
    :note(1),
    :fault(0),
    :note(2),
    :note(3),
    :note(4),
  ]
  sequence = events[..each(1, 2, 8)]
  usual_gap = each(0, widest_gap)
  var pair = full_pair(padding: each(0..3))
  expect pair.ring.history().overwritten > 0

  for repeat in 1..=32_790 {
    // The header gains or changes a word when its count reaches each of these.
    is_near_change = [16, 32_768, 32_784].any(count => count <= repeat <= count + 2)
    for event in sequence {
      pair.log_after(event, if is_near_change { widest_gap } else { usual_gap })
      if is_near_change { pair.expect_same_history() }
    }

    if is_near_change { pair.restart() }
  }

  expect pair.ring.history().entries.last() is some(:folded(fold)) and fold.repeats == 32_790

  // Each of these takes one word, so the fold is cut at every place that it can be.
  for index, step in noise(761, from: pair.model.time +% 1) {
    pair.log(step.event, step.time)
    if index >= 716 {
      expect Ring.load(pair.ring.save()).history() == pair.model.history()
    }
  }

  expect not pair.ring.history().entries.any(entry => entry is :folded(_))
}

test "a sequence that repeats for months pushes out only a few events" (seed: u64) {
  set_time_limit(120s)
  var rng = random.new(seed)
  for period in 1..=8 {
    sequence = List.filled_by(period, _ => {
      code = u8(rng.below(256))
      [Event.note(code), :fault(code), :cleared(code)][rng.below(3)]
    })

    var ring = ring_after(noise(758, from: 0, gap: 0)), time = Seconds(0)
    for index in 0..3000 {
      time += u32(rng.below(7200))
      ring.log(sequence[index % period], time)
    }

    // A first repeat may stand alone, before at most 15 more events, and each takes two words. The
    // header takes three, and the long gap after it one more.
    expect ring.history().overwritten <= 2 * (period + 15) + 4
  }
}
