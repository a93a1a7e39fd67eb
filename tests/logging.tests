// Events are kept in order, and the oldest are overwritten.
import faultring { Event, Ring }
import ./support/pair { Pair }
import ./support/workload { Stamped, generate, log_noise, noise, ring_after }

test "a new ring has no history" {
  history = Ring.new().history()
  expect history.entries.is_empty() and history.overwritten == 0
}

test "events keep their order and their times when the clock is set back" {
  var ring = Ring.new()
  ring.log(:note(1), 0xffff_ffff)
  ring.log(:fault(255), 3)
  ring.log(:fault(255), 3)
  ring.log(:cleared(255), 2)
  expect ring.history().entries == [
    :single(:note(1), 0xffff_ffff),
    :single(:fault(255), 3),
    :single(:fault(255), 3),
    :single(:cleared(255), 2),
  ]
}

test "a full ring overwrites its oldest events" {
  var ring = Ring.new()
  log_noise(edit ring, 1000)
  history = ring.history()
  expect history.entries.size == 758 and history.overwritten == 242
  expect history.entries[0] == :single(:note(42), 243)
}

test "a ring holds 253 events that are a week apart" {
  history = ring_after(noise(1000, from: 0, gap: 600_000)).history()
  expect history.entries.size == 253 and history.overwritten == 747
  expect history.entries.all(entry => entry is :single(_, _))
  expect "{history}".contains("overwritten up to here)\n  day 5187 12:00:00  note 147\n")
  expect "{history}".ends_with("\n  day 6937 12:00:00  note 199")
}

test "a fault is unresolved until it's cleared" {
  var ring = Ring.new()
  ring.log(:note(7), 0)
  expect not ring.is_unresolved(7)
  ring.log(:fault(7), 1)
  ring.log(:cleared(8), 2)
  expect ring.is_unresolved(7) and not ring.is_unresolved(8)
  ring.log(:cleared(7), 3)
  expect not ring.is_unresolved(7)
}

test "the ring agrees with a plain version" (seed: u64) {
  set_time_limit(120s)
  var pair = Pair.new()
  for index, step in generate(seed, 5000) {
    pair.log(step.event, step.time)
    if index % 250 == 0 { pair.expect_same_history() }
    if step.event is :fault(code) {
      expect pair.ring.tally(code) == pair.model.tallies.first_where(tally => tally.code == code)
    }
  }

  pair.expect_same_history()
  expect pair.ring.history().overwritten > 0
}

// This knows nothing of when the ring folds or overwrites, so it can't share a mistake about that.
test "after the carried records, the history is exactly the end of the full log" (seed: u64) {
  run = generate(seed, 5000)
  history = ring_after(run).history()
  var at = history.overwritten
  for entry in history.entries {
    original = run[at..at + entry.event_count()]
    match entry {
      :carried(code, time) => {
        last_clear = run.find_last_where(step => step.event == :cleared(code)) else -1
        expect run[last_clear + 1..].first_where(step => step.event == :fault(code))?.time == time
      }
      :single(event, time) => expect original == [Stamped { event, time }]
      :folded(fold) => {
        var events = List<Event>()
        entry.expand(event => events.push(event))
        expect events == original.map(step => step.event)
        expect fold.first_time == original[0].time and fold.last_time == original.last()?.time
      }
    }

    at += original.size
  }

  expect at == run.size
}
