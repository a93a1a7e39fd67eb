// What a history has after any events, compared with the plain version and with the full log.
import faultring { Event, Ring }
import ./support/pair { Pair }
import ./support/workload { Stamped, generate, ring_after }

test "the ring agrees with a plain version" (seed: u64) {
  set_time_limit(120s)
  var pair = Pair.new()
  for index, step in generate(seed, 5000) {
    pair.log(step.event, step.time)
    if index % 250 == 0 { pair.expect_same_history() }
    if step.event is :fault(code) {
      expect pair.ring.tally(code) == pair.model.tallies.first_where(tally => tally.code == code)
    }
  }

  pair.expect_same_history()
  expect pair.ring.history().overwritten > 0
}

// This knows nothing of when the ring folds or overwrites, so it can't share a mistake about that.
test "after the carried records, the history is exactly the end of the full log" (seed: u64) {
  run = generate(seed, 5000)
  history = ring_after(run).history()
  var at = history.overwritten
  for entry in history.entries {
    original = run[at..at + entry.event_count()]
    match entry {
      :carried(code, time) => {
        last_clear = run.find_last_where(step => step.event == :cleared(code)) else -1
        expect run[last_clear + 1..].first_where(step => step.event == :fault(code))?.time == time
      }
      :single(event, time) => expect original == [Stamped { event, time }]
      :folded(fold) => {
        var events = List<Event>()
        entry.expand(event => events.push(event))
        expect events == original.map(step => step.event)
        expect fold.first_time == original[0].time and fold.last_time == original.last()?.time
      }
    }

    at += original.size
  }

  expect at == run.size
}
