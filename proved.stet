// Laws about several calls. This file is only here for its proofs.
import ./core/record { Count, Period, Record, Symbol }
import ./faultring {
  BadImage, Entry, Event, History, Logged, Ring, Seconds, Tally, began_at, count_unresolved,
  is_true_tally, listed, max_logged, min_recent,
}

// No first record is lost unless more faults than this are unresolved at once. It's written out for
// the same reason as the figures in promises.stet.
const promised_slots = 16

pub type Action = log(Event) | repair(fault: u8, note: u8)

// An action, after which the appliance may save its ring, lose power and load it again.
pub data Step { action: Action, time: Seconds, restarts: Bool }

pub spec fn Step.logged(self) -> Logged {
  match @action {
    :log(event) => Logged { event, time: @time }
    :repair(_, note) => Logged { event: :note(note), time: @time }
  }
}

fn Step.apply_to(self, edit ring: Ring) {
  require ring.logged < Int.max_value()
  claim never panics

  match @action {
    :log(event) => ring.log(event, @time)
    :repair(fault, note) => _ = ring.record_repair(fault, note, @time)
  }
}

// After any events, repairs and restarts, the history is true to the full log: its latest events,
// its first records and its tallies. truth.stet defines the terms.
pub fn history_after(steps: [Step]) -> History {
  spec log = steps.map(step => step.logged())
  claim never panics
  claim succeeds and result.is_end_of(log) and result.recent_count() >= min(log.size, min_recent)
  claim succeeds and result.lists_faults_of(log) and result.carries_from(log)
  claim succeeds and result.tallies_faults_of(log) and result.is_past_known
  claim if every n in 0..=log.size { count_unresolved(log[..n]) <= promised_slots } {
    succeeds and every fault in result.unresolved { fault.first_time is not none }
  }

  var ring = Ring.new()
  for _done, step in steps {
    invariant ring.has_logged(log[.._done])
      and ring.logged == _done
      and ring.is_past_known()
      and ring.recent_count() >= min(_done, min_recent)
    invariant if every n in 0..=log.size { count_unresolved(log[..n]) <= promised_slots } {
      every code: u8 {
        not ring.is_unresolved(code) or ring.first_time(code) is not none
      }
    }

    step.apply_to(edit ring)
    proof faultring.faults_follow_log(ring, log[.._done + 1])
    if step.restarts { ring = reloaded(ring) }
  }

  history = ring.history()
  prove every fault in history.unresolved { listed(history.unresolved, fault.code).has(fault) }
  history
}

// A dropped tally's counts never come back. Whatever follows the repair, any tally of that fault is
// partial, and overstates nothing in the steps since. It's none if no tally was dropped.
pub fn tally_since_repair(
  edit ring: Ring,
  fault: u8,
  note: u8,
  time: Seconds,
  steps: [Step],
) -> Tally? {
  require ring.logged < max_logged - steps.size

  spec log = steps.map(step => step.logged())
  claim succeeds and if result is some(tally) { tally.is_partial and is_true_tally(tally, log) }

  if not ring.record_repair(fault, note, time) { return none }
  for _done, step in steps {
    invariant ring.logged == old ring.logged + 1 + _done
      and counts_afresh(ring, fault, log[.._done])

    step.apply_to(edit ring)
    proof faultring.one_more_event(log[.._done], step.logged(), fault)
    prove counts_afresh(ring, fault, log[.._done + 1])
    if step.restarts { ring = reloaded(ring) }
  }

  ring.tally(fault)
}

// Whether this fault was seen and resolved before the log began, and any tally of it counts nothing
// from before then.
spec fn counts_afresh(ring: Ring, code: u8, log: [Logged]) -> Bool {
  ring.has_seen(code)
    and ring.is_unresolved(code) == (began_at(log, code) is not none)
    and if ring.tally(code) is some(tally) { tally.is_partial and is_true_tally(tally, log) }
}

// Whatever an image holds, it's refused, or else can be logged to, saved and printed.
pub fn report_after(image: [u8], steps: [Step]) -> Text {
  claim never panics

  var ring = Ring.load(image)
  for _done, step in steps {
    invariant ring.logged <= max_logged + _done

    step.apply_to(edit ring)
    if step.restarts { ring = Ring.load(ring.save()) }
  }

  "{ring.history()}"
}

// Reading refuses just the images that loading refuses, and for the same reason.
pub fn refusals_of(image: [u8]) -> (BadImage?, BadImage?) {
  claim result.0 == result.1

  var of_reading: BadImage? = none, of_loading: BadImage? = none
  _ = History.read(image) catch reason { of_reading = reason }
  _ = Ring.load(image) catch reason { of_loading = reason }
  (of_reading, of_loading)
}

// An event's kind, code and gap come back exactly as they were written.
pub fn event_reads_back(symbol: Symbol, gap: u32) -> Bool {
  claim result by bits

  var found = Record {}
  Record.event(symbol, gap).each_word(word => found.absorb(word))
  found.symbol() == symbol and found.gap == gap
}

// So do a fold's period, count and gap.
pub fn header_reads_back(period: Period, count: Count, gap: u32) -> Bool {
  claim result by bits

  var found = Record {}
  Record.header(period, count, gap).each_word(word => found.absorb(word))
  found.period() == period and found.count == count and found.gap == gap
}

// `expand` visits exactly the events that an entry stands for, in order.
pub fn expanded(entry: Entry) -> List<Event> {
  claim result == entry.events()

  var events = List<Event>()
  entry.expand(event => events.push(event))
  events
}

// A saved ring is accepted, and has the same entries, and the same first time and tally for each
// fault.
pub fn reloaded(ring: Ring) -> Ring {
  claim never panics
  claim if ring.logged <= max_logged {
    succeeds
      and result.logged == ring.logged
      and result.is_past_known() == ring.is_past_known()
      and result.history().entries == ring.history().entries
      and (every code: u8 {
        result.first_time(code) == ring.first_time(code)
          and result.is_unresolved(code) == ring.is_unresolved(code)
          and result.tally(code) == ring.tally(code)
          and result.has_seen(code) == ring.has_seen(code)
          and listed(result.history().unresolved, code) == listed(ring.history().unresolved, code)
      })
      and every log: List<Logged> { result.has_logged(log) == ring.has_logged(log) }
  }

  loaded = Ring.load(ring.save())
  proof if loaded.has_contents_of(ring) { faultring.contents_say_all(loaded, ring) }
  loaded
}
