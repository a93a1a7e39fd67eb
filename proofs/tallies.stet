// Why the tallies are true to the full log.

part of faultring

spec fn tallies_follow(kept: Tallies, log: [Logged]) -> Bool {
  opaque

  (every code: u8 { follows_fault(kept, log, code) }) and every later: u8 {
    every earlier: u8 {
      if kept.is_later(later, earlier) { last_at(log, later) > last_at(log, earlier) }
    }
  }
}

spec fn follows_fault(kept: Tallies, log: [Logged], code: u8) -> Bool {
  has_occurred = times_of(log, code).size > 0
  (if kept.has_seen(code) { has_occurred } else { not has_occurred or not kept.is_past_known })
    and if kept.get(code) is some(tally) { is_true_tally(tally, log) }
}

pub proof fn one_more_event(log: [Logged], newest: Logged, code: u8) {
  spec is_its = newest.event == :fault(code)
  spec full = log + [newest]
  claim times_of(full, code) == times_of(log, code) + if is_its { [newest.time] } else { [] }
  claim spell_count(full, code)
    == spell_count(log, code) + Int(is_its and began_at(log, code) is none)
  claim last_at(full, code) == if is_its { log.size } else { last_at(log, code) }
}

proof fn spells_need_occurrences(log: [Logged], code: u8) {
  claim spell_count(log, code) <= times_of(log, code).size

  if log.last() is some(newest) { spells_need_occurrences(log[..log.size - 1], code) }
}

proof fn tallying_stays_true(
  before: Tallies,
  after: Tallies,
  log: [Logged],
  newest: Logged,
  is_onset: Bool,
  faults: Faults,
) {
  require tallies_follow(before, log), tallies_go_on(before, after, newest, is_onset, faults)
  require if newest.event is :fault(code) { is_onset == (began_at(log, code) is none) }
  claim tallies_follow(after, log + [newest])

  prove every code: u8 { follows_fault(after, log + [newest], code) } by {
    prove follows_fault(before, log, code)
    one_more_event(log, newest, code)
    spells_need_occurrences(log, code)
  }
}

proof fn dropping_stays_true(before: Ring, after: Ring, fault: u8) {
  require identical(after.journal, before.journal),
    after.logged == before.logged,
    after.tallies.lacks_only(before.tallies, fault)
  claim every log: List<Logged> {
    if before.has_logged(log) { after.has_logged(log) }
  } by {
    prove every code: u8 { follows_fault(after.tallies, log, code) }
  }
}

proof fn tallies_are_true(ring: Ring, history: History, log: [Logged]) {
  require tallies_follow(ring.tallies, log), ring.has_tallies_of(history)
  claim history.tallies_faults_of(log)
}

proof fn symbol_has_occurred(items: [Item], log: [Logged], from: Int, symbol: Symbol) {
  require tell(items, log, from), has_symbol(items, symbol), symbol.kind is :onset | :recurrence
  claim times_of(log, symbol.code).size > 0

  if items[0].meaning != :event(symbol) {
    symbol_has_occurred(items[1..], log, from + items[0].event_count(), symbol)
  }
}

proof fn upgrading_stays_true(saved: OldRing, ring: Ring, log: [Logged]) {
  spec items = saved.journal.tape.items()
  spec lost = items.size - ring.journal.tape.items().size
  spec from = log.size - event_total(items)

  require saved.has_logged(log), ring.comes_from(saved)
  require ring.journal.carried.codes()
    == carrying.codes_after(saved.journal.carried.codes(), items, lost)

  claim ring.has_logged(log)

  carrying_keeps_order(saved.journal.carried.codes(), items, lost, log, from)
  prove every code: u8 {
    if saved.journal.has_sign_of(code) { times_of(log, code).size > 0 }
  } by {
    if has_symbol(items, Symbol { kind: :onset, code }) {
      symbol_has_occurred(items, log, from, Symbol { kind: :onset, code })
    } else if has_symbol(items, Symbol { kind: :recurrence, code }) {
      symbol_has_occurred(items, log, from, Symbol { kind: :recurrence, code })
    }
  }

  prove tallies_follow(ring.tallies, log)
}
