// The records that a ring keeps, and the history that they decode to. Every history is made here,
// whether it's of a ring in memory or of an image of either version.

part of faultring

// The latest records on a tape of n words, the first records that were carried off it, and which
// faults are unresolved.
type Journal<n> { tape: Tape<n>, faults: Faults, carried: Carried }
  claim @tape.is_valid() and @tape.size <= n - spare_words and has_whole_folds(@tape.items())
  claim faults_agree(@faults, @carried, @tape.items())

// How many events this still has, whether they're carried, folded or single.
spec fn Journal.surviving_count(self) -> Int { surviving_total(@carried, @tape.items()) }

spec fn Journal.first_time(self, code: u8) -> Seconds? {
  standing(@carried, @tape.items(), code).time()
}

// Whether the fault is unresolved, or occurs among the records.
spec fn Journal.has_sign_of(self, code: u8) -> Bool {
  @faults.is_unresolved(code)
    or has_symbol(@tape.items(), Symbol { kind: :onset, code })
    or has_symbol(@tape.items(), Symbol { kind: :recurrence, code })
}

spec fn Journal.is_same_as<n>(self, other: Journal<n>) -> Bool {
  identical(@tape, other.tape)
    and identical(@faults, other.faults)
    and @carried.codes() == other.carried.codes()
    and @carried.times() == other.carried.times()
}

// Whether these are the records of this full log.
spec fn Journal.has_logged(self, log: [Logged]) -> Bool {
  from = log.size - event_total(@tape.items())
  tell(@tape.items(), log, from)
    and began_in_order(@carried.codes(), log, from)
    and every code: u8 {
      knows_fault(
        log,
        code,
        @faults.is_unresolved(code),
        standing(@carried, @tape.items(), code).time(),
      )
    }
}

spec fn Journal.carried_as_entries(self) -> [Entry] {
  range_list(0, @carried.codes().size)
    .map(slot => Entry.carried(@carried.codes()[slot], @carried.times()[slot]))
}

spec fn Journal.listing(self, code: u8) -> [Unresolved] {
  if @faults.is_unresolved(code) {
    [Unresolved { code, first_time: @first_time(code) }]
  } else {
    []
  }
}

// Whether a history has every one of these records, and counts all other events as overwritten. It
// lists each unresolved fault once, with the time of its first record, and no other fault.
spec fn Journal.is_shown_by(self, history: History, logged: Int) -> Bool {
  history.entries == @carried_as_entries() + entries_of(@tape.items())
    and history.overwritten >= 0
    and history.overwritten + history.entries.sum(entry => entry.events().size) == logged
    and every code: u8 { listed(history.unresolved, code) == @listing(code) }
}

// `logged` counts every event that was ever logged.
fn Journal.history(self, logged: Int, tallies: Tallies) -> History {
  proved require @surviving_count() <= logged, tallies.is_valid()
  claim never panics
  claim terminates
  claim @is_shown_by(result, logged)
  claim result.recent_count() == event_total(@tape.items()) by { none_is_carried(@tape.items()) }
  claim result.tallies == tallies.latest_first() and result.untallied == tallies.untallied()
  claim result.is_past_known == tallies.is_past_known

  var entries = List<Entry>()
  for slot, code in @carried.codes() {
    invariant entries == @carried_as_entries()[..slot]
      and entries.sum(entry => entry.events().size) == slot

    entries.push(:carried(code, @carried.times()[slot]))
  }

  entries.append(entries_for(@tape.reader().list()))
  proof entries_keep_total(@tape.items())

  overwritten = logged - @carried.codes().size - (@tape.count_events() else never)
  History {
    entries,
    overwritten,
    unresolved: @unresolved_faults(),
    tallies: tallies.latest_first(),
    untallied: tallies.untallied(),
    is_past_known: tallies.is_past_known,
  }
}

fn Journal.unresolved_faults(self) -> List<Unresolved> {
  claim every code: u8 { listed(result, code) == @listing(code) }

  var found = @first_records()
  for number in 0..256 {
    invariant every code: u8 {
      listed(found, code)
        == if code < number and @faults.is_unresolved(code) {
          [Unresolved { code, first_time: @first_time(code) }]
        } else {
          listing_of(code, @first_time(code))
        }
    }

    code = u8(number)
    prove found.any(fault => fault.code == code) == (listed(found, code).size > 0)
    if @faults.is_unresolved(code) and not found.any(fault => fault.code == code) {
      found.push(Unresolved { code, first_time: none })
    }
  }

  found
}

fn Journal.first_records(self) -> List<Unresolved> {
  claim every code: u8 { listed(result, code) == listing_of(code, @first_time(code)) }

  var found = List<Unresolved>()
  for slot, code in @carried.codes() {
    invariant every other: u8 {
      listed(found, other)
        == if @carried.codes()[..slot].has(other) {
          listing_of(other, @carried.time_of(other))
        } else {
          []
        }
    }

    prove not @carried.codes()[..slot].has(code)
      and @carried.time_of(code) == @carried.times()[slot]
    found.push(Unresolved { code, first_time: @carried.times()[slot] })
  }

  spec var done: List<Item> = []
  for item in @tape.reader() {
    invariant done + _rest.remaining() == @tape.items()
    invariant every other: u8 {
      listed(found, other) == listing_of(other, standing(@carried, done, other).time())
    }

    proof carrying.standings_go_on(@carried, @tape.items(), done, item)
    spec done += [item]
    :event(Symbol { kind, code }) = item.meaning else continue
    if kind is :onset { found.push(Unresolved { code, first_time: item.time }) }
    if kind is :cleared {
      proof others_stay_listed(found, code)
      found.retain(fault => fault.code != code)
    }
  }

  found
}

spec fn listing_of(code: u8, first_time: Seconds?) -> [Unresolved] {
  if first_time is none { [] } else { [Unresolved { code, first_time }] }
}
