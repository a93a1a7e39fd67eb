// The decoder, which turns a ring's records back into what happened.

part of faultring

pub data History {
  entries: List<Entry>,          // in the order that they were logged, whatever their times say
  overwritten: Int,              // how many events are gone
  unresolved: List<Unresolved>,  // in the order that they began, and then those with no time
  tallies: List<Tally> = [],     // the one whose last occurrence was latest comes first
  untallied: List<u8> = [],      // the faults that were seen and have no tally, by code
  is_past_known: Bool = true,    // false if an old image was opened, so more may have been seen
}

// The time is that of the fault's first record since it was last cleared. It's none if that record
// was overwritten while the allowance was full.
pub data Unresolved { code: u8, first_time: Seconds? }

pub type Entry =
  | carried(code: u8, time: Seconds)  // a fault's first record, which outlived those around it
  | single(event: Event, time: Seconds)
  | folded(Fold)

// A sequence that came several times in a row.
pub data Fold {
  sequence: List<Event>,
  repeats: Size,
  first_time: Seconds,  // of the first event of the first repeat
  last_time: Seconds,   // of the last event of the last repeat
}

// The events that this entry stands for, in order.
pub spec fn Entry.events(self) -> [Event] {
  match self {
    :carried(code, _) => [:fault(code)]
    :single(event, _) => [event]
    :folded(fold) => repeated(fold.sequence, fold.repeats)
  }
}

spec fn repeated(sequence: [Event], repeats: Int) -> [Event] {
  claim result.size == max(repeats, 0) * sequence.size

  if repeats <= 0 { [] } else { repeated(sequence, repeats - 1) + sequence }
}

pub fn Entry.event_count(self) -> Size {
  claim result == @events().size

  match self {
    :carried(_, _) | :single(_, _) => 1
    :folded(fold) => fold.repeats * fold.sequence.size
  }
}

// Calls visit with each event that this entry stands for, in order. There may be many millions.
pub fn Entry.expand(self, visit: fn(Event)) {
  match self {
    :carried(code, _) => visit(:fault(code))
    :single(event, _) => visit(event)
    :folded(fold) => for _ in 0..fold.repeats {
      for event in fold.sequence { visit(event) }
    }
  }
}

pub fn Ring.history(self) -> History {
  claim never panics
  claim terminates
  claim result.entries == @records().carried_as_entries() + entries_of(@tape.items())
  claim result.overwritten >= 0
  claim result.overwritten + result.entries.sum(entry => entry.events().size) == @logged
  claim result.recent_count() == @recent_count()

  // Every fold expands to exactly the events that were logged, between the real times.
  claim every log: List<Logged> {
    if @has_logged(log) { result.is_end_of(log) }
  } by {
    entries_cover(@tape.items(), log, log.size - event_total(@tape.items()))
    carried_come_first(
      @records().carried_as_entries(),
      entries_of(@tape.items()),
      log,
      result.overwritten,
    )
  }

  // The carried records are real first occurrences, in the order that they happened.
  claim every log: List<Logged> {
    if @has_logged(log) { result.carries_from(log) }
  } by {
    carried_are_true(self, result, log)
  }

  // Each unresolved fault is listed once, with the time of its first record, and no other fault is.
  claim every code: u8 {
    listed(result.unresolved, code)
      == if @is_unresolved(code) {
        [Unresolved { code, first_time: @first_time(code) }]
      } else {
        []
      }
  }

  claim every log: List<Logged> {
    if @has_logged(log) { result.lists_faults_of(log) }
  }

  // The tallies are true, and each fault that was seen is listed once.
  claim @has_tallies_of(result)
  claim every log: List<Logged> {
    if @has_logged(log) { result.tallies_faults_of(log) }
  } by {
    tallies_are_true(self, result, log)
  }

  @records().history(@tallies)
}

// Returns all that an image holds. For one from before there were tallies, that can be more than a
// ring which is loaded from it has room for. It refuses just what `Ring.load` does.
pub fn History.read(image: [u8]) -> History fails BadImage {
  claim never panics
  claim terminates
  claim every saved: Ring {
    if is_intact(image) and saved.is_saved_in(image) and saved.logged <= 1 << 56 {
      succeeds and saved.records().are_shown_by(result) and saved.has_tallies_of(result)
    }
  }

  claim every saved: Records<old_word_count> {
    if is_intact_and_old(image) and saved.are_saved_in(image) and saved.logged <= 1 << 56 {
      succeeds
        and saved.are_shown_by(result)
        and result.tallies.is_empty()
        and not result.is_past_known
        and every code: u8 { result.mentions(code) == Int(saved.show(code)) }
    }
  }

  ring = Ring.load(image)
  proof matches_keep_first_times(ring.records())
  if not image.starts_with(old_magic) { return ring.history() }

  records = records_in<old_word_count>(image) else fail :inconsistent
  proof matches_keep_first_times(records)
  records.history(tallies_after(records))
}

fn Records.history(self, tallies: Tallies) -> History {
  proved require tallies.is_valid()
  claim never panics
  claim terminates
  claim @are_shown_by(result)
  claim result.recent_count() == event_total(@tape.items()) by { none_is_carried(@tape.items()) }
  claim result.tallies == tallies.latest_first() and result.untallied == tallies.untallied()
  claim result.is_past_known == tallies.is_past_known

  var entries = List<Entry>()
  for slot, code in @carried.codes() {
    invariant entries == @carried_as_entries()[..slot]
      and entries.sum(entry => entry.events().size) == slot

    entries.push(:carried(code, @carried.times()[slot]))
  }

  entries.append(entries_for(@tape.reader().list()))
  proof entries_keep_total(@tape.items())

  overwritten = @logged - @carried.codes().size - (@tape.count_events() else never)
  History {
    entries,
    overwritten,
    unresolved: @unresolved_faults(),
    tallies: tallies.latest_first(),
    untallied: tallies.untallied(),
    is_past_known: tallies.is_past_known,
  }
}

// Whether a history has every one of these records, and counts all other events as overwritten. It
// lists each unresolved fault once, with the time of its first record, and no other fault.
spec fn Records.are_shown_by(self, history: History) -> Bool {
  history.entries == @carried_as_entries() + entries_of(@tape.items())
    and history.overwritten >= 0
    and history.overwritten + history.entries.sum(entry => entry.events().size) == @logged
    and every code: u8 { listed(history.unresolved, code) == @listing(code) }
}

// Whether a history has this ring's tallies, latest first, and each other fault that it has seen.
pub spec fn Ring.has_tallies_of(self, history: History) -> Bool {
  opaque

  found = history.tallies
  history.is_past_known == @is_past_known()
    and (every tally in found { @tally(tally.code) == tally })
    and (every at in 1..found.size { @tallies.is_later(found[at - 1].code, found[at].code) })
    and every code: u8 {
      found.count(tally => tally.code == code) == Int(@tally(code) is not none)
        and history.mentions(code) == Int(@has_seen(code))
    }
}

spec fn Records.carried_as_entries(self) -> [Entry] {
  range_list(0, @carried.codes().size)
    .map(slot => Entry.carried(@carried.codes()[slot], @carried.times()[slot]))
}

// All that a list says about one fault.
pub spec fn listed(faults: [Unresolved], code: u8) -> [Unresolved] {
  faults.filter(fault => fault.code == code)
}

spec fn listing_of(code: u8, first_time: Seconds?) -> [Unresolved] {
  if first_time is none { [] } else { [Unresolved { code, first_time }] }
}

spec fn Records.first_time(self, code: u8) -> Seconds? {
  standing(@carried, @tape.items(), code).time()
}

spec fn Records.listing(self, code: u8) -> [Unresolved] {
  if @faults.is_unresolved(code) {
    [Unresolved { code, first_time: @first_time(code) }]
  } else {
    []
  }
}

fn Records.unresolved_faults(self) -> List<Unresolved> {
  claim every code: u8 { listed(result, code) == @listing(code) }

  var found = @first_records()
  for number in 0..256 {
    invariant every code: u8 {
      listed(found, code)
        == if code < number and @faults.is_unresolved(code) {
          [Unresolved { code, first_time: @first_time(code) }]
        } else {
          listing_of(code, @first_time(code))
        }
    }

    code = u8(number)
    prove found.any(fault => fault.code == code) == (listed(found, code).size > 0)
    if @faults.is_unresolved(code) and not found.any(fault => fault.code == code) {
      found.push(Unresolved { code, first_time: none })
    }
  }

  found
}

fn Records.first_records(self) -> List<Unresolved> {
  claim every code: u8 { listed(result, code) == listing_of(code, @first_time(code)) }

  var found = List<Unresolved>()
  for slot, code in @carried.codes() {
    invariant every other: u8 {
      listed(found, other)
        == if @carried.codes()[..slot].has(other) {
          listing_of(other, @carried.time_of(other))
        } else {
          []
        }
    }

    prove not @carried.codes()[..slot].has(code)
      and @carried.time_of(code) == @carried.times()[slot]
    found.push(Unresolved { code, first_time: @carried.times()[slot] })
  }

  spec var done: List<Item> = []
  for item in @tape.reader() {
    invariant done + _rest.remaining() == @tape.items()
    invariant every other: u8 {
      listed(found, other) == listing_of(other, standing(@carried, done, other).time())
    }

    proof carrying.standings_go_on(@carried, @tape.items(), done, item)
    spec done += [item]
    :event(Symbol { kind, code }) = item.meaning else continue
    if kind is :onset { found.push(Unresolved { code, first_time: item.time }) }
    if kind is :cleared {
      proof others_stay_listed(found, code)
      found.retain(fault => fault.code != code)
    }
  }

  found
}

fn entries_for(items: [Item]) -> List<Entry> {
  proved require has_whole_folds(items)
  claim never panics
  claim result == entries_of(items)

  var entries = List<Entry>(), rest = items
  while rest.first() is some(first) {
    invariant has_whole_folds(rest) and entries + entries_of(rest) == entries_of(items)

    match first.meaning {
      :event(symbol) => {
        entries.push(:single(event_of(symbol), first.time))
        rest = rest[1..]
      }
      :header(period, count) => {
        entries.push(:folded(Fold {
          sequence: rest[1..=period].map(event_in),
          repeats: count + 1,
          first_time: first.time,
          last_time: rest[period].time,
        }))

        rest = rest[1 + period..]
      }
    }
  }

  entries
}

fn event_in(item: Item) -> Event {
  require item.meaning is :event(_)

  :event(symbol) = item.meaning else never
  event_of(symbol)
}

fn event_of(symbol: Symbol) -> Event {
  match symbol.kind {
    :note => :note(symbol.code)
    :onset | :recurrence => :fault(symbol.code)
    :cleared => :cleared(symbol.code)
  }
}
