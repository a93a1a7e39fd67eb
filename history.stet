// What happened, as a technician reads it, and the calls that give it. journal.stet makes it.

part of faultring

pub data History {
  entries: List<Entry>,          // in the order that they were logged, whatever their times say
  overwritten: Int,              // how many events are gone
  unresolved: List<Unresolved>,  // in the order that they began, and then those with no time
  tallies: List<Tally> = [],     // the one whose last occurrence was latest comes first
  untallied: List<u8> = [],      // the faults that were seen and have no tally, by code
  is_past_known: Bool = true,    // false if an old image was opened, so more may have been seen
}

// The time is that of the fault's first record since it was last cleared. It's none if that record
// was overwritten while the allowance was full.
pub data Unresolved { code: u8, first_time: Seconds? }

pub type Entry =
  | carried(code: u8, time: Seconds)  // a fault's first record, which outlived those around it
  | single(event: Event, time: Seconds)
  | folded(Fold)

// A sequence that came several times in a row.
pub data Fold {
  sequence: List<Event>,
  repeats: Size,
  first_time: Seconds,  // of the first event of the first repeat
  last_time: Seconds,   // of the last event of the last repeat
}

// The events that this entry stands for, in order.
pub spec fn Entry.events(self) -> [Event] {
  match self {
    :carried(code, _) => [:fault(code)]
    :single(event, _) => [event]
    :folded(fold) => repeated(fold.sequence, fold.repeats)
  }
}

spec fn repeated(sequence: [Event], repeats: Int) -> [Event] {
  claim result.size == max(repeats, 0) * sequence.size

  if repeats <= 0 { [] } else { repeated(sequence, repeats - 1) + sequence }
}

pub fn Entry.event_count(self) -> Size {
  claim result == @events().size

  match self {
    :carried(_, _) | :single(_, _) => 1
    :folded(fold) => fold.repeats * fold.sequence.size
  }
}

// Calls visit with each event that this entry stands for, in order. There may be many millions.
pub fn Entry.expand(self, visit: fn(Event)) {
  match self {
    :carried(code, _) => visit(:fault(code))
    :single(event, _) => visit(event)
    :folded(fold) => for _ in 0..fold.repeats {
      for event in fold.sequence { visit(event) }
    }
  }
}

pub fn Ring.history(self) -> History {
  claim never panics
  claim terminates

  // Every record is shown, and each unresolved fault is listed once, with its first record's time.
  claim @journal.is_shown_by(result, @logged)
  claim result.recent_count() == @recent_count()

  // Every fold expands to exactly the events that were logged, between the real times.
  claim every log: List<Logged> {
    if @has_logged(log) { result.is_end_of(log) }
  } by {
    entries_cover(@journal.tape.items(), log, log.size - event_total(@journal.tape.items()))
    carried_come_first(
      @journal.carried_as_entries(),
      entries_of(@journal.tape.items()),
      log,
      result.overwritten,
    )
  }

  // The carried records are real first occurrences, in the order that they happened.
  claim every log: List<Logged> {
    if @has_logged(log) { result.carries_from(log) }
  } by {
    carried_are_true(self, result, log)
  }

  // The unresolved faults are those of the full log, and so are the times when they began.
  claim every log: List<Logged> {
    if @has_logged(log) { result.lists_faults_of(log) }
  }

  // The tallies are true, and each fault that was seen is listed once.
  claim @has_tallies_of(result)
  claim every log: List<Logged> {
    if @has_logged(log) { result.tallies_faults_of(log) }
  } by {
    tallies_are_true(self, result, log)
  }

  @journal.history(@logged, @tallies)
}

// Returns all that an image holds. For one from before there were tallies, that can be more than a
// ring which is loaded from it has room for. It refuses just what `Ring.load` does.
pub fn History.read(image: [u8]) -> History fails BadImage {
  claim never panics
  claim terminates
  claim every saved: Ring {
    if is_intact(image) and saved.is_saved_in(image) and saved.logged <= max_logged {
      succeeds and saved.journal.is_shown_by(result, saved.logged) and saved.has_tallies_of(result)
    }
  }

  claim every saved: OldRing {
    if is_intact_and_old(image) and saved.is_saved_in(image) and saved.logged <= max_logged {
      succeeds
        and saved.journal.is_shown_by(result, saved.logged)
        and result.tallies.is_empty()
        and not result.is_past_known
        and every code: u8 {
          result.mentions(code) == Int(saved.journal.has_sign_of(code))
        }
    }
  }

  // An old ring isn't upgraded first, since that overwrites whatever a ring has no room for.
  match parse(image) {
    :current(ring) => {
      proof same_journals_have_same_first_times(ring.journal)
      ring.history()
    }
    :old_version(ring) => {
      proof same_journals_have_same_first_times(ring.journal)
      ring.journal.history(ring.logged, ring.tallies())
    }
  }
}

// Whether a history has this ring's tallies, latest first, and each other fault that it has seen.
pub spec fn Ring.has_tallies_of(self, history: History) -> Bool {
  opaque

  found = history.tallies
  history.is_past_known == @is_past_known()
    and (every tally in found { @tally(tally.code) == tally })
    and (every at in 1..found.size { @tallies.is_later(found[at - 1].code, found[at].code) })
    and every code: u8 {
      found.count(tally => tally.code == code) == Int(@tally(code) is not none)
        and history.mentions(code) == Int(@has_seen(code))
    }
}

// All that a list says about one fault.
pub spec fn listed(faults: [Unresolved], code: u8) -> [Unresolved] {
  faults.filter(fault => fault.code == code)
}

fn entries_for(items: [Item]) -> List<Entry> {
  proved require has_whole_folds(items)
  claim never panics
  claim result == entries_of(items)

  var entries = List<Entry>(), rest = items
  while rest.first() is some(first) {
    invariant has_whole_folds(rest) and entries + entries_of(rest) == entries_of(items)

    match first.meaning {
      :event(symbol) => {
        entries.push(:single(event_of(symbol), first.time))
        rest = rest[1..]
      }
      :header(period, count) => {
        entries.push(:folded(Fold {
          sequence: rest[1..=period].map(event_in),
          repeats: count + 1,
          first_time: first.time,
          last_time: rest[period].time,
        }))

        rest = rest[1 + period..]
      }
    }
  }

  entries
}

fn event_in(item: Item) -> Event {
  require item.meaning is :event(_)

  :event(symbol) = item.meaning else never
  event_of(symbol)
}

fn event_of(symbol: Symbol) -> Event {
  match symbol.kind {
    :note => :note(symbol.code)
    :onset | :recurrence => :fault(symbol.code)
    :cleared => :cleared(symbol.code)
  }
}
