// What it means for a history to be true to the full log, which no ring has room to keep.

part of faultring

pub spec data Logged { event: Event, time: Seconds }

// Whether the entries after the carried ones are exactly the end of the log, and all else is
// counted as overwritten.
pub spec fn History.is_end_of(self, log: [Logged]) -> Bool { cover(@entries, log, @overwritten) }

// How many events the entries stand for, leaving out those that are carried.
pub spec fn History.recent_count(self) -> Int {
  @entries.sum(entry => entry.events().size) - @entries.count(entry => entry is :carried(_, _))
}

spec fn cover(entries: [Entry], log: [Logged], from: Int) -> Bool {
  first = entries.first() else return from == log.size
  to = from + first.events().size
  (first is :carried(_, _) or (0 <= from < to <= log.size and first.stands_for(log[from..to])))
    and cover(entries[1..], log, to)
}

spec fn Entry.stands_for(self, run: [Logged]) -> Bool {
  require run.size > 0

  @events() == run.map(logged => logged.event) and match self {
    :carried(_, time) | :single(_, time) => time == run[0].time
    :folded(fold) => fold.first_time == run[0].time and fold.last_time == run[run.size - 1].time
  }
}

// Where the log has this fault's first occurrence since it was last cleared. It's none unless the
// fault is unresolved.
pub spec fn began_at(log: [Logged], code: u8) -> Int? {
  claim if result is some(at) { 0 <= at < log.size and log[at].event == :fault(code) }

  newest = try log.last()
  earlier = began_at(log[..log.size - 1], code)
  if newest.event == :cleared(code) { return none }
  if newest.event == :fault(code) and earlier is none { log.size - 1 } else { earlier }
}

pub spec fn count_unresolved(log: [Logged]) -> Int {
  range_list(0, 256).count(code => began_at(log, u8.wrap(code)) is not none)
}

// Whether just the log's unresolved faults are listed, once each, and any time is when one began.
pub spec fn History.lists_faults_of(self, log: [Logged]) -> Bool {
  every code: u8 {
    found = listed(@unresolved, code)
    if began_at(log, code) is some(at) {
      found.size == 1 and (found[0].first_time is none or found[0].first_time == log[at].time)
    } else {
      found.size == 0
    }
  }
}

// Whether each carried entry is where an unresolved fault began, and they're in the log's order,
// before all the other entries.
pub spec fn History.carries_from(self, log: [Logged]) -> Bool {
  carried = @entries.count(entry => entry is :carried(_, _))
  every slot in 0..carried {
    @entries[slot] is :carried(code, time)
      and began_at(log, code) is some(at)
      and log[at].time == time
      and at < @overwritten + carried
      and every earlier in 0..slot {
        @entries[earlier] is :carried(other, _) and began_before(log, other, at)
      }
  }
}

spec fn began_before(log: [Logged], code: u8, limit: Int) -> Bool {
  began_at(log, code) is some(at) and at < limit
}

// The time of each of this fault's occurrences, in the order that they were logged.
pub spec fn times_of(log: [Logged], code: u8) -> [Seconds] {
  log.filter(logged => logged.event == :fault(code)).map(logged => logged.time)
}

// How many times this fault was logged while it wasn't unresolved.
pub spec fn spell_count(log: [Logged], code: u8) -> Int {
  claim result >= Int(began_at(log, code) is not none)

  newest = log.last() else return 0
  earlier = log[..log.size - 1]
  spell_count(earlier, code) + Int(newest.event == :fault(code) and began_at(earlier, code) is none)
}

// Where the log has this fault's last occurrence, or -1 if it has none.
pub spec fn last_at(log: [Logged], code: u8) -> Int {
  claim result < log.size

  newest = log.last() else return -1
  if newest.event == :fault(code) { log.size - 1 } else { last_at(log[..log.size - 1], code) }
}

// Whether a tally is exact, or else is partial and doesn't overstate.
pub spec fn is_true_tally(tally: Tally, log: [Logged]) -> Bool {
  (times, spells) = (times_of(log, tally.code), spell_count(log, tally.code))
  tally.last_time == times.last()
    and if tally.is_partial {
      tally.count <= times.size
        and tally.spells <= spells
        and times.has(tally.counted_from)
        and tally.first_time() is none
    } else {
      tally.count == times.size and tally.spells == spells and tally.first_time() == times.first()
    }
}

// How many times the section on the faults that were seen has this one.
pub spec fn History.mentions(self, code: u8) -> Int {
  @tallies.count(tally => tally.code == code) + @untallied.count_of(code)
}

// Whether the tallies are true and latest first, and just the log's faults are listed, once each.
// Some may be left out if the past is unknown.
pub spec fn History.tallies_faults_of(self, log: [Logged]) -> Bool {
  (every tally in @tallies { is_true_tally(tally, log) })
    and (every at in 1..@tallies.size {
      last_at(log, @tallies[at - 1].code) > last_at(log, @tallies[at].code)
    })
    and every code: u8 {
      expected = Int(times_of(log, code).size > 0)
      @mentions(code) == expected or (@mentions(code) == 0 and not @is_past_known)
    }
}

// Whether this could be the ring's full log. `new`, `log` and `history` say all that a caller
// needs.
pub spec fn Ring.has_logged(self, log: [Logged]) -> Bool {
  opaque

  @logged == log.size and @journal.has_logged(log) and tallies_follow(@tallies, log)
}

pub proof fn faults_follow_log(ring: Ring, log: [Logged]) {
  require ring.has_logged(log)
  claim ring.logged == log.size and ring.unresolved_count() == count_unresolved(log)
}
