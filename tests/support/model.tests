// A plain version of the ring, which is made of lists. It checks the package, so it shares no code
// or constants with it.
import faultring { Entry, Event, Fold, History, Seconds, Tally, Unresolved }
import ./workload { Stamped }

pub data Logged { number: Size, event: Event, is_first: Bool, time: Seconds, gap: Seconds }

// One event, or all the events of a fold.
pub data Group { events: List<Logged>, period: Size = 1 }

pub data Model {
  room: Int = 758,
  groups: List<Group> = [],
  words: Int = 0,
  carried: List<Logged> = [],
  firsts: Map<u8, Logged> = Map(),
  tallies: List<Tally> = [],  // latest first
  seen: Set<u8> = Set(),
  is_past_known: Bool = true,
  count: Size = 0,
  time: Seconds = 0,
}

fn gap_words(gap: u32) -> Int { Int(gap / 32 % 16_384 != 0) + Int(gap >= 524_288) }

fn Group.words(self) -> Int {
  first = @events[0]
  if @events.size == 1 { return 1 + gap_words(first.gap) }

  count = @events.size / @period - 1
  header = 1 + gap_words(first.gap) + Int(count / 16 % 2048 != 0) + Int(count >= 32_768)
  last = @events.last_items(@period)
  header + @period + gap_words(last[0].time -% first.time) + last[1..].sum(e => gap_words(e.gap))
}

fn has_period(events: [Logged], period: Size) -> Bool {
  for index in period..events.size {
    (a, b) = (events[index - period], events[index])
    if a.event != b.event or a.is_first != b.is_first { return false }
  }

  true
}

pub fn Model.log(edit self, event: Event, time: Seconds) {
  is_first = event is :fault(code) and not @firsts.has(code)
  logged = Logged { number: @count, event, is_first, time, gap: time -% @time }
  @count += 1
  @time = time
  match event {
    :note(_) => {}
    :fault(code) => {
      if is_first { @firsts[code] = logged }
      @tally(code, time, is_first)
    }
    :cleared(code) => {
      @firsts.retain((other, _) => other != code)
      @carried.retain(first => first.event != :fault(code))
    }
  }

  @insert(@groups.size, Group { events: [logged] })
  @fold()
  @make_room()
}

pub fn Model.log_all(edit self, run: [Stamped]) {
  for step in run { @log(step.event, step.time) }
}

fn Model.tally(edit self, code: u8, time: Seconds, is_first: Bool) {
  is_partial = @seen.has(code) or not @is_past_known
  @seen.add(code)
  var tally = Tally { code, count: 1, spells: 1, counted_from: time, last_time: time, is_partial }
  if @tallies.find_where(other => other.code == code) is some(at) {
    was = @tallies.remove(at)
    tally = Tally {
      ..was,
      count: was.count + 1,
      spells: was.spells + u32(is_first),
      last_time: time,
    }
  } else if @tallies.size == 16 {
    at = @tallies.find_last_where(other => not @firsts.has(other.code)) else return
    _ = @tallies.remove(at)
  }

  @tallies.insert(0, tally)
}

pub fn Model.record_repair(edit self, fault: u8, note: u8, time: Seconds) -> Bool {
  @log(:note(note), time)
  size_before = @tallies.size
  if not @firsts.has(fault) { @tallies.retain(tally => tally.code != fault) }
  @tallies.size < size_before
}

fn Model.make_room(edit self) {
  while @words - gap_words(@groups[0].events[0].gap) > @room { @overwrite_oldest() }
}

fn Model.insert(edit self, at: Size, take group: Group) {
  @words += group.words()
  @groups.insert(at, group)
}

fn Model.remove(edit self, at: Size) -> Group {
  @words -= @groups[at].words()
  @groups.remove(at)
}

fn Model.fold(edit self) {
  var loose = List<Logged>()
  for group in reverse @groups.last_items(16) {
    if group.events.size > 1 {
      if loose.size == group.period
          and has_period(group.events.last_items(group.period) + loose, group.period) {
        return @merge_newest(1 + loose.size, group.period)
      }

      break
    }

    loose.insert(0, group.events[0])
  }

  for index, length in [12, 12, 12, 12, 15, 12, 14, 16] {
    if loose.size >= length and has_period(loose.last_items(length), index + 1) {
      return @merge_newest(length, index + 1)
    }
  }
}

fn Model.merge_newest(edit self, count: Size, period: Size) {
  at = @groups.size - count
  var merged = @remove(at)
  for _ in 1..count { merged.events.append(@remove(at).events) }
  merged.period = period
  @insert(at, merged)
}

fn Model.overwrite_oldest(edit self) {
  oldest = @remove(0)
  first = oldest.events[0]
  if oldest.events.size > 1 {
    for at, logged in oldest.events.last_items(oldest.period) {
      @insert(at, Group { events: [logged] })
    }
  } else if first.event is :fault(code) and @firsts.get(code) == first and @carried.size < 16 {
    @carried.push(first)
  }
}

fn Group.entry(self) -> Entry {
  if @events.size == 1 { return :single(@events[0].event, @events[0].time) }
  :folded(Fold {
    sequence: @events[..@period].map(logged => logged.event),
    repeats: @events.size / @period,
    first_time: @events[0].time,
    last_time: @events[@events.size - 1].time,
  })
}

pub fn Model.history(self) -> History {
  oldest = @groups[0].events[0].number
  var entries = List<Entry>(), unresolved = List<Unresolved>(), lost = List<u8>()
  for code, first in @firsts {
    if @carried.has(first) { entries.push(:carried(code, first.time)) }
    if @carried.has(first) or first.number >= oldest {
      unresolved.push(Unresolved { code, first_time: first.time })
    } else {
      lost.push(code)
    }
  }

  History {
    entries: entries + @groups.map(group => group.entry()),
    overwritten: oldest - @carried.size,
    unresolved: unresolved + lost.sorted().map(code => Unresolved { code, first_time: none }),
    tallies: @tallies,
    untallied: @seen.keys().filter(code => not @tallies.any(tally => tally.code == code)).sorted(),
    is_past_known: @is_past_known,
  }
}

// An old image has no tallies, and only shows the faults that are unresolved or in its records.
pub fn Model.forget_tallies(edit self) {
  @tallies = []
  @is_past_known = false
  @seen = Set.of(@firsts.keys())
  for group in @groups {
    for logged in group.events {
      if logged.event is :fault(code) { @seen.add(code) }
    }
  }
}

pub fn Model.update_firmware(edit self) {
  @forget_tallies()
  @room = 758
  @make_room()
}
